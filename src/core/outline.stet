// Expands a manual for one machine. The outline is the same for every language, so no translation
// can add, drop or renumber anything.
import ./content { Block, Content, OwnNumber }
import ./coverage { Context, Occurrence, shown_by_all }
import ./names { Name }
import ./numbering { counters, dotted, is_numbered }
import ./obstacles { Inclusion, Obstacle }

// A few modules that each include the next twice could otherwise expand to billions of blocks.
const max_blocks = 200_000
const max_german_bytes = 4_000_000

// How many sections and modules may be inside one another.
pub const max_levels = 48

// A passage at one place in a manual.
pub data Line {
  module: Str,
  id: Str,
  german: Str,
  is_warning: Bool,   // Its module is a warning, or is included by one, however indirectly.
  heading: Heading?,  // It's none for a paragraph.
}

// `depth` is how many sections are around this one. `number` is the whole number as it's printed.
pub data Heading { number: Text, depth: Size, label: Str?, own_number: OwnNumber? }

pub data Outline { lines: List<Line>, obstacles: List<Obstacle> }

pub spec fn marks_warnings(lines: [Line], modules: Map<Name, Content>) -> Bool {
  every line in lines {
    if modules.get(line.module)?.kind == :warning { line.is_warning }
  }
}

pub spec fn shown_in(lines: [Line]) -> [Occurrence] {
  lines.map(line => Occurrence {
    module: line.module,
    id: line.id,
    german: line.german,
    is_warning: line.is_warning,
    depth: line.heading?.depth,
    label: line.heading?.label,
    own_number: line.heading?.own_number,
  })
}

pub fn expand(modules: Map<Name, Content>, root: Str, options: Set<Name>) -> Outline {
  claim marks_warnings(result.lines, modules)

  // It has all the text that applies to the machine, in order, and no other. It has an obstacle
  // just if one of the machine's includes is missing or makes a cycle.
  spec top = Context { modules, options, path: [], depth: 0 }
  claim if result.obstacles != [:too_large] {
    shown_in(result.lines) == coverage.shown(root, top, max_levels)
      and result.obstacles.is_empty() == coverage.is_whole(root, top, max_levels)
  }

  // A section that has no number of its own counts on from the one before it. No two have the same
  // number, unless an own number makes the count go back.
  claim is_numbered(result.lines)
  claim if numbering.counts_upward(result.lines) {
    numbering.has_distinct_numbers(result.lines)
  } by {
    numbering.numbers_are_distinct(result.lines)
  }

  claim numbering.keeps_own_numbers(result.lines) by {
    numbering.own_numbers_are_kept(result.lines)
  }

  var walk = Walk { modules, options }, sections = 0
  walk.include(root, Place {}, edit sections) catch TooLarge(_) {
    return Outline { lines: [], obstacles: [:too_large] }
  }

  Outline { lines: take walk.lines, obstacles: walk.obstacles.keys() }
}

type TooLarge {}

type Walk {
  modules: read Map<Name, Content>,
  options: read Set<Name>,
  open_modules: List<Str> = [],  // From the root to the module that's being expanded.
  blocks_seen: Int = 0,
  german_bytes: Int = 0,
  lines: List<Line> = [],
  obstacles: Set<Obstacle> = Set(),
}

// What a block gets from those around it.
type Place { number_prefix: Text = "", depth: Size = 0, is_warning: Bool = false, level: Int = 0 }

spec fn Walk.context(self, place: Place) -> Context {
  Context { modules: @modules, options: @options, path: @open_modules, depth: place.depth }
}

// What the place and the count of sections say follows from the open modules and the lines so far.
spec fn Walk.is_at(self, place: Place, sections: Int) -> Bool {
  parts = counters(@lines)
  place.is_warning == @context(place).is_warning()
    and is_numbered(@lines)
    and place.depth <= parts.size
    and place.number_prefix == dotted(parts[..place.depth])
    and sections == (parts.get(place.depth) else 0)
}

// The walk has added just those passages since `start`, and is in the same module and section
// again.
spec fn Walk.has_added(self, start: Walk, place: Place, passages: [Occurrence]) -> Bool {
  shown_in(@lines) == shown_in(start.lines) + passages
    and identical(@context(place), start.context(place))
    and place.depth <= min(counters(start.lines).size, counters(@lines).size)
    and counters(@lines)[..place.depth] == counters(start.lines)[..place.depth]
}

// `sections` is the last part of the latest number at this level, or 0 if there's none yet. An
// included module's sections count on from it.
fn Walk.include(edit self, name: Str, place: Place, edit sections: Int) {
  from name
  decreases (max(max_levels + 1 - place.level, 0), 0)
  proved require @is_at(place, sections)
  spec context = (old self).context(place)
  spec levels = max_levels - place.level
  claim identical(@modules, old @modules)
  claim if marks_warnings(old @lines, @modules) { marks_warnings(@lines, @modules) }
  claim if succeeds {
    @is_at(place, sections)
      and @has_added(old self, place, coverage.shown(name, context, levels))
      and @obstacles.is_empty()
        == ((old @obstacles).is_empty() and coverage.is_whole(name, context, levels))
  }

  if place.level >= max_levels { fail TooLarge {} }
  if @open_modules.has(name) {
    @obstacles.add(:include_cycle(@inclusion_of(name)))
    return
  }

  module = @modules.get(name) else {
    @obstacles.add(:missing_module(@inclusion_of(name)))
    return
  }

  is_warning = place.is_warning or module.kind is :warning
  inside = Place { ..place, is_warning, level: place.level + 1 }
  @open_modules.push(name)

  // allow(deep-input): it stops at max_levels
  @add_blocks(name, module.blocks, inside, edit sections)
  _ = @open_modules.pop()
}

fn Walk.inclusion_of(self, name: Str) -> Inclusion {
  Inclusion { module: name, included_by: @open_modules.last() }
}

fn Walk.add_blocks(edit self, module: Str, blocks: [Block], place: Place, edit sections: Int) {
  from module, blocks
  decreases (max(max_levels + 1 - place.level, 0), 1)
  proved require if @modules.get(module)?.kind == :warning { place.is_warning }
  proved require @is_at(place, sections)
  spec context = (old self).context(place)
  spec levels = max_levels - place.level
  claim identical(@modules, old @modules)
  claim if marks_warnings(old @lines, @modules) { marks_warnings(@lines, @modules) }
  claim if succeeds {
    levels >= 0
      and @is_at(place, sections)
      and @has_added(old self, place, shown_by_all(blocks, module, context, levels))
      and @obstacles.is_empty()
        == ((old @obstacles).is_empty() and coverage.are_whole(blocks, context, levels))
  }

  @blocks_seen += blocks.size
  if @blocks_seen > max_blocks or place.level > max_levels { fail TooLarge {} }

  is_warning = place.is_warning
  for at, block in blocks {
    invariant @is_at(place, sections)
    invariant @has_added(old self, place, shown_by_all(blocks[..at], module, context, levels))
    invariant @obstacles.is_empty()
      == ((old @obstacles).is_empty() and coverage.are_whole(blocks[..at], context, levels))

    spec before = shown_in(@lines)
    spec added = coverage.shown_by(block, module, context, levels)
    prove shown_by_all(blocks[..at + 1], module, context, levels)
      == shown_by_all(blocks[..at], module, context, levels) + added

    if block.condition() is some(condition) and not condition.holds(@options) { continue }

    match block {
      :paragraph(paragraph) => {
        @add_line(Line {
          module,
          id: paragraph.id,
          german: paragraph.text,
          is_warning,
          heading: none,
        })
      }
      :section(section) => {
        own_number = section.own_number()
        sections = own_number else (sections + 1)
        number = "{place.number_prefix}{sections}"
        inside = Place {
          number_prefix: "{number}.",
          depth: place.depth + 1,
          is_warning,
          level: place.level + 1,
        }

        heading = Heading { number, depth: place.depth, label: section.label, own_number }
        @add_line(Line { module, id: section.id, german: section.title, is_warning, heading })

        var subsections = 0
        @add_blocks(module, section.blocks, inside, edit subsections)
      }
      :include(include) => @include(include.module, place, edit sections)
    }

    // Without this step, the search for the invariant takes nearly a minute.
    prove shown_in(@lines) == before + added
  }
}

fn Walk.add_line(edit self, take line: Line) {
  from line

  @german_bytes += line.german.size
  if @german_bytes > max_german_bytes { fail TooLarge {} }
  @lines.push(line)
}
