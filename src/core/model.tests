// A slow model of editions, written from SPEC.md, README.md and NOTES.md. It shares only the types
// of its inputs with the code. catalog.tests and standing.tests compare the two.
import ./catalog { Catalog, Plan }
import ./content { Block, Condition }
import ./names { Name }
import ./prose { Prose }

// The only labels that it knows.
pub const labels: List<Name> = ["x", "y"]

// The passages that the translator last saw, as (id, German), and each kind that their module has
// had from then on.
pub data Sight { passages: List<(Text, Text)> = [], kinds: List<content.Kind> = [] }
pub type Seen = Map<Name, Sight>  // By module.

pub data Shown {
  module: Text,
  id: Text,
  german: Text,
  in_warning: Bool,
  depth: Int?,
  label: Text?,
  number: Int? = none,
}

pub fn all_passages(blocks: [Block]) -> List<(Text, Text)> {
  var found = List<(Text, Text)>()
  for block in blocks {
    if block is :paragraph(p) { found.push((p.id, p.text)) }
    if block is :section(s) {
      found.append([(copy s.id, copy s.title)] + all_passages(s.blocks))
    }
  }

  found
}

fn applies(when: Condition?, options: Set<Name>) -> Bool {
  condition = when else return true
  options.has_all(Set.of(condition.all_of))
    and not options.has_any(Set.of(condition.none_of))
    and (condition.any_of.size == 0 or options.has_any(Set.of(condition.any_of)))
}

pub data Expansion { shown: List<Shown> = [], problems: Set<Text> = Set() }

fn Expansion.visit(
  edit self,
  catalog: Catalog,
  plan: Plan,
  path: List<Name>,
  blocks: [Block],
  depth: Int,
) {
  options = catalog.options[plan.machine]
  module = path[path.size - 1]
  in_warning = path.any(name => catalog.modules[name].kind == :warning)
  for block in blocks {
    match block {
      :paragraph(p) if applies(p.when, options) => {
        @shown.push(Shown {
          module,
          id: p.id,
          german: p.text,
          in_warning,
          depth: none,
          label: none,
        })
      }
      :section(s) if applies(s.when, options) => {
        @shown.push(Shown {
          module,
          id: s.id,
          german: s.title,
          in_warning,
          depth,
          label: s.label,
          number: s.number else none,
        })

        @visit(catalog, plan, path, s.blocks, depth + 1)
      }
      :include(i) if applies(i.when, options) => {
        if path.has(i.module) {
          @problems.add("cycle {i.module}")
        } else if catalog.modules.get(i.module) is some(inner) {
          @visit(catalog, plan, path + [i.module], inner.blocks, depth)
        } else {
          @problems.add("no module {i.module}")
        }
      }
      else => {}
    }
  }
}

pub fn model_expansion(catalog: Catalog, plan: Plan) -> Expansion {
  var expansion = Expansion {}
  expansion.visit(catalog, plan, [plan.root], catalog.modules[plan.root].blocks, 0)
  expansion
}

// Counts back, at each depth, over the sections since the last one that's further out, as far as
// one that has a number of its own.
fn number_at(shown: [Shown], at: Size) -> Text {
  titles = shown[..at + 1].filter(line => line.depth is not none)
  depths = titles.filter_map(line => line.depth)
  var parts = List<Text>()
  for depth in 0..=depths[depths.size - 1] {
    since = (depths.find_last_where(other => other < depth) else -1) + 1
    siblings = titles[since..].filter(line => line.depth == depth)
    parts.push(match siblings.find_last_where(line => line.number is not none) {
      some(last) => "{(siblings[last].number else panic("it has one")) + siblings[last + 1..].size}"
      none => "{siblings.size}"
    })
  }

  parts.join(".")
}

fn is_number_shared(shown: [Shown], target: Size) -> Bool {
  for at, other in shown {
    if at != target
        and other.depth is not none
        and number_at(shown, at) == number_at(shown, target) {
      return true
    }
  }

  false
}

pub fn in_french(german: Str) -> Prose { "fr({german})" }

fn model_displaced(line: Shown, then: [(Text, Text)], now: [(Text, Text)]) -> Bool {
  (_, translated_from) = then.first_where(passage => passage.0 == line.id) else return false
  came_from_another = then.any(((id, german)) => id != line.id and german == line.german)
  went_to_another = now.any(((id, german)) => id != line.id and german == translated_from)
  line.german != translated_from and (came_from_another or went_to_another)
}

pub data Expected { text: Text, problems: Set<Text>, outdated: Set<Text> }

pub fn model_edition(catalog: Catalog, seen: Seen, plan: Plan) -> Expected {
  Expansion { shown, problems: found } = model_expansion(catalog, plan)

  var problems = found, outdated = Set<Text>(), printed = List<Text>()
  for at, line in shown {
    Sight { passages, kinds } = (seen.get(line.module) else Sight {})
    now = all_passages(catalog.modules[line.module].blocks)
    is_current = passages == now
    earlier = passages.first_where(passage => passage.0 == line.id)

    var words: Text = line.german
    if earlier is some((_, german))
        and (is_current or not line.in_warning)
        and (german == line.german or not kinds.has(:warning))
        and not model_displaced(line, passages, now)
        and labels.all(label => german.count("[[{label}]]") == line.german.count("[[{label}]]")) {
      words = in_french(german)
      if not is_current { outdated.add(line.module) }
    } else {
      problems.add("translate {line.module}")
    }

    for label in labels.filter(label => words.contains("[[{label}]]")) {
      if shown.count(other => other.label == label) != 1 {
        problems.add("reference {line.module} {line.id} {label}")
      } else if shown.find_where(other => other.label == label) is some(target) {
        words = words.replace("[[{label}]]", number_at(shown, target))
        if is_number_shared(shown, target) {
          problems.add("reference {line.module} {line.id} {label}")
        }
      }
    }

    number = if line.depth is none { "" } else { "{number_at(shown, at)} " }
    printed.push("{number}{if line.in_warning { "⚠ " } else { "" }}{words}\n")
  }

  Expected { text: printed.join("\n"), problems, outdated }
}
