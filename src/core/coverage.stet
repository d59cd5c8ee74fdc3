// Defines, for claims, which passages a machine's edition has to show. It shares no code with the
// walk in outline.stet, which is proved to agree with it.
import ./content { Block, Condition, Content, flattened }
import ./names { Name }

pub spec data Occurrence {
  module: Str,
  id: Str,
  german: Str,
  is_warning: Bool,
  depth: Int?,  // How many sections are around a title. It's none for a paragraph.
  label: Str?,
  own_number: Int?,
}

// Where a block is. `path` has the modules around it, from the manual's root inward, and `depth`
// counts the sections around it.
pub spec data Context { modules: Map<Name, Content>, options: Set<Name>, path: [Str], depth: Int }

pub spec fn Context.inside(self, module: Str) -> Context {
  Context { ..self, path: @path + [module] }
}

pub spec fn Context.in_section(self) -> Context { Context { ..self, depth: @depth + 1 } }

// Text is a warning if any module around it is one.
pub spec fn Context.is_warning(self) -> Bool {
  any name in @path { @modules.get(name)?.kind == :warning }
}

pub spec fn applies(when: Condition?, options: Set<Name>) -> Bool {
  condition = when else return true
  (every option in condition.all_of { options.has(option) })
    and (every option in condition.none_of { not options.has(option) })
    and (condition.any_of.size == 0 or any option in condition.any_of { options.has(option) })
}

// All that an include of the module shows, in reading order. `levels` is only there to end the
// recursion, and `is_whole` is false if it cuts anything off.
pub spec fn shown(name: Str, context: Context, levels: Int) -> [Occurrence] {
  decreases (max(levels, 0), 0)

  module = context.modules.get(name) else return []
  if levels <= 0 or context.path.has(name) { return [] }
  module.blocks.flat_map(block => shown_by(block, name, context.inside(name), levels - 1))
}

pub spec fn shown_by(block: Block, module: Str, context: Context, levels: Int) -> [Occurrence] {
  decreases (max(levels, 0), 1)

  is_warning = context.is_warning()
  match block {
    :paragraph(paragraph) if applies(paragraph.when, context.options) => {
      [
        Occurrence {
          module,
          id: paragraph.id,
          german: paragraph.text,
          is_warning,
          depth: none,
          label: none,
          own_number: none,
        },
      ]
    }
    :section(section) if applies(section.when, context.options) and levels > 0 => {
      [
        Occurrence {
          module,
          id: section.id,
          german: section.title,
          is_warning,
          depth: context.depth,
          label: section.label,
          own_number: section.number else none,
        },
      ]
        + section.blocks.flat_map(
          inner => shown_by(inner, module, context.in_section(), levels - 1)
        )
    }
    :include(include) if applies(include.when, context.options) =>
      shown(include.module, context, levels)
    else => []
  }
}

pub spec fn shown_by_all(
  blocks: [Block],
  module: Str,
  context: Context,
  levels: Int,
) -> [Occurrence] {
  blocks.flat_map(block => shown_by(block, module, context, levels))
}

// Every module that the machine needs from here on exists, and none of them includes itself.
pub spec fn is_whole(name: Str, context: Context, levels: Int) -> Bool {
  decreases (max(levels, 0), 0)

  module = context.modules.get(name) else return false
  if levels <= 0 or context.path.has(name) { return false }
  every block in module.blocks { is_block_whole(block, context.inside(name), levels - 1) }
}

spec fn is_block_whole(block: Block, context: Context, levels: Int) -> Bool {
  decreases (max(levels, 0), 1)

  match block {
    :section(section) if applies(section.when, context.options) => {
      levels > 0 and every inner in section.blocks {
        is_block_whole(inner, context.in_section(), levels - 1)
      }
    }
    :include(include) if applies(include.when, context.options) =>
      is_whole(include.module, context, levels)
    else => true
  }
}

pub spec fn are_whole(blocks: [Block], context: Context, levels: Int) -> Bool {
  every block in blocks { is_block_whole(block, context, levels) }
}

// It's one of the titles and paragraphs of the module that it names.
pub spec fn Occurrence.is_in(self, modules: Map<Name, Content>) -> Bool {
  modules.get(@module) is some(source) and any block in flattened(source.blocks) {
    match block {
      :paragraph(paragraph) => paragraph.id == @id and paragraph.text == @german
      :section(section) => section.id == @id and section.title == @german
      :include(_) => false
    }
  }
}

// Such an occurrence is among the passages that its module lists for translators.
pub proof fn is_listed(shown: Occurrence, modules: Map<Name, Content>) {
  require shown.is_in(modules)
  claim any passage in modules[shown.module].passages() {
    passage.id == shown.id and passage.text == shown.german
  }
}

pub proof fn shows_own_passages(name: Str, context: Context, levels: Int) {
  decreases (max(levels, 0), 0)
  claim every passage in shown(name, context, levels) { passage.is_in(context.modules) }

  if levels > 0 and context.modules.get(name) is some(source) {
    prove every block in source.blocks {
      every passage in shown_by(block, name, context.inside(name), levels - 1) {
        passage.is_in(context.modules)
      }
    } by {
      block_shows_own_passages(block, name, context.inside(name), levels - 1)
    }
  }
}

proof fn block_shows_own_passages(block: Block, module: Str, context: Context, levels: Int) {
  decreases (max(levels, 0), 1)
  require context.modules.get(module) is some(source) and every part in content.with_inner(block) {
    any own in flattened(source.blocks) { identical(own, part) }
  }

  claim every passage in shown_by(block, module, context, levels) { passage.is_in(context.modules) }

  if block is :include(include) { shows_own_passages(include.module, context, levels) }
  if block is :section(section) and levels > 0 {
    prove every inner in section.blocks {
      every passage in shown_by(inner, module, context.in_section(), levels - 1) {
        passage.is_in(context.modules)
      }
    } by {
      block_shows_own_passages(inner, module, context.in_section(), levels - 1)
    }
  }
}
