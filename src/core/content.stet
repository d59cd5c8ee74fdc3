// What a module says in German. The structure is kept only here, and every language shares it.
import json { Json }
import ./names { Name }
import ./prose { Prose }

pub type Kind = text | warning

// `past_warnings` counts the module's earlier revisions that were warnings, apart from any that
// were replaced before the count was kept.
pub data Content { kind: Kind, blocks: List<Block>, past_warnings: Size = 0 }
pub Content is Json { is_saved = true }

pub spec fn Content.follows(self, earlier: Content) -> Bool {
  @past_warnings == earlier.past_warnings + if earlier.kind == :warning { 1 } else { 0 }
}

// Returns what to save for this content, if it replaces `earlier`.
pub fn Content.replacing(take self, earlier: Content?) -> Content {
  replaced = earlier else return self
  added = if replaced.kind == :warning { 1 } else { 0 }
  Content { ..self, past_warnings: replaced.past_warnings + added }
}

pub type Block = paragraph(Paragraph) | section(Section) | include(Include)
pub Block is Json { tag = :member("type") }

// An `id` ties a passage to its translations, and is unique in its module. A `label` is what
// references use. Sections for different machines may share one.
pub data Paragraph { id: Name, text: Prose, when: Condition? = none }

pub data Section {
  id: Name,
  title: Prose,
  label: Name? = none,
  number: OwnNumber?? = none,  // It's `??` only to tell a null from a number that's left out.
  when: Condition? = none,
  blocks: List<Block> = [],
} where number is not some(none), "can't have null as its number"

// The last part of a section's printed number, if its editor has chosen one.
pub type OwnNumber = Int where 0 <= it <= 999

pub fn Section.own_number(self) -> OwnNumber? { try @number }

pub data Include { module: Name, when: Condition? = none }

// The machine must have all of `all_of`, none of `none_of`, and one of `any_of` if that lists some.
pub data Condition { all_of: Options = [], any_of: Options = [], none_of: Options = [] }
pub type Options = List<Name> where it.size <= 50

pub fn Condition.holds(self, options: Set<Name>) -> Bool {
  @all_of.all(option => options.has(option))
    and (@any_of.is_empty() or @any_of.any(option => options.has(option)))
    and not @none_of.any(option => options.has(option))
}

pub fn Block.condition(self) -> read Condition? {
  match self {
    :paragraph(paragraph) => paragraph.when
    :section(section) => section.when
    :include(include) => include.when
  }
}

// The block and all those inside it, in reading order, whatever their conditions.
pub spec fn with_inner(block: Block) -> [Block] {
  :section(section) = block else return [block]
  [block] + section.blocks.flat_map(inner => with_inner(inner))
}

pub spec fn flattened(blocks: [Block]) -> [Block] { blocks.flat_map(block => with_inner(block)) }

// It goes item by item, since a test run never takes a list of borrows as identical to one of
// values.
spec fn are_same(borrowed: [read Block], blocks: [Block]) -> Bool {
  borrowed.size == blocks.size and every at, block in blocks { identical(borrowed[at], block) }
}

fn collect_blocks(blocks: [Block]) -> List<read Block> {
  claim are_same(result, flattened(blocks))

  var found = List<read Block>()
  for block in blocks {
    found.push(block)
    if block is :section(section) { found.append(collect_blocks(section.blocks)) }
  }

  found
}

// A title or a paragraph, which is what a translator translates.
pub data Passage is Json { id: Name, text: Prose }

// Returns the module's own passages in reading order, whatever their conditions.
pub fn Content.passages(self) -> List<Passage> {
  // No title or paragraph can change without changing this list.
  claim every block in flattened(@blocks) {
    match block {
      :paragraph(paragraph) => result.has(Passage { id: paragraph.id, text: paragraph.text })
      :section(section) => result.has(Passage { id: section.id, text: section.title })
      :include(_) => true
    }
  }

  collect_blocks(@blocks).filter_map(block => match block {
    :paragraph(paragraph) => some(Passage { id: paragraph.id, text: paragraph.text })
    :section(section) => some(Passage { id: section.id, text: section.title })
    :include(_) => none
  })
}

pub fn Content.options_named(self) -> List<Name> {
  // One that was left out could be misspelled without being refused.
  claim every block in flattened(@blocks) {
    if block.condition() is some(condition) {
      every option in condition.all_of + condition.any_of + condition.none_of { result.has(option) }
    }
  }

  var named = List<Name>()
  for block in collect_blocks(@blocks) {
    condition = block.condition() else continue
    named.append(condition.all_of + condition.any_of + condition.none_of)
  }

  names.distinct(named)
}

pub fn Content.modules_included(self) -> List<Name> {
  claim every block in flattened(@blocks) {
    if block is :include(include) { result.has(include.module) }
  }

  collect_blocks(@blocks).filter_map(block => {
    if block is :include(include) { some(include.module) } else { none }
  })
}

pub spec fn have_distinct_ids(passages: [Passage]) -> Bool {
  passages.all_distinct(passage => passage.id)
}

pub fn Content.repeated_id(self) -> Name? {
  claim (result is none) == have_distinct_ids(@passages())

  var seen = Set<Name>()
  passages = @passages()
  for at, passage in passages {
    invariant have_distinct_ids(passages[..at])
    invariant every id: Name {
      seen.has(id) == any earlier in 0..at { passages[earlier].id == id }
    }

    if seen.has(passage.id) { return passage.id }
    seen.add(passage.id)
  }

  none
}

// How many sections are inside one another, at most.
pub fn nesting(blocks: [Block]) -> Int {
  blocks
      .map(block => if block is :section(section) { 1 + nesting(section.blocks) } else { 0 })
      .max()
    else 0
}
