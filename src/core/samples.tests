// Short ways for tests to write modules.
import ./content { Block, Condition, Content, Include, OwnNumber, Paragraph, Section }
import ./names { Name }
import ./prose { Prose }

pub fn text(take blocks: List<Block>) -> Content { Content { kind: :text, blocks } }
pub fn warning(take blocks: List<Block>) -> Content { Content { kind: :warning, blocks } }

pub fn paragraph(id: Name, words: Prose, when: Condition? = none) -> Block {
  :paragraph(Paragraph { id, text: words, when })
}

// Its label is the same as its id.
pub fn section(
  id: Name,
  title: Prose,
  take blocks: List<Block> = [],
  when: Condition? = none,
) -> Block {
  :section(Section { id, title, label: id, when, blocks })
}

pub fn numbered(number: OwnNumber, id: Name, title: Prose, take blocks: List<Block> = []) -> Block {
  :section(Section { id, title, label: id, number: some(some(number)), blocks })
}

pub fn include(module: Name, when: Condition? = none) -> Block {
  :include(Include { module, when })
}

pub fn only_with(option: Name) -> Condition { Condition { all_of: [option] } }
