// The text of one title or paragraph. It refers to a section by that section's label, as in
// "Siehe Abschnitt [[oelwechsel]]."
import unicode
import ./names

pub type Prose = Text
  where is_prose(it), "must be one line of text, with [[ and ]] only around a label"

pub type Span = words(Str) | reference(Str)

spec fn written(spans: [Span]) -> [u8] {
  spans.flat_map(span => match span {
    :words(words) => words.bytes
    :reference(label) => "[[" + label + "]]"
  })
}

// Words and references take turns, so no reference is left among the words, or split between two
// runs of them.
spec fn are_well_formed(spans: [Span]) -> Bool {
  every at, span in spans {
    match span {
      :words(words) => at % 2 == 0 and not words.contains("[[") and not words.contains("]]")
      :reference(label) => at % 2 == 1 and names.is_name(label)
    }
  }
}

// Returns none if a reference is malformed. That includes a stray "]]", which is usually a typo.
fn parse(text: Str) -> List<Span>? {
  claim if result is some(all) { written(all) == text and are_well_formed(all) }

  var found = List<Span>(), rest = text
  loop {
    invariant written(found) + rest == text and are_well_formed(found) and found.size % 2 == 0

    (words, opened) = rest.cut_text("[[")
    if words.contains("]]") { return none }
    found.push(:words(words))

    (label, closed) = (opened else return found).cut_text("]]")
    if not names.is_name(label) { return none }
    found.push(:reference(label))
    rest = try closed
  }
}

fn is_prose(text: Str) -> Bool {
  not text.is_blank() and text.bytes.all(byte => byte >= ' ') and parse(text) is not none
}

fn is_visible(char: Char) -> Bool { not (char.is_space() or unicode.is_default_ignorable(char)) }

// These two say whether a passage may be saved. They aren't part of Prose, which is also tested as
// rows are read, so that one passage from before them can't make a whole catalog unreadable.
pub fn is_one_visible_line(text: Str) -> Bool {
  chars = text.char_list()
  chars.any(is_visible)
    and not chars.any(
      char => unicode.category(char) is :control | :line_separator | :paragraph_separator
    )
}

// Such a passage would read as a warning, whether or not it's guarded as one.
pub fn begins_with_warning_sign(text: Str) -> Bool {
  text.char_list().first_where(is_visible) == '⚠'
}

pub fn spans(text: Str) -> List<Span> {
  // No character is lost or added, and every reference is found.
  claim written(result) == text and are_well_formed(result)

  parse(text) else panic("the text came from a Prose")
}

// Returns the label of each reference, in the order that they're written.
pub fn references(text: Str) -> List<Str> {
  spans(text).filter_map(span => if span is :reference(label) { some(label) } else { none })
}

// The order is ignored, since another language may need another.
pub fn have_same_references(first: Str, second: Str) -> Bool {
  claim if result {
    (every span in spans(first) { span is :words(_) or spans(second).has(span) })
      and every span in spans(second) { span is :words(_) or spans(first).has(span) }
  }

  references(first).sorted() == references(second).sorted()
}
