// The text of one title or paragraph. It refers to a section by that section's label, as in
// "Siehe Abschnitt [[oelwechsel]]."
import ./names

pub type Prose = Text
  where is_prose(it), "must be one line of text, with [[ and ]] only around a label"

pub type Span = words(Str) | reference(Str)

// Returns none if a reference is malformed. That includes a stray "]]", which is usually a typo.
fn parse(text: Str) -> List<Span>? {
  var found = List<Span>(), rest = text
  loop {
    (words, opened) = rest.cut_text("[[")
    if words.contains("]]") { return none }
    found.push(:words(words))

    (label, closed) = (opened else return found).cut_text("]]")
    if not names.is_name(label) { return none }
    found.push(:reference(label))
    rest = try closed
  }
}

fn is_prose(text: Str) -> Bool {
  not text.is_blank() and text.bytes.all(byte => byte >= ' ') and parse(text) is not none
}

pub fn spans(text: Str) -> List<Span> { parse(text) else panic("the text came from a Prose") }

// Returns the label of each reference, in the order that they're written.
pub fn references(text: Str) -> List<Str> {
  spans(text).filter_map(span => if span is :reference(label) { some(label) } else { none })
}

// The order is ignored, since another language may need another.
pub fn have_same_references(first: Str, second: Str) -> Bool {
  references(first).sorted() == references(second).sorted()
}
