import ./samples { include, only_with, paragraph, warning }

fn source() -> Content {
  warning([paragraph("a", "Heiß!"), paragraph("b", "Siehe [[oil]].")])
}

fn french(pairs: [(Name, Prose)]) -> Translation { of(source(), Map.of_pairs(pairs)) }

test "a translation has every passage, no other, and the same references" {
  expect french([("b", "Voir [[oil]]."), ("a", "Chaud !")]).is_current(source())
  expect french([("a", "Chaud !")]) fails :untranslated("b")
  expect french([("a", "Chaud !"), ("b", "Voir.")]) fails :other_references("b")
  expect french([("a", "Chaud !"), ("b", "[[oil]]"), ("c", "Et")]) fails :no_such_passage("c")
}

test "a change to the words outdates a translation, and a change to the structure doesn't" {
  translated = french([("a", "Chaud !"), ("b", "Voir [[oil]].")])
  (a, b) = (paragraph("a", "Heiß!"), paragraph("b", "Siehe [[oil]]."))

  expect not translated.is_current(warning([paragraph("a", "Heiß."), b]))
  expect not translated.is_current(warning([a]))
  expect not translated.is_current(warning([b, a]))
  expect not translated.is_current(warning([a, b, paragraph("c", "Neu", only_with("laser"))]))
  expect translated.is_current(warning([
    paragraph("a", "Heiß!", only_with("oil")),
    include("x"),
    b,
  ]))
}

fn numbered(texts: [Prose]) -> Content {
  samples.text(List.filled_by(texts.size, at => paragraph("s{at + 1}", texts[at])))
}

fn displaced_by(earlier: [Prose], now: [Prose]) -> List<Name> {
  texts = Map.of(numbered(earlier).passages(), passage => (passage.id, Prose("Texte")))
  of(numbered(earlier), texts).displaced_ids(numbered(now)).keys()
}

test "where two passages have the same German, only the one that changed is displaced" {
  expect displaced_by(["A", "A", "B"], ["A", "A", "C"]) == []
  expect displaced_by(["A", "A"], ["A", "B"]) == ["s2"]
  expect displaced_by(["A", "B"], ["A", "A"]) == ["s2"]
}

test "a move counts as a rewording if no German is exactly another id's" {
  expect displaced_by(["A", "B"], ["B!", "A"]) == ["s1", "s2"]
  expect displaced_by(["A", "B"], ["B!", "a"]) == []
}

test "a translation is strict from when its module is a warning until it's made again" {
  texts: Map<Name, Prose> = Map.of_pairs([("s1", "Texte")])
  plain = numbered(["A"])
  raised = warning(plain.blocks).replacing(plain)
  lowered = plain.replacing(raised)
  later = plain.replacing(lowered)

  expect not of(plain, texts).is_strict(plain.replacing(plain))
  expect of(each(plain, raised), texts).is_strict(each(raised, lowered, later))
  expect not of(lowered, texts).is_strict(later)
}
