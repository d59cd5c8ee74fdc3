import ./samples { include, only_with, paragraph, warning }

fn source() -> Content {
  warning([paragraph("a", "Heiß!"), paragraph("b", "Siehe [[oil]].")])
}

fn french(pairs: [(Name, Prose)]) -> Translation { of(source(), Map.of_pairs(pairs)) }

test "a translation has every passage, no other, and the same references" {
  expect french([("b", "Voir [[oil]]."), ("a", "Chaud !")]).is_current(source())
  expect french([("a", "Chaud !")]) fails :untranslated("b")
  expect french([("a", "Chaud !"), ("b", "Voir.")]) fails :other_references("b")
  expect french([("a", "Chaud !"), ("b", "[[oil]]"), ("c", "Et")]) fails :no_such_passage("c")
}

test "a change to the words outdates a translation, and a change to the structure doesn't" {
  translated = french([("a", "Chaud !"), ("b", "Voir [[oil]].")])
  (a, b) = (paragraph("a", "Heiß!"), paragraph("b", "Siehe [[oil]]."))

  expect not translated.is_current(warning([paragraph("a", "Heiß."), b]))
  expect not translated.is_current(warning([a]))
  expect not translated.is_current(warning([b, a]))
  expect not translated.is_current(warning([a, b, paragraph("c", "Neu", only_with("laser"))]))
  expect translated.is_current(warning([
    paragraph("a", "Heiß!", only_with("oil")),
    include("x"),
    b,
  ]))
}
