fn oil_change() -> Content {
  json.decode<Content>("""
    \{"kind": "text", "blocks": [
      \{"type": "section", "id": "title", "title": "Ölwechsel", "blocks": [
        \{"type": "include", "module": "hot-oil", "when": \{"any_of": ["turbo", "heater"]}},
        \{"type": "paragraph", "id": "drain", "text": "Ablassen.", "when": \{"none_of": ["pump"]}}]},
      \{"type": "paragraph", "id": "end", "text": "Fertig.", "when": \{"all_of": ["pump"]}}]}
    """)
}

test "passages, options and includes are found inside sections, whatever their conditions" {
  expect oil_change().passages().map(passage => passage.id) == ["title", "drain", "end"]
  expect oil_change().options_named() == ["heater", "pump", "turbo"]
  expect oil_change().modules_included() == ["hot-oil"]
  expect nesting(oil_change().blocks) == 1
}

test "an id that's used twice is found" {
  var content = oil_change()
  expect content.repeated_id() is none
  content.blocks.push(:paragraph(Paragraph { id: "drain", text: "Noch einmal." }))
  expect content.repeated_id() == "drain"
}

test "a condition needs all of its three lists to agree" {
  condition = Condition { all_of: ["a", "b"], any_of: ["c", "d"], none_of: ["e"] }
  expect condition.holds(Set.of(["a", "b", "d"]))
  expect not condition.holds(Set.of(["a", "d"]))
  expect not condition.holds(Set.of(["a", "b"]))
  expect not condition.holds(Set.of(["a", "b", "d", "e"]))
  expect Condition {}.holds(Set())
}
