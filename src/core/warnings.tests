import ./content { Block, Content }
import ./names { Name }
import ./samples { include, only_with, paragraph, section, text, warning }
import ./translation { Translation }

// The warnings of a manual with these blocks. `hot` is that module, and "beam" and "note" are
// fixed.
fn found_in(blocks: List<Block>, hot: Content, language: Name = "de") -> Warnings {
  modules = Map<Name, Content>.of_pairs([
    ("root", text(blocks)),
    ("hot", hot),
    ("beam", warning([paragraph("p", "Strahl!")])),
    ("note", text([paragraph("p", "Hinweis")])),
  ])

  // Only "hot" is translated, from what `two_steps` says.
  french = translation.of(two_steps(), Map.of_pairs([("a", "Chaud !"), ("b", "Attendre.")]))
  translations = Map<Name, Translation>.of_pairs([("hot", french)])
  of(outline.expand(modules, "root", Set()).lines, Wording(language, modules, translations))
}

fn two_steps() -> Content {
  warning([paragraph("a", "Heiß!"), paragraph("b", "Warten.")])
}

// What has changed since a release that had "hot" as `two_steps`, and then "beam".
fn changed(blocks: List<Block>, hot: Content = two_steps()) -> List<Text> {
  found_in(blocks, hot).changed_since(found_in(both(), two_steps()).record())
}

fn both() -> List<Block> { [include("hot"), include("beam")] }

test "a module's warnings change if they're reworded, reordered, repeated, joined or dropped" {
  hot = each(
    warning([paragraph("a", "Sehr heiß!"), paragraph("b", "Warten.")]),
    warning([paragraph("b", "Warten."), paragraph("a", "Heiß!")]),
    warning([paragraph("a", "Heiß!"), paragraph("b", "Warten."), paragraph("c", "Warten.")]),
    warning([paragraph("a", "Heiß!Warten.")]),
    warning([paragraph("a", "Heiß!"), paragraph("b", "Warten.", only_with("laser"))]),
    text(two_steps().blocks),
  )

  expect changed(both(), hot) == ["hot"]
}

test "warnings change if they're included once more, or no longer" {
  expect changed(both() + [include("hot")]) == ["hot"]
  expect changed([]) == ["beam", "hot"]
}

test "text that a warning includes counts for its own module" {
  expect changed(both(), warning(two_steps().blocks + [include("note")])) == ["note"]
}

test "ids, section numbers, ordinary text and the order of modules don't count" {
  expect changed(both(), warning([paragraph("x", "Heiß!"), section("y", "Warten.")])) == []
  expect changed([include("beam"), section("s", "Neu", [include("hot")]), include("note")]) == []
}

test "a warning counts as changed while it has no current translation" {
  released = found_in([include("hot")], two_steps(), "fr").record()
  expect found_in([include("hot")], two_steps(), "fr").changed_since(released) == []
  expect found_in(both() + [include("note")], two_steps(), "fr").changed_since(released) == ["beam"]

  longer = warning(two_steps().blocks + [paragraph("c", "Laser aus.", only_with("laser"))])
  expect found_in([include("hot")], longer, "fr").changed_since(released) == ["hot"]
}
