import ./content { Content }
import ./names { Name }
import ./samples { include, only_with, paragraph, section, text, warning }

fn library() -> Map<Name, Content> {
  Map.of_pairs([
    (
      "root",
      text([
        paragraph("intro", "Zuerst [[oil]] lesen."),
        section("laser", "Laser", [include("oil-change", only_with("twin"))], only_with("laser")),
        include("oil-change", only_with("oil")),
      ]),
    ),
    ("oil-change", text([section("oil", "Ölwechsel", [include("hot")])])),
    ("hot", warning([paragraph("p", "Heiß!")])),
  ])
}

fn in_german(options: [Name]) -> Verdict {
  modules = library()
  assemble(outline.expand(modules, "root", Set.of(options)))
}

fn Verdict.text(self) -> Text? {
  if self is :ready(ready) { ready.text } else { none }
}

test "a reference becomes the number that its section has for this machine" {
  expect in_german(["oil"]).text() == "Zuerst 1 lesen.\n\n1 Ölwechsel\n\n⚠ Heiß!\n"
  expect in_german(["oil", "laser"]).text()
    == "Zuerst 2 lesen.\n\n1 Laser\n\n2 Ölwechsel\n\n⚠ Heiß!\n"
}

test "a reference to a section that this machine doesn't have is broken" {
  reference = Reference { module: "root", passage: "intro", label: "oil", found_in: [] }
  expect in_german(["laser"]) == :blocked([:broken_reference(reference)])
}

test "a reference to a section that's included twice is ambiguous" {
  found_in: List<Text> = ["oil-change", "oil-change"]
  reference = Reference { module: "root", passage: "intro", label: "oil", found_in }
  expect in_german(["oil", "laser", "twin"]) == :blocked([:ambiguous_reference(reference)])
}

test "a section may be included twice if nothing refers to it" {
  var modules = library()
  modules["root"] = text([include("oil-change"), include("oil-change")])
  expect assemble(outline.expand(modules, "root", Set())) is :ready(_)
}

test "an edition with a missing module is blocked" {
  var modules = library()
  _ = modules.swap_remove("hot")
  expect assemble(outline.expand(modules, "oil-change", Set())) is :blocked([:missing_module(_)])
}
