import ./samples { include, numbered, only_with, paragraph, section, text, warning }

type Modules = Map<Name, Content>

fn summary(modules: Modules, options: [Name]) -> List<Text> {
  expand(modules, "root", Set.of(options)).lines.map(line => {
    number = if line.heading is some(heading) { "{heading.number} " } else { "" }
    "{if line.is_warning { "!" } else { "" }}{number}{line.german}"
  })
}

test "sections are numbered across modules, with no gap for one that's left out" {
  modules: Modules = Map.of_pairs([
    (
      "root",
      text([
        section("a", "A", [include("part"), section("b", "B")]),
        section("laser", "Laser", [include("part")], only_with("laser")),
        include("part"),
      ]),
    ),
    ("part", text([section("p", "Teil", [paragraph("q", "Text")])])),
  ])

  expect summary(modules, []) == ["1 A", "1.1 Teil", "Text", "1.2 B", "2 Teil", "Text"]
  expect summary(modules, ["laser"])[4..] == ["2 Laser", "2.1 Teil", "Text", "3 Teil", "Text"]
}

test "the eleventh section's first subsection isn't the first section's eleventh" {
  eleven = List.filled_by(11, at => section("s{at}", "T", [include("inner")]))
  inner = List.filled_by(11, at => section("s{at}", "U"))
  lines = summary(Map.of_pairs([("root", text(eleven)), ("inner", text(inner))]), [])
  expect lines[10..13] == ["1.10 U", "1.11 U", "2 T"] and lines[120..122] == ["11 T", "11.1 U"]
}

test "sections stay in their order, and count on from an own number under the same parent" {
  modules: Modules = Map.of_pairs([
    (
      "root",
      text([
        numbered(7, "a", "A", [section("b", "B"), include("part"), section("c", "C")]),
        section("d", "D", [section("e", "E")]),
        include("part"),
        section("f", "F"),
      ]),
    ),
    ("part", text([numbered(0, "p", "Teil", [numbered(999, "q", "Q"), section("r", "R")])])),
  ])

  expect summary(modules, []).join(", ")
    == "7 A, 7.1 B, 7.0 Teil, 7.0.999 Q, 7.0.1000 R, 7.1 C, 8 D, 8.1 E, 0 Teil, 0.999 Q, 0.1000 R, 1 F"
}

test "ordinary text is a warning where a warning includes it, and only there" {
  modules: Modules = Map.of_pairs([
    ("root", text([include("shock"), include("unplug")])),
    ("shock", warning([paragraph("p", "Gefahr"), include("unplug")])),
    ("unplug", text([paragraph("p", "Stecker ziehen")])),
  ])

  expect summary(modules, []) == ["!Gefahr", "!Stecker ziehen", "Stecker ziehen"]
}

test "a missing module or a cycle is reported once, for the machines that reach it" {
  modules: Modules = Map.of_pairs([
    ("root", text([include("part"), include("part")])),
    ("part", text([include("root", only_with("laser")), include("gone", only_with("pump"))])),
  ])

  expect expand(modules, "root", Set()).obstacles == []
  expect expand(modules, "root", Set.of(["laser", "pump"])).obstacles == [
    :include_cycle(Inclusion { module: "root", included_by: "part" }),
    :missing_module(Inclusion { module: "gone", included_by: "part" }),
  ]

  expect expand(modules, "other", Set()).obstacles
    == [:missing_module(Inclusion { module: "other", included_by: none })]
}

// Each of the modules m1 to m{length} includes the next, `times` times.
fn chain(length: Int, times: Size) -> Modules {
  var modules = Modules()
  for i in 1..length {
    modules["m{i}"] = text(List.filled(times, include("m{i + 1}")))
  }

  modules["m{length}"] = text([paragraph("p", "Ende")])
  modules
}

test "a manual that's too deep or doubles too often is stopped" {
  expect expand(chain(48, 1), "m1", Set()).lines.size == 1
  expect expand(chain(49, 1), "m1", Set()).obstacles == [:too_large]
  expect expand(chain(40, 2), "m1", Set()).obstacles == [:too_large]
}

test "a manual may have 200,000 blocks, and no more" {
  var modules = chain(2, 100_000)
  expect expand(modules, "m1", Set()).lines.size == 100_000

  modules["m1"].blocks.push(paragraph("p", "Zu viel"))
  expect expand(modules, "m1", Set()).obstacles == [:too_large]
}

test "a manual with too much text is stopped" {
  var modules = chain(3, 2)
  modules["m3"] = text([paragraph("p", "x".repeat(1_000_000))])
  expect expand(modules, "m1", Set()).lines.size == 4

  modules["m3"] = text([paragraph("p", "x".repeat(1_000_001))])
  expect expand(modules, "m1", Set()).obstacles == [:too_large]
}
