import ./catalog { Plan }
import ./samples { include, only_with, paragraph, text, warning }
import ./translation

fn plan(manual: Name, machine: Name) -> Plan { Plan { manual, root: manual, machine } }

// Manual "a" is published for three machines, and "b" for one. Nothing is translated.
fn two_manuals() -> Catalog {
  said = warning([paragraph("p", "Achtung")])
  Catalog {
    language: "fr",
    plans: [plan("a", "mini"), plan("a", "basic"), plan("a", "pro"), plan("b", "basic")],
    options: Map.of_pairs([("mini", Set()), ("basic", Set()), ("pro", Set.of(["laser"]))]),
    modules: Map.of_pairs([
      (
        "a",
        text([
          include("beam", only_with("laser")),
          include("often"),
          include("often"),
          include("shared", only_with("laser")),
        ]),
      ),
      ("b", text([include("shared"), include("also"), include("unused", only_with("laser"))])),
      ("also", said),
      ("beam", said),
      ("often", said),
      ("shared", text([paragraph("p", "Gemeinsam")])),
      ("unused", said),
    ]),
    translations: Map(),
  }
}

fn summary(catalog: Catalog) -> List<Text> {
  ranked(catalog).map(job => "{job.module} {job.manuals_held_up} {job.editions_held_up}")
}

test "jobs are ranked by manuals, then by editions, and then by name" {
  expect summary(two_manuals()) == ["shared 2 2", "often 1 3", "also 1 1", "beam 1 1"]
  expect ranked(two_manuals())[0].manuals == ["a", "b"]
}

test "a finished job is gone, and outdated ordinary text comes back last" {
  var catalog = two_manuals()
  catalog.translations["shared"] =
    translation.of(catalog.modules["shared"], Map.of_pairs([("p", "Commun")]))
  expect summary(catalog) == ["often 1 3", "also 1 1", "beam 1 1"]

  catalog.modules["shared"] = text([paragraph("p", "Geteilt")])
  expect summary(catalog) == ["often 1 3", "also 1 1", "beam 1 1", "shared 0 0"]

  // It holds up just the manual in which it's also part of a warning.
  catalog.modules["also"] = warning([include("shared")])
  expect summary(catalog) == ["often 1 3", "beam 1 1", "shared 1 1"]
}

expect ranked(Catalog { ..two_manuals(), language: "de" }).is_empty()
