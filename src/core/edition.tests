import ./content { Block, Content }
import ./names { Name }
import ./obstacles { Gap }
import ./prose { Prose }
import ./samples { include, numbered, only_with, paragraph, section, text, warning }
import ./translation { Translation }

fn library() -> Map<Name, Content> {
  Map.of_pairs([
    (
      "root",
      text([
        paragraph("intro", "Zuerst [[oil]] lesen."),
        section("laser", "Laser", [include("oil-change", only_with("twin"))], only_with("laser")),
        include("oil-change", only_with("oil")),
      ]),
    ),
    ("oil-change", text([section("oil", "Ölwechsel", [include("hot")])])),
    ("hot", warning([paragraph("p", "Heiß!")])),
  ])
}

type Translations = Map<Name, Translation>

fn edition(
  modules: Map<Name, Content>,
  options: [Name],
  language: Str = "de",
  translations: Translations = Map(),
) -> Verdict {
  wording = Wording(language, modules, translations)
  assemble(outline.expand(modules, "root", Set.of(options)), wording)
}

fn in_german(options: [Name]) -> Verdict { edition(library(), options) }

fn Verdict.text(self) -> Text? {
  if self is :ready(ready) { ready.text } else { none }
}

test "a reference becomes the number that its section has for this machine" {
  expect in_german(["oil"]).text() == "Zuerst 1 lesen.\n\n1 Ölwechsel\n\n⚠ Heiß!\n"
  expect in_german(["oil", "laser"]).text()
    == "Zuerst 2 lesen.\n\n1 Laser\n\n2 Ölwechsel\n\n⚠ Heiß!\n"
}

test "a reference to a section that this machine doesn't have is broken" {
  reference = Reference { module: "root", passage: "intro", label: "oil", found_in: [] }
  expect in_german(["laser"]) == :blocked([:broken_reference(reference)])
}

test "a reference to a section that's included twice is ambiguous" {
  found_in: List<Text> = ["oil-change", "oil-change"]
  reference = Reference { module: "root", passage: "intro", label: "oil", found_in }
  expect in_german(["oil", "laser", "twin"]) == :blocked([:ambiguous_reference(reference)])
}

test "a section may be included twice if nothing refers to it" {
  var modules = library()
  modules["root"] = text([include("oil-change"), include("oil-change")])
  expect edition(modules, []) is :ready(_)
}

// The German edition, if its root has those words, those sections and then the oil change.
fn after_sections(words: Prose, sections: List<Block>) -> Verdict {
  var modules = library()
  modules["root"] = text([paragraph("intro", words)] + sections + [include("oil-change")])
  edition(modules, [])
}

fn shares_number(label: Str, number: Str, found_in: List<Text>) -> Verdict {
  reference = Reference { module: "root", passage: "intro", label, number, found_in }
  :blocked([:ambiguous_reference(reference)])
}

test "a reference is ambiguous if another section has its number, whichever of them chose it" {
  sections: List<Block> = [numbered(7, "a", "A"), numbered(6, "b", "B")]
  expect after_sections("[[a]]", sections) == shares_number("a", "7", ["root", "oil-change"])
  expect after_sections("[[oil]]", sections) == shares_number("oil", "7", ["root", "oil-change"])
  expect after_sections("[[b]]", sections).text() == "6\n\n7 A\n\n6 B\n\n7 Ölwechsel\n\n⚠ Heiß!\n"
}

test "a reference to a subsection is only ambiguous if its whole number is shared" {
  sections: List<Block> = [
    section("a", "A", [section("a1", "A"), section("a2", "A")]),
    numbered(1, "b", "B", [section("b1", "B")]),
  ]

  expect after_sections("[[b1]]", sections) == shares_number("b1", "1.1", ["root", "root"])
  expect after_sections("[[a2]] [[oil]]", sections).text() is some(printed)
    and printed.starts_with("1.2 2\n")
}

test "an edition with a missing module is blocked" {
  var modules = library()
  _ = modules.swap_remove("hot")
  expect edition(modules, ["oil"]) is :blocked([:missing_module(_)])
}

fn translated(name: Name, pairs: [(Name, Prose)]) -> (Name, Translation) {
  (name, translation.of(library()[name], Map.of_pairs(pairs)))
}

fn french() -> Translations {
  Map.of_pairs([
    translated("root", [("intro", "Lire [[oil]]."), ("laser", "Laser")]),
    translated("oil-change", [("oil", "Vidange")]),
    translated("hot", [("p", "Chaud !")]),
  ])
}

// Returns the French edition after one module has been edited, and not translated again.
fn french_after(name: Name, take edited: Content) -> Verdict {
  var modules = library()
  modules[name] = edited
  edition(modules, ["oil"], "fr", french())
}

fn needs(module: Str, reason: Gap) -> Obstacle {
  :needs_translation(Untranslated { module, reason })
}

test "a translated edition has the same sections and numbers as the German" {
  expect edition(library(), ["oil", "laser"], "fr", french())
    == :ready(Releasable { text: "Lire 2.\n\n1 Laser\n\n2 Vidange\n\n⚠ Chaud !\n", outdated: [] })
}

test "each reference gets its own number, in the order that the translation has them" {
  var modules = library(), translations = french()
  modules["root"] = warning([section("top", "[[top]] vor [[oil]]", [include("oil-change")])])
  texts: Map<Name, Prose> = Map.of_pairs([("top", "[[oil]] après [[top]]")])
  translations["root"] = translation.of(modules["root"], texts)
  expect edition(modules, [], "fr", translations).text()
    == "1 ⚠ 1.1 après 1\n\n1.1 ⚠ Vidange\n\n⚠ Chaud !\n"
}

test "every obstacle is reported at once" {
  expect edition(library(), ["laser"], "fr")
    is :blocked([:needs_translation(_), :broken_reference(_)])
  expect edition(library(), ["oil"], "fr")
    == :blocked([needs("root", :missing), needs("oil-change", :missing), needs("hot", :missing)])
}

test "an outdated warning blocks, even if the change is to a passage that isn't shown" {
  edited = each(
    warning([paragraph("p", "Sehr heiß!")]),
    warning([paragraph("p", "Heiß!"), paragraph("q", "Neu", only_with("laser"))]),
  )

  expect french_after("hot", edited) == :blocked([needs("hot", :outdated_warning)])
}

test "outdated ordinary text is released, and named" {
  edited =
    text([section("oil", "Öl wechseln", [include("hot"), paragraph("n", "Neu", only_with("x"))])])
  expect french_after("oil-change", edited)
    == :ready(Releasable { text: "Lire 1.\n\n1 Vidange\n\n⚠ Chaud !\n", outdated: ["oil-change"] })
}

test "outdated ordinary text blocks once it's inside a warning" {
  var modules = library()
  modules["oil-change"] = text([section("oil", "Öl wechseln")])
  modules["root"] = warning([include("oil-change")])
  expect edition(modules, [], "fr", french()) == :blocked([needs("oil-change", :outdated_warning)])
}

test "a new passage, or one whose references have changed, has to be translated" {
  edited = each(
    text([section("oil", "Ölwechsel", [paragraph("new", "Neu")])]),
    text([section("oil", "Ölwechsel ([[oil]])")]),
  )

  expect french_after("oil-change", edited) == :blocked([needs("oil-change", :incomplete)])
}

test "a displaced title blocks as incomplete, or in a warning as an outdated warning" {
  var modules = library()
  modules["oil-change"] =
    text([section("oil", "Wartung", [paragraph("p", "Ölwechsel", only_with("x"))])])
  expect edition(modules, ["oil"], "fr", french()) == :blocked([needs("oil-change", :incomplete)])

  modules["root"] = warning([include("oil-change")])
  expect edition(modules, [], "fr", french()) == :blocked([needs("oil-change", :outdated_warning)])
}

test "a warning that's added to a procedure appears in its older translation too" {
  edited = text([section("oil", "Ölwechsel", [include("hot"), include("hot")])])
  expect french_after("oil-change", edited).text()
    == "Lire 1.\n\n1 Vidange\n\n⚠ Chaud !\n\n⚠ Chaud !\n"
}

test "an edition may print 16 MB, and no more" {
  extra = each(0, 1)
  var modules = library(), translations = french()
  modules["root"] = text(List.filled(15, include("hot")) + [paragraph("intro", "Ende")])
  translations["hot"] = translated("hot", [("p", "x".repeat(1_000_000 - "⚠ \n\n".size))]).1
  texts: Map<Name, Prose> = Map.of_pairs([("intro", "x".repeat(999_999 + extra))])
  translations["root"] = translation.of(modules["root"], texts)
  match edition(modules, [], "fr", translations) {
    :ready(ready) => expect extra == 0 and ready.text.size == 16_000_000
    :blocked(found) => expect extra == 1 and found == [:too_large]
  }
}

test "a translation that's far longer than the German can make an edition too large" {
  var modules = library(), translations = french()
  modules["root"] = text(List.filled(17, include("hot")))
  translations["hot"] = translated("hot", [("p", "x".repeat(1_000_000))]).1
  expect edition(modules, [], "fr", translations) == :blocked([:too_large])
}
