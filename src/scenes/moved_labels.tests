// Warnings that refer to another section than they did in their release.
import server/scenarios { TestClient }
import ../core/content { Block, Section }
import ../core/names { Name }
import ../core/samples { include, paragraph }
import ../main { with_server }
import ./helpers/direct_sql { execute }
import ./helpers/examples { Module, Team, set_up, warning }
import ./helpers/replies { entries, reissues_in, standings_of }
import ./helpers/requests {
  Manual, one_paragraph, release, release_service, save_module, save_warning, translate,
}

with main

fn switch_on(label: Name? = "off") -> Section { Section { id: "a", title: "Einschalten", label } }

fn switch_off(label: Name? = none) -> Section { Section { id: "b", title: "Abschalten", label } }

fn book(first: Section, second: Section) -> List<Block> {
  [include("first"), :section(first), :section(second)]
}

fn move_label_to_b(editor: TestClient) {
  save_module(editor, "book", :text, book(switch_on(none), switch_off("off")))
}

fn move_label_to_a(editor: TestClient) {
  save_module(editor, "book", :text, book(switch_on(), switch_off()))
}

// The manual "service" is the text "book", for "lx". That includes the warning "first", which
// refers to the label "off" on the first of two sections. The German and the French are released.
// Returns the editor.
fn set_up_switches() -> TestClient {
  Team { eva, .. } = set_up(Manual { root: "book", machines: ["lx"] }, [
    Module {
      name: "book",
      blocks: book(switch_on(), switch_off()),
      french: `{"a":"Allumer","b":"Éteindre"}`,
    },
    warning("first", "Erst Abschnitt [[off]] ausführen!", "D'abord la section [[off]] !"),
  ])

  expect entries(release_service(eva), "released").size == 2
  eva
}

// `summary` is how both editions stand, as in "ready behind".
fn expect_both(reader: TestClient, summary: Str) {
  both = ["de", "fr"].map(language => "service/lx/{language} {summary}")
  expect standings_of(reader, "service") == both
  expect reissues_in(reader, "de") + reissues_in(reader, "fr")
    == if summary.contains("warnings_changed") { both } else { [] }
}

test "a warning whose label moves to another section is reissued, until it moves back" {
  with_server(() => {
    eva = set_up_switches()
    move_label_to_b(eva)
    expect_both(eva, "ready warnings_changed first")
    expect eva.get("/translation-jobs/fr").json_at("jobs") == "[]"

    move_label_to_a(eva)
    expect_both(eva, "ready unchanged")
  })
}

test "a warning's section may get another number and title, but not lose its label" {
  with_server(() => {
    eva = set_up_switches()
    renamed = Section { ..switch_on(), title: "Starten", number: some(some(5)) }
    save_module(eva, "book", :text, book(renamed, switch_off()))
    expect_both(eva, "ready behind")

    // The number is ambiguous, but the label is where it was.
    save_module(eva, "book", :text, book(renamed, Section {
      ..switch_off(),
      number: some(some(5)),
    }))

    expect_both(eva, "blocked behind")

    save_module(eva, "book", :text, book(Section { ..renamed, label: none }, switch_off()))
    expect_both(eva, "blocked warnings_changed first")
    for language in ["de", "fr"] {
      expect release(eva, "lx", language).text_at("obstacles.0.type") == "broken_reference"
    }
  })
}

test "a warning's section is another if it has a new id, which counts once the text differs" {
  with_server(() => {
    eva = set_up_switches()
    save_module(eva, "book", :text, book(Section { ..switch_on(), id: "c" }, switch_off()))
    expect translate(eva, "book", "fr", `{"c":"Démarrer","b":"Éteindre"}`).status() == 200
    expect standings_of(eva, "service")
      == ["service/lx/de ready unchanged", "service/lx/fr ready warnings_changed first"]
  })
}

test "a warning's section is another in another module, which counts once the text differs" {
  with_server(() => {
    eva = set_up(Manual { root: "book", machines: ["lx"], languages: ["de"] }).eva
    off = Block.section(Section { id: "a", title: "Abschalten", label: "off" })
    save_warning(eva, "first", "Erst Abschnitt [[off]] ausführen!")
    save_module(eva, "book", :text, [include("first"), off])
    expect release(eva, "lx", "de").status() == 201

    save_module(eva, "switching", :text, [off])
    moved: List<Block> = [include("first"), include("switching")]
    save_module(eva, "book", :text, moved)
    expect standings_of(eva, "service") == ["service/lx/de ready unchanged"]
    save_module(eva, "book", :text, moved + [paragraph("p", "Ende.")])
    expect standings_of(eva, "service") == ["service/lx/de ready warnings_changed first"]
  })
}

test "a label that only ordinary text refers to may move without a reissue" {
  with_server(() => {
    eva = set_up_switches()
    save_module(eva, "first", :text, one_paragraph("Erst Abschnitt [[off]] ausführen!"))
    expect entries(release_service(eva), "released").size == 2
    move_label_to_b(eva)
    expect_both(eva, "ready behind")
  })
}

test "a release from before sections were recorded is judged by its words, until it's replaced" {
  with_server(() => {
    eva = set_up_switches()
    execute("""
      insert into release (manual, machine, language, text, outdated, released_by, text_digest, warning_digests)
      select manual, machine, language, text, outdated, released_by, text_digest,
        jsonb_build_object('by_module', warning_digests::jsonb -> 'by_module')::text
      from release
      """)

    move_label_to_b(eva)
    expect_both(eva, "ready behind")
    expect entries(release_service(eva), "released").size == 2
    move_label_to_a(eva)
    expect_both(eva, "ready warnings_changed first")
  })
}
