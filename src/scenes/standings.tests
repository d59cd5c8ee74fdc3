// How editions stand against their latest releases, and which are among the reissues.
import sql
import tasks
import server/scenarios { wait }
import ../core/names { Name }
import ../core/samples { include, only_with, section }
import ../main { with_server }
import ./helpers/direct_sql { delay_releases, release_as_earlier_build }
import ./helpers/examples { care_section, set_up_care, set_up_released_care }
import ./helpers/replies { has_no_reissues, reissues_in, standings_of, summaries }
import ./helpers/requests {
  Manual, one_paragraph, release, save_french, save_machine, save_manual, save_module, save_warning,
}

with main

test "a manual lists its editions, each with its own latest release if it has one" {
  with_server(() => {
    eva = set_up_care()
    expect standings_of(eva, "service") == [
      "service/lx/de ready unreleased",
      "service/lx/fr ready unreleased",
      "service/plain/de ready unreleased",
      "service/plain/fr ready unreleased",
    ]

    expect has_no_reissues(eva)
    for _ in 0..2 { expect release(eva, "plain", "fr").status() == 201 }
    listed = eva.get("/manuals/service/editions")
    expect listed.json_at("items.2")
      == `{"manual":"service","machine":"plain","language":"de","state":"ready","standing":"unreleased","changed_warnings":[]}`
    expect listed.json_at("items.3")
      == `{"manual":"service","machine":"plain","language":"fr","state":"ready","standing":"unchanged","changed_warnings":[],"release":2}`
    expect standings_of(eva, "card")[1] == "card/plain/fr ready unreleased"
    expect eva.get("/manuals/other/editions").status() == 404
  })
}

test "a manual's editions come in pages, in the order of their bytes" {
  with_server(() => {
    eva = set_up_care()
    for machine in ["a_1", "a-2", "a3"] { save_machine(eva, machine) }
    save_manual(eva, "card", Manual {
      root: "beam",
      machines: ["a_1", "a-2", "a3"],
      languages: ["pta", "pt-br", "de"],
    })

    var page = eva.get("/manuals/card/editions?limit=2"), listed = summaries(page, "items")
    for _ in 0..4 {
      page = eva.get("/manuals/card/editions?limit=2&after={page.text_at("next")}")
      listed.append(summaries(page, "items"))
    }

    expect not page.contains("next")
    expect listed == ["a-2", "a3", "a_1"].flat_map(machine => [
      "card/{machine}/de ready unreleased",
      "card/{machine}/pt-br blocked unreleased",
      "card/{machine}/pta blocked unreleased",
    ])

    expect eva.get("/manuals/card/editions?after=x").status() == 400
    save_manual(eva, "card", Manual { root: "beam", machines: [], languages: ["de"] })
    expect standings_of(eva, "card") == []
  })
}

test "a warning whose reference gets another number only leaves its editions behind" {
  with_server(() => {
    eva = set_up_released_care()
    save_module(eva, "care", :text, [section("preface", "Vorwort"), care_section()])
    expect standings_of(eva, "service") == [
      "service/lx/de ready behind",
      "service/lx/fr blocked behind",
      "service/plain/de ready behind",
      "service/plain/fr blocked behind",
    ]

    expect has_no_reissues(eva)
  })
}

test "a reworded warning puts the editions that show it among the reissues, while they're listed" {
  with_server(() => {
    eva = set_up_released_care()
    save_warning(eva, "beam", "Schutzbrille tragen!")
    for (language, state) in [("de", "ready"), ("fr", "blocked")] {
      expect reissues_in(eva, language) == [
        "card/plain/{language} {state} warnings_changed beam",
        "service/lx/{language} {state} warnings_changed beam",
      ]
    }

    expect standings_of(eva, "service")[2..]
      == ["service/plain/de ready unchanged", "service/plain/fr ready unchanged"]
    expect eva.get("/reissues/de").json_at("editions.0")
      == eva.get("/manuals/card/editions").json_at("items.0")

    save_manual(eva, "card", Manual { root: "beam", machines: ["plain"], languages: ["fr"] })
    expect reissues_in(eva, "de") == ["service/lx/de ready warnings_changed beam"]
    expect reissues_in(eva, "it") == [] and eva.get("/reissues/FR").status() == 404
  })
}

test "a corrected translation of a warning counts, against each edition's latest release" {
  with_server(() => {
    eva = set_up_released_care()
    save_french(eva, "hot", "Très chaud ! Voir [[care]].")
    expect reissues_in(eva, "de") == []
    expect reissues_in(eva, "fr")
      == ["service/lx/fr ready warnings_changed hot", "service/plain/fr ready warnings_changed hot"]

    expect release(eva, "lx", "fr").status() == 201
    save_french(eva, "hot", "Chaud ! Voir [[care]].")
    expect reissues_in(eva, "fr") == ["service/lx/fr ready warnings_changed hot"]
  })
}

test "a warning that an option adds counts, and so does one that's made ordinary text" {
  with_server(() => {
    eva = set_up_released_care()
    save_machine(eva, "plain", ["laser"])
    for language in ["de", "fr"] {
      expect reissues_in(eva, language) == ["service/plain/{language} ready warnings_changed beam"]
    }

    save_module(eva, "hot", :text, one_paragraph("Heiß! Siehe [[care]]."))
    for language in ["de", "fr"] {
      expect reissues_in(eva, language) == [
        "service/lx/{language} ready warnings_changed hot",
        "service/plain/{language} ready warnings_changed beam hot",
      ]
    }
  })
}

test "a reworded warning that gets the same French again is only reissued in German" {
  with_server(() => {
    eva = set_up_released_care()
    save_warning(eva, "beam", "Nie in den Strahl blicken!")
    save_french(eva, "beam", "Ne pas fixer le faisceau !")
    expect reissues_in(eva, "de")
      == ["card/plain/de ready warnings_changed beam", "service/lx/de ready warnings_changed beam"]
    expect reissues_in(eva, "fr") == []

    listed = standings_of(eva, "service") + standings_of(eva, "card")
    expect listed.count(summary => summary.ends_with("/fr ready unchanged")) == 3
  })
}

test "an edition with a missing module or a cycle is unknown, and comes after the changed ones" {
  included: Name = each("gone", "care")
  with_server(() => {
    eva = set_up_released_care()
    save_module(eva, "care", :text, [care_section(), include(included, only_with("laser"))])
    save_warning(eva, "hot", "Sehr heiß! Siehe [[care]].")
    expect reissues_in(eva, "de")
      == ["service/plain/de ready warnings_changed hot", "service/lx/de blocked unknown"]
  })
}

test "reworded text leaves the German behind, or unknown if its release is an old one" {
  is_old = each(false, true)
  with_server(() => {
    eva = set_up_released_care()
    if is_old { release_as_earlier_build() }
    save_module(eva, "care", :text, [care_section("Filter reinigen.")])
    german = if is_old { "unknown" } else { "behind" }
    expect standings_of(eva, "service") == [
      "service/lx/de ready {german}",
      "service/lx/fr ready unchanged",
      "service/plain/de ready {german}",
      "service/plain/fr ready unchanged",
    ]
  })
}

test "standings and reissues are those of one moment, though a release is made as they're read" {
  with_server(() => {
    eva = set_up_released_care()

    // The readers have the modules, and wait for the translations. Meanwhile "beam" is reworded,
    // and every edition gets a release with other text.
    reword: sql.Statement = "update module set content = replace(content, 'Nicht', 'Nie')"
    release_again: sql.Statement = """
      insert into release (manual, machine, language, text, outdated, released_by)
      select manual, machine, language, 'x', outdated, released_by from release
      """

    (_, listed, reissues) = tasks.all(
      () => delay_releases(:while_reading, changes: [reword, release_again]),
      () => {
        wait(500ms)
        standings_of(eva, "card")
      },
      () => {
        wait(500ms)
        reissues_in(eva, "fr")
      },
    )

    expect listed == ["card/plain/de ready unchanged", "card/plain/fr ready unchanged"]
    expect reissues == [] and reissues_in(eva, "fr").size == 3
  })
}
