// Releasing a whole manual in one call. locks.tests has the races with other calls.
import json
import tasks
import ../core/samples { include }
import ../main { with_server }
import ./helpers/direct_sql { execute }
import ./helpers/examples { care_section, set_up_care, set_up_released_care }
import ./helpers/replies {
  Listed, editions_in, entries, is_refused, reissues_in, release_count, released_text,
}
import ./helpers/requests {
  add_account, release, release_service, revise, save_french, save_machine, save_module,
  save_warning, with_key,
}

with main

test "a whole manual is released as its previews are, and a second call finds it unchanged" {
  with_server(() => {
    eva = set_up_care()
    expect release_service(add_account("tea", "translator")).status() == 403

    first = release_service(eva)
    expect editions_in(first, "released") == ["lx/de", "lx/fr", "plain/de", "plain/fr"]
    expect editions_in(first, "unchanged") == []
    for Listed { machine, language, id } in entries(first, "released") {
      saved = eva.get("/releases/{id}")
      expect saved.text_at("manual") == "service" and saved.int_at("released_by") == 2
      expect saved.text_at("machine") == machine and saved.text_at("language") == language
      expect released_text(eva, id)
        == eva.get("/manuals/service/editions/{machine}/{language}").text_at("text")
    }

    again = release_service(eva)
    expect entries(again, "unchanged") == entries(first, "released")
    expect editions_in(again, "released") == [] and release_count(eva) == 4
    expect release(eva, "lx", "de").status() == 201 and release_count(eva) == 5
  })
}

test "a call chooses among the machines and languages that the manual lists" {
  with_server(() => {
    eva = set_up_care()
    for selection in [
      `{"machines":["lx","nope"]}`,
      `{"machines":["LX"]}`,
      `{"machines":[],"languages":["it"]}`,
    ] {
      expect is_refused(release_service(eva, selection), "not_listed")
    }

    expect is_refused(eva.post("/manuals/card/releases", `{"machines":["lx"]}`), "not_listed")
    expect release_service(eva, `{"machines":null}`).status() == 400
    expect release_service(eva, `{"machine":["lx"]}`).status() == 400
    expect eva.post("/manuals/other/releases", `{}`).status() == 404
    for selection in [`{"machines":[]}`, `{"languages":[]}`] {
      expect release_service(eva, selection).body == `{"released":[],"unchanged":[]}`
    }

    twice = release_service(eva, `{"machines":["plain","plain"],"languages":["fr","de","fr"]}`)
    expect editions_in(twice, "released") == ["plain/de", "plain/fr"] and release_count(eva) == 2
  })
}

test "a call may choose 500 editions and no more, and a name that isn't listed is refused first" {
  set_time_limit(120s)
  with_server(() => {
    eva = set_up_care()
    machines = List.filled_by(6, at => "m{at}")
    for machine in machines { save_machine(eva, machine) }
    manual = json.object()
      .text("root", "beam")
      .put("machines", machines)
      .put("languages", List.filled_by(100, at => "fr-{at}"))
    expect revise(eva, "/manuals/service", manual.finish()).status() == 200

    expect is_refused(release_service(eva), "too_many")
    unlisted = json.object().put("machines", machines + ["lx"]).finish()
    expect is_refused(release_service(eva, unlisted), "not_listed")
    five = json.object().put("machines", machines[..5] + machines[..5]).finish()
    expect release_service(eva, five).int_at("editions.size") == 500
  })
}

test "one blocked edition stops the whole call, but the others can be chosen without it" {
  with_server(() => {
    eva = set_up_released_care()
    first_text = released_text(eva, 1)
    save_warning(eva, "beam", "Schutzbrille tragen!")

    refused = release_service(eva)
    expect refused.status() == 409 and refused.text_at("code") == "blocked"
    expect refused.json_at("editions")
      == `[{"machine":"lx","language":"fr","obstacles":[{"type":"needs_translation","module":"beam","reason":"outdated_warning"}]}]`
    expect release_count(eva) == 6

    expect release_service(eva, `{"languages":["de"]}`).body
      == `{"released":[{"machine":"lx","language":"de","id":7}],"unchanged":[{"machine":"plain","language":"de","id":3}]}`
    expect reissues_in(eva, "de") == ["card/plain/de ready warnings_changed beam"]
    expect released_text(eva, 1) == first_text and first_text.contains("Strahl")

    save_module(eva, "care", :text, [include("gone")])
    all = release_service(eva)
    expect List.filled_by(
      4,
      at => "{all.text_at("editions.{at}.machine")}/{all.text_at("editions.{at}.language")}",
    ) == ["lx/de", "lx/fr", "plain/de", "plain/fr"]
  })
}

test "a whole manual's releases name their outdated text, and record their warnings" {
  with_server(() => {
    eva = set_up_care()
    save_module(eva, "care", :text, [care_section("Filter reinigen.")])
    id = entries(release_service(eva), "released")[1].id
    expect eva.get("/releases/{id}").json_at("outdated") == `["care"]`

    save_french(eva, "beam", "Porter des lunettes !")
    expect reissues_in(eva, "fr") == ["service/lx/fr ready warnings_changed beam"]
  })
}

test "if the database refuses a call's last release, none of them is saved" {
  with_server(() => {
    eva = set_up_care()
    execute("alter table release add check (machine <> 'plain' or language <> 'fr')")

    expect release_service(eva).status() >= 400 and release_count(eva) == 0
    expect entries(release_service(eva, `{"machines":["lx"]}`), "released").size == 2
  })
}

test "a retry of a whole manual gets the first answer, even if that was lost" {
  set_time_limit(120s)
  with_server(() => {
    eva = set_up_care()
    retrying = with_key(eva, "k")
    _ = simulate(only: [:lost_reply], () => release_service(retrying))
    first = release_service(retrying)
    expect entries(first, "released").size == 4

    save_french(eva, "beam", "Porter des lunettes !")
    expect release_service(retrying).body == first.body and release_count(eva) == 4
    expect release_service(retrying, `{"machines":["lx"]}`).text_at("code") == "key_reused"
  })
}

test "a whole release that's refused leaves its key free, and twins release once" {
  with_server(() => {
    eva = set_up_care()
    retrying = with_key(eva, "k")
    save_warning(eva, "beam", "Schutzbrille tragen!")
    expect release_service(retrying).text_at("code") == "blocked"
    expect is_refused(release_service(retrying, `{"machines":["nope"]}`), "not_listed")

    save_french(eva, "beam", "Porter des lunettes !")
    twins = tasks.map_index(2, _ => release_service(retrying))
    expect entries(twins[0], "released").size == 4 and twins[1].body == twins[0].body
    expect release(retrying, "lx", "de").text_at("code") == "key_reused" and release_count(eva) == 4
  })
}
