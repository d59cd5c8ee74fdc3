// These tests run the real server beside an empty database, on a simulated network and clock.
import json
import tasks
import server/scenarios { Reply, TestClient, kill, set_peer, start, wait }
import server/test_db
import ./core/content { Kind }
import ./core/samples { include, paragraph }
import ./scenes/helpers/direct_sql {
  Delay, database_refuses, delay_releases, execute, release_as_earlier_build,
}
import ./scenes/helpers/examples {
  Team, basic_in_french, care_section, set_up, set_up_care, set_up_released_care,
  set_up_service_manual,
}
import ./scenes/helpers/replies {
  Listed, editions_in, entries, is_refused, is_saved_as, reissues_in, release_count, released_text,
  reports_in, standings_of,
}
import ./scenes/helpers/requests {
  Manual, add_account, admin, module_body, one_paragraph, release, release_service, revise,
  save_french, save_machine, save_manual, save_module, save_warning, texts_of_one, translate,
  translation_body, with_key, write_module,
}

with main

test "released text stays the same when all that it was made from is edited" {
  with_server(() => {
    Team { eva, tom } = set_up_service_manual()
    id = release(eva, "basic", "fr").int_at("id")

    save_warning(eva, "hot", "Sehr heiß!")
    expect translate(tom, "hot", "fr", `{"p":"Très chaud !"}`).status() == 200
    save_machine(eva, "basic", ["laser"])
    later = release(eva, "basic", "fr").int_at("id")
    save_manual(eva, "service", Manual { root: "hot", machines: [], languages: [] })
    kill()
    start([])

    expect released_text(tom, id) == basic_in_french
    expect tom.get("/releases/{later}/text").contains("2 Vidange\n\n⚠ Très chaud !")
    expect tom.get("/releases/{id}").int_at("released_by") == 2
    expect tom.get("/releases?manual=service&machine=basic&language=fr").int_at("items.0.id")
      == later
    for filter in ["manual=other", "machine=pro", "language=de"] {
      expect tom.get("/releases?{filter}").int_at("items.size") == 0
    }
  })
}

test "a release is filed under its own machine and language, and has that language's words" {
  with_server(() => {
    Team { eva, tom } = set_up_service_manual()
    save_manual(eva, "service", Manual {
      root: "hot",
      machines: ["basic", "pro"],
      languages: ["de", "fr", "pt", "pt-br"],
    })

    expect translate(tom, "hot", "pt", `{"p":"Quente!"}`).status() == 200
    expect release(eva, "pro", "pt-br").text_at("obstacles.0.reason") == "missing"
    expect translate(tom, "hot", "pt-br", `{"p":"Está quente!"}`).status() == 200

    for (machine, language, words) in [
      ("basic", "de", "Heiß!"),
      ("pro", "fr", "Chaud !"),
      ("basic", "pt", "Quente!"),
      ("pro", "pt-br", "Está quente!"),
    ] {
      id = release(eva, machine, language).int_at("id")
      saved = tom.get("/releases/{id}")
      expect saved.text_at("manual") == "service" and saved.text_at("machine") == machine
      expect saved.text_at("language") == language
      expect released_text(tom, id) == "⚠ {words}\n"
    }
  })
}

test "a release records the digests of its text and of each module's warnings" {
  with_server(() => {
    expect release(set_up_service_manual().eva, "basic", "fr").status() == 201
    expect test_db.rows("""
      select text_digest = sha256(convert_to(text, 'UTF8'))
        and warning_digests::jsonb -> 'by_module'
          = jsonb_build_object('hot', encode(sha256(convert_to('Chaud !' || chr(10), 'UTF8')), 'base64'))
      from release
      """)
      == [[some("t")]]
  })
}

test "the database refuses to change or delete a release" {
  with_server(() => {
    eva = set_up_service_manual().eva
    id = release(eva, "basic", "fr").int_at("id")
    expect database_refuses("update release set text = 'x'")
    expect database_refuses("delete from release")
    expect database_refuses("truncate release")
    expect released_text(eva, id) == basic_in_french
  })
}

test "an outdated warning stops a release until it's translated, and outdated text doesn't" {
  with_server(() => {
    Team { eva, tom } = set_up_service_manual()
    save_warning(eva, "hot", "Sehr heiß!")
    refused = release(eva, "basic", "fr")
    expect refused.status() == 409 and refused.text_at("obstacles.0.reason") == "outdated_warning"
    expect release_count(eva) == 0

    _ = translate(tom, "hot", "fr", `{"p":"Très chaud !"}`)
    expect release(eva, "basic", "fr").status() == 201

    save_module(eva, "hot", :text, one_paragraph("Sehr heiß!"))
    _ = translate(tom, "hot", "fr", `{"p":"Très chaud !"}`)
    save_module(eva, "hot", :text, one_paragraph("Warm."))
    id = release(eva, "basic", "fr").int_at("id")
    expect eva.get("/releases/{id}").json_at("outdated") == `["hot"]`
  })
}

test "a release that races with an edit and its translation has one whole version, or is refused" {
  with_server(() => {
    Team { eva, tom } = set_up_service_manual()

    // Releases are sent before, with, between and after the two writes, at 2 s and 4 s.
    replies = tasks.map_index(6, i => {
      wait(1s * i)
      if i > 0 { return release(eva, "basic", "fr") }

      wait(2s)
      _ = eva.put("/modules/hot", module_body(1, :warning, one_paragraph("Sehr heiß!")))
      wait(2s)
      tom.put("/modules/hot/translations/fr", translation_body(2, `{"p":"Très chaud !"}`, 1))
    })

    expect replies[0].status() == 200
    outcomes = replies[1..].map(reply => {
      if reply.status() == 409 { return reply.text_at("obstacles.0.reason") }
      released_text(eva, reply.int_at("id"))
    })

    var in_order = outcomes
    in_order.dedup()
    later = basic_in_french.replace("Chaud", "Très chaud")
    expect in_order == [copy basic_in_french, "outdated_warning", later]
  })
}

test "a slow release doesn't come out with a warning's old translation after the warning is edited" {
  with_server(() => {
    eva = set_up_service_manual().eva
    (_, _, listed_after_edit) = tasks.all(
      () => delay_releases(:while_saving),
      () => {
        wait(500ms)
        expect release(eva, "basic", "fr").status() == 201
      },
      () => {
        wait(1s)
        save_warning(eva, "hot", "Sehr heiß!")
        release_count(eva)
      },
    )

    // It has the old warning, so it has to be there by the time that the edit is answered.
    expect released_text(eva, 1) == basic_in_french
    expect listed_after_edit == 1
  })
}

// All that an edition is made from.
type Source = manual | machine | root_module | included_module | translation

// Changes what the French edition for "basic" says, or blocks it.
fn edit_source(editor: TestClient, source: Source) -> Reply {
  match source {
    :manual =>
      revise(editor, "/manuals/service", `{"root":"hot","machines":["basic"],"languages":["fr"]}`)
    :machine => revise(editor, "/machines/basic", `{"options":["laser"]}`)
    :root_module => write_module(editor, "service", :text, [include("beam")])
    :included_module => write_module(editor, "hot", :warning, one_paragraph("Sehr heiß!"))
    :translation => translate(editor, "hot", "fr", `{"p":"Brûlant !"}`)
  }
}

test "once any edit is answered, no release appears that was made without it" {
  set_time_limit(120s)
  (source, delay) = (each(Source.all), each(Delay.all))
  with_server(() => {
    eva = set_up_service_manual().eva
    (_, released, listed_after_edit) = tasks.all(
      () => delay_releases(delay),
      () => {
        wait(500ms)
        release(eva, "basic", "fr")
      },
      () => {
        wait(1s)
        expect edit_source(eva, source).status() < 300
        release_count(eva)
      },
    )

    edited = eva.get("/manuals/service/editions/basic/fr")
    if released.status() == 409 {
      expect released.json_at("obstacles") == edited.json_at("obstacles")
    } else {
      text = released_text(eva, released.int_at("id"))
      if text == basic_in_french {
        expect listed_after_edit == 1
      } else {
        expect text == edited.text_at("text")
      }
    }
  })
}

test "a retry doesn't release twice, even if a reply is lost" {
  set_time_limit(120s)
  with_server(() => {
    eva = with_key(set_up_service_manual().eva, "k")
    _ = simulate(only: [:lost_reply], () => release(eva, "basic", "fr"))
    id = release(eva, "basic", "fr").int_at("id")
    expect release_count(eva) == 1
    expect released_text(eva, id) == basic_in_french
  })
}

// ## Releasing a whole manual

test "a whole manual is released as its previews are, and a second call finds it unchanged" {
  with_server(() => {
    eva = set_up_care()
    expect release_service(add_account("tea", "translator")).status() == 403

    first = release_service(eva)
    expect editions_in(first, "released") == ["lx/de", "lx/fr", "plain/de", "plain/fr"]
    expect editions_in(first, "unchanged") == []
    for Listed { machine, language, id } in entries(first, "released") {
      saved = eva.get("/releases/{id}")
      expect saved.text_at("manual") == "service" and saved.int_at("released_by") == 2
      expect saved.text_at("machine") == machine and saved.text_at("language") == language
      expect released_text(eva, id)
        == eva.get("/manuals/service/editions/{machine}/{language}").text_at("text")
    }

    again = release_service(eva)
    expect entries(again, "unchanged") == entries(first, "released")
    expect editions_in(again, "released") == [] and release_count(eva) == 4
    expect release(eva, "lx", "de").status() == 201 and release_count(eva) == 5
  })
}

test "a call chooses among the machines and languages that the manual lists" {
  with_server(() => {
    eva = set_up_care()
    for selection in [
      `{"machines":["lx","nope"]}`,
      `{"machines":["LX"]}`,
      `{"machines":[],"languages":["it"]}`,
    ] {
      expect is_refused(release_service(eva, selection), "not_listed")
    }

    expect is_refused(eva.post("/manuals/card/releases", `{"machines":["lx"]}`), "not_listed")
    expect release_service(eva, `{"machines":null}`).status() == 400
    expect release_service(eva, `{"machine":["lx"]}`).status() == 400
    expect eva.post("/manuals/other/releases", `{}`).status() == 404
    for selection in [`{"machines":[]}`, `{"languages":[]}`] {
      expect release_service(eva, selection).body == `{"released":[],"unchanged":[]}`
    }

    twice = release_service(eva, `{"machines":["plain","plain"],"languages":["fr","de","fr"]}`)
    expect editions_in(twice, "released") == ["plain/de", "plain/fr"] and release_count(eva) == 2
  })
}

test "a call may choose 500 editions and no more, and a name that isn't listed is refused first" {
  set_time_limit(120s)
  with_server(() => {
    eva = set_up_care()
    machines = List.filled_by(6, at => "m{at}")
    for machine in machines { save_machine(eva, machine) }
    manual = json.object()
      .text("root", "beam")
      .put("machines", machines)
      .put("languages", List.filled_by(100, at => "fr-{at}"))
    expect revise(eva, "/manuals/service", manual.finish()).status() == 200

    expect is_refused(release_service(eva), "too_many")
    unlisted = json.object().put("machines", machines + ["lx"]).finish()
    expect is_refused(release_service(eva, unlisted), "not_listed")
    five = json.object().put("machines", machines[..5] + machines[..5]).finish()
    expect release_service(eva, five).int_at("editions.size") == 500
  })
}

test "one blocked edition stops the whole call, but the others can be chosen without it" {
  with_server(() => {
    eva = set_up_released_care()
    first_text = released_text(eva, 1)
    save_warning(eva, "beam", "Schutzbrille tragen!")

    refused = release_service(eva)
    expect refused.status() == 409 and refused.text_at("code") == "blocked"
    expect refused.json_at("editions")
      == `[{"machine":"lx","language":"fr","obstacles":[{"type":"needs_translation","module":"beam","reason":"outdated_warning"}]}]`
    expect release_count(eva) == 6

    expect release_service(eva, `{"languages":["de"]}`).body
      == `{"released":[{"machine":"lx","language":"de","id":7}],"unchanged":[{"machine":"plain","language":"de","id":3}]}`
    expect reissues_in(eva, "de") == ["card/plain/de ready warnings_changed beam"]
    expect released_text(eva, 1) == first_text and first_text.contains("Strahl")

    save_module(eva, "care", :text, [include("gone")])
    all = release_service(eva)
    expect List.filled_by(
      4,
      at => "{all.text_at("editions.{at}.machine")}/{all.text_at("editions.{at}.language")}",
    ) == ["lx/de", "lx/fr", "plain/de", "plain/fr"]
  })
}

test "a whole manual's releases name their outdated text, and record their warnings" {
  with_server(() => {
    eva = set_up_care()
    save_module(eva, "care", :text, [care_section("Filter reinigen.")])
    id = entries(release_service(eva), "released")[1].id
    expect eva.get("/releases/{id}").json_at("outdated") == `["care"]`

    save_french(eva, "beam", "Porter des lunettes !")
    expect reissues_in(eva, "fr") == ["service/lx/fr ready warnings_changed beam"]
  })
}

test "calls at once release a change just once, even over releases from an earlier build" {
  set_time_limit(120s)
  (is_old, call_count) = (each(false, true), each(2, 6))
  with_server(() => {
    eva = set_up_released_care()
    if is_old { release_as_earlier_build() }
    save_module(eva, "care", :text, [care_section("Filter reinigen.")])
    before = release_count(eva)

    // Every call has arrived before any can save. test/standings.py races two servers.
    (_, replies) = tasks.all(
      () => delay_releases(:while_saving),
      () => {
        wait(500ms)
        tasks.map_index(call_count, _ => release_service(eva))
      },
    )

    expect replies.flat_map(reply => editions_in(reply, "released")) == ["lx/de", "plain/de"]
    expect release_count(eva) == before + 2
    expect standings_of(eva, "service").count(it => it.ends_with("ready unchanged")) == 4
    ids = replies.map(reply => {
      Set.of((entries(reply, "released") + entries(reply, "unchanged")).map(entry => entry.id))
    })

    expect ids.all(found => found.size == 4 and found == ids[0])
  })
}

test "manuals that are released at once take turns, and leave the database to readers" {
  set_time_limit(120s)
  with_server(() => {
    eva = set_up_care()
    manual = `{"root":"care","machines":["lx","plain"],"languages":["de","fr"]}`
    for at in 0..24 { expect eva.put("/manuals/m{at}", manual).status() == 200 }

    (_, replies, count_meanwhile) = tasks.all(
      () => delay_releases(:while_saving),
      () => tasks.map_index(24, at => {
        wait(500ms + 10ms * at)
        eva.post("/manuals/m{at}/releases", `{}`)
      }),
      () => {
        wait(1s)
        release_count(eva)
      },
    )

    // A call that was overtaken, or that had to start again, would upset the ids.
    ids = replies.flat_map(reply => entries(reply, "released").map(entry => entry.id).sorted())
    expect ids == List.filled_by(96, at => at + 1)
    expect count_meanwhile == 0
  })
}

test "if the database refuses a call's last release, none of them is saved" {
  with_server(() => {
    eva = set_up_care()
    execute("alter table release add check (machine <> 'plain' or language <> 'fr')")

    expect release_service(eva).status() >= 400 and release_count(eva) == 0
    expect entries(release_service(eva, `{"machines":["lx"]}`), "released").size == 2
  })
}

// The text of each edition of "service", or none if it's blocked, by "machine/language".
fn previews(reader: TestClient) -> Map<Text, Text?> {
  listed = reports_in(reader.get("/manuals/service/editions"), "items")
  Map.of(listed, it => {
    preview = reader.get("/manuals/service/editions/{it.machine}/{it.language}")
    (
      "{it.machine}/{it.language}",
      if it.state == :ready { some(preview.text_at("text")) } else { none },
    )
  })
}

test "a whole manual is released entirely before an edit is answered, or entirely with it" {
  set_time_limit(120s)
  (source, delay) = (each(Source.all), each(Delay.all))
  with_server(() => {
    eva = set_up_service_manual().eva
    before = previews(eva)
    (_, reply, count_after_edit) = tasks.all(
      () => delay_releases(delay),
      () => {
        wait(500ms)
        release_service(eva)
      },
      () => {
        wait(1s)
        expect edit_source(eva, source).status() < 300
        release_count(eva)
      },
    )

    after = previews(eva)
    expect after != before
    if reply.status() == 409 {
      expect after.values().has(none) and release_count(eva) == 0
    } else {
      texts = Map.of(entries(reply, "released"), it => {
        ("{it.machine}/{it.language}", some(released_text(eva, it.id)))
      })

      expect (texts == before and count_after_edit == 4) or texts == after
      expect release_count(eva) == texts.size
    }
  })
}

test "a retry of a whole manual gets the first answer, even if that was lost" {
  set_time_limit(120s)
  with_server(() => {
    eva = set_up_care()
    retrying = with_key(eva, "k")
    _ = simulate(only: [:lost_reply], () => release_service(retrying))
    first = release_service(retrying)
    expect entries(first, "released").size == 4

    save_french(eva, "beam", "Porter des lunettes !")
    expect release_service(retrying).body == first.body and release_count(eva) == 4
    expect release_service(retrying, `{"machines":["lx"]}`).text_at("code") == "key_reused"
  })
}

test "a whole release that's refused leaves its key free, and twins release once" {
  with_server(() => {
    eva = set_up_care()
    retrying = with_key(eva, "k")
    save_warning(eva, "beam", "Schutzbrille tragen!")
    expect release_service(retrying).text_at("code") == "blocked"
    expect is_refused(release_service(retrying, `{"machines":["nope"]}`), "not_listed")

    save_french(eva, "beam", "Porter des lunettes !")
    twins = tasks.map_index(2, _ => release_service(retrying))
    expect entries(twins[0], "released").size == 4 and twins[1].body == twins[0].body
    expect release(retrying, "lx", "de").text_at("code") == "key_reused" and release_count(eva) == 4
  })
}

// ## Releasing a whole manual while others work

// Releases "service" on a slow database, so that it takes seconds, as a large manual does.
// Meanwhile `work` is done in rounds, counting from 1. Also returns the last round that ended
// before the release was there.
fn release_during(editor: TestClient, work: concurrent fn(Int)) -> (Reply, Int) {
  set_peer("sql", :slow(100ms))
  outcome = tasks.all(
    () => release_service(editor),
    () => {
      for round in 1..=100 {
        work(round)
        if admin().get("/releases?manual=service&machine=pro").int_at("items.size") > 0 {
          return round - 1
        }
      }

      100
    },
  )

  set_peer("sql", :ok)
  outcome
}

fn release_label(editor: TestClient) -> Reply {
  editor.post("/manuals/label/editions/mini/de/releases", "")
}

// With its twelve editions, a release outlasts several rounds of other work.
const busy_service = Manual { root: "service", machines: ["basic", "m1", "m2", "m3", "m4", "pro"] }

// The manual "service", and "label", which shares nothing with it. So few keys have been used that
// Postgres scans them all to find one. Returns the editor.
fn set_up_busy_service() -> TestClient {
  eva = set_up_service_manual().eva
  for machine in ["m1", "m2", "m3", "m4", "mini"] { save_machine(eva, machine) }
  save_manual(eva, "service", busy_service)
  save_module(eva, "label", :text, one_paragraph("Typ 1"))
  save_manual(eva, "label", Manual { root: "label", machines: ["mini"], languages: ["de"] })
  for at in 0..10 {
    expect release_label(with_key(eva, "old-{at}")).status() == 201
  }

  execute("analyze")
  eva
}

test "a whole manual is released with a key, while others use keys too" {
  set_time_limit(120s)
  with_server(() => {
    eva = set_up_busy_service()
    (reply, _) = release_during(with_key(eva, "whole"), round => {
      expect release_label(with_key(admin(), "new-{round}")).status() == 201
    })

    expect entries(reply, "released").size == 12
    expect release_service(with_key(eva, "whole")).body == reply.body
    expect eva.get("/releases?manual=service").int_at("items.size") == 12
  })
}

test "a whole manual is released while a translator keeps saving, and misses no answered save" {
  set_time_limit(120s)
  with_server(() => {
    Team { eva, tom } = set_up_service_manual()
    save_french(tom, "hot", "Chaud 0 !")
    (reply, last_round) = release_during(eva, round => save_french(tom, "hot", "Chaud {round} !"))

    expect editions_in(reply, "released") == ["basic/de", "basic/fr", "pro/de", "pro/fr"]
    for entry in entries(reply, "released").filter(entry => entry.language == "fr") {
      expect released_text(tom, entry.id).contains("Chaud {last_round} !")
    }
  })
}

// Each kind of write that can meet a release of "service". The last two touch nothing of it.
type Write =
  | manual
  | machine
  | module
  | translation
  | first_translation
  | new_include
  | own_edition
  | sharing_edition
  | token
  | other_module
  | other_edition

// None of these blocks an edition.
fn send(client: TestClient, write: Write, round: Int) -> Reply {
  match write {
    :manual => revise(client, "/manuals/service", json.encode(busy_service))
    :machine =>
      revise(client, "/machines/basic", [`{"options":[]}`, `{"options":["laser"]}`][round % 2])
    :module => write_module(client, "hot", [Kind.warning, :text][round % 2], one_paragraph("Heiß!"))
    :translation => translate(client, "hot", "fr", texts_of_one("Chaud {round} !"))
    :first_translation => translate(client, "hot", "it-{round}", texts_of_one("Caldo!"))
    :new_include => {
      save_module(admin(), "part-{round}", :text, [])
      blocks = [paragraph("p", "Heiß!"), include("part-{round}")]
      write_module(client, "hot", :warning, blocks)
    }
    :own_edition => release(client, "basic", "de")
    :sharing_edition => client.post("/manuals/card/editions/mini/de/releases", "")
    :token => client.post("/accounts/3/token", "")
    :other_module => write_module(client, "label", :text, one_paragraph("Typ {round}"))
    :other_edition => release_label(client)
  }
}

test "whatever others keep saving, with keys or without, they and a whole release all succeed" {
  set_time_limit(240s)
  (write, has_keys) = (each(Write.all), each(false, true))
  with_server(() => {
    eva = set_up_busy_service()
    save_manual(eva, "card", Manual { root: "hot", machines: ["mini"], languages: ["de"] })

    (reply, last_round) = release_during(
      if has_keys { with_key(eva, "whole") } else { eva },
      round => {
        client = if has_keys { with_key(admin(), "new-{round}") } else { admin() }
        expect send(client, write, round).status() < 300
      },
    )

    expect entries(reply, "released").size + entries(reply, "unchanged").size == 12
    expect last_round < 100
    if write is :other_module | :other_edition { expect last_round >= 2 }  // They didn't wait.
  })
}

test "more saves than there are connections wait for a release that takes nearly its minute" {
  set_time_limit(120s)
  with_server(() => {
    Team { eva, tom } = set_up_service_manual()
    (_, reply, saves) = tasks.all(
      () => delay_releases(:while_saving, 58s),
      () => {
        wait(500ms)
        release_service(eva)
      },
      () => tasks.map_index(30, at => {
        wait(1s + 10ms * at)
        match at {
          0 => edit_source(admin(), :manual)
          1 => send(admin(), :machine, 0)
          2 => send(admin(), :translation, 0)
          3 => write_module(eva, "beam", :warning, one_paragraph("Strahlung!"))
          28 => eva.put("/options/pump", `{"description":"Pumpe"}`)
          29 => admin().post("/accounts/2/token", "")
          else => tom.put(
            "/modules/hot/translations/it-{at}",
            translation_body(1, texts_of_one("Caldo!")),
          )
        }
      }),
    )

    expect entries(reply, "released").size == 4
    expect saves.map(save => save.status()).filter(status => status >= 300) == []
  })
}

test "a module that's included just as a whole release begins is released, and its edits wait" {
  with_server(() => {
    eva = set_up_service_manual().eva
    save_warning(eva, "late", "Spät!")
    (_, _, reply, count_after_edit) = tasks.all(
      () => delay_releases(:while_reading),
      () => delay_releases(:while_saving, 4s),
      () => {
        wait(500ms)
        release_service(eva, `{"languages":["de"]}`)
      },
      () => {
        wait(1s)
        save_module(eva, "hot", :text, [include("late")])
        wait(2s)
        save_warning(eva, "late", "Zu spät!")
        release_count(eva)
      },
    )

    expect count_after_edit == 2
    for entry in entries(reply, "released") {
      expect released_text(eva, entry.id).contains("⚠ Spät!")
    }
  })
}

test "a first translation waits for a whole release, which could otherwise read it unlocked" {
  with_server(() => {
    Team { eva, tom } = set_up_service_manual()
    (_, _, count_after_save) = tasks.all(
      () => delay_releases(:while_saving),
      () => {
        wait(500ms)
        release_service(eva)
      },
      () => {
        wait(1s)
        expect is_saved_as(translate(tom, "hot", "it", texts_of_one("Caldo!")), 1)
        release_count(eva)
      },
    )

    expect count_after_save == 4
  })
}

// ## Small manuals, each from an empty database

test "a newer release doesn't shift the next page of releases" {
  with_server(() => {
    eva = set_up(Manual { root: "hot", machines: ["lx"], languages: ["de"] }).eva
    save_warning(eva, "hot", "Heiß!")
    for _ in 0..3 { expect release(eva, "lx", "de").status() == 201 }
    first = eva.get("/releases?limit=2")
    expect first.int_at("items.size") == 2
    expect first.int_at("items.0.id") == 3 and first.int_at("items.1.id") == 2

    expect release(eva, "lx", "de").status() == 201
    second = eva.get("/releases?limit=2&after={first.text_at("next")}")
    expect second.int_at("items.size") == 1 and second.int_at("items.0.id") == 1
    expect not second.contains("next")
  })
}
