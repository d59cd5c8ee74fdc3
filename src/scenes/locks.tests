// Releases that meet other writes, and who waits for whom.
import json
import tasks
import server/scenarios { Reply, TestClient, set_peer, wait }
import ../core/content { Kind }
import ../core/samples { include, paragraph }
import ../main { with_server }
import ./helpers/direct_sql { Delay, delay_releases, execute, release_as_earlier_build }
import ./helpers/examples {
  Team, basic_in_french, care_section, set_up_care, set_up_released_care, set_up_service_manual,
}
import ./helpers/replies {
  editions_in, entries, is_saved_as, release_count, released_text, reports_in, standings_of,
}
import ./helpers/requests {
  Manual, admin, module_body, one_paragraph, release, release_service, revise, save_french,
  save_machine, save_manual, save_module, save_warning, texts_of_one, translate, translation_body,
  with_key, write_module,
}

with main

// All that an edition is made from.
type Source = manual | machine | root_module | included_module | translation

// Changes what the French edition for "basic" says, or blocks it.
fn edit_source(editor: TestClient, source: Source) -> Reply {
  match source {
    :manual =>
      revise(editor, "/manuals/service", `{"root":"hot","machines":["basic"],"languages":["fr"]}`)
    :machine => revise(editor, "/machines/basic", `{"options":["laser"]}`)
    :root_module => write_module(editor, "service", :text, [include("beam")])
    :included_module => write_module(editor, "hot", :warning, one_paragraph("Sehr heiß!"))
    :translation => translate(editor, "hot", "fr", `{"p":"Brûlant !"}`)
  }
}

// ## A single release and an edit

test "a release that races with an edit and its translation has one whole version, or is refused" {
  with_server(() => {
    Team { eva, tom } = set_up_service_manual()

    // Releases are sent before, with, between and after the two writes, at 2 s and 4 s.
    replies = tasks.map_index(6, i => {
      wait(1s * i)
      if i > 0 { return release(eva, "basic", "fr") }

      wait(2s)
      _ = eva.put("/modules/hot", module_body(1, :warning, one_paragraph("Sehr heiß!")))
      wait(2s)
      tom.put("/modules/hot/translations/fr", translation_body(2, `{"p":"Très chaud !"}`, 1))
    })

    expect replies[0].status() == 200
    outcomes = replies[1..].map(reply => {
      if reply.status() == 409 { return reply.text_at("obstacles.0.reason") }
      released_text(eva, reply.int_at("id"))
    })

    var in_order = outcomes
    in_order.dedup()
    later = basic_in_french.replace("Chaud", "Très chaud")
    expect in_order == [copy basic_in_french, "outdated_warning", later]
  })
}

test "a slow release doesn't come out with a warning's old translation after the warning is edited" {
  with_server(() => {
    eva = set_up_service_manual().eva
    (_, _, listed_after_edit) = tasks.all(
      () => delay_releases(:while_saving),
      () => {
        wait(500ms)
        expect release(eva, "basic", "fr").status() == 201
      },
      () => {
        wait(1s)
        save_warning(eva, "hot", "Sehr heiß!")
        release_count(eva)
      },
    )

    // It has the old warning, so it has to be there by the time that the edit is answered.
    expect released_text(eva, 1) == basic_in_french
    expect listed_after_edit == 1
  })
}

test "once any edit is answered, no release appears that was made without it" {
  set_time_limit(120s)
  (source, delay) = (each(Source.all), each(Delay.all))
  with_server(() => {
    eva = set_up_service_manual().eva
    (_, released, listed_after_edit) = tasks.all(
      () => delay_releases(delay),
      () => {
        wait(500ms)
        release(eva, "basic", "fr")
      },
      () => {
        wait(1s)
        expect edit_source(eva, source).status() < 300
        release_count(eva)
      },
    )

    edited = eva.get("/manuals/service/editions/basic/fr")
    if released.status() == 409 {
      expect released.json_at("obstacles") == edited.json_at("obstacles")
    } else {
      text = released_text(eva, released.int_at("id"))
      if text == basic_in_french {
        expect listed_after_edit == 1
      } else {
        expect text == edited.text_at("text")
      }
    }
  })
}

// ## A whole release and an edit

// The text of each edition of "service", or none if it's blocked, by "machine/language".
fn previews(reader: TestClient) -> Map<Text, Text?> {
  listed = reports_in(reader.get("/manuals/service/editions"), "items")
  Map.of(listed, it => {
    preview = reader.get("/manuals/service/editions/{it.machine}/{it.language}")
    (
      "{it.machine}/{it.language}",
      if it.state == :ready { some(preview.text_at("text")) } else { none },
    )
  })
}

test "a whole manual is released entirely before an edit is answered, or entirely with it" {
  set_time_limit(120s)
  (source, delay) = (each(Source.all), each(Delay.all))
  with_server(() => {
    eva = set_up_service_manual().eva
    before = previews(eva)
    (_, reply, count_after_edit) = tasks.all(
      () => delay_releases(delay),
      () => {
        wait(500ms)
        release_service(eva)
      },
      () => {
        wait(1s)
        expect edit_source(eva, source).status() < 300
        release_count(eva)
      },
    )

    after = previews(eva)
    expect after != before
    if reply.status() == 409 {
      expect after.values().has(none) and release_count(eva) == 0
    } else {
      texts = Map.of(entries(reply, "released"), it => {
        ("{it.machine}/{it.language}", some(released_text(eva, it.id)))
      })

      expect (texts == before and count_after_edit == 4) or texts == after
      expect release_count(eva) == texts.size
    }
  })
}

test "a module that's included just as a whole release begins is released, and its edits wait" {
  with_server(() => {
    eva = set_up_service_manual().eva
    save_warning(eva, "late", "Spät!")
    (_, _, reply, count_after_edit) = tasks.all(
      () => delay_releases(:while_reading),
      () => delay_releases(:while_saving, 4s),
      () => {
        wait(500ms)
        release_service(eva, `{"languages":["de"]}`)
      },
      () => {
        wait(1s)
        save_module(eva, "hot", :text, [include("late")])
        wait(2s)
        save_warning(eva, "late", "Zu spät!")
        release_count(eva)
      },
    )

    expect count_after_edit == 2
    for entry in entries(reply, "released") {
      expect released_text(eva, entry.id).contains("⚠ Spät!")
    }
  })
}

test "a first translation waits for a whole release, which could otherwise read it unlocked" {
  with_server(() => {
    Team { eva, tom } = set_up_service_manual()
    (_, _, count_after_save) = tasks.all(
      () => delay_releases(:while_saving),
      () => {
        wait(500ms)
        release_service(eva)
      },
      () => {
        wait(1s)
        expect is_saved_as(translate(tom, "hot", "it", texts_of_one("Caldo!")), 1)
        release_count(eva)
      },
    )

    expect count_after_save == 4
  })
}

// ## Whole releases at once

test "calls at once release a change just once, even over releases from an earlier build" {
  set_time_limit(120s)
  (is_old, call_count) = (each(false, true), each(2, 6))
  with_server(() => {
    eva = set_up_released_care()
    if is_old { release_as_earlier_build() }
    save_module(eva, "care", :text, [care_section("Filter reinigen.")])
    before = release_count(eva)

    // Every call has arrived before any can save. test/standings.py races two servers.
    (_, replies) = tasks.all(
      () => delay_releases(:while_saving),
      () => {
        wait(500ms)
        tasks.map_index(call_count, _ => release_service(eva))
      },
    )

    expect replies.flat_map(reply => editions_in(reply, "released")) == ["lx/de", "plain/de"]
    expect release_count(eva) == before + 2
    expect standings_of(eva, "service").count(it => it.ends_with("ready unchanged")) == 4
    ids = replies.map(reply => {
      Set.of((entries(reply, "released") + entries(reply, "unchanged")).map(entry => entry.id))
    })

    expect ids.all(found => found.size == 4 and found == ids[0])
  })
}

test "manuals that are released at once take turns, and leave the database to readers" {
  set_time_limit(120s)
  with_server(() => {
    eva = set_up_care()
    for at in 0..24 {
      save_manual(eva, "m{at}", Manual { root: "care", machines: ["lx", "plain"] })
    }

    // A call joins the queue once its token has been looked up. This opens the connections for
    // that, or a call that had to open one could be overtaken before it got there.
    _ = tasks.map_index(16, _ => release_count(eva))

    (_, replies, count_meanwhile) = tasks.all(
      () => delay_releases(:while_saving),
      () => tasks.map_index(24, at => {
        wait(500ms + 10ms * at)
        eva.post("/manuals/m{at}/releases", `{}`)
      }),
      () => {
        wait(1s)
        release_count(eva)
      },
    )

    // A call that was overtaken, or that had to start again, would upset the ids.
    ids = replies.flat_map(reply => entries(reply, "released").map(entry => entry.id).sorted())
    expect ids == List.filled_by(96, at => at + 1)
    expect count_meanwhile == 0
  })
}

// ## A whole release while others keep working

// Releases "service" on a slow database, so that it takes seconds, as a large manual does.
// Meanwhile `work` is done in rounds, counting from 1. Also returns the last round that ended
// before the release was there.
fn release_during(editor: TestClient, work: concurrent fn(Int)) -> (Reply, Int) {
  set_peer("sql", :slow(100ms))
  outcome = tasks.all(
    () => release_service(editor),
    () => {
      for round in 1..=100 {
        work(round)
        if admin().get("/releases?manual=service&machine=pro").int_at("items.size") > 0 {
          return round - 1
        }
      }

      100
    },
  )

  set_peer("sql", :ok)
  outcome
}

fn release_label(editor: TestClient) -> Reply {
  editor.post("/manuals/label/editions/mini/de/releases", "")
}

// With its twelve editions, a release outlasts several rounds of other work.
const busy_service = Manual { root: "service", machines: ["basic", "m1", "m2", "m3", "m4", "pro"] }

// The manual "service", and "label", which shares nothing with it. So few keys have been used that
// Postgres scans them all to find one. Returns the editor.
fn set_up_busy_service() -> TestClient {
  eva = set_up_service_manual().eva
  for machine in ["m1", "m2", "m3", "m4", "mini"] { save_machine(eva, machine) }
  save_manual(eva, "service", busy_service)
  save_module(eva, "label", :text, one_paragraph("Typ 1"))
  save_manual(eva, "label", Manual { root: "label", machines: ["mini"], languages: ["de"] })
  for at in 0..10 {
    expect release_label(with_key(eva, "old-{at}")).status() == 201
  }

  execute("analyze")
  eva
}

test "a whole manual is released with a key, while others use keys too" {
  set_time_limit(120s)
  with_server(() => {
    eva = set_up_busy_service()
    (reply, _) = release_during(with_key(eva, "whole"), round => {
      expect release_label(with_key(admin(), "new-{round}")).status() == 201
    })

    expect entries(reply, "released").size == 12
    expect release_service(with_key(eva, "whole")).body == reply.body
    expect eva.get("/releases?manual=service").int_at("items.size") == 12
  })
}

test "a whole manual is released while a translator keeps saving, and misses no answered save" {
  set_time_limit(120s)
  with_server(() => {
    Team { eva, tom } = set_up_service_manual()
    save_french(tom, "hot", "Chaud 0 !")
    (reply, last_round) = release_during(eva, round => save_french(tom, "hot", "Chaud {round} !"))

    expect editions_in(reply, "released") == ["basic/de", "basic/fr", "pro/de", "pro/fr"]
    for entry in entries(reply, "released").filter(entry => entry.language == "fr") {
      expect released_text(tom, entry.id).contains("Chaud {last_round} !")
    }
  })
}

// Each kind of write that can meet a release of "service". The last two touch nothing of it.
type Write =
  | manual
  | machine
  | module
  | translation
  | first_translation
  | new_include
  | own_edition
  | sharing_edition
  | token
  | other_module
  | other_edition

// None of these blocks an edition.
fn send(client: TestClient, write: Write, round: Int) -> Reply {
  match write {
    :manual => revise(client, "/manuals/service", json.encode(busy_service))
    :machine =>
      revise(client, "/machines/basic", [`{"options":[]}`, `{"options":["laser"]}`][round % 2])
    :module => write_module(client, "hot", [Kind.warning, :text][round % 2], one_paragraph("Heiß!"))
    :translation => translate(client, "hot", "fr", texts_of_one("Chaud {round} !"))
    :first_translation => translate(client, "hot", "it-{round}", texts_of_one("Caldo!"))
    :new_include => {
      save_module(admin(), "part-{round}", :text, [])
      blocks = [paragraph("p", "Heiß!"), include("part-{round}")]
      write_module(client, "hot", :warning, blocks)
    }
    :own_edition => release(client, "basic", "de")
    :sharing_edition => client.post("/manuals/card/editions/mini/de/releases", "")
    :token => client.post("/accounts/3/token", "")
    :other_module => write_module(client, "label", :text, one_paragraph("Typ {round}"))
    :other_edition => release_label(client)
  }
}

test "whatever others keep saving, with keys or without, they and a whole release all succeed" {
  set_time_limit(240s)
  (write, has_keys) = (each(Write.all), each(false, true))
  with_server(() => {
    eva = set_up_busy_service()
    save_manual(eva, "card", Manual { root: "hot", machines: ["mini"], languages: ["de"] })

    (reply, last_round) = release_during(
      if has_keys { with_key(eva, "whole") } else { eva },
      round => {
        client = if has_keys { with_key(admin(), "new-{round}") } else { admin() }
        expect send(client, write, round).status() < 300
      },
    )

    expect entries(reply, "released").size + entries(reply, "unchanged").size == 12
    expect last_round < 100
    if write is :other_module | :other_edition { expect last_round >= 2 }  // They didn't wait.
  })
}

test "more saves than there are connections wait for a release that takes nearly its minute" {
  set_time_limit(120s)
  with_server(() => {
    Team { eva, tom } = set_up_service_manual()
    (_, reply, saves) = tasks.all(
      () => delay_releases(:while_saving, 58s),
      () => {
        wait(500ms)
        release_service(eva)
      },
      () => tasks.map_index(30, at => {
        wait(1s + 10ms * at)
        match at {
          0 => edit_source(admin(), :manual)
          1 => send(admin(), :machine, 0)
          2 => send(admin(), :translation, 0)
          3 => write_module(eva, "beam", :warning, one_paragraph("Strahlung!"))
          28 => eva.put("/options/pump", `{"description":"Pumpe"}`)
          29 => admin().post("/accounts/2/token", "")
          else => tom.put(
            "/modules/hot/translations/it-{at}",
            translation_body(1, texts_of_one("Caldo!")),
          )
        }
      }),
    )

    expect entries(reply, "released").size == 4
    expect saves.map(save => save.status()).filter(status => status >= 300) == []
  })
}
