// Releasing one edition, and reading releases. locks.tests has the races with edits.
import server/scenarios { kill, start }
import server/test_db
import ../main { with_server }
import ./helpers/direct_sql { database_refuses }
import ./helpers/examples { Team, basic_in_french, set_up, set_up_service_manual }
import ./helpers/replies { release_count, released_text }
import ./helpers/requests {
  Manual, one_paragraph, release, save_machine, save_manual, save_module, save_warning, translate,
  with_key,
}

with main

test "released text stays the same when all that it was made from is edited" {
  with_server(() => {
    Team { eva, tom } = set_up_service_manual()
    id = release(eva, "basic", "fr").int_at("id")

    save_warning(eva, "hot", "Sehr heiß!")
    expect translate(tom, "hot", "fr", `{"p":"Très chaud !"}`).status() == 200
    save_machine(eva, "basic", ["laser"])
    later = release(eva, "basic", "fr").int_at("id")
    save_manual(eva, "service", Manual { root: "hot", machines: [], languages: [] })
    kill()
    start([])

    expect released_text(tom, id) == basic_in_french
    expect tom.get("/releases/{later}/text").contains("2 Vidange\n\n⚠ Très chaud !")
    expect tom.get("/releases/{id}").int_at("released_by") == 2
    expect tom.get("/releases?manual=service&machine=basic&language=fr").int_at("items.0.id")
      == later
    for filter in ["manual=other", "machine=pro", "language=de"] {
      expect tom.get("/releases?{filter}").int_at("items.size") == 0
    }
  })
}

test "a release is filed under its own machine and language, and has that language's words" {
  with_server(() => {
    Team { eva, tom } = set_up_service_manual()
    save_manual(eva, "service", Manual {
      root: "hot",
      machines: ["basic", "pro"],
      languages: ["de", "fr", "pt", "pt-br"],
    })

    expect translate(tom, "hot", "pt", `{"p":"Quente!"}`).status() == 200
    expect release(eva, "pro", "pt-br").text_at("obstacles.0.reason") == "missing"
    expect translate(tom, "hot", "pt-br", `{"p":"Está quente!"}`).status() == 200

    for (machine, language, words) in [
      ("basic", "de", "Heiß!"),
      ("pro", "fr", "Chaud !"),
      ("basic", "pt", "Quente!"),
      ("pro", "pt-br", "Está quente!"),
    ] {
      id = release(eva, machine, language).int_at("id")
      saved = tom.get("/releases/{id}")
      expect saved.text_at("manual") == "service" and saved.text_at("machine") == machine
      expect saved.text_at("language") == language
      expect released_text(tom, id) == "⚠ {words}\n"
    }
  })
}

test "a release records the digests of its text and of each module's warnings" {
  with_server(() => {
    expect release(set_up_service_manual().eva, "basic", "fr").status() == 201
    expect test_db.rows("""
      select text_digest = sha256(convert_to(text, 'UTF8'))
        and warning_digests::jsonb -> 'by_module'
          = jsonb_build_object('hot', encode(sha256(convert_to('Chaud !' || chr(10), 'UTF8')), 'base64'))
      from release
      """)
      == [[some("t")]]
  })
}

test "the database refuses to change or delete a release" {
  with_server(() => {
    eva = set_up_service_manual().eva
    id = release(eva, "basic", "fr").int_at("id")
    expect database_refuses("update release set text = 'x'")
    expect database_refuses("delete from release")
    expect database_refuses("truncate release")
    expect released_text(eva, id) == basic_in_french
  })
}

test "an outdated warning stops a release until it's translated, and outdated text doesn't" {
  with_server(() => {
    Team { eva, tom } = set_up_service_manual()
    save_warning(eva, "hot", "Sehr heiß!")
    refused = release(eva, "basic", "fr")
    expect refused.status() == 409 and refused.text_at("obstacles.0.reason") == "outdated_warning"
    expect release_count(eva) == 0

    _ = translate(tom, "hot", "fr", `{"p":"Très chaud !"}`)
    expect release(eva, "basic", "fr").status() == 201

    save_module(eva, "hot", :text, one_paragraph("Sehr heiß!"))
    _ = translate(tom, "hot", "fr", `{"p":"Très chaud !"}`)
    save_module(eva, "hot", :text, one_paragraph("Warm."))
    id = release(eva, "basic", "fr").int_at("id")
    expect eva.get("/releases/{id}").json_at("outdated") == `["hot"]`
  })
}

test "a retry doesn't release twice, even if a reply is lost" {
  set_time_limit(120s)
  with_server(() => {
    eva = with_key(set_up_service_manual().eva, "k")
    _ = simulate(only: [:lost_reply], () => release(eva, "basic", "fr"))
    id = release(eva, "basic", "fr").int_at("id")
    expect release_count(eva) == 1
    expect released_text(eva, id) == basic_in_french
  })
}

test "a newer release doesn't shift the next page of releases" {
  with_server(() => {
    eva = set_up(Manual { root: "hot", machines: ["lx"], languages: ["de"] }).eva
    save_warning(eva, "hot", "Heiß!")
    for _ in 0..3 { expect release(eva, "lx", "de").status() == 201 }
    first = eva.get("/releases?limit=2")
    expect first.int_at("items.size") == 2
    expect first.int_at("items.0.id") == 3 and first.int_at("items.1.id") == 2

    expect release(eva, "lx", "de").status() == 201
    second = eva.get("/releases?limit=2&after={first.text_at("next")}")
    expect second.int_at("items.size") == 1 and second.int_at("items.0.id") == 1
    expect not second.contains("next")
  })
}
