// What earlier builds stored is still read, and those builds don't start on today's database.
import error
import sql
import server/db { Schema }
import server/scenarios { becomes_true, kill, start }
import server/test_db
import ../database
import ../main { with_earlier_database, with_server }
import ./helpers/direct_sql { execute }
import ./helpers/examples { Team, basic_in_french, old_manual, set_up_service_manual }
import ./helpers/replies {
  has_warning_sign, is_saved_as, is_stale, reissues_in, released_text, standings_of,
}
import ./helpers/requests {
  add_account, admin, release, revise, save_warning, texts_of_one, translate, translation_body,
  write_module_json,
}

with main

// ## Rows from earlier builds

test "a machine and a manual that were stored without revisions are at revision 1" {
  with_earlier_database(database.before_revisions, inserts: [old_manual], () => {
    eva = add_account("eva", "editor")
    for (path, body) in [
      ("/machines/plain", `{"options":[]}`),
      ("/manuals/service", `{"root":"a","machines":[],"languages":[]}`),
    ] {
      expect is_stale(eva.put(path, body)) and eva.get(path).int_at("revision") == 1
      expect is_saved_as(revise(eva, path, body), 2)
    }
  })
}

test "a translation that was stored without a revision is at revision 1" {
  old_translation: Sql = """
    insert into module values ('pressure', 3, '\{"kind":"text","blocks":[]}');
    insert into translation values ('fr', 'pressure', '\{"german":[],"texts":\{}}')
    """

  with_earlier_database(database.before_revisions, inserts: [old_translation], () => {
    tom = add_account("tom", "translator")
    path = "/modules/pressure/translations/fr"
    expect tom.get(path).int_at("revision") == 1
    expect is_stale(tom.put(path, translation_body(3, `{}`)))
    expect is_saved_as(tom.put(path, translation_body(3, `{}`, 1)), 2)
  })
}

test "a stored passage that would now be refused can still be read, and mended" {
  with_server(() => {
    tom = set_up_service_manual().tom
    execute(
      "update translation set content = replace(content, 'Chaud ', 'Chaud' || chr(8232)), revision = revision + 1"
    )

    expect tom.get("/modules/hot/translations/fr").text_at("passages.0.text") == "Chaud\u{2028}!"
    expect tom.get("/translation-jobs/fr").status() == 200
    expect translate(tom, "hot", "fr", texts_of_one("Chaud !")).status() == 200
  })
}

test "a stored passage that begins with the warning sign prints as before, but isn't saved again" {
  with_server(() => {
    Team { eva, tom } = set_up_service_manual()
    execute("update module set content = replace(content, 'Zuerst', '⚠ Zuerst')")
    execute("""
      update translation set content = replace(replace(content, 'Zuerst', '⚠ Zuerst'), 'Lire', '⚠ Lire'),
        revision = revision + 1
      """)

    id = release(eva, "basic", "fr").int_at("id")
    expect released_text(tom, id) == "⚠ {basic_in_french}"
    expect tom.get("/modules/service/translations/fr").text_at("passages.0.text")
      == "⚠ Lire [[oil]]."

    blocks = eva.get("/modules/service").json_at("blocks")
    expect has_warning_sign(write_module_json(eva, "service", :text, blocks), "p")
    expect write_module_json(eva, "service", :warning, blocks.replace("⚠ ", "")).status() == 200
  })
}

test "a release from before the upgrade is unchanged for as long as its text is" {
  old_release: Sql = """
    insert into release (manual, machine, language, text, outdated, released_by)
    values ('service', 'plain', 'de', '⚠ Heiß! C:\\x41' || chr(10), '\{}', 1)
    """

  with_earlier_database(database.before_revisions, inserts: [old_manual, old_release], () => {
    eva = add_account("eva", "editor")
    save_warning(eva, "pressure", `Heiß! C:\x41`)
    expect standings_of(eva, "service")[0] == "service/plain/de ready unchanged"
    save_warning(eva, "pressure", "Heiß! C:A")
    expect reissues_in(eva, "de") == ["service/plain/de ready unknown"]
    expect standings_of(eva, "service")[0] == "service/plain/de ready unknown"
    expect test_db.rows("select release from earlier_digest") == [[some("1")]]
  })
}

// ## Going back to an earlier build

type BeforeTranslationRevisions {}

BeforeTranslationRevisions is Schema { steps = database.before_translation_revisions }

// Whether a build that has those migrations gets past them, on the scene's database.
fn would_start<S: Schema>() -> Bool {
  with db.Pool = db.new_pool() {
    var opened = test_db.of_scene()
    opened.migrate<S>() catch error.Error { status: 500, .. } { return false }
  }

  true
}

test "an earlier build doesn't start on a database that this one has opened" {
  with_earlier_database(BeforeTranslationRevisions.steps, autostart: false, () => {
    expect would_start<BeforeTranslationRevisions>()
    start([])
    expect becomes_true(1m, () => admin().get("/modules").end is :status(200))
    kill()

    expect not would_start<BeforeTranslationRevisions>()
    start([])
    expect becomes_true(1m, () => admin().get("/modules").end is :status(200))
  })
}

// Every build with fewer migrations lacks the last one.
type AllButLast {}

AllButLast is Schema {
  steps = copy database.Migrations.steps[..database.Migrations.steps.size - 1]
}

test "no build starts on a database that has a migration which it lacks" {
  with_earlier_database(AllButLast.steps, () => {
    expect becomes_true(1m, () => admin().get("/modules").end is :status(200))
    expect would_start<database.Migrations>() and not would_start<AllButLast>()
  })
}

// `stet accept` adds a numbered file here for each change to the types that are saved.
const accepted = embed "../../saved/"

test "the latest change to what's saved has a migration, which earlier builds then lack" {
  latest = accepted.filter(((name, _)) => name.ends_with(".saved")).last() else panic("there's one")
  (number, _) = latest.0.cut('-')
  with_server(() => {
    expect test_db.rows("select name from st_step").has([some("saved_types_{number}")])
  })
}
