// A release is a copy of an edition's text, which the database refuses to change or delete.
import error
import json { Json }
import sha256
import sql { Row }
import server/db { Page, Tx }
import server/http { SignedIn }
import server/owned
import server/row
import server/verbs { Verbs }
import ./access { Editor }
import ./core/catalog { Catalog, Plan }
import ./core/draft
import ./core/edition { Releasable }
import ./core/names { Language, Name }
import ./core/obstacles { Obstacle }
import ./core/warnings { Warnings }
import ./loading

pub fn add_routes(edit router: http.Router<Text>) {
  router.with(loading.limits, group => {
    group.change("POST /manuals/:manual/editions/:machine/:language/releases", release)
  })

  router.read("GET /releases", list_releases)
  router.read("GET /releases/:id", show_release)
  router.read("GET /releases/:id/text", show_text)
}

data Added is Json { id: Int }
data Refused is Json { error: Text, code: Text, obstacles: List<Obstacle> }

// The edition is assembled in the transaction that saves it, so a preview that was ready earlier
// counts for nothing.
fn release(
  editor: Editor,
  edit tx: Tx,
  manual: Name,
  machine: Name,
  language: Language,
) -> http.Response {
  // What's saved is the edition that was asked for.
  claim before save(_, _, saved, saved_language, _, _) {
    saved.manual == manual and saved.machine == machine and saved_language == language
  }

  catalog = loading.one_edition(edit tx, manual, machine, language)
  plan = catalog.plans[0]
  match draft.of(catalog, catalog.wording(), plan) {
    :ready(ready, found) => {
      keep_unchanged(edit tx, editor, catalog)
      id = save(edit tx, editor, plan, language, ready, found)
      http.json(201, json.encode(Added { id })).any_repeat()  // A release is never deleted.
    }
    :blocked(obstacles, _) => {
      refused = Refused { error: "the edition can't be released", code: "blocked", obstacles }
      http.json(409, json.encode(refused))
    }
  }
}

// Makes edits to what the catalog was read from wait until the transaction ends. If one has been
// saved since it was read, the transaction starts again. Being serializable isn't enough for that,
// since the database may count a transaction as coming before an edit that was answered first.
//
// The locks aren't shared, or a run of overlapping releases could keep an edit waiting for good.
// They're taken in order, so that two releases can't deadlock.
fn keep_unchanged(edit tx: Tx, editor: Editor, catalog: Catalog) {
  manuals = catalog.plans.map(plan => plan.manual)
  (machines, modules) = (catalog.options.keys(), catalog.modules.keys())
  tx.execute("""
    select from {access.manuals_to_lock(editor)}
    where name = any({manuals}) order by name for no key update
    """)

  tx.execute("""
    select from {access.machines_to_lock(editor)}
    where name = any({machines}) order by name for no key update
    """)

  tx.execute("""
    select from {access.modules_to_lock(editor)}
    where name = any({modules}) order by name for no key update
    """)

  tx.execute("""
    select from {access.translations_to_lock(editor)}
    where language = {catalog.language} and module = any({modules})
    order by module for no key update
    """)
}

fn save(
  edit tx: Tx,
  editor: Editor,
  plan: Plan,
  language: Name,
  ready: Releasable,
  found: Warnings,
) -> Int {
  text_digest = copy sha256.sha256(ready.text)[..]
  row.required(tx.execute_one<Int>("""
    insert into {access.releases_to_add(editor)}
      (manual, machine, language, text, outdated, released_by, text_digest, warning_digests)
    values ({plan.manual}, {plan.machine}, {language}, {ready.text}, {ready.outdated}::text[],
      {editor.caller.id}::text::bigint, {text_digest}, {json.AsText(found.digests)})
    returning id
    """))
}

data Release is Json, Row {
  id: Int,
  manual: Name,
  machine: Name,
  language: Name,
  outdated: List<Name>,
  released_by: Int,
  released_at: Moment,
}

data Filter is http.Query { manual: Name? = none, machine: Name? = none, language: Name? = none }

// The newest comes first.
fn list_releases(_: SignedIn<Text>, filter: Filter, paging: owned.Wanted<100>) -> Page<Release> {
  var rows = access.releases()
  if filter.manual is some(manual) { rows = rows.where("manual = {manual}") }
  if filter.machine is some(machine) { rows = rows.where("machine = {machine}") }
  if filter.language is some(language) { rows = rows.where("language = {language}") }
  db.page<Release>(rows, "id desc", paging.page())
}

fn show_release(_: SignedIn<Text>, id: Int) -> Release {
  error.found(db.find<Release>(access.releases(), id))
}

fn show_text(_: SignedIn<Text>, id: Int) -> http.Response {
  http.text(200, error.found(db.one<Text>("select text from {access.releases()} where id = {id}")))
}
