// A release is a copy of an edition's text, which the database refuses to change or delete.
// single_release.stet and whole_release.stet make releases, and this stores and shows them.
import error
import json { Json }
import sha256
import sql { Row }
import server/db { Page, Tx }
import server/http { SignedIn }
import server/owned
import server/row
import server/verbs { Verbs }
import ./access { Editor }
import ./core/catalog { Plan }
import ./core/edition { Releasable }
import ./core/names { Name }
import ./core/warnings { Warnings }

pub fn add_routes(edit router: http.Router<Text>) {
  router.read("GET /releases", list_releases)
  router.read("GET /releases/:id", show_release)
  router.read("GET /releases/:id/text", show_text)
}

// Returns the release's id. The claims in main.stet say what may be passed here.
pub fn save(
  edit tx: Tx,
  editor: Editor,
  plan: Plan,
  language: Name,
  ready: Releasable,
  warnings: Warnings,
) -> Int {
  text_digest = copy sha256.sha256(ready.text)[..]
  row.required(tx.execute_one<Int>("""
    insert into {access.releases_to_add(editor)}
      (manual, machine, language, text, outdated, released_by, text_digest, warning_digests)
    values ({plan.manual}, {plan.machine}, {language}, {ready.text}, {ready.outdated}::text[],
      {editor.caller.id}::text::bigint, {text_digest}, {json.AsText(warnings.record())})
    returning id
    """))
}

data Release is Json, Row {
  id: Int,
  manual: Name,
  machine: Name,
  language: Name,
  outdated: List<Name>,
  released_by: Int,
  released_at: Moment,
}

data Filter is http.Query { manual: Name? = none, machine: Name? = none, language: Name? = none }

// The newest comes first.
fn list_releases(_: SignedIn<Text>, filter: Filter, paging: owned.Wanted<100>) -> Page<Release> {
  var rows = access.releases()
  if filter.manual is some(manual) { rows = rows.where("manual = {manual}") }
  if filter.machine is some(machine) { rows = rows.where("machine = {machine}") }
  if filter.language is some(language) { rows = rows.where("language = {language}") }
  db.page<Release>(rows, "id desc", paging.page())
}

fn show_release(_: SignedIn<Text>, id: Int) -> Release {
  error.found(db.find<Release>(access.releases(), id))
}

fn show_text(_: SignedIn<Text>, id: Int) -> http.Response {
  http.text(200, error.found(db.one<Text>("select text from {access.releases()} where id = {id}")))
}
