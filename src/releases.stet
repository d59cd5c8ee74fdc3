// A release is a copy of an edition's text, which the database refuses to change or delete.
import error
import json { Json }
import sha256
import sql { Row }
import server/db { Page, Tx }
import server/http { SignedIn }
import server/owned
import server/row
import server/verbs { Verbs }
import ./access { Editor }
import ./core/catalog { Plan }
import ./core/draft
import ./core/edition { Releasable }
import ./core/names { Language, Name }
import ./core/obstacles { Obstacle }
import ./core/warnings { Warnings }
import ./loading
import ./locks
import ./refusals
import ./standings { Choice }
import ./turns

pub fn add_routes(edit router: http.Router<Text>) {
  router.with(loading.limits, group => {
    group.change("POST /manuals/:manual/editions/:machine/:language/releases", release)
    turns.change(edit group, "POST /manuals/:manual/releases", release_manual)
  })

  router.read("GET /releases", list_releases)
  router.read("GET /releases/:id", show_release)
  router.read("GET /releases/:id/text", show_text)
}

data Added is Json { id: Int }
data Refused is Json { error: Text, code: Text, obstacles: List<Obstacle> }

// The edition is assembled in the transaction that saves it, so a preview that was ready earlier
// counts for nothing.
fn release(
  editor: Editor,
  edit tx: Tx,
  manual: Name,
  machine: Name,
  language: Language,
) -> http.Response {
  // What's saved is the edition that was asked for.
  claim before save(_, _, saved, saved_language, _, _) {
    saved.manual == manual and saved.machine == machine and saved_language == language
  }

  catalog = loading.one_edition(edit tx, manual, machine, language)
  plan = catalog.plans[0]
  match draft.of(catalog, catalog.wording(), plan) {
    :ready(ready, found) => {
      locks.lock_after_reading(edit tx, editor, manual, catalog)
      id = save(edit tx, editor, plan, language, ready, found)
      http.json(201, json.encode(Added { id })).any_repeat()  // A release is never deleted.
    }
    :blocked(obstacles, _) => {
      refused = Refused { error: "the edition can't be released", code: "blocked", obstacles }
      http.json(409, json.encode(refused))
    }
  }
}

const max_editions = 500

// A list that's left out means all that the manual lists. A null is refused, since some clients
// send one for an empty list, and a release can't be undone.
data Selection { machines: List<Text>? = none, languages: List<Text>? = none }
Selection is Json { null_is_none = false }

// Returns each of the names once.
fn selected(wanted: List<Text>?, listed: [Name]) -> List<Name> {
  given = wanted else return copy listed
  refusals.check_listed(given, listed)
  names.distinct(given.map(name => Name(name)))
}

data Outcome is Json { released: List<Entry>, unchanged: List<Entry> }
data Entry { machine: Name, language: Name, id: Int }

data RefusedManual is Json { error: Text, code: Text, editions: List<Blocked> }
data Blocked { machine: Name, language: Name, obstacles: List<Obstacle> }

// It has to lock all that it relies on before it reads that, as locks.stet explains.
fn release_manual(editor: Editor, edit tx: Tx, manual: Name, body: Selection) -> http.Response {
  // Every edition is assembled from one reading of the modules and the machines.
  claim locks.lock_and_read.calls.size <= 1
  claim before draft.of(source, _, _) {
    any locks.lock_and_read(_, _, _, _, _) returned loaded {
      identical(source.modules, loaded.modules) and identical(source.options, loaded.options)
    }
  }

  // Its translations are those that were read for its language.
  claim before draft.of(source, _, _) {
    any loading.translations_of(_, _, asked) returned loaded {
      asked == source.language and identical(loaded, source.translations)
    }
  }

  found = locks.lock_manual(edit tx, editor, manual)
  machines = selected(body.machines, found.machines)
  languages = selected(body.languages, found.languages)
  if machines.size * languages.size > max_editions {
    fail error.bad_request("one call may choose {max_editions} editions", code: "too_many")
  }

  chosen = machines.flat_map(machine => languages.map(language => Choice { machine, language }))
  var catalog = locks.lock_and_read(edit tx, editor, found, machines, languages)
  var blocked = List<Blocked>(), unchanged = List<Entry>(), changed = List<Choice>()
  standings.survey(edit tx, edit catalog, chosen, (_, _, report, drafted) => {
    (machine, language) = (report.machine, report.language)
    if drafted is :blocked(obstacles, _) {
      blocked.push(Blocked { machine, language, obstacles })
    } else if report.standing == :unchanged and report.release is some(id) {
      unchanged.push(Entry { machine, language, id })
    } else {
      changed.push(Choice { machine, language })
    }
  })

  if not blocked.is_empty() {
    blocked.sort_by(edition => (edition.machine[..], edition.language[..]))
    refused = RefusedManual {
      error: "some editions can't be released",
      code: "blocked",
      editions: blocked,
    }

    return http.json(409, json.encode(refused))
  }

  // They're assembled again, since their texts may not fit in memory together.
  var released = List<Entry>()
  standings.survey(edit tx, edit catalog, changed, (same, plan, report, drafted) => {
    :ready(ready, warnings) = drafted else panic("it was ready earlier in this transaction")
    id = save(edit same, editor, plan, report.language, ready, warnings)
    released.push(Entry { machine: plan.machine, language: report.language, id })
  })

  outcome = Outcome { released: in_order(released), unchanged: in_order(unchanged) }
  http.json(200, json.encode(outcome)).any_repeat()  // A release is never deleted.
}

fn in_order(entries: [Entry]) -> List<Entry> {
  entries.sorted_by(entry => (entry.machine[..], entry.language[..]))
}

fn save(
  edit tx: Tx,
  editor: Editor,
  plan: Plan,
  language: Name,
  ready: Releasable,
  found: Warnings,
) -> Int {
  text_digest = copy sha256.sha256(ready.text)[..]
  row.required(tx.execute_one<Int>("""
    insert into {access.releases_to_add(editor)}
      (manual, machine, language, text, outdated, released_by, text_digest, warning_digests)
    values ({plan.manual}, {plan.machine}, {language}, {ready.text}, {ready.outdated}::text[],
      {editor.caller.id}::text::bigint, {text_digest}, {json.AsText(found.digests)})
    returning id
    """))
}

data Release is Json, Row {
  id: Int,
  manual: Name,
  machine: Name,
  language: Name,
  outdated: List<Name>,
  released_by: Int,
  released_at: Moment,
}

data Filter is http.Query { manual: Name? = none, machine: Name? = none, language: Name? = none }

// The newest comes first.
fn list_releases(_: SignedIn<Text>, filter: Filter, paging: owned.Wanted<100>) -> Page<Release> {
  var rows = access.releases()
  if filter.manual is some(manual) { rows = rows.where("manual = {manual}") }
  if filter.machine is some(machine) { rows = rows.where("machine = {machine}") }
  if filter.language is some(language) { rows = rows.where("language = {language}") }
  db.page<Release>(rows, "id desc", paging.page())
}

fn show_release(_: SignedIn<Text>, id: Int) -> Release {
  error.found(db.find<Release>(access.releases(), id))
}

fn show_text(_: SignedIn<Text>, id: Int) -> http.Response {
  http.text(200, error.found(db.one<Text>("select text from {access.releases()} where id = {id}")))
}
