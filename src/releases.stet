// A release is a copy of an edition's text, which the database refuses to change or delete.
import error
import json { Json }
import sha256
import sql { Row }
import server/db { Page, Tx }
import server/http { SignedIn }
import server/owned
import server/row
import server/verbs { Verbs }
import ./access { Editor }
import ./core/catalog { Catalog, Plan }
import ./core/draft
import ./core/edition { Releasable }
import ./core/names { Language, Name }
import ./core/obstacles { Obstacle }
import ./core/warnings { Warnings }
import ./loading
import ./manuals { Manual }
import ./refusals
import ./standings { Choice }
import ./turns

pub fn add_routes(edit router: http.Router<Text>) {
  router.with(loading.limits, group => {
    group.change("POST /manuals/:manual/editions/:machine/:language/releases", release)
    turns.change(edit group, "POST /manuals/:manual/releases", release_manual)
  })

  router.read("GET /releases", list_releases)
  router.read("GET /releases/:id", show_release)
  router.read("GET /releases/:id/text", show_text)
}

data Added is Json { id: Int }
data Refused is Json { error: Text, code: Text, obstacles: List<Obstacle> }

// The edition is assembled in the transaction that saves it, so a preview that was ready earlier
// counts for nothing.
fn release(
  editor: Editor,
  edit tx: Tx,
  manual: Name,
  machine: Name,
  language: Language,
) -> http.Response {
  // What's saved is the edition that was asked for.
  claim before save(_, _, saved, saved_language, _, _) {
    saved.manual == manual and saved.machine == machine and saved_language == language
  }

  catalog = loading.one_edition(edit tx, manual, machine, language)
  plan = catalog.plans[0]
  match draft.of(catalog, catalog.wording(), plan) {
    :ready(ready, found) => {
      _ = lock_manual(edit tx, editor, manual)
      keep_unchanged(edit tx, editor, catalog, [language])
      id = save(edit tx, editor, plan, language, ready, found)
      http.json(201, json.encode(Added { id })).any_repeat()  // A release is never deleted.
    }
    :blocked(obstacles, _) => {
      refused = Refused { error: "the edition can't be released", code: "blocked", obstacles }
      http.json(409, json.encode(refused))
    }
  }
}

const max_editions = 500

// A list that's left out means all that the manual lists. A null is refused, since some clients
// send one for an empty list, and a release can't be undone.
data Selection { machines: List<Text>? = none, languages: List<Text>? = none }
Selection is Json { null_is_none = false }

// Returns each of the names once.
fn selected(wanted: List<Text>?, listed: [Name]) -> List<Name> {
  given = wanted else return copy listed
  refusals.check_listed(given, listed)
  names.distinct(given.map(name => Name(name)))
}

data Outcome is Json { released: List<Entry>, unchanged: List<Entry> }
data Entry { machine: Name, language: Name, id: Int }

data RefusedManual is Json { error: Text, code: Text, editions: List<Blocked> }
data Blocked { machine: Name, language: Name, obstacles: List<Obstacle> }

// It runs at read committed, and locks all that it relies on before it reads that. So other writes
// wait for it, and can't make it start again. That goes for other releases of the manual too, even
// on another copy of the server, which then find its editions unchanged.
fn release_manual(editor: Editor, edit tx: Tx, manual: Name, body: Selection) -> http.Response {
  // Every edition is assembled from one reading of the modules and the machines.
  claim locked_catalog.calls.size <= 1
  claim before draft.of(source, _, _) {
    any locked_catalog(_, _, _, _, _) returned loaded {
      identical(source.modules, loaded.modules) and identical(source.options, loaded.options)
    }
  }

  // Its translations are those that were read for its language.
  claim before draft.of(source, _, _) {
    any loading.translations_of(_, _, asked) returned loaded {
      asked == source.language and identical(loaded, source.translations)
    }
  }

  found = lock_manual(edit tx, editor, manual)
  machines = selected(body.machines, found.machines)
  languages = selected(body.languages, found.languages)
  if machines.size * languages.size > max_editions {
    fail error.bad_request("one call may choose {max_editions} editions", code: "too_many")
  }

  chosen = machines.flat_map(machine => languages.map(language => Choice { machine, language }))
  var catalog = locked_catalog(edit tx, editor, found, machines, languages)
  var blocked = List<Blocked>(), unchanged = List<Entry>(), changed = List<Choice>()
  standings.survey(edit tx, edit catalog, chosen, (_, _, report, drafted) => {
    (machine, language) = (report.machine, report.language)
    if drafted is :blocked(obstacles, _) {
      blocked.push(Blocked { machine, language, obstacles })
    } else if report.standing == :unchanged and report.release is some(id) {
      unchanged.push(Entry { machine, language, id })
    } else {
      changed.push(Choice { machine, language })
    }
  })

  if not blocked.is_empty() {
    blocked.sort_by(edition => (edition.machine[..], edition.language[..]))
    refused = RefusedManual {
      error: "some editions can't be released",
      code: "blocked",
      editions: blocked,
    }

    return http.json(409, json.encode(refused))
  }

  // They're assembled again, since their texts may not fit in memory together.
  var released = List<Entry>()
  standings.survey(edit tx, edit catalog, changed, (same, plan, report, drafted) => {
    :ready(ready, warnings) = drafted else panic("it was ready earlier in this transaction")
    id = save(edit same, editor, plan, report.language, ready, warnings)
    released.push(Entry { machine: plan.machine, language: report.language, id })
  })

  outcome = Outcome { released: in_order(released), unchanged: in_order(unchanged) }
  http.json(200, json.encode(outcome)).any_repeat()  // A release is never deleted.
}

fn in_order(entries: [Entry]) -> List<Entry> {
  entries.sorted_by(entry => (entry.machine[..], entry.language[..]))
}

// Returns the manual's catalog as it is once it's locked. Only a reading shows which modules to
// lock, so that's repeated until no edit has included another one in between. Such a module is
// locked out of order. If that makes a deadlock, the database runs one of the releases again, and
// this one has done no other work yet.
fn locked_catalog(
  edit tx: Tx,
  editor: Editor,
  manual: Manual,
  machines: [Name],
  languages: [Name],
) -> Catalog {
  claim if succeeds {
    any loading.one_manual(_, _, _) returned loaded { identical(loaded, result) }
  }

  claim if succeeds {
    any keep_unchanged(_, _, locked, locked_languages) returned _ {
      locked_languages == languages and every name, _ in result.modules { locked.modules.has(name) }
    }
  }

  var locked = loading.one_manual(edit tx, manual, machines)
  loop {
    keep_unchanged(edit tx, editor, locked, languages)
    current = loading.one_manual(edit tx, manual, machines)
    if current.modules.all((name, _) => locked.modules.has(name)) { return current }
    locked = current
  }
}

// Makes edits to the manual, and its other releases, wait. It comes before a release's other locks.
fn lock_manual(edit tx: Tx, editor: Editor, manual: Name) -> Manual {
  error.found(
    tx.execute_one<Manual>(
      "select * from {access.manuals_to_lock(editor)} where name = {manual} for no key update"
    )
  )
}

// Makes edits to the catalog's machines and modules, and to their translations in those languages,
// wait until the transaction ends. A serializable one starts again if an edit has been saved since
// it began. Being serializable isn't enough for that, since the database may count a transaction as
// coming before an edit that was answered first.
//
// The locks aren't shared, or a run of overlapping releases could keep an edit waiting for good.
// They're taken in order, so that two releases can't deadlock.
fn keep_unchanged(edit tx: Tx, editor: Editor, catalog: Catalog, languages: [Name]) {
  (machines, modules) = (catalog.options.keys(), catalog.modules.keys())
  tx.execute("""
    select from {access.machines_to_lock(editor)}
    where name = any({machines}) order by name for no key update
    """)

  // A first translation has no row to lock, but its foreign key waits for this stronger lock.
  tx.execute("""
    select from {access.modules_to_lock(editor)}
    where name = any({modules}) order by name for update
    """)

  tx.execute("""
    select from {access.translations_to_lock(editor)}
    where language = any({languages}) and module = any({modules})
    order by language, module for no key update
    """)
}

fn save(
  edit tx: Tx,
  editor: Editor,
  plan: Plan,
  language: Name,
  ready: Releasable,
  found: Warnings,
) -> Int {
  text_digest = copy sha256.sha256(ready.text)[..]
  row.required(tx.execute_one<Int>("""
    insert into {access.releases_to_add(editor)}
      (manual, machine, language, text, outdated, released_by, text_digest, warning_digests)
    values ({plan.manual}, {plan.machine}, {language}, {ready.text}, {ready.outdated}::text[],
      {editor.caller.id}::text::bigint, {text_digest}, {json.AsText(found.digests)})
    returning id
    """))
}

data Release is Json, Row {
  id: Int,
  manual: Name,
  machine: Name,
  language: Name,
  outdated: List<Name>,
  released_by: Int,
  released_at: Moment,
}

data Filter is http.Query { manual: Name? = none, machine: Name? = none, language: Name? = none }

// The newest comes first.
fn list_releases(_: SignedIn<Text>, filter: Filter, paging: owned.Wanted<100>) -> Page<Release> {
  var rows = access.releases()
  if filter.manual is some(manual) { rows = rows.where("manual = {manual}") }
  if filter.machine is some(machine) { rows = rows.where("machine = {machine}") }
  if filter.language is some(language) { rows = rows.where("language = {language}") }
  db.page<Release>(rows, "id desc", paging.page())
}

fn show_release(_: SignedIn<Text>, id: Int) -> Release {
  error.found(db.find<Release>(access.releases(), id))
}

fn show_text(_: SignedIn<Text>, id: Int) -> http.Response {
  http.text(200, error.found(db.one<Text>("select text from {access.releases()} where id = {id}")))
}
