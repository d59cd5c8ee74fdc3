// The route that releases a whole manual, or some of its machines and languages, in one call.
import error
import json { Json }
import server/db { Tx }
import server/http
import ./access { Editor }
import ./core/catalog { Catalog }
import ./core/draft
import ./core/names { Name }
import ./core/obstacles { Obstacle }
import ./loading
import ./locks
import ./manuals { Manual }
import ./refusals
import ./releases
import ./standings { Choice }
import ./turns

pub fn add_routes(edit router: http.Router<Text>) {
  router.with(loading.limits, group => {
    turns.change(edit group, "POST /manuals/:manual/releases", release_manual)
  })
}

const max_editions = 500

// A list that's left out means all that the manual lists. A null is refused, since some clients
// send one for an empty list, and a release can't be undone.
data Selection { machines: List<Text>? = none, languages: List<Text>? = none }
Selection is Json { null_is_none = false }

// Returns the machines and the languages that it chooses. Fails with 400 if the manual doesn't list
// one, or else if they make too many editions.
fn Selection.among(self, manual: Manual) -> (List<Name>, List<Name>) {
  machines = selected(@machines, manual.machines)
  languages = selected(@languages, manual.languages)
  if machines.size * languages.size > max_editions {
    fail error.bad_request("one call may choose {max_editions} editions", code: "too_many")
  }

  (machines, languages)
}

// Returns each of the names once.
fn selected(wanted: List<Text>?, listed: [Name]) -> List<Name> {
  given = wanted else return copy listed
  refusals.check_listed(given, listed)
  names.distinct(given.map(name => Name(name)))
}

data Outcome is Json { released: List<Entry>, unchanged: List<Entry> }
data Entry { machine: Name, language: Name, id: Int }

data Refused is Json { error: Text, code: Text, editions: List<Blocked> }
data Blocked { machine: Name, language: Name, obstacles: List<Obstacle> }

// It has to lock all that it relies on before it reads that, as locks.stet explains.
fn release_manual(
  editor: Editor,
  edit tx: Tx,
  manual: Name,
  selection: Selection,
) -> http.Response {
  // Every edition is assembled from one reading of the modules and the machines.
  claim locks.lock_and_read.calls.size <= 1
  claim before draft.of(source, _, _) {
    any locks.lock_and_read(_, _, _, _, _) returned loaded {
      identical(source.modules, loaded.modules) and identical(source.options, loaded.options)
    }
  }

  // Its translations are those that were read for its language.
  claim before draft.of(source, _, _) {
    any loading.translations_of(_, _, asked) returned loaded {
      asked == source.language and identical(loaded, source.translations)
    }
  }

  current = locks.lock_manual(edit tx, editor, manual)
  (machines, languages) = selection.among(current)
  var catalog = locks.lock_and_read(edit tx, editor, current, machines, languages)

  Findings { blocked, unchanged, changed } = examine(edit tx, edit catalog, machines, languages)
  if not blocked.is_empty() { return refusal(blocked) }

  released = release_each(edit tx, editor, edit catalog, changed)
  outcome = Outcome { released: in_order(released), unchanged: in_order(unchanged) }
  http.json(200, json.encode(outcome)).any_repeat()  // A release is never deleted.
}

// Each chosen edition is in one of these lists.
data Findings {
  blocked: List<Blocked> = [],
  unchanged: List<Entry> = [],
  changed: List<Choice> = [],
}

fn examine(edit tx: Tx, edit catalog: Catalog, machines: [Name], languages: [Name]) -> Findings {
  chosen = machines.flat_map(machine => languages.map(language => Choice { machine, language }))
  var findings = Findings {}
  standings.survey(edit tx, edit catalog, chosen, (_, _, report, drafted) => {
    (machine, language) = (report.machine, report.language)
    if drafted is :blocked(obstacles, _) {
      findings.blocked.push(Blocked { machine, language, obstacles })
    } else if report.standing == :unchanged and report.release is some(id) {
      findings.unchanged.push(Entry { machine, language, id })
    } else {
      findings.changed.push(Choice { machine, language })
    }
  })

  findings
}

fn refusal(take editions: List<Blocked>) -> http.Response {
  editions.sort_by(edition => (edition.machine[..], edition.language[..]))
  refused = Refused { error: "some editions can't be released", code: "blocked", editions }
  http.json(409, json.encode(refused))
}

// The editions are assembled a second time, since their texts may not fit in memory together.
fn release_each(
  edit tx: Tx,
  editor: Editor,
  edit catalog: Catalog,
  editions: [Choice],
) -> List<Entry> {
  var released = List<Entry>()
  standings.survey(edit tx, edit catalog, editions, (same, plan, report, drafted) => {
    :ready(ready, warnings) = drafted else panic("it was ready earlier in this transaction")
    id = releases.save(edit same, editor, plan, report.language, ready, warnings)
    released.push(Entry { machine: plan.machine, language: report.language, id })
  })

  released
}

fn in_order(entries: [Entry]) -> List<Entry> {
  entries.sorted_by(entry => (entry.machine[..], entry.language[..]))
}
