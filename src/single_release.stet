// The route that releases one edition.
import json { Json }
import server/db { Tx }
import server/http
import server/verbs { Verbs }
import ./access { Editor }
import ./core/draft
import ./core/names { Language, Name }
import ./core/obstacles { Obstacle }
import ./loading
import ./locks
import ./releases

pub fn add_routes(edit router: http.Router<Text>) {
  router.with(loading.limits, group => {
    group.change("POST /manuals/:manual/editions/:machine/:language/releases", release)
  })
}

data Added is Json { id: Int }
data Refused is Json { error: Text, code: Text, obstacles: List<Obstacle> }

// The edition is assembled in the transaction that saves it, so a preview that was ready earlier
// counts for nothing.
fn release(
  editor: Editor,
  edit tx: Tx,
  manual: Name,
  machine: Name,
  language: Language,
) -> http.Response {
  // What's saved is the edition that was asked for.
  claim before releases.save(_, _, saved, saved_language, _, _) {
    saved.manual == manual and saved.machine == machine and saved_language == language
  }

  catalog = loading.one_edition(edit tx, manual, machine, language)
  plan = catalog.plans[0]
  match draft.of(catalog, catalog.wording(), plan) {
    :ready(ready, warnings) => {
      locks.lock_after_reading(edit tx, editor, manual, catalog)
      id = releases.save(edit tx, editor, plan, language, ready, warnings)
      http.json(201, json.encode(Added { id })).any_repeat()  // A release is never deleted.
    }
    :blocked(obstacles, _) => {
      refused = Refused { error: "the edition can't be released", code: "blocked", obstacles }
      http.json(409, json.encode(refused))
    }
  }
}
