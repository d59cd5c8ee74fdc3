// Shows what an edition would be if it were released now, and which translations hold editions up.
import json { Json }
import server/db
import server/http { SignedIn }
import server/verbs { Verbs }
import ./core/jobs { Job }
import ./core/names { ForeignLanguage, Language, Name }
import ./core/obstacles { Obstacle }
import ./loading

pub fn add_routes(edit router: http.Router<Text>) {
  router.with(loading.limits, group => {
    group.read("GET /manuals/:manual/editions/:machine/:language", show_edition)
    group.read("GET /translation-jobs/:language", list_jobs)
  })
}

type Preview = ready(Ready) | blocked(Blocked)
Preview is Json { tag = :member("state") }

data Ready { text: Text, outdated: List<Text> }

// The jobs are those that hold up this edition, ranked by all the manuals that they hold up.
data Blocked { obstacles: List<Obstacle>, translation_jobs: List<Job> }

fn show_edition(
  _: SignedIn<Text>,
  request: http.Request,
  manual: Name,
  machine: Name,
  language: Language,
) -> Preview {
  // Only the ranking needs the other manuals, so they aren't read unless there's a job to rank.
  (verdict, everything) = db.snapshot(tx => {
    catalog = loading.one_edition(edit tx, manual, machine, language)
    assembled = catalog.assemble(catalog.plans[0])
    has_jobs = assembled is :blocked(found) and not obstacles.modules_to_translate(found).is_empty()
    (assembled, if has_jobs { some(loading.whole_language(edit tx, language)) } else { none })
  })

  match take verdict {
    :ready(ready) => :ready(Ready { text: ready.text, outdated: ready.outdated })
    :blocked(found) => {
      var translation_jobs = List<Job>()
      if everything is some(catalog) {
        ours = obstacles.modules_to_translate(found)
        translation_jobs =
          request.compute(() => jobs.ranked(catalog).filter(job => ours.has(job.module)))
      }

      :blocked(Blocked { obstacles: found, translation_jobs })
    }
  }
}

data Queue is Json { jobs: List<Job> }

fn list_jobs(_: SignedIn<Text>, request: http.Request, language: ForeignLanguage) -> Queue {
  catalog = db.snapshot(tx => loading.whole_language(edit tx, language))
  Queue { jobs: request.compute(() => jobs.ranked(catalog)) }
}
