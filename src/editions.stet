// Shows what an edition would be if it were released now.
import json { Json }
import server/db
import server/http { SignedIn }
import server/verbs { Verbs }
import ./core/names { Language, Name }
import ./core/obstacles { Obstacle }
import ./loading

pub fn add_routes(edit router: http.Router<Text>) {
  router.read("GET /manuals/:manual/editions/:machine/:language", show_edition)
}

type Preview = ready(Ready) | blocked(Blocked)
Preview is Json { tag = :member("state") }

data Ready { text: Text, outdated: List<Text> }
data Blocked { obstacles: List<Obstacle> }

fn show_edition(
  _: SignedIn<Text>,
  request: http.Request,
  manual: Name,
  machine: Name,
  language: Language,
) -> Preview {
  catalog = db.snapshot(tx => loading.one_edition(edit tx, manual, machine, language))
  match request.compute(() => catalog.assemble(catalog.plans[0])) {
    :ready(ready) => :ready(Ready { text: ready.text, outdated: ready.outdated })
    :blocked(obstacles) => :blocked(Blocked { obstacles })
  }
}
