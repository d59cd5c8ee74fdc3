// A manual is the module that it starts from, and the machines and languages that it's published
// for. Each pair of a machine and a language is an edition.
import error
import json { Json }
import sql { Row }
import server/db { Page, Tx }
import server/http { SignedIn }
import server/owned
import server/verbs { Verbs }
import ./access { Editor }
import ./core/names { Language, Name }
import ./machines
import ./revisions { Saved }

pub fn add_routes(edit router: http.Router<Text>) {
  router.change("PUT /manuals/:name", save_manual)
  router.query("GET /manuals/:name", show_manual)
  router.read("GET /manuals", list_manuals)
}

pub data Manual {
  name: Name,
  revision: Int,
  root: Name,
  machines: List<Name>,
  languages: List<Name>,
}

Manual is Json
pub Manual is Row

type Machines = List<Name> where it.size <= 500
type Languages = List<Language> where it.size <= 100

data ManualBody is Json {
  base_revision: Size = 0,
  root: Name,
  machines: Machines,
  languages: Languages,
}

fn save_manual(editor: Editor, edit tx: Tx, name: Name, body: ManualBody) -> Saved {
  // It replaces just the revision that the editor saw.
  claim before store(_, _, stored) {
    stored.name == name
      and stored.revision == body.base_revision + 1
      and any revisions.current(_, asked) returned found {
        asked == :manual(name) and (found else 0) == body.base_revision
      }
  }

  for_machines = names.distinct(body.machines)
  languages = names.distinct(body.languages.map(language => Name(language)))
  machines.check_exist(edit tx, for_machines)

  current = revisions.current(edit tx, :manual(name))
  revision = revisions.next("manual", body.base_revision, current)
  new = Manual { name, revision, root: body.root, machines: for_machines, languages }
  store(edit tx, editor, new)
  Saved { revision }
}

fn store(edit tx: Tx, editor: Editor, new: Manual) {
  tx.execute("""
    insert into {access.manuals_to_edit(editor)} (name, revision, root, machines, languages)
    values ({new.name}, {new.revision}, {new.root}, {new.machines}::text[], {new.languages}::text[])
    on conflict (name) do update
    set revision = excluded.revision, root = excluded.root, machines = excluded.machines,
      languages = excluded.languages
    """)
}

pub fn find(edit tx: Tx, name: Name) -> Manual {
  error.found(tx.one<Manual>("select * from {access.manuals()} where name = {name}"))
}

fn show_manual(_: SignedIn<Text>, edit tx: Tx, name: Name) -> Manual { find(edit tx, name) }

fn list_manuals(_: SignedIn<Text>, paging: owned.Wanted<100>) -> Page<Manual> {
  db.page<Manual>(access.manuals(), "name", paging.page())
}
