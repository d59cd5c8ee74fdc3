// A manual is the module that it starts from, and the machines and languages that it's published
// for. Each pair of a machine and a language is an edition.
import error
import json { Json }
import sql { Row }
import server/db { Page, Tx }
import server/http { SignedIn }
import server/owned
import server/verbs { Verbs }
import ./access { Editor }
import ./core/names { Language, Name }
import ./machines

pub fn add_routes(edit router: http.Router<Text>) {
  router.change("PUT /manuals/:name", save_manual)
  router.query("GET /manuals/:name", show_manual)
  router.read("GET /manuals", list_manuals)
}

pub data Manual { name: Name, root: Name, machines: List<Name>, languages: List<Name> }
Manual is Json
pub Manual is Row

type Machines = List<Name> where it.size <= 500
type Languages = List<Language> where it.size <= 100
data ManualBody is Json { root: Name, machines: Machines, languages: Languages }

fn save_manual(editor: Editor, edit tx: Tx, name: Name, body: ManualBody) {
  for_machines = names.distinct(body.machines)
  languages = names.distinct(body.languages.map(language => Name(language)))
  machines.check_exist(edit tx, for_machines)
  tx.execute("""
    insert into {access.manuals_to_edit(editor)} (name, root, machines, languages)
    values ({name}, {body.root}, {for_machines}::text[], {languages}::text[])
    on conflict (name) do update
    set root = excluded.root, machines = excluded.machines, languages = excluded.languages
    """)
}

pub fn find(edit tx: Tx, name: Name) -> Manual {
  error.found(tx.one<Manual>("select * from {access.manuals()} where name = {name}"))
}

fn show_manual(_: SignedIn<Text>, edit tx: Tx, name: Name) -> Manual { find(edit tx, name) }

fn list_manuals(_: SignedIn<Text>, paging: owned.Wanted<100>) -> Page<Manual> {
  db.page<Manual>(access.manuals(), "name", paging.page())
}
