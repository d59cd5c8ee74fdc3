// The options that a machine can have, such as a laser. They're declared before they're used, so
// that a misspelled one is refused, and can't switch a warning off.
import json { Json }
import sql { Row }
import server/db { Page, Tx }
import server/http { SignedIn }
import server/owned
import server/verbs { Verbs }
import ./access { Editor }
import ./core/names { Name }
import ./refusals

pub fn add_routes(edit router: http.Router<Text>) {
  router.change("PUT /options/:name", save_option)
  router.read("GET /options", list_options)
}

type Description = Text where it.char_count() <= 500
data OptionBody is Json { description: Description }

fn save_option(editor: Editor, edit tx: Tx, name: Name, body: OptionBody) {
  tx.execute("""
    insert into {access.options_to_edit(editor)} (name, description)
    values ({name}, {body.description})
    on conflict (name) do update set description = excluded.description
    """)
}

data MachineOption is Json, Row { name: Name, description: Text }

fn list_options(_: SignedIn<Text>, paging: owned.Wanted<100>) -> Page<MachineOption> {
  db.page<MachineOption>(access.options(), "name", paging.page())
}

// No option is ever deleted, so one that passes this stays declared.
pub fn check_declared(edit tx: Tx, wanted: [Name]) {
  declared = tx.all<Name>("select name from {access.options()} where name = any({wanted})")
  refusals.check_known("option", wanted, Set.of(declared))
}
