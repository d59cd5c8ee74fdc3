// The options that a machine can have, such as a laser. They're declared before they're used, so
// that a misspelled one is refused, and can't switch a warning off.
import json { Json }
import server/db { Tx }
import server/http
import server/verbs { Verbs }
import ./access { Editor }
import ./core/names { Name }

pub fn add_routes(edit router: http.Router<Text>) {
  router.change("PUT /options/:name", save_option)
}

type Description = Text where it.char_count() <= 500
data OptionBody is Json { description: Description }

fn save_option(editor: Editor, edit tx: Tx, name: Name, body: OptionBody) {
  tx.execute("""
    insert into {access.options_to_edit(editor)} (name, description)
    values ({name}, {body.description})
    on conflict (name) do update set description = excluded.description
    """)
}
