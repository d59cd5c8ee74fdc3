// The routes by which editors write modules.
import error
import json { Json }
import sql { Row }
import server/db { Page, Tx }
import server/http { SignedIn }
import server/owned
import server/verbs { Verbs }
import ./access { Editor }
import ./core/content { Block, Content, Kind }
import ./core/names { Name }
import ./core/prose
import ./options
import ./refusals
import ./revisions { Saved }

pub fn add_routes(edit router: http.Router<Text>) {
  router.with(http.Options { max_body: 256 << 10 }, group => {
    group.change("PUT /modules/:name", save_module)
  })

  router.query("GET /modules/:name", show_module)
  router.read("GET /modules", list_modules)
}

const max_nesting = 16

data ModuleBody is Json { base_revision: Size = 0, kind: Kind, blocks: List<Block> }

// The modules that it includes and the sections that it refers to needn't exist yet. Whether
// they're needed depends on the machine, so each edition reports what it lacks.
fn save_module(editor: Editor, edit tx: Tx, name: Name, body: ModuleBody) -> Saved {
  // What's saved is what was sent, and it replaces just the revision that the editor saw.
  claim before store(_, _, stored_name, stored_revision, stored) {
    stored_name == name
      and stored.kind == body.kind
      and stored.blocks == body.blocks
      and stored_revision == body.base_revision + 1
      and any look_up(_, asked) returned found {
        asked == name and (found?.revision else 0) == body.base_revision
      }
  }

  // It's never forgotten that the module was a warning.
  claim before store(_, _, _, _, stored) {
    any look_up(_, asked) returned found {
      asked == name
        and if found is some(row) {
          any Stored.decode(decoded) returned earlier { decoded == row and stored.follows(earlier) }
        }
    }
  }

  // No two of its passages share an id, and each option in its conditions has been looked up.
  claim before store(_, _, _, _, stored) {
    content.have_distinct_ids(stored.passages())
      and any options.check_declared(_, checked) returned _ { checked == stored.options_named() }
  }

  claim before store(_, _, _, _, stored) {
    every passage in stored.passages() { not prose.begins_with_warning_sign(passage.text) }
  }

  new = Content { kind: body.kind, blocks: body.blocks }
  if content.nesting(new.blocks) > max_nesting {
    fail error.bad_request("sections may be nested {max_nesting} deep", code: "too_deep")
  }

  if new.repeated_id() is some(id) {
    fail error.with_field(error.bad_request("is the id of two passages", code: "repeated_id"), id)
  }

  for passage in new.passages() { refusals.check_passage(passage.id, passage.text) }
  options.check_declared(edit tx, new.options_named())

  earlier = look_up(edit tx, name)
  revision = revisions.next("module", body.base_revision, earlier?.revision)
  store(edit tx, editor, name, revision, new.replacing(earlier.map(row => row.decode())))
  Saved { revision }
}

fn store(edit tx: Tx, editor: Editor, name: Name, revision: Int, new: Content) {
  tx.execute("""
    insert into {access.modules_to_edit(editor)} (name, revision, content)
    values ({name}, {revision}, {encode(new)})
    on conflict (name) do update set revision = excluded.revision, content = excluded.content
    """)
}

pub data Stored is Row { name: Name, revision: Int, content: Text }

pub fn Stored.decode(self) -> Content { json.decode<Content>(@content) }

fn encode<T: Json>(value: T) -> Text {
  json.encode_deep(value) catch _ { panic("a module's nesting is limited when it's saved") }
}

fn look_up(edit tx: Tx, name: Name) -> Stored? {
  tx.one<Stored>("select * from {access.modules()} where name = {name}")
}

pub fn find(edit tx: Tx, name: Name) -> Stored { error.found(look_up(edit tx, name)) }

data ModuleView is Json { name: Name, revision: Int, kind: Kind, blocks: List<Block> }

fn show_module(_: SignedIn<Text>, edit tx: Tx, name: Name) -> http.Response {
  stored = find(edit tx, name)
  source = stored.decode()
  view = ModuleView { name, revision: stored.revision, kind: source.kind, blocks: source.blocks }
  http.json(200, encode(view))
}

data Listed is Json, Row { name: Name, revision: Int }

fn list_modules(_: SignedIn<Text>, paging: owned.Wanted<100>) -> Page<Listed> {
  db.page<Listed>(access.modules(), "name", paging.page())
}
