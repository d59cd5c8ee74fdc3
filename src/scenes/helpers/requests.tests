// The clients of a scene, and the requests that they send.
import json
import server/scenarios { Reply, TestClient, as_user }
import ../../core/content { Block, Kind }
import ../../core/names { Name }
import ../../core/prose { Prose }
import ../../core/samples { paragraph }
import ../../main { admin_token }

fn with_token(name: Str, token: Str) -> TestClient {
  as_user(name).with_header("authorization", "Bearer {token}")
}

pub fn admin() -> TestClient { with_token("admin", admin_token) }

pub fn add_account(name: Str, role: Str) -> TestClient {
  body = json.object().text("name", name).text("role", role).finish()
  id = admin().post("/accounts", body).int_at("id")
  with_token(name, admin().post("/accounts/{id}/token", "").text_at("token"))
}

pub fn with_key(client: TestClient, key: Str) -> TestClient {
  client.with_header("idempotency-key", key)
}

fn revision_at(editor: TestClient, path: Str) -> Int {
  current = editor.get(path)
  if current.status() == 404 { 0 } else { current.int_at("revision") }
}

// Sends the next revision of what's at the path. `body` is a JSON object with its other fields.
pub fn revise(editor: TestClient, path: Str, body: Str) -> Reply {
  editor.put(path, "\{\"base_revision\":{revision_at(editor, path)},{body.trim_prefix("\{")}")
}

// Sends the next revision of a module.
pub fn write_module(editor: TestClient, name: Str, kind: Kind, blocks: [Block]) -> Reply {
  write_module_json(editor, name, kind, json.encode_deep(blocks))
}

// This is only for tests of how blocks are spelled, and for what a `Block` can't hold.
pub fn write_module_json(editor: TestClient, name: Str, kind: Kind, blocks: Str) -> Reply {
  revise(editor, "/modules/{name}", "\{\"kind\":\"{kind.name}\",\"blocks\":{blocks}}")
}

pub fn save_module(editor: TestClient, name: Str, kind: Kind, blocks: [Block]) {
  expect write_module(editor, name, kind, blocks).status() == 200
}

pub fn module_body(base_revision: Int, kind: Kind, blocks: [Block]) -> Text {
  encoded = json.encode_deep(blocks)
  "\{\"base_revision\":{base_revision},\"kind\":\"{kind.name}\",\"blocks\":{encoded}}"
}

pub fn one_paragraph(text: Prose) -> List<Block> { [paragraph("p", text)] }

// Saves the next revision of a translation, from the current German. `texts` is JSON.
pub fn translate(translator: TestClient, name: Str, language: Str, texts: Str) -> Reply {
  path = "/modules/{name}/translations/{language}"
  seen = translator.get(path)
  translator.put(
    path,
    translation_body(seen.int_at("source_revision"), texts, seen.int_at("revision")),
  )
}

pub fn translation_body(source_revision: Int, texts: Str, base_revision: Int? = none) -> Text {
  base = if base_revision is some(revision) { "\"base_revision\":{revision}," } else { "" }
  "\{{base}\"source_revision\":{source_revision},\"texts\":{texts}}"
}

pub fn texts_of_one(text: Str) -> Text { json.object().text("p", text).finish() }

pub fn save_warning(editor: TestClient, name: Str, german: Prose) {
  save_module(editor, name, :warning, one_paragraph(german))
}

pub fn save_french(editor: TestClient, name: Str, french: Str) {
  expect translate(editor, name, "fr", texts_of_one(french)).status() == 200
}

pub fn release(editor: TestClient, machine: Str, language: Str) -> Reply {
  editor.post("/manuals/service/editions/{machine}/{language}/releases", "")
}

pub fn release_service(editor: TestClient, selection: Str = `{}`) -> Reply {
  editor.post("/manuals/service/releases", selection)
}

// The languages are out of order, as an editor may send them.
pub data Manual is json.Json {
  root: Name,
  machines: List<Name>,
  languages: List<Name> = ["fr", "de"],
}

pub fn save_manual(editor: TestClient, name: Str, manual: Manual) {
  expect revise(editor, "/manuals/{name}", json.encode(manual)).status() == 200
}

pub fn save_machine(editor: TestClient, name: Str, options: [Name] = []) {
  expect revise(editor, "/machines/{name}", json.object().put("options", options).finish()).status()
    == 200
}

pub fn save_option(editor: TestClient, name: Str) {
  expect editor.put("/options/{name}", `{"description":""}`).status() == 204
}
