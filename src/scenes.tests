// Steps that the tests of the whole server share.
import json
import keys { FakeKeys }
import server/scenarios { Reply, TestClient, as_user }

const admin_token: Str = "the admin's token for tests"

// The test database accepts any client, so its password is empty.
pub fn fake_keys() -> FakeKeys {
  FakeKeys.with_keys([("DATABASE_URL", "".bytes), ("ADMIN_TOKEN", admin_token.bytes)])
}

fn with_token(name: Str, token: Str) -> TestClient {
  as_user(name).with_header("authorization", "Bearer {token}")
}

pub fn admin() -> TestClient { with_token("admin", admin_token) }

pub fn add_account(name: Str, role: Str) -> TestClient {
  body = json.object().text("name", name).text("role", role).finish()
  id = admin().post("/accounts", body).int_at("id")
  with_token(name, admin().post("/accounts/{id}/token", "").text_at("token"))
}

fn revision_at(editor: TestClient, path: Str) -> Int {
  current = editor.get(path)
  if current.status() == 404 { 0 } else { current.int_at("revision") }
}

// Saves the next revision of a machine or a manual. `body` is a JSON object with its other fields.
pub fn revise(editor: TestClient, path: Str, body: Str) -> Reply {
  editor.put(path, "\{\"base_revision\":{revision_at(editor, path)},{body.trim_prefix("\{")}")
}

// Saves the next revision of a module. `blocks` is JSON.
pub fn write_module(editor: TestClient, name: Str, kind: Str, blocks: Str) -> Reply {
  path = "/modules/{name}"
  editor.put(path, module_body(revision_at(editor, path), kind, blocks))
}

pub fn module_body(base_revision: Int, kind: Str, blocks: Str) -> Text {
  "\{\"base_revision\":{base_revision},\"kind\":\"{kind}\",\"blocks\":{blocks}}"
}

pub fn one_paragraph(text: Str) -> Text {
  "[{json.object().text("type", "paragraph").text("id", "p").text("text", text).finish()}]"
}

// Saves the next revision of a translation, from the current German. `texts` is JSON.
pub fn translate(translator: TestClient, name: Str, language: Str, texts: Str) -> Reply {
  path = "/modules/{name}/translations/{language}"
  seen = translator.get(path)
  translator.put(
    path,
    translation_body(seen.int_at("source_revision"), texts, seen.int_at("revision")),
  )
}

pub fn translation_body(source_revision: Int, texts: Str, base_revision: Int? = none) -> Text {
  base = if base_revision is some(revision) { "\"base_revision\":{revision}," } else { "" }
  "\{{base}\"source_revision\":{source_revision},\"texts\":{texts}}"
}

pub data Team { eva: TestClient, tom: TestClient }

// The manual "service" is published in German and French, for the machines "basic" and "pro". Only
// "pro" has a laser, and so the warning "beam". Everything is translated.
pub fn set_up_service_manual() -> Team {
  (eva, tom) = (add_account("eva", "editor"), add_account("tom", "translator"))
  service = """
    [\{"type": "paragraph", "id": "p", "text": "Zuerst [[oil]] lesen."},
     \{"type": "section", "id": "s", "title": "Laser", "label": "laser",
      "when": \{"all_of": ["laser"]}, "blocks": [\{"type": "include", "module": "beam"}]},
     \{"type": "include", "module": "oil-change"}]
    """

  oil_change = """
    [\{"type": "section", "id": "s", "title": "Ölwechsel", "label": "oil",
      "blocks": [\{"type": "include", "module": "hot"}]}]
    """

  for reply in [
    eva.put("/options/laser", `{"description":"Laserkopf"}`),
    eva.put("/machines/basic", `{"options":[]}`),
    eva.put("/machines/pro", `{"options":["laser"]}`),
    write_module(eva, "service", "text", service),
    write_module(eva, "oil-change", "text", oil_change),
    write_module(eva, "hot", "warning", one_paragraph("Heiß!")),
    write_module(eva, "beam", "warning", one_paragraph("Strahlung!")),
    translate(tom, "service", "fr", `{"p":"Lire [[oil]].","s":"Laser"}`),
    translate(tom, "oil-change", "fr", `{"s":"Vidange"}`),
    translate(tom, "hot", "fr", `{"p":"Chaud !"}`),
    translate(tom, "beam", "fr", `{"p":"Rayonnement !"}`),
    eva.put(
      "/manuals/service",
      `{"root":"service","machines":["basic","pro"],"languages":["de","fr"]}`,
    ),
  ] {
    expect reply.status() < 300
  }

  Team { eva, tom }
}
