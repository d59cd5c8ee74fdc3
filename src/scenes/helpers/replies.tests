// Ways to read the server's replies, and to say what's expected of them.
import json
import server/scenarios { Reply, TestClient }
import ../../core/standing { Report }
import ./requests { release }

// ## Saves

pub fn is_refused(reply: Reply, code: Str) -> Bool {
  reply.status() == 400 and reply.text_at("code") == code
}

pub fn is_stale(reply: Reply) -> Bool {
  reply.status() == 409 and reply.text_at("code") == "stale_revision"
}

pub fn is_saved_as(reply: Reply, revision: Int) -> Bool {
  reply.status() == 200 and reply.int_at("revision") == revision
}

pub fn has_warning_sign(reply: Reply, id: Str) -> Bool {
  is_refused(reply, "warning_sign") and reply.text_at("field") == id
}

// ## Editions of the manual "service", and jobs

pub fn expect_ready(reader: TestClient, edition: Str, lines: [Str], outdated: [Text] = []) {
  preview = reader.get("/manuals/service/editions/{edition}")
  expect preview.text_at("state") == "ready"
  expect preview.text_at("text") == lines.join("\n\n") + "\n"
  expect preview.json_at("outdated") == json.encode(outdated)
}

pub fn expect_french_blocked(editor: TestClient, machine: Str, module: Str = "steps") {
  obstacles =
    "[\{\"type\":\"needs_translation\",\"module\":\"{module}\",\"reason\":\"incomplete\"}]"
  preview = editor.get("/manuals/service/editions/{machine}/fr")
  expect preview.text_at("state") == "blocked" and preview.json_at("obstacles") == obstacles

  refused = release(editor, machine, "fr")
  expect refused.status() == 409 and refused.json_at("obstacles") == obstacles
}

pub fn expect_only_job(reader: TestClient, module: Str, manual_count: Int, edition_count: Int) {
  queue = reader.get("/translation-jobs/fr")
  expect queue.int_at("jobs.size") == 1 and queue.text_at("jobs.0.module") == module
  expect queue.int_at("jobs.0.manuals_held_up") == manual_count
  expect queue.int_at("jobs.0.editions_held_up") == edition_count
}

// ## Releases

pub fn released_text(reader: TestClient, id: Int) -> Text { reader.get("/releases/{id}/text").body }

pub fn release_count(reader: TestClient) -> Int { reader.get("/releases").int_at("items.size") }

pub data Listed is json.Json { machine: Text, language: Text, id: Int }

pub fn entries(reply: Reply, field: Str) -> List<Listed> {
  expect reply.status() == 200
  json.decode<List<Listed>>(reply.json_at(field))
}

// Each edition in one of the reply's lists, as in "lx/de".
pub fn editions_in(reply: Reply, field: Str) -> List<Text> {
  entries(reply, field).map(entry => "{entry.machine}/{entry.language}")
}

// ## Standings

pub fn reports_in(reply: Reply, field: Str) -> List<Report> {
  json.decode<List<Report>>(reply.json_at(field))
}

// Each of the reply's editions, as in "service/lx/de ready warnings_changed beam".
pub fn summaries(reply: Reply, field: Str) -> List<Text> {
  reports_in(reply, field).map(it => {
    changed = it.changed_warnings.map(module => " {module}").join("")
    "{it.manual}/{it.machine}/{it.language} {it.state.name} {it.standing.name}{changed}"
  })
}

pub fn standings_of(reader: TestClient, manual: Str) -> List<Text> {
  summaries(reader.get("/manuals/{manual}/editions"), "items")
}

pub fn reissues_in(reader: TestClient, language: Str) -> List<Text> {
  summaries(reader.get("/reissues/{language}"), "editions")
}

pub fn has_no_reissues(reader: TestClient) -> Bool {
  reissues_in(reader, "de").is_empty() and reissues_in(reader, "fr").is_empty()
}
