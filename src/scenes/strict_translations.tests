// Warnings that are made ordinary text, whose translations stay strict.
import json
import random
import tasks
import server/scenarios { TestClient }
import ../core/content { Block, Kind }
import ../core/samples { include, only_with, paragraph }
import ../database
import ../main { with_earlier_database, with_server }
import ./helpers/direct_sql { execute }
import ./helpers/examples { Module, old_manual, set_up }
import ./helpers/replies { expect_french_blocked, expect_only_job, expect_ready, released_text }
import ./helpers/requests {
  Manual, add_account, module_body, release, save_manual, save_module, translate, translation_body,
}

with main

fn limit(bar: Int) -> Block { paragraph("a", "Max. {bar} bar.") }

fn valve() -> Block { paragraph("b", "Ventil schließen.") }

fn french_limit(bar: Int) -> Text {
  json.object().text("a", "{bar} bar max.").text("b", "Fermer la vanne.").finish()
}

// The manual "service" is the translated module "pressure", for the machine "plain", which has no
// laser. Returns the editor.
fn set_up_pressure(kind: Kind) -> TestClient {
  pressure = Module {
    name: "pressure",
    kind,
    blocks: [limit(10), valve()],
    french: french_limit(10),
  }

  set_up(Manual { root: "pressure", machines: ["plain"] }, [pressure]).eva
}

fn expect_pressure_blocked(editor: TestClient) {
  expect_french_blocked(editor, "plain", "pressure")
  expect_only_job(editor, "pressure", manual_count: 1, edition_count: 1)
}

test "a reworded warning that's made text blocks the French until it's translated again" {
  with_server(() => {
    eva = set_up_pressure(:warning)
    save_module(eva, "pressure", :text, [limit(6), valve()])
    expect_pressure_blocked(eva)
    expect_ready(eva, "plain/de", ["Max. 6 bar.", "Ventil schließen."])

    expect translate(eva, "pressure", "fr", french_limit(6)).status() == 200
    expect_ready(eva, "plain/fr", ["6 bar max.", "Fermer la vanne."])
    save_module(eva, "pressure", :text, [limit(6), paragraph("b", "Ventil ganz schließen.")])
    expect_ready(eva, "plain/fr", ["6 bar max.", "Fermer la vanne."], outdated: ["pressure"])
  })
}

test "a warning that's made text may be reordered, but a later rewording blocks the French" {
  with_server(() => {
    eva = set_up_pressure(:warning)
    save_module(eva, "pressure", :text, [limit(10), valve()])
    expect_ready(eva, "plain/fr", ["10 bar max.", "Fermer la vanne."])
    save_module(eva, "pressure", :text, [valve(), limit(10)])
    expect_ready(eva, "plain/fr", ["Fermer la vanne.", "10 bar max."], outdated: ["pressure"])
    save_module(eva, "pressure", :text, [valve(), limit(6)])
    expect_pressure_blocked(eva)
  })
}

test "text that was a warning after it was translated blocks the French while it's reworded" {
  with_server(() => {
    eva = set_up_pressure(:text)
    save_module(eva, "pressure", :warning, [limit(10), valve()])
    save_module(eva, "pressure", :text, [limit(6), valve()])
    expect_pressure_blocked(eva)
    save_module(eva, "pressure", :text, [limit(10), valve()])
    expect_ready(eva, "plain/fr", ["10 bar max.", "Fermer la vanne."])
  })
}

test "a reworded warning that's made text doesn't block an edition that leaves the passage out" {
  with_server(() => {
    eva = set_up_pressure(:warning)
    save_module(eva, "pressure", :text, [
      paragraph("a", "Max. 6 bar.", only_with("laser")),
      valve(),
    ])
    expect_ready(eva, "plain/fr", ["Fermer la vanne."], outdated: ["pressure"])
    expect_only_job(eva, "pressure", manual_count: 0, edition_count: 0)
  })
}

test "being included by a warning doesn't make a translation strict" {
  with_server(() => {
    eva = set_up_pressure(:text)
    save_module(eva, "outer", :warning, [include("pressure")])
    save_manual(eva, "service", Manual { root: "outer", machines: ["plain"], languages: ["fr"] })
    save_module(eva, "pressure", :text, [limit(6), valve()])
    expect release(eva, "plain", "fr").text_at("obstacles.0.reason") == "outdated_warning"

    save_module(eva, "outer", :text, [include("pressure")])
    expect_ready(eva, "plain/fr", ["10 bar max.", "Fermer la vanne."], outdated: ["pressure"])
  })
}

test "a translation that races with its warning being made text is strict, or is refused" {
  with_server(() => {
    eva = set_up_pressure(:warning)
    tea = add_account("tea", "translator")
    texts = `{"a":"Au plus 10 bar.","b":"Fermer."}`
    statuses = tasks.map_index(2, i => match i {
      0 => tea.put("/modules/pressure/translations/fr", translation_body(1, texts, 1)).status()
      else => eva.put("/modules/pressure", module_body(1, :text, [limit(6)])).status()
    })

    expect statuses == [200, 200] or statuses == [409, 200]
    expect_pressure_blocked(eva)
  })
}

test "a translation that was stored before the rule is strict just if its module is a warning" {
  kind = each(Kind.all)
  with_earlier_database(database.before_revisions, inserts: [old_manual], () => {
    blocks = json.encode_deep([limit(10)])
    module = "\{\"kind\":\"{kind.name}\",\"blocks\":{blocks}}"
    french = `{"german":[{"id":"a","text":"Max. 10 bar."}],"texts":{"a":"10 bar max."}}`
    execute("insert into module values ('pressure', 3, {module})")
    execute("insert into translation values ('fr', 'pressure', {french})")

    eva = add_account("eva", "editor")
    save_module(eva, "pressure", :text, [limit(6)])
    match kind {
      :warning => expect_pressure_blocked(eva)
      :text => expect_ready(eva, "plain/fr", ["10 bar max."], outdated: ["pressure"])
    }
  })
}

// The limit that a translation states, and each kind that its module has had since it was saved.
data Stated { bar: Int, kinds: List<Kind> }

test "an old limit is released just if its module hasn't been a warning since it was translated" {
  set_time_limit(120s)
  seed = each(0..3)
  with_server(() => {
    eva = set_up_pressure(:text)
    save_manual(eva, "service", Manual {
      root: "pressure",
      machines: ["plain"],
      languages: ["fr", "it"],
    })

    var rng = random.new(u64(seed)), bar = 10, kind = Kind.text
    var stated = Map<Text, Stated>(), outcomes = Set<Text>()
    for _ in 0..60 {
      if rng.below(3) == 0 {
        language = ["fr", "it"][rng.below(2)]
        texts = json.object().text("a", "{bar} bar").text("b", "Stop").finish()
        expect translate(eva, "pressure", language, texts).status() == 200
        stated[language] = Stated { bar, kinds: [kind] }
      } else {
        bar = 6 + rng.below(3)
        kind = if rng.below(5) == 0 { :warning } else { :text }
        save_module(eva, "pressure", kind, [limit(bar), valve()])
        for language in stated.keys() { stated[language].kinds.push(kind) }
      }

      for language, translated in stated {
        released = release(eva, "plain", language)
        if translated.bar != bar and translated.kinds.has(:warning) {
          reason = if kind == :warning { "outdated_warning" } else { "incomplete" }
          expect released.status() == 409 and released.text_at("obstacles.0.reason") == reason
          outcomes.add(reason)
        } else {
          text = released_text(eva, released.int_at("id"))
          expect text.contains("{translated.bar} bar")
          outcomes.add(if translated.bar == bar { "current" } else { "outdated" })
        }
      }
    }

    expect outcomes.keys().sorted() == ["current", "incomplete", "outdated", "outdated_warning"]
  })
}
