// Nobody overwrites a revision that they didn't see.
import json
import random { Rng }
import tasks
import ../core/samples { paragraph }
import ../main { with_server }
import ./helpers/direct_sql { database_refuses }
import ./helpers/examples { Module, Team, set_up, set_up_service_manual }
import ./helpers/replies { is_refused, is_saved_as, is_stale, released_text }
import ./helpers/requests {
  Manual, add_account, module_body, one_paragraph, release, save_machine, save_module, save_option,
  save_warning, translation_body,
}

with main

// ## Machines, manuals and modules

test "a stale save of a machine doesn't take a warning out of its manual" {
  with_server(() => {
    eva = set_up_service_manual().eva
    save_option(eva, "feeder")
    stale = eva.put("/machines/pro", `{"options":["feeder"]}`)

    id = release(eva, "pro", "de").int_at("id")
    expect released_text(eva, id).contains("⚠ Strahlung!")
    expect is_stale(stale)
  })
}

test "a machine is only saved on its current revision" {
  with_server(() => {
    eva = add_account("eva", "editor")
    for option in ["laser", "feeder"] { save_option(eva, option) }
    expect is_saved_as(eva.put("/machines/lx", `{"options":[]}`), 1)
    expect is_saved_as(eva.put("/machines/lx", `{"base_revision":1,"options":["laser"]}`), 2)
    expect is_stale(eva.put("/machines/lx", `{"base_revision":1,"options":["feeder"]}`))
    expect is_stale(eva.put("/machines/lx", `{"options":["feeder"]}`))
    expect eva.get("/machines/lx").body == `{"name":"lx","revision":2,"options":["laser"]}`
  })
}

test "a manual is only saved on its current revision, even by two editors at once" {
  with_server(() => {
    editors = [add_account("eva", "editor"), add_account("udo", "editor")]
    expect is_saved_as(editors[0].put("/manuals/m", `{"root":"a","machines":[],"languages":[]}`), 1)

    bodies: [Str] = [
      `{"base_revision":1,"root":"b","machines":[],"languages":[]}`,
      `{"base_revision":1,"root":"c","machines":[],"languages":[]}`,
    ]
    replies = tasks.map_index(2, i => editors[i].put("/manuals/m", bodies[i]))
    winner = if replies[0].status() == 200 { 0 } else { 1 }
    expect is_saved_as(replies[winner], 2) and is_stale(replies[1 - winner])
    shown = editors[0].get("/manuals/m")
    expect shown.text_at("root") == ["b", "c"][winner] and shown.int_at("revision") == 2

    unknown = `{"base_revision":3,"root":"a","machines":[],"languages":[]}`
    expect is_stale(editors[0].put("/manuals/other", unknown))
    expect editors[0].get("/manuals/other").status() == 404
  })
}

test "when two editors save the same revision at once, one is told to look again" {
  with_server(() => {
    editors = [add_account("eva", "editor"), add_account("udo", "editor")]
    for base in 0..2 {
      statuses = tasks.map_index(2, i => {
        editors[i].put("/modules/hot", module_body(base, :text, one_paragraph("Von {i}"))).status()
      })

      expect statuses.sorted() == [200, 409]
      winner = if statuses[0] == 200 { 0 } else { 1 }
      expect editors[0].get("/modules/hot").text_at("blocks.0.text") == "Von {winner}"
    }
  })
}

test "a save's mistake is refused before its stale revision is" {
  with_server(() => {
    eva = add_account("eva", "editor")
    save_machine(eva, "lx")
    expect is_refused(
      eva.put("/machines/lx", `{"base_revision":5,"options":["lasre"]}`),
      "unknown_option",
    )
    expect is_stale(eva.put("/machines/lx", `{"base_revision":5,"options":[]}`))

    manual = `{"base_revision":5,"root":"m","machines":["nope"],"languages":["de"]}`
    expect is_refused(eva.put("/manuals/m", manual), "unknown_machine")
    expect is_stale(eva.put("/manuals/m", manual.replace("nope", "lx")))

    twins = [paragraph("p", "Eins"), paragraph("p", "Zwei")]
    expect is_refused(eva.put("/modules/m", module_body(5, :text, twins)), "repeated_id")
    expect is_stale(eva.put("/modules/m", module_body(5, :text, one_paragraph("Eins"))))
  })
}

// ## Translations

const french_pressure: Str = "/modules/pressure/translations/fr"

// The manual "service" is the warning "pressure", for "lx". It isn't translated.
fn set_up_card() -> Team {
  blocks = [paragraph("a", "Max. 6 bar!"), paragraph("b", "Heiß!")]
  set_up(Manual { root: "pressure", machines: ["lx"] }, [
    Module { name: "pressure", kind: :warning, blocks },
  ])
}

// The body of a translation of "pressure".
fn french_body(source_revision: Int, base: Int?, a: Str, b: Str) -> Text {
  translation_body(source_revision, json.object().text("a", a).text("b", b).finish(), base)
}

test "a translator who mends a typo doesn't undo another's correction of a warning" {
  with_server(() => {
    Team { eva, tom } = set_up_card()
    missing = tom.get(french_pressure)
    expect missing.text_at("state") == "missing" and missing.int_at("revision") == 0
    expect is_saved_as(
      eva.put(french_pressure, french_body(1, none, "60 bar max. !", "Chaut !")),
      1,
    )
    expect is_saved_as(eva.put(french_pressure, french_body(1, 1, "6 bar max. !", "Chaut !")), 2)
    for base in [some(1), some(3), none] {
      expect is_stale(tom.put(french_pressure, french_body(1, base, "60 bar max. !", "Chaud !")))
    }

    expect tom.get("/manuals/service/editions/lx/fr").text_at("text")
      == "⚠ 6 bar max. !\n\n⚠ Chaut !\n"
    expect tom.get("/modules/pressure/translations/en").int_at("revision") == 0
  })
}

test "only a save changes a translation's revision, and its other refusals come first" {
  with_server(() => {
    Team { eva, tom } = set_up_card()
    translators = [tom, add_account("tea", "translator")]
    for base in 0..2 {
      expect is_saved_as(
        eva.put(french_pressure, french_body(1, base, "6 bar max. !", "Chaut !")),
        base + 1,
      )
    }

    save_module(eva, "pressure", :warning, [
      paragraph("a", "Max. 6 bar!"),
      paragraph("b", "Sehr heiß!"),
    ])
    outdated = eva.get(french_pressure)
    expect outdated.text_at("state") == "outdated" and outdated.int_at("revision") == 2
    expect is_stale(eva.put(french_pressure, french_body(1, 2, "6 bar max. !", "Chaud !")))
    incomplete = translation_body(2, `{"a":"6 bar max. !"}`, 1)
    expect is_refused(eva.put(french_pressure, incomplete), "untranslated")

    words: [Str] = ["Très chaud !", "Brûlant !"]
    replies = tasks.map_index(
      2,
      i => translators[i].put(french_pressure, french_body(2, 2, "6 bar max. !", words[i])),
    )
    winner = if replies[0].status() == 200 { 0 } else { 1 }
    expect is_saved_as(replies[winner], 3) and is_stale(replies[1 - winner])
    shown = eva.get(french_pressure)
    expect shown.text_at("passages.1.text") == words[winner] and shown.int_at("revision") == 3
  })
}

test "a translation that races with an edit never passes as current" {
  with_server(() => {
    (eva, tom) = (add_account("eva", "editor"), add_account("tom", "translator"))
    path = "/modules/hot/translations/fr"
    save_warning(eva, "hot", "Heiß!")
    statuses = tasks.map_index(2, i => match i {
      0 => tom.put(path, translation_body(1, `{"p":"Chaud !"}`)).status()
      else => eva.put("/modules/hot", module_body(1, :warning, one_paragraph("Kalt!"))).status()
    })

    state = tom.get(path).text_at("state")
    expect (statuses == [200, 200] and state == "outdated")
      or (statuses == [409, 200] and state == "missing")
  })
}

// ## All four

// All that anyone can overwrite, but for an option's description. `field` is one of its own, and
// `shown_at` is where reading it shows that.
table Revised | path: Str                      | field: Str  | shown_at: Str {
  machine     | "/machines/x"                  | "options"   | "options"
  manual      | "/manuals/x"                   | "languages" | "languages"
  module      | "/modules/x"                   | "blocks"    | "blocks"
  translation | "/modules/hot/translations/fr" | "texts"     | "passages.0.text"
}

// `choice` picks one of two values for the field, so a save often changes nothing.
data Attempt { base: Int?, choice: Size }

fn Attempt.value(self, revised: Revised) -> Text {
  match revised {
    :machine => [`["laser"]`, "[]"][@choice]
    :manual => [`["de"]`, `["fr"]`][@choice]
    :module => json.encode_deep(one_paragraph("Fassung {@choice}"))
    :translation => json.quote("Version {@choice}")
  }
}

fn Attempt.body(self, revised: Revised) -> Text {
  base = if @base is some(revision) { "\"base_revision\":{revision}," } else { "" }
  others = match revised {
    :machine => ""
    :manual => `"root":"a","machines":[],`
    :module => `"kind":"text",`
    :translation => `"source_revision":1,`
  }

  value = if revised == :translation { "\{\"p\":{@value(revised)}}" } else { @value(revised) }
  "\{{base}{others}\"{revised.field}\":{value}}"
}

fn random_attempt(edit rng: Rng, current: Int) -> Attempt {
  bases: List<Int?> = [none, 0, max(current - 1, 0), current, current, current + 1]
  Attempt { base: bases[rng.below(bases.size)], choice: rng.below(2) }
}

test "whatever is saved at once, only one who saw the current revision replaces it" {
  set_time_limit(120s)
  (revised, seed) = (each(Revised.all), each(0..6))
  with_server(() => {
    editors = ["eva", "udo", "ida"].map(name => add_account(name, "editor"))
    save_option(editors[0], "laser")
    save_warning(editors[0], "hot", "Heiß!")

    path = revised.path
    var rng = random.new(u64(seed)), revision = 0, value: Text? = none
    for _ in 0..15 {
      attempts = List.filled_by(1 + rng.below(3), _ => random_attempt(edit rng, revision))
      replies = tasks.map_index(attempts.size, i => editors[i].put(path, attempts[i].body(revised)))

      is_any_current = attempts.any(attempt => (attempt.base else 0) == revision)
      expect replies.count(reply => reply.status() < 300) == if is_any_current { 1 } else { 0 }
      for at, reply in replies {
        if is_stale(reply) { continue }
        expect (attempts[at].base else 0) == revision and is_saved_as(reply, revision + 1)
        revision += 1
        value = attempts[at].value(revised)
      }

      shown = editors[0].get(path)
      if value is some(saved) {
        expect shown.json_at(revised.shown_at) == saved and shown.int_at("revision") == revision
        if path.strip_suffix("/x") is some(list) {
          listed = editors[0].get(list)
          expect listed.int_at("items.{listed.int_at("items.size") - 1}.revision") == revision
        }
      } else if revised == :translation {
        expect shown.text_at("state") == "missing" and shown.int_at("revision") == 0
      } else {
        expect shown.status() == 404
      }
    }

    expect revision >= 3
  })
}

test "the database refuses to change a machine, a manual or a translation without its next revision" {
  with_server(() => {
    _ = set_up_service_manual()
    expect database_refuses("update machine set options = array['x']")
    expect database_refuses("update manual set root = 'hot'")
    expect database_refuses("update translation set content = ''")
  })
}
