// Which texts may be saved as a passage, in a module or in a translation.
import unicode
import server/scenarios { TestClient }
import ../core/content { Kind }
import ../core/prose { Prose }
import ../core/samples { paragraph, section }
import ../main { with_server }
import ./helpers/examples { Team, basic_in_french, set_up_service_manual }
import ./helpers/replies { has_warning_sign }
import ./helpers/requests {
  add_account, one_paragraph, save_module, texts_of_one, translate, write_module,
}

with main

// The first and the last character of each range that has a Unicode property.
fn chars_with(property: Str) -> List<Char> {
  ends = unicode.property_ranges(property) else panic("Unicode has that property")
  ends.filter_map(code => Char.of(u32(code)))
}

// Sends the text as a translation, a paragraph, a title and a paragraph inside a section.
fn statuses_for(editor: TestClient, text: Prose) -> List<Int> {
  as_paragraph = paragraph("p", text)
  blocks = [as_paragraph, section("s", text), section("s", "Titel", [as_paragraph])]
  [translate(editor, "hot", "fr", texts_of_one(text)).status()]
    + blocks.map(block => write_module(editor, "new", :text, [block]).status())
}

// ## One visible line

test "a warning can't be saved with no visible words, or with a line that would lack its mark" {
  with_server(() => {
    Team { eva, tom } = set_up_service_manual()
    for text in ["\u{200f}", "\u{ad}", "Chaud !\u{2028}Ne pas toucher."] {
      expect translate(tom, "hot", "fr", texts_of_one(text)).status() == 400
      expect write_module(eva, "hot", :warning, one_paragraph(text)).status() == 400
    }

    expect tom.get("/manuals/service/editions/basic/fr").text_at("text") == basic_in_french
  })
}

test "every passage that's saved is one line with something to see, in any script" {
  set_time_limit(120s)
  with_server(() => {
    eva = set_up_service_manual().eva
    for char in chars_with("Default_Ignorable_Code_Point") {
      expect statuses_for(eva, "\u{a0}{char} \u{200e}") == [400, 400, 400, 400]
      expect statuses_for(eva, "Heiß{char}\u{a0}!") == [200, 200, 200, 200]
    }

    for char in chars_with("Cc") + chars_with("Zl") + chars_with("Zp") + ['\u{85}'] {
      if Int(char) < 32 { continue }  // These aren't even a Prose, as prose.tests shows.
      expect statuses_for(eva, "Heiß!{char}Nicht berühren.") == [400, 400, 400, 400]
    }

    for text in ["\u{200f}ساخن", "高温", "गर्म", "–", "⚡"] {
      expect statuses_for(eva, text) == [200, 200, 200, 200]
    }
  })
}

// ## The warning sign

test "a passage can't begin with the warning sign, but may have it later, or begin with a number" {
  with_server(() => {
    eva = add_account("eva", "editor")
    for kind in Kind.all {
      for text in ["⚠ Heiß!", " \u{200e}⚠ Heiß!"] {
        expect has_warning_sign(write_module(eva, "hot", kind, one_paragraph(text)), "p")
        expect has_warning_sign(write_module(eva, "hot", kind, [section("s", text)]), "s")
      }
    }

    save_module(eva, "steps", :text, [
      paragraph("a", "Das Zeichen ⚠ warnt."),
      paragraph("b", "3 Schrauben lösen."),
    ])
    french = `{"a":"⚠ avertit.","b":"Desserrer 3 vis."}`
    expect has_warning_sign(translate(eva, "steps", "fr", french), "a")
    expect eva.get("/modules/hot").status() == 404
    expect eva.get("/modules/steps/translations/fr").text_at("state") == "missing"
  })
}

test "nothing that's invisible gets the warning sign to the start of a saved passage" {
  set_time_limit(120s)
  with_server(() => {
    eva = set_up_service_manual().eva
    for char in chars_with("Default_Ignorable_Code_Point") + chars_with("Zs") {
      expect statuses_for(eva, "{char}\u{a0}{char}⚠\u{fe0f} Heiß!") == [400, 400, 400, 400]
      expect statuses_for(eva, "{char}!{char}⚠") == [200, 200, 200, 200]
    }

    expect statuses_for(eva, "⚠") == [400, 400, 400, 400]
  })
}
