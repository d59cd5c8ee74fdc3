// Sections with a number of their own.
import json
import server/scenarios { TestClient }
import ../core/content { Block, OwnNumber, Section }
import ../core/samples { include, only_with, paragraph, section }
import ../core/standing { Standing }
import ../main { with_server }
import ./helpers/examples { Module, Team, set_up }
import ./helpers/replies {
  entries, expect_ready, has_no_reissues, release_count, released_text, reports_in,
}
import ./helpers/requests {
  Manual, release, release_service, save_manual, save_module, write_module_json,
}

with main

// The `number` of each section that has one, by the section's id.
type Numbers = [(Str, OwnNumber)]

fn with_number(numbers: Numbers, take plain: Section) -> Block {
  (_, number) = numbers.first_where(pair => pair.0 == plain.id) else return :section(plain)
  :section(Section { ..plain, number: some(some(number)) })
}

fn care_blocks(numbers: Numbers) -> List<Block> {
  blocks = [
    with_number(numbers, Section { id: "filter", title: "Filter" }),
    with_number(numbers, Section { id: "lens", title: "Linse", when: only_with("laser") }),
    with_number(numbers, Section { id: "oil", title: "Öl", label: "oil" }),
  ]

  [with_number(numbers, Section { id: "care", title: "Wartung", label: "care", blocks })]
}

fn book_blocks(numbers: Numbers) -> List<Block> {
  [
    paragraph("p", "Siehe [[care]] und [[oil]]."),
    with_number(numbers, Section { id: "safety", title: "Sicherheit" }),
    with_number(numbers, Section { id: "laser", title: "Laser", when: only_with("laser") }),
    include("care"),
    with_number(numbers, Section { id: "waste", title: "Entsorgung" }),
  ]
}

fn give_numbers(editor: TestClient, numbers: Numbers) {
  save_module(editor, "care", :text, care_blocks(numbers))
  save_module(editor, "book", :text, book_blocks(numbers))
}

// The manual "service" is the text "book", which includes "care", for "lx" and "plain". Only "lx"
// has a laser. No section has a number, and the German and the French are released, as 1 to 4.
// Returns the editor.
fn set_up_book() -> TestClient {
  care = `{"care":"Entretien","filter":"Filtre","lens":"Lentille","oil":"Huile"}`
  front = `{"p":"Voir [[care]] et [[oil]].","safety":"Sécurité","laser":"Laser","waste":"Rebut"}`
  Team { eva, .. } = set_up(
    Manual { root: "book", machines: ["lx", "plain"] },
    [
      Module { name: "care", blocks: care_blocks([]), french: care },
      Module { name: "book", blocks: book_blocks([]), french: front },
    ],
    laser_on: "lx",
  )

  expect entries(release_service(eva), "released").size == 4
  eva
}

fn book_standings(reader: TestClient) -> List<Standing> {
  reports_in(reader.get("/manuals/service/editions"), "items").map(it => it.standing)
}

// The blocks as JSON, with any JSON at all as the `number` of the block that has this field.
fn with_raw_number(blocks: [Block], field: Str, number: Str) -> Text {
  json.encode_deep(blocks).replace(field, "{field},\"number\":{number}")
}

test "a number is refused unless it's a section's, and a whole number from 0 to 999" {
  with_server(() => {
    eva = set_up_book()
    for number in ["-1", "1000", "2.5", `"7"`, "null", "true", "[7]"] {
      for field in [`"id":"care"`, `"id":"oil"`] {
        blocks = with_raw_number(care_blocks([]), field, number)
        expect write_module_json(eva, "care", :text, blocks).status() == 400
      }
    }

    for field in [`"type":"paragraph"`, `"type":"include"`] {
      blocks = with_raw_number(book_blocks([]), field, "7")
      expect write_module_json(eva, "book", :text, blocks).status() == 400
    }

    expect eva.get("/modules").json_at("items")
      == `[{"name":"book","revision":1},{"name":"care","revision":1}]`

    nulls = `[{"type":"section","id":"s","title":"T","label":null,"when":null}]`
    expect write_module_json(eva, "other", :text, nulls).status() == 200
    seven = with_raw_number(care_blocks([]), `"id":"oil"`, "7")
    expect write_module_json(eva, "care", :text, seven).status() == 200
  })
}

test "a number may be sent as 7.0, and an empty any_of asks for nothing" {
  with_server(() => {
    eva = set_up(Manual { root: "care", machines: ["lx"], languages: ["de"] }).eva
    blocks = `[{"type":"section","id":"s","title":"Wartung","number":7.0,"blocks":[{"type":"paragraph","id":"p","text":"Ölen.","when":{"any_of":[]}}]}]`
    expect write_module_json(eva, "care", :text, blocks).status() == 200
    expect eva.get("/modules/care").json_at("blocks.0.number") == "7"
    expect_ready(eva, "lx/de", ["7 Wartung", "Ölen."])
  })
}

test "a number reads back as it was saved, and removing it leaves the editions unchanged" {
  with_server(() => {
    eva = set_up_book()
    for number in [0, 999, 7] {
      give_numbers(eva, [("care", number)])
      shown = eva.get("/modules/care")
      expect shown.json_at("blocks.0.number") == "{number}"
      expect shown.json_at("blocks.0.blocks.0")
        == `{"type":"section","id":"filter","title":"Filter","blocks":[]}`
    }

    give_numbers(eva, [])
    expect not eva.get("/modules/care").contains("number")
    expect book_standings(eva) == List.filled(4, Standing.unchanged)
  })
}

// `lines` are the edition's, with a comma between them.
fn expect_book(reader: TestClient, edition: Str, lines: Str) {
  expect_ready(reader, edition, lines.split_text(", ").list())
}

test "a chapter has its number on every machine, and the next counts on from it" {
  with_server(() => {
    eva = set_up_book()
    give_numbers(eva, [("care", 7)])
    expect_book(
      eva,
      "lx/de",
      "Siehe 7 und 7.3., 1 Sicherheit, 2 Laser, 7 Wartung, 7.1 Filter, 7.2 Linse, 7.3 Öl, 8 Entsorgung",
    )
    expect_book(
      eva,
      "plain/de",
      "Siehe 7 und 7.2., 1 Sicherheit, 7 Wartung, 7.1 Filter, 7.2 Öl, 8 Entsorgung",
    )

    give_numbers(eva, [("safety", 0), ("care", 999)])
    expect_book(
      eva,
      "lx/de",
      "Siehe 999 und 999.3., 0 Sicherheit, 1 Laser, 999 Wartung, 999.1 Filter, 999.2 Linse, 999.3 Öl, 1000 Entsorgung",
    )
  })
}

test "numbers are the same in French, outdate nothing, and leave the releases as they were" {
  with_server(() => {
    eva = set_up_book()
    released = List.filled_by(4, at => released_text(eva, at + 1))
    give_numbers(eva, [("care", 7), ("oil", 5)])
    expect_book(
      eva,
      "lx/de",
      "Siehe 7 und 7.5., 1 Sicherheit, 2 Laser, 7 Wartung, 7.1 Filter, 7.2 Linse, 7.5 Öl, 8 Entsorgung",
    )
    expect_book(
      eva,
      "plain/de",
      "Siehe 7 und 7.5., 1 Sicherheit, 7 Wartung, 7.1 Filter, 7.5 Öl, 8 Entsorgung",
    )
    expect_book(
      eva,
      "lx/fr",
      "Voir 7 et 7.5., 1 Sécurité, 2 Laser, 7 Entretien, 7.1 Filtre, 7.2 Lentille, 7.5 Huile, 8 Rebut",
    )
    expect_book(
      eva,
      "plain/fr",
      "Voir 7 et 7.5., 1 Sécurité, 7 Entretien, 7.1 Filtre, 7.5 Huile, 8 Rebut",
    )

    expect eva.get("/translation-jobs/fr").json_at("jobs") == "[]"
    expect book_standings(eva) == List.filled(4, Standing.behind)
    for at, text in released { expect released_text(eva, at + 1) == text }
  })
}

test "a number that an edition doesn't show leaves it unchanged" {
  with_server(() => {
    eva = set_up_book()
    give_numbers(eva, [("laser", 4)])
    expect_book(
      eva,
      "lx/de",
      "Siehe 5 und 5.3., 1 Sicherheit, 4 Laser, 5 Wartung, 5.1 Filter, 5.2 Linse, 5.3 Öl, 6 Entsorgung",
    )
    expect book_standings(eva) == [:behind, :behind, :unchanged, :unchanged]
  })
}

test "a number is only the last part, where its section is inside another" {
  with_server(() => {
    eva = set_up_book()
    give_numbers(eva, [("care", 7)])
    save_module(eva, "annex", :text, [section("annex", "Anhang", [include("care")])])
    save_manual(eva, "annex", Manual { root: "annex", machines: ["plain"], languages: ["de"] })
    expect eva.get("/manuals/annex/editions/plain/de").text_at("text")
      == "1 Anhang\n\n1.7 Wartung\n\n1.7.1 Filter\n\n1.7.2 Öl\n"
  })
}

test "a number in a warning isn't a change to it, and doesn't outdate its translation" {
  with_server(() => {
    eva = set_up_book()
    save_module(eva, "care", :warning, care_blocks([]))
    expect entries(release_service(eva), "released").size == 4

    for (id, number) in [("care", 7), ("care", 5), ("oil", 9)] {
      save_module(eva, "care", :warning, care_blocks([(id, number)]))
      expect book_standings(eva) == List.filled(4, Standing.behind) and has_no_reissues(eva)
      expect eva.get("/modules/care/translations/fr").text_at("state") == "current"
      expect entries(release_service(eva), "released").size == 4
    }
  })
}

test "a reference to a number that two sections have blocks just the machines that show both" {
  with_server(() => {
    eva = set_up_book()
    give_numbers(eva, [("care", 2)])
    obstacles = `[{"type":"ambiguous_reference","module":"book","passage":"p","label":"care","number":"2","found_in":["book","care"]}]`
    for language in ["de", "fr"] {
      expect eva.get("/manuals/service/editions/lx/{language}").json_at("obstacles") == obstacles
      refused = release(eva, "lx", language)
      expect refused.status() == 409 and refused.json_at("obstacles") == obstacles
    }

    expect release_service(eva).status() == 409 and release_count(eva) == 4
    expect book_standings(eva) == [:behind, :behind, :unchanged, :unchanged]
    expect eva.get("/translation-jobs/fr").json_at("jobs") == "[]"

    // Nothing refers to either chapter 1.
    give_numbers(eva, [("waste", 1)])
    expect_book(
      eva,
      "plain/de",
      "Siehe 2 und 2.2., 1 Sicherheit, 2 Wartung, 2.1 Filter, 2.2 Öl, 1 Entsorgung",
    )
  })
}
