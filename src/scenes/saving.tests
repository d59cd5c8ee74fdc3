// What editors and translators may save, and how it reads back.
import json
import server/scenarios { anonymous }
import ../core/content { Block }
import ../core/samples { section }
import ../main { with_server }
import ./helpers/examples { set_up_service_manual }
import ./helpers/replies { is_refused, is_stale }
import ./helpers/requests {
  add_account, one_paragraph, revise, save_module, save_option, save_warning, translate,
  translation_body, write_module, write_module_json,
}

with main

// ## Options, machines and manuals

test "an editor declares an option, and can describe it again" {
  with_server(() => {
    (eva, tom) = (add_account("eva", "editor"), add_account("tom", "translator"))
    expect eva.put("/options/laser", `{"description":"Laser"}`).status() == 204
    expect eva.put("/options/laser", `{"description":"Laserkopf"}`).status() == 204
    expect eva.put("/options/Laser", `{"description":"Laser"}`).status() == 404
    expect tom.put("/options/laser", `{"description":"Laser"}`).status() == 403
    expect anonymous().put("/options/laser", `{"description":"Laser"}`).status() == 401
    expect tom.get("/options").json_at("items") == `[{"name":"laser","description":"Laserkopf"}]`
  })
}

test "a machine can only have options that were declared" {
  with_server(() => {
    eva = add_account("eva", "editor")
    save_option(eva, "laser")
    expect eva.put("/machines/m1", `{"options":["laser","laser"]}`).status() == 200

    misspelled = revise(eva, "/machines/m1", `{"options":["lasre"]}`)
    expect is_refused(misspelled, "unknown_option")
    expect misspelled.text_at("error") == "lasre: isn't a known option"
    expect eva.get("/machines/m1").json_at("options") == `["laser"]`
    expect eva.get("/machines").int_at("items.size") == 1
    expect eva.get("/machines/m2").status() == 404
  })
}

test "a manual can only list machines that exist, and well-formed languages" {
  with_server(() => {
    eva = set_up_service_manual().eva
    unknown = eva.put("/manuals/m", `{"root":"hot","machines":["mini"],"languages":["de"]}`)
    expect is_refused(unknown, "unknown_machine")
    expect eva.put("/manuals/m", `{"root":"hot","machines":[],"languages":["FR"]}`).status() == 400
    expect eva.get("/manuals").int_at("items.size") == 1
    expect eva.get("/manuals/service").json_at("machines") == `["basic","pro"]`
  })
}

// ## Modules

test "a module reads back as it was written, and each save is a new revision" {
  with_server(() => {
    eva = add_account("eva", "editor")
    expect write_module(eva, "hot", :text, one_paragraph("Warm.")).int_at("revision") == 1
    expect write_module(eva, "hot", :warning, one_paragraph("Heiß!")).int_at("revision") == 2

    shown = eva.get("/modules/hot")
    expect shown.text_at("kind") == "warning"
      and shown.json_at("blocks") == `[{"type":"paragraph","id":"p","text":"Heiß!"}]`
    expect eva.get("/modules").json_at("items") == `[{"name":"hot","revision":2}]`
  })
}

// Other scenes leave the spelling to the server's own types.
test "each field of each kind of block is spelled as README.md says" {
  with_server(() => {
    eva = add_account("eva", "editor")
    save_option(eva, "laser")
    blocks = `[{"type":"section","id":"s","title":"Öl","label":"oil","number":7,"when":WHEN,"blocks":[{"type":"paragraph","id":"p","text":"Ölen.","when":WHEN},{"type":"include","module":"hot","when":WHEN}]}]`.replace(
      "WHEN",
      `{"all_of":["laser"],"any_of":[],"none_of":[]}`,
    )
    expect write_module_json(eva, "care", :text, blocks).status() == 200
    expect eva.get("/modules/care").json_at("blocks") == blocks
  })
}

test "a module with a mistake in it is refused" {
  with_server(() => {
    eva = add_account("eva", "editor")
    for blocks in [
      `[{"type":"include","module":"hot","when":{"all_of":["lasre"]}}]`,
      `[{"type":"include","module":"hot","when":{"allof":[]}}]`,
      `[{"type":"include","module":"hot","wenn":{}}]`,
      `[{"type":"paragraph","id":"p","text":"A"},{"type":"section","id":"p","title":"B"}]`,
      `[{"type":"paragraph","id":"p","text":"Siehe [[oel]"}]`,
    ] {
      expect write_module_json(eva, "broken", :text, blocks).status() == 400
    }

    expect eva.get("/modules/broken").status() == 404
  })
}

fn nested_sections(depth: Int) -> List<Block> {
  if depth == 0 { [] } else { [section("s{depth}", "T", nested_sections(depth - 1))] }
}

test "the most deeply nested module that's accepted can be read again" {
  with_server(() => {
    eva = add_account("eva", "editor")
    expect is_refused(write_module(eva, "deep", :text, nested_sections(17)), "too_deep")
    save_module(eva, "deep", :text, nested_sections(16))
    expect eva.get("/modules/deep").json_at("blocks") == json.encode_deep(nested_sections(16))
  })
}

// ## Translations

test "a translator sees what has changed in the German since their translation" {
  with_server(() => {
    (eva, tom) = (add_account("eva", "editor"), add_account("tom", "translator"))
    path = "/modules/hot/translations/fr"
    save_warning(eva, "hot", "Heiß!")
    expect tom.get(path).text_at("state") == "missing"
    expect translate(tom, "hot", "fr", `{"p":"Chaud !"}`).status() == 200
    expect tom.get(path).text_at("state") == "current"
    expect tom.get("/modules/hot/translations/it").text_at("state") == "missing"

    save_warning(eva, "hot", "Sehr heiß!")
    expect tom.get(path).text_at("state") == "outdated"
    expect tom.get(path).json_at("passages")
      == `[{"id":"p","german":"Sehr heiß!","text":"Chaud !","translated_from":"Heiß!"}]`
  })
}

test "a translation is refused unless it fits the current German" {
  with_server(() => {
    (eva, tom) = (add_account("eva", "editor"), add_account("tom", "translator"))
    path = "/modules/hot/translations/fr"
    save_warning(eva, "hot", "Heiß!")
    save_warning(eva, "hot", "Siehe [[oil]].")

    good = `{"p":"Voir [[oil]]."}`
    expect is_stale(tom.put(path, translation_body(1, good)))
    expect is_stale(tom.put(path, translation_body(3, good)))
    expect tom.put("/modules/hot/translations/de", translation_body(2, good)).status() == 404
    expect tom.put("/modules/cold/translations/fr", translation_body(2, good)).status() == 404
    expect is_refused(translate(tom, "hot", "fr", `{}`), "untranslated")
    expect is_refused(translate(tom, "hot", "fr", `{"p":"Voir."}`), "other_references")
    expect translate(tom, "hot", "fr", `{"p":"[[oil]]","q":"Et"}`).text_at("field") == "q"
    expect translate(tom, "hot", "fr", `{"p":"[[oil]] [["}`).status() == 400
    expect tom.get(path).text_at("state") == "missing"
  })
}
