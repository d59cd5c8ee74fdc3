// An edition's preview, its obstacles, and the translation jobs.
import ../core/samples { include, paragraph, section }
import ../main { with_server }
import ./helpers/examples { Team, basic_in_french, set_up, set_up_service_manual }
import ./helpers/replies { entries, expect_only_job, released_text, standings_of }
import ./helpers/requests {
  Manual, release, release_service, save_manual, save_module, save_warning, translate,
}

with main

test "each machine and language has its own edition" {
  with_server(() => {
    tom = set_up_service_manual().tom
    expect tom.get("/manuals/service/editions/basic/fr").text_at("text") == basic_in_french
    expect tom.get("/manuals/service/editions/pro/de").text_at("text")
      == "Zuerst 2 lesen.\n\n1 Laser\n\n⚠ Strahlung!\n\n2 Ölwechsel\n\n⚠ Heiß!\n"

    for path in ["service/editions/basic/it", "service/editions/mini/fr", "other/editions/pro/de"] {
      expect tom.get("/manuals/{path}").status() == 404
    }
  })
}

test "an edited warning blocks only the editions that include it in translation" {
  with_server(() => {
    eva = set_up_service_manual().eva
    save_warning(eva, "beam", "Laserstrahlung!")
    expect eva.get("/manuals/service/editions/basic/fr").text_at("state") == "ready"
    expect eva.get("/manuals/service/editions/pro/de").text_at("state") == "ready"

    blocked = eva.get("/manuals/service/editions/pro/fr")
    expect blocked.text_at("state") == "blocked" and not blocked.contains("Rayonnement")
    expect blocked.json_at("obstacles")
      == `[{"type":"needs_translation","module":"beam","reason":"outdated_warning"}]`
  })
}

test "a cycle, a missing module and a broken reference are all reported" {
  with_server(() => {
    eva = set_up_service_manual().eva
    save_module(eva, "oil-change", :text, [include("service"), include("gone")])
    blocked = eva.get("/manuals/service/editions/basic/de")
    expect blocked.int_at("obstacles.size") == 3
    expect blocked.json_at("obstacles.0")
      == `{"type":"include_cycle","module":"service","included_by":"oil-change"}`
    expect blocked.json_at("obstacles.1")
      == `{"type":"missing_module","module":"gone","included_by":"oil-change"}`
    expect blocked.json_at("obstacles.2")
      == `{"type":"broken_reference","module":"service","passage":"p","label":"oil","found_in":[]}`
  })
}

test "a manual whose root doesn't exist is saved, and is blocked by just that" {
  with_server(() => {
    eva = set_up(Manual { root: "gone", machines: ["lx"], languages: ["fr"] }).eva
    obstacles = `[{"type":"missing_module","module":"gone"}]`
    preview = eva.get("/manuals/service/editions/lx/fr")
    expect preview.json_at("obstacles") == obstacles and preview.json_at("translation_jobs") == "[]"
    expect standings_of(eva, "service") == ["service/lx/fr blocked unreleased"]

    refused = release(eva, "lx", "fr")
    expect refused.status() == 409 and refused.json_at("obstacles") == obstacles
  })
}

test "a reference to a label that six sections have is one obstacle, which names five of them" {
  with_server(() => {
    eva = set_up(Manual { root: "six", machines: ["lx"], languages: ["de"] }).eva
    save_module(eva, "oil", :text, [section("oil", "Öl")])
    save_module(
      eva,
      "six",
      :text,
      [paragraph("p", "Siehe [[oil]].")] + List.filled(6, include("oil")),
    )
    expect eva.get("/manuals/service/editions/lx/de").json_at("obstacles")
      == `[{"type":"ambiguous_reference","module":"six","passage":"p","label":"oil","found_in":["oil","oil","oil","oil","oil"]}]`
  })
}

test "the translation that holds up the most manuals comes first" {
  with_server(() => {
    Team { eva, tom } = set_up_service_manual()
    expect tom.get("/translation-jobs/fr").json_at("jobs") == "[]"

    save_manual(eva, "card", Manual { root: "hot", machines: ["basic"], languages: ["fr", "it"] })
    save_manual(eva, "label", Manual { root: "beam", machines: ["pro"], languages: ["de"] })
    save_warning(eva, "beam", "Laserstrahlung!")
    save_warning(eva, "hot", "Sehr heiß!")

    hot = `{"module":"hot","manuals_held_up":2,"editions_held_up":3,"manuals":["card","service"]}`
    beam = `{"module":"beam","manuals_held_up":1,"editions_held_up":1,"manuals":["service"]}`
    expect tom.get("/translation-jobs/fr").json_at("jobs") == "[{hot},{beam}]"
    expect tom.get("/manuals/service/editions/pro/fr").json_at("translation_jobs")
      == "[{hot},{beam}]"
    expect tom.get("/manuals/service/editions/basic/fr").json_at("translation_jobs") == "[{hot}]"
    expect tom.get("/translation-jobs/it").json_at("jobs.0.manuals") == `["card"]`

    _ = translate(tom, "hot", "fr", `{"p":"Très chaud !"}`)
    expect tom.get("/translation-jobs/fr").json_at("jobs") == "[{beam}]"
  })
}

test "a manual with no machines has no editions and no jobs, and keeps its releases" {
  with_server(() => {
    eva = set_up(Manual { root: "hot", machines: ["lx"], languages: ["de", "fr"] }).eva
    save_warning(eva, "hot", "Heiß!")
    id = release(eva, "lx", "de").int_at("id")
    expect_only_job(eva, "hot", manual_count: 1, edition_count: 1)

    save_manual(eva, "service", Manual { root: "hot", machines: [] })
    expect eva.get("/translation-jobs/fr").json_at("jobs") == "[]"
    expect eva.get("/manuals/service/editions/lx/de").status() == 404
    whole = release_service(eva)
    expect entries(whole, "released") == [] and entries(whole, "unchanged") == []
    expect released_text(eva, id) == "⚠ Heiß!\n"
  })
}
