// The manuals that scenes of several topics start from.
import server/scenarios { TestClient }
import ../../core/content { Block, Section }
import ../../core/samples { include, only_with, paragraph }
import ./requests { add_account, one_paragraph, translate, write_module }

pub data Team { eva: TestClient, tom: TestClient }

// The manual "service" is published in German and French, for the machines "basic" and "pro". Only
// "pro" has a laser, and so the warning "beam". Everything is translated.
pub fn set_up_service_manual() -> Team {
  (eva, tom) = (add_account("eva", "editor"), add_account("tom", "translator"))
  laser = Section {
    id: "s",
    title: "Laser",
    label: "laser",
    when: only_with("laser"),
    blocks: [include("beam")],
  }

  oil = Section { id: "s", title: "Ölwechsel", label: "oil", blocks: [include("hot")] }
  service: List<Block> = [
    paragraph("p", "Zuerst [[oil]] lesen."),
    :section(laser),
    include("oil-change"),
  ]

  for reply in [
    eva.put("/options/laser", `{"description":"Laserkopf"}`),
    eva.put("/machines/basic", `{"options":[]}`),
    eva.put("/machines/pro", `{"options":["laser"]}`),
    write_module(eva, "service", :text, service),
    write_module(eva, "oil-change", :text, [:section(oil)]),
    write_module(eva, "hot", :warning, one_paragraph("Heiß!")),
    write_module(eva, "beam", :warning, one_paragraph("Strahlung!")),
    translate(tom, "service", "fr", `{"p":"Lire [[oil]].","s":"Laser"}`),
    translate(tom, "oil-change", "fr", `{"s":"Vidange"}`),
    translate(tom, "hot", "fr", `{"p":"Chaud !"}`),
    translate(tom, "beam", "fr", `{"p":"Rayonnement !"}`),
    eva.put(
      "/manuals/service",
      `{"root":"service","machines":["basic","pro"],"languages":["de","fr"]}`,
    ),
  ] {
    expect reply.status() < 300
  }

  Team { eva, tom }
}

pub const basic_in_french: Str = "Lire 1.\n\n1 Vidange\n\n⚠ Chaud !\n"
