// How a scene sets up its manual, and the manuals that several topics share.
import sql
import server/scenarios { TestClient }
import ../../core/content { Block, Kind, Section }
import ../../core/names { Name }
import ../../core/prose { Prose }
import ../../core/samples { include, only_with, paragraph, section }
import ./requests {
  Manual, add_account, one_paragraph, save_machine, save_manual, save_module, save_option,
  texts_of_one, translate,
}

pub data Team { eva: TestClient, tom: TestClient }

// `french` is the JSON of its translation's texts, if it has one.
pub data Module { name: Name, kind: Kind = :text, blocks: List<Block>, french: Text? = none }

pub fn warning(name: Name, german: Prose, french: Str? = none) -> Module {
  Module {
    name,
    kind: :warning,
    blocks: one_paragraph(german),
    french: french.map(text => texts_of_one(text)),
  }
}

// Adds the editor "eva", the translator "tom", the option "laser", the modules, and the manual
// "service" with its machines. `laser_on` is the one machine that has an option.
pub fn set_up(service: Manual, modules: [Module] = [], laser_on: Str? = none) -> Team {
  (eva, tom) = (add_account("eva", "editor"), add_account("tom", "translator"))
  save_option(eva, "laser")
  for machine in service.machines {
    save_machine(eva, machine, if machine == laser_on { ["laser"] } else { [] })
  }

  for module in modules {
    save_module(eva, module.name, module.kind, module.blocks)
    if module.french is some(texts) {
      expect translate(tom, module.name, "fr", texts).status() == 200
    }
  }

  save_manual(eva, "service", service)
  Team { eva, tom }
}

// The manual "service" is published in German and French, for the machines "basic" and "pro". Only
// "pro" has a laser, and so the warning "beam". Everything is translated.
pub fn set_up_service_manual() -> Team {
  laser = Section {
    id: "s",
    title: "Laser",
    label: "laser",
    when: only_with("laser"),
    blocks: [include("beam")],
  }

  oil = Section { id: "s", title: "Ölwechsel", label: "oil", blocks: [include("hot")] }
  service: List<Block> = [
    paragraph("p", "Zuerst [[oil]] lesen."),
    :section(laser),
    include("oil-change"),
  ]

  set_up(
    Manual { root: "service", machines: ["basic", "pro"] },
    [
      Module { name: "service", blocks: service, french: `{"p":"Lire [[oil]].","s":"Laser"}` },
      Module { name: "oil-change", blocks: [:section(oil)], french: `{"s":"Vidange"}` },
      warning("hot", "Heiß!", "Chaud !"),
      warning("beam", "Strahlung!", "Rayonnement !"),
    ],
    laser_on: "pro",
  )
}

pub const basic_in_french: Str = "Lire 1.\n\n1 Vidange\n\n⚠ Chaud !\n"

// The manual "service" for "plain", as the first build stored it. Its root is "pressure".
pub const old_manual: Sql = """
  insert into machine (name, options) values ('plain', '\{}');
  insert into manual (name, root, machines, languages) values ('service', 'pressure', '\{plain}', '\{de,fr}')
  """

pub fn care_section(last: Prose = "Filter wechseln.") -> Block {
  section("care", "Pflege", [
    include("hot"),
    include("beam", only_with("laser")),
    paragraph("p", last),
  ])
}

// The manual "service" is the text "care", for "lx" and "plain". It includes the warning "hot", and
// for "lx", which has a laser, the warning "beam". The manual "card" is "beam", for "plain". Both
// are in German and French, and everything is translated. Returns the editor.
pub fn set_up_care() -> TestClient {
  Team { eva, .. } = set_up(
    Manual { root: "care", machines: ["plain", "lx"] },
    [
      Module {
        name: "care",
        blocks: [care_section()],
        french: `{"care":"Entretien","p":"Changer le filtre."}`,
      },
      warning("beam", "Nicht in den Strahl blicken!", "Ne pas fixer le faisceau !"),
      warning("hot", "Heiß! Siehe [[care]].", "Chaud ! Voir [[care]]."),
    ],
    laser_on: "lx",
  )

  save_manual(eva, "card", Manual { root: "beam", machines: ["plain"] })
  eva
}

// The same, with all six editions released, as 1 to 6.
pub fn set_up_released_care() -> TestClient {
  eva = set_up_care()
  for edition in ["service/editions/lx", "service/editions/plain", "card/editions/plain"] {
    for language in ["de", "fr"] {
      expect eva.post("/manuals/{edition}/{language}/releases", "").status() == 201
    }
  }

  eva
}
