// Steps that are moved after they were translated.
import server/scenarios { TestClient }
import ../core/content { Block }
import ../core/names { Name }
import ../core/prose { Prose }
import ../core/samples { only_with, paragraph }
import ../main { with_server }
import ./helpers/examples { Module, set_up }
import ./helpers/replies { expect_french_blocked, expect_only_job, expect_ready }
import ./helpers/requests { Manual, release, save_module, translate }

with main

fn laser_step(id: Name, german: Prose) -> Block { paragraph(id, german, only_with("laser")) }

// The manual "service" is three translated steps, for the machines "lx" and "plain". Only "lx" has
// a laser. Returns the editor.
fn set_up_steps() -> TestClient {
  blocks = [
    paragraph("s1", "Strom aus."),
    laser_step("s2", "Laser sperren."),
    paragraph("s3", "Deckel auf."),
  ]
  french = `{"s1":"Couper le courant.","s2":"Verrouiller le laser.","s3":"Ouvrir le capot."}`
  set_up(
    Manual { root: "steps", machines: ["lx", "plain"] },
    [Module { name: "steps", blocks, french }],
    laser_on: "lx",
  ).eva
}

test "steps that are moved and renumbered block the French until they're translated again" {
  with_server(() => {
    eva = set_up_steps()
    save_module(eva, "steps", :text, [
      laser_step("s1", "Laser sperren."),
      paragraph("s2", "Strom aus."),
      paragraph("s3", "Deckel auf."),
    ])
    for machine in ["lx", "plain"] { expect_french_blocked(eva, machine) }
    expect_only_job(eva, "steps", manual_count: 1, edition_count: 2)
    expect_ready(eva, "lx/de", ["Laser sperren.", "Strom aus.", "Deckel auf."])
    expect_ready(eva, "plain/de", ["Strom aus.", "Deckel auf."])

    french = `{"s1":"Verrouiller le laser.","s2":"Couper le courant.","s3":"Ouvrir le capot."}`
    expect translate(eva, "steps", "fr", french).status() == 200
    expect_ready(eva, "plain/fr", ["Couper le courant.", "Ouvrir le capot."])
    expect eva.get("/translation-jobs/fr").json_at("jobs") == "[]"
  })
}

test "steps that are renumbered after one is dropped block the French" {
  with_server(() => {
    eva = set_up_steps()
    save_module(eva, "steps", :text, [
      paragraph("s1", "Strom aus."),
      paragraph("s2", "Deckel auf."),
    ])
    for machine in ["lx", "plain"] { expect_french_blocked(eva, machine) }
    expect_only_job(eva, "steps", manual_count: 1, edition_count: 2)
  })
}

test "steps that are moved with their ids keep their French" {
  with_server(() => {
    eva = set_up_steps()
    save_module(eva, "steps", :text, [
      laser_step("s2", "Laser sperren."),
      paragraph("s1", "Strom aus."),
      paragraph("s3", "Deckel auf."),
    ])
    french: [Str] = ["Verrouiller le laser.", "Couper le courant.", "Ouvrir le capot."]
    expect_ready(eva, "lx/fr", french, outdated: ["steps"])
    expect release(eva, "lx", "fr").status() == 201
  })
}

test "steps that are only reworded keep their French, and hold up no manual" {
  with_server(() => {
    eva = set_up_steps()
    save_module(eva, "steps", :text, [
      paragraph("s1", "Strom aus."),
      laser_step("s2", "Laser sperren."),
      paragraph("s3", "Deckel ganz auf."),
    ])
    expect_ready(eva, "plain/fr", ["Couper le courant.", "Ouvrir le capot."], outdated: ["steps"])
    expect_only_job(eva, "steps", manual_count: 0, edition_count: 0)
  })
}

test "steps block the French if their old German has moved to one that the machine doesn't show" {
  with_server(() => {
    eva = set_up_steps()
    save_module(eva, "steps", :text, [
      paragraph("s1", "Strom aus."),
      laser_step("s2", "Laser sperren."),
      paragraph("s3", "Filter wechseln."),
      laser_step("s4", "Deckel auf."),
    ])
    expect_french_blocked(eva, "plain")
    expect_only_job(eva, "steps", manual_count: 1, edition_count: 2)
  })
}

test "displaced steps block only the editions that show them" {
  with_server(() => {
    eva = set_up_steps()
    save_module(eva, "steps", :text, [
      paragraph("s1", "Strom aus."),
      laser_step("s2", "Deckel auf."),
    ])
    expect_french_blocked(eva, "lx")
    expect_ready(eva, "plain/fr", ["Couper le courant."], outdated: ["steps"])
    expect_only_job(eva, "steps", manual_count: 1, edition_count: 1)
  })
}

test "a new step that takes a deleted step's id is a rewording, whatever their conditions" {
  with_server(() => {
    eva = set_up_steps()
    save_module(eva, "steps", :text, [
      paragraph("s1", "Strom aus."),
      paragraph("s2", "Filter wechseln."),
    ])
    expect_ready(eva, "plain/fr", ["Couper le courant.", "Verrouiller le laser."], outdated: [
      "steps",
    ])
  })
}
