// These tests run the real server beside an empty database, on a simulated network and clock.
import server/db { Schema }
import server/scenarios { anonymous }
import server/test_db
import ./scenes { add_account, admin, fake_keys }

with scenarios
with Keys, KeyChecks = fake_keys()

fn with_server(scene: fn()) { test_db.run(main, database.Migrations.steps, scene) }

test "only an admin hands out tokens, and a new token ends the last one" {
  with_server(() => {
    eva = add_account("eva", "editor")
    expect eva.put("/options/laser", `{"description":"Laser"}`).status() == 204
    expect eva.post("/accounts/2/token", "").status() == 403
    expect admin().post("/accounts/2/token", "").status() == 201
    expect eva.put("/options/laser", `{"description":"Laser"}`).status() == 401
  })
}

test "an editor declares an option, and can describe it again" {
  with_server(() => {
    (eva, tom) = (add_account("eva", "editor"), add_account("tom", "translator"))
    expect eva.put("/options/laser", `{"description":"Laser"}`).status() == 204
    expect eva.put("/options/laser", `{"description":"Laserkopf"}`).status() == 204
    expect eva.put("/options/Laser", `{"description":"Laser"}`).status() == 404
    expect tom.put("/options/laser", `{"description":"Laser"}`).status() == 403
    expect anonymous().put("/options/laser", `{"description":"Laser"}`).status() == 401
    expect tom.get("/options").json_at("items") == `[{"name":"laser","description":"Laserkopf"}]`
  })
}

test "a machine can only have options that were declared" {
  with_server(() => {
    eva = add_account("eva", "editor")
    expect eva.put("/options/laser", `{"description":"Laser"}`).status() == 204
    expect eva.put("/machines/m1", `{"options":["laser","laser"]}`).status() == 204

    misspelled = eva.put("/machines/m1", `{"options":["lasre"]}`)
    expect misspelled.status() == 400 and misspelled.text_at("code") == "unknown_option"
    expect misspelled.text_at("error") == "lasre: isn't a known option"
    expect eva.get("/machines/m1").json_at("options") == `["laser"]`
    expect eva.get("/machines").int_at("items.size") == 1
    expect eva.get("/machines/m2").status() == 404
  })
}
