// These tests run the real server beside an empty database, on a simulated network and clock.
import server/db { Schema }
import server/scenarios { anonymous }
import server/test_db
import ./scenes { add_account, admin, fake_keys }

with scenarios
with Keys, KeyChecks = fake_keys()

fn with_server(scene: fn()) { test_db.run(main, database.Migrations.steps, scene) }

test "only an admin hands out tokens, and a new token ends the last one" {
  with_server(() => {
    eva = add_account("eva", "editor")
    expect eva.put("/options/laser", `{"description":"Laser"}`).status() == 204
    expect eva.post("/accounts/2/token", "").status() == 403
    expect admin().post("/accounts/2/token", "").status() == 201
    expect eva.put("/options/laser", `{"description":"Laser"}`).status() == 401
  })
}

test "an editor declares an option, and can describe it again" {
  with_server(() => {
    (eva, tom) = (add_account("eva", "editor"), add_account("tom", "translator"))
    expect eva.put("/options/laser", `{"description":"Laser"}`).status() == 204
    expect eva.put("/options/laser", `{"description":"Laserkopf"}`).status() == 204
    expect eva.put("/options/Laser", `{"description":"Laser"}`).status() == 404
    expect tom.put("/options/laser", `{"description":"Laser"}`).status() == 403
    expect anonymous().put("/options/laser", `{"description":"Laser"}`).status() == 401
    expect test_db.rows("select description from machine_option") == [[some("Laserkopf")]]
  })
}
