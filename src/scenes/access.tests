// Who may call which route.
import server/scenarios { Reply, TestClient, anonymous }
import ../access { Role }
import ../main { with_server }
import ./helpers/examples { Team, set_up_service_manual }
import ./helpers/requests {
  add_account, admin, module_body, release, release_service, texts_of_one, translation_body,
}

with main

test "only an admin hands out tokens, and a new token ends the last one" {
  with_server(() => {
    eva = add_account("eva", "editor")
    expect eva.put("/options/laser", `{"description":"Laser"}`).status() == 204
    expect eva.post("/accounts/2/token", "").status() == 403
    expect admin().post("/accounts/2/token", "").status() == 201
    expect eva.put("/options/laser", `{"description":"Laser"}`).status() == 401
  })
}

// Each route that writes, and the lowest role that may use it.
table Writing   | least: Role {
  translation   | :translator
  option        | :editor
  machine       | :editor
  module        | :editor
  manual        | :editor
  release       | :editor
  whole_release | :editor
  account       | :admin
  token         | :admin
}

// `name` is for whatever the request adds, so that no two callers save the same thing.
fn try_write(client: TestClient, writing: Writing, name: Str) -> Reply {
  match writing {
    :translation =>
      client.put("/modules/hot/translations/it-{name}", translation_body(1, texts_of_one("Caldo!")))
    :option => client.put("/options/{name}", `{"description":"Pumpe"}`)
    :machine => client.put("/machines/{name}", `{"options":[]}`)
    :module => client.put("/modules/{name}", module_body(0, :text, []))
    :manual => client.put("/manuals/{name}", `{"root":"hot","machines":[],"languages":[]}`)
    :release => release(client, "basic", "de")
    :whole_release => release_service(client)
    :account => client.post("/accounts", `{"name":"udo","role":"admin"}`)
    :token => client.post("/accounts/4/token", "")
  }
}

test "each role may do its own work and that of the roles below, and a stranger nothing" {
  with_server(() => {
    Team { eva, tom } = set_up_service_manual()
    id = release(eva, "basic", "de").int_at("id")
    rita = add_account("rita", "reader")
    callers = [
      (Role.reader, rita),
      (Role.translator, tom),
      (Role.editor, eva),
      (Role.admin, admin()),
    ]

    for path in [
      "/options",
      "/machines",
      "/machines/pro",
      "/modules",
      "/modules/hot",
      "/modules/hot/translations/fr",
      "/manuals",
      "/manuals/service",
      "/manuals/service/editions",
      "/manuals/service/editions/pro/fr",
      "/translation-jobs/fr",
      "/reissues/fr",
      "/releases",
      "/releases/{id}",
      "/releases/{id}/text",
    ] {
      expect anonymous().get(path).status() == 401
      expect rita.get(path).status() == 200
    }

    for writing in Writing.all {
      expect try_write(anonymous(), writing, "stranger").status() == 401
      for (role, client) in callers {
        status = try_write(client, writing, role.name).status()
        expect if Int(role) < Int(writing.least) { status == 403 } else { status < 300 }
      }
    }
  })
}
