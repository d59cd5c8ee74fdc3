// The machines that manuals are written for. A machine is a name and the options that it has.
import error
import json { Json }
import sql { Row }
import server/db { Page, Tx }
import server/http { SignedIn }
import server/owned
import server/verbs { Verbs }
import ./access { Editor }
import ./core/names { Name }
import ./options
import ./refusals
import ./revisions { Saved }

pub fn add_routes(edit router: http.Router<Text>) {
  router.change("PUT /machines/:name", save_machine)
  router.query("GET /machines/:name", show_machine)
  router.read("GET /machines", list_machines)
}

data Machine is Json, Row { name: Name, revision: Int, options: List<Name> }

type Fitted = List<Name> where it.size <= 500

data MachineBody is Json { base_revision: Size = 0, options: Fitted }

fn save_machine(editor: Editor, edit tx: Tx, name: Name, body: MachineBody) -> Saved {
  // It replaces just the revision that the editor saw.
  claim before store(_, _, stored) {
    stored.name == name
      and stored.revision == body.base_revision + 1
      and any revisions.current(_, asked) returned found {
        asked == :machine(name) and (found else 0) == body.base_revision
      }
  }

  fitted = names.distinct(body.options)
  options.check_declared(edit tx, fitted)

  current = revisions.current(edit tx, :machine(name))
  revision = revisions.next("machine", body.base_revision, current)
  store(edit tx, editor, Machine { name, revision, options: fitted })
  Saved { revision }
}

fn store(edit tx: Tx, editor: Editor, new: Machine) {
  tx.execute("""
    insert into {access.machines_to_edit(editor)} (name, revision, options)
    values ({new.name}, {new.revision}, {new.options}::text[])
    on conflict (name) do update set revision = excluded.revision, options = excluded.options
    """)
}

fn show_machine(_: SignedIn<Text>, edit tx: Tx, name: Name) -> Machine {
  error.found(tx.one<Machine>("select * from {access.machines()} where name = {name}"))
}

fn list_machines(_: SignedIn<Text>, paging: owned.Wanted<100>) -> Page<Machine> {
  db.page<Machine>(access.machines(), "name", paging.page())
}

// No machine is ever deleted, so one that passes this is always found by `options_of`.
pub fn check_exist(edit tx: Tx, wanted: [Name]) {
  known = tx.all<Name>("select name from {access.machines()} where name = any({wanted})")
  refusals.check_known("machine", wanted, Set.of(known))
}

pub fn options_of(edit tx: Tx, wanted: [Name]) -> Map<Name, Set<Name>> {
  rows = tx.all<Machine>("select * from {access.machines()} where name = any({wanted})")
  Map.of(rows, machine => (machine.name, Set.of(machine.options)))
}
