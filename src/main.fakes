// Runs the real server beside a database of its own, on a simulated network and clock. The tests in
// scenes/ say `with main` to get these fakes.
import keys { FakeKeys }
import sql
import server/scenarios
import server/test_db

pub const admin_token: Str = "the admin's token for tests"

with scenarios

// The test database accepts any client, so its password is empty.
with Keys, KeyChecks =
  FakeKeys.with_keys([("DATABASE_URL", "".bytes), ("ADMIN_TOKEN", admin_token.bytes)])

pub fn with_server(scene: fn()) { test_db.run(main, database.Migrations.steps, scene) }

// Starts on a database as an earlier build left it, with those migrations and rows.
pub fn with_earlier_database(
  migrations: [db.Step],
  inserts: [Sql] = [],
  autostart: Bool = true,
  scene: fn(),
) {
  test_db.run(main, migrations, autostart: autostart, inserts: inserts, scene)
}
