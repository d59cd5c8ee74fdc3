// Statements that a scene sends straight to its database, past the server. To read rows, use
// `test_db.rows`.
import error
import sql
import server/db
import server/scenarios { wait }
import server/test_db

pub fn execute(statement: sql.Statement) {
  with db.Pool = db.new_pool(), db.Db = test_db.of_scene() { _ = db.execute(statement) }
}

pub fn database_refuses(statement: sql.Statement) -> Bool {
  execute(statement) catch error.Error { status: 500, .. } { return true }
  false
}

pub type Delay = while_reading | while_saving

// Holds up any release, as a large edition would, by locking a table that it needs. Delaying the
// reading holds up previews and standings too. `changes` are committed as the lock ends.
pub fn delay_releases(delay: Delay, length: Duration = 2s, changes: [sql.Statement] = []) {
  with db.Pool = db.new_pool(), db.Db = test_db.of_scene() {
    db.transaction_no_retry(tx => {
      match delay {
        :while_reading => tx.execute("lock table translation in access exclusive mode")
        :while_saving => tx.execute("lock table release in share mode")
      }

      // The database ends a transaction that's idle for 3 s.
      for _ in 0..length.seconds() {
        wait(1s)
        _ = tx.one<Int>("select 1")
      }

      for change in changes { tx.execute(change) }
    })
  }
}

// Adds each release again as an earlier build would have saved it, without digests.
pub fn release_as_earlier_build() {
  execute("""
    insert into release (manual, machine, language, text, outdated, released_by)
    select manual, machine, language, text, outdated, released_by from release order by id
    """)
}
