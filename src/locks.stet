// The locks that releases take, and why they take them.
//
// Once an edit has been answered, no release may be saved that was assembled without it. Every
// transaction but a whole release is serializable, so what a handler has checked is still true when
// it commits, across all copies of the server. But that isn't enough here, since the database may
// count a release as coming before an edit that was answered first. So a release locks all that its
// editions are made from, and edits wait until it's saved. That's why saves have longer than a
// release does. The two kinds of release lock at different times.
//
// A single release reads first, and only locks if its edition is ready. It's serializable, so if an
// edit was saved in between, taking the lock makes it start again. It's short, so that costs
// little.
//
// A whole release is long. If it were serializable, almost any write could make it start again,
// even one to the table of idempotency keys, and it could lose every time. So it runs at read
// committed (turns.stet), where nothing notices an edit in between, and it has to lock all that it
// relies on before it reads that.
//
// Both lock the manual first. So a manual's releases are made one after another, even on different
// copies of the server, and a second whole release finds its editions unchanged. The machines, the
// modules and the translations follow, each in the order of their names, so that two releases can't
// deadlock. `lock_and_read` has the one exception. No lock is shared, or a run of overlapping
// releases could keep an edit waiting for good.
import error
import server/db { Tx }
import ./access { Editor }
import ./core/catalog { Catalog }
import ./core/names { Name }
import ./loading
import ./manuals { Manual }

// Returns the manual as it is once it's locked. Fails with 404 if there's none.
pub fn lock_manual(edit tx: Tx, editor: Editor, manual: Name) -> Manual {
  error.found(
    tx.execute_one<Manual>(
      "select * from {access.manuals_to_lock(editor)} where name = {manual} for no key update"
    )
  )
}

// For a single release, which has read `catalog` in this transaction.
pub fn lock_after_reading(edit tx: Tx, editor: Editor, manual: Name, catalog: Catalog) {
  _ = lock_manual(edit tx, editor, manual)
  lock_sources(edit tx, editor, catalog, [catalog.language])
}

// For a whole release, which has locked its manual. Returns the catalog as it is once it's locked.
//
// Only a reading shows which modules to lock, so that's repeated until no edit has included another
// one in between. Such a module is locked out of order. If that makes a deadlock, the database runs
// one of the releases again, and this one has done no other work yet.
pub fn lock_and_read(
  edit tx: Tx,
  editor: Editor,
  manual: Manual,
  machines: [Name],
  languages: [Name],
) -> Catalog {
  claim if succeeds {
    any loading.one_manual(_, _, _) returned loaded { identical(loaded, result) }
  }

  claim if succeeds {
    any lock_sources(_, _, locked, locked_languages) returned _ {
      locked_languages == languages and every name, _ in result.modules { locked.modules.has(name) }
    }
  }

  var locked = loading.one_manual(edit tx, manual, machines)
  loop {
    lock_sources(edit tx, editor, locked, languages)
    current = loading.one_manual(edit tx, manual, machines)
    if current.modules.all((name, _) => locked.modules.has(name)) { return current }
    locked = current
  }
}

// Locks the catalog's machines and modules, and their translations in those languages.
fn lock_sources(edit tx: Tx, editor: Editor, catalog: Catalog, languages: [Name]) {
  (machines, modules) = (catalog.options.keys(), catalog.modules.keys())
  tx.execute("""
    select from {access.machines_to_lock(editor)}
    where name = any({machines}) order by name for no key update
    """)

  // A first translation has no row to lock, but its foreign key waits for this stronger lock.
  tx.execute("""
    select from {access.modules_to_lock(editor)}
    where name = any({modules}) order by name for update
    """)

  tx.execute("""
    select from {access.translations_to_lock(editor)}
    where language = any({languages}) and module = any({modules})
    order by language, module for no key update
    """)
}
