// Machines, manuals, modules and translations have revisions, so that nobody overwrites one that
// they didn't see. A save names the revision that it started from as its `base_revision`, which is
// 0 for something new. If that's still the current one, it's saved as the next.
import error
import json { Json }
import sql { Row }
import server/db { Tx }
import ./access
import ./core/names { ForeignLanguage, Name }

// The reply to a save.
pub data Saved is Json { revision: Int }

// A row's revision, with the content that it keeps as JSON. Only T is among the saved types. A
// plain record here would be a new one, and so would keep earlier builds out (database.stet).
pub data Revised<T> { revision: Int, content: json.AsText<T> }
pub Revised<T: Json + Owned> is Row

// A module isn't among these, since its save needs its whole row anyway, and gets the revision
// there.
pub type Subject =
  | machine(Name)
  | manual(Name)
  | translation(module: Name, language: ForeignLanguage)

// Returns none if the subject has never been saved.
pub fn current(edit tx: Tx, subject: Subject) -> Int? {
  match subject {
    :machine(name) => tx.one<Int>("select revision from {access.machines()} where name = {name}")
    :manual(name) => tx.one<Int>("select revision from {access.manuals()} where name = {name}")
    :translation(module, language) => tx.one<Int>(
      "select revision from {access.translations()} where language = {language} and module = {module}"
    )
  }
}

// Returns the revision to save as. Fails with 409 unless `base` is the one that's stored.
pub fn next(kind: Literal, base: Int, stored: Int?) -> Int {
  check(kind, base, stored else 0)
  base + 1
}

// Fails with 409 if work was based on another revision than the one that's stored. `kind` is what
// has the revisions, such as "module".
pub fn check(kind: Literal, seen: Int, stored: Int) {
  if seen != stored {
    fail error.conflict("the {kind} is at revision {stored}, not {seen}", code: "stale_revision")
  }
}
