// Who is calling, and which rows they may reach. A statement takes each table from one of these
// functions, so a handler can only write to a table if it has a caller in the right role.

import json { Json }
import keys
import sql { Row }
import server/auth
import server/http { Staff }
import server/tables
import server/verbs

// ## Callers

// In order of rank, since the library knows a role by its number. Each may do all that those before
// it may.
pub type Role = reader | translator | editor | admin
pub Role is Json
pub Role is Row

pub type Translator = verbs.HasRole<Text, 1>
pub type Editor = verbs.HasRole<Text, 2>

expect Int(Role.translator) == 1 and Int(Role.editor) == 2

// The first migration adds this account.
const admin_id: Str = "1"

data TokenOwner is Row { id: Int, role: Role }

// The admin's token is a setting. Every other is stored, as its hash.
pub fn sign_in(request: http.SignInRequest, admin_token: keys.Key) -> auth.SignIn<Text> {
  proof = auth.verify_key("ADMIN_TOKEN", request.bearer(), admin_token) catch e {
    return auth.key_unavailable(e)
  }

  if proof is not none {
    return auth.by_proof_lookup(proof, _ => :found(copy admin_id, Int(Role.admin)))
  }

  auth.by_hash(request.bearer(), hash => {
    owner = Accounts.whole().find_by_token<TokenOwner>("token_hash", hash) else return :unknown
    :found("{owner.id}", Int(owner.role))
  })
}

// ## Tables
// The manuals belong to the company, so everyone who is signed in may read all of them.
//
// A statement can only lock rows that it could write, so each `_to_lock` returns what its
// `_to_edit` does. They're separate so that the claims in main.stet can keep one to the function
// that saves, and the other to locks.stet.

pub type Accounts {}

Accounts is tables.OfMember {
  name = "account"
  member_column = "id"
}

pub fn accounts_for_staff(staff: Staff<Text>) -> sql.Writable<Accounts, sql.Everyone> {
  Accounts.whole().for_staff(staff)
}

pub type Options {}
Options is tables.Shared { name = "machine_option" }

pub fn options() -> sql.Rows<Options> { Options.rows().read_only() }
pub fn options_to_edit(_: Editor) -> sql.Writable<Options, sql.Everyone> { Options.rows() }

pub type Machines {}
Machines is tables.Shared { name = "machine" }

pub fn machines() -> sql.Rows<Machines> { Machines.rows().read_only() }
pub fn machines_to_edit(_: Editor) -> sql.Writable<Machines, sql.Everyone> { Machines.rows() }
pub fn machines_to_lock(_: Editor) -> sql.Writable<Machines, sql.Everyone> { Machines.rows() }

pub type Modules {}
Modules is tables.Shared { name = "module" }

pub fn modules() -> sql.Rows<Modules> { Modules.rows().read_only() }
pub fn modules_to_edit(_: Editor) -> sql.Writable<Modules, sql.Everyone> { Modules.rows() }
pub fn modules_to_lock(_: Editor) -> sql.Writable<Modules, sql.Everyone> { Modules.rows() }

pub type Translations {}
Translations is tables.Shared { name = "translation" }

pub fn translations() -> sql.Rows<Translations> { Translations.rows().read_only() }

pub fn translations_to_edit(_: Translator) -> sql.Writable<Translations, sql.Everyone> {
  Translations.rows()
}

pub fn translations_to_lock(_: Editor) -> sql.Writable<Translations, sql.Everyone> {
  Translations.rows()
}

pub type Manuals {}
Manuals is tables.Shared { name = "manual" }

pub fn manuals() -> sql.Rows<Manuals> { Manuals.rows().read_only() }
pub fn manuals_to_edit(_: Editor) -> sql.Writable<Manuals, sql.Everyone> { Manuals.rows() }
pub fn manuals_to_lock(_: Editor) -> sql.Writable<Manuals, sql.Everyone> { Manuals.rows() }

pub type Releases {}
Releases is tables.Shared { name = "release" }

pub fn releases() -> sql.Rows<Releases> { Releases.rows().read_only() }
pub fn releases_to_add(_: Editor) -> sql.Writable<Releases, sql.Everyone> { Releases.rows() }

pub type EarlierDigests {}
EarlierDigests is tables.Shared { name = "earlier_digest" }

pub fn earlier_digests() -> sql.Rows<EarlierDigests> { EarlierDigests.rows().read_only() }
