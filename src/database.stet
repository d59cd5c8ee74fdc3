// The tables.
import server/db
import server/db_rules
import server/idempotency_sql

pub type Migrations {}

// At startup the server runs any of these that it hasn't run before. To change a table, add a step
// at the end, and never edit one that has run.
//
// An earlier build would drop what it doesn't know, so the last step always blocks a rollback. A
// change to the saved types needs a step for just that, named after its file in saved/.
pub Migrations is db.Schema {
  steps = first_tables
    + machine_and_manual_revisions
    + release_digests
    + translation_revisions
    + [db.step("saved_types_0007", "select 1").block_rollback()]
}

const first_tables: List<db.Step> = [
  // Another app has another id, so neither starts on the other's database. Only change it if you
  // copy this project to begin a new app.
  db.app_id("96a34dc2de5b6b7e"),
  idempotency_sql.create_table,
  db.step(
    "create_account",
    """
      create table account (
        id bigserial primary key,
        name text not null,
        role text not null,
        token_hash bytea unique);
      insert into account (name, role) values ('admin', 'admin')
      """,
  ),
  db.step(
    "create_machine_option",
    "create table machine_option (name text primary key, description text not null)",
  ),
  db.step(
    "create_machine",
    "create table machine (name text primary key, options text[] not null)",
  ),
  db.step(
    "create_module",
    """
      create table module (
        name text primary key,
        revision bigint not null check (revision >= 1),
        content text not null)
      """,
  ),
  db.step(
    "create_translation",
    """
      create table translation (
        language text not null check (language <> 'de'),
        module text not null references module,
        content text not null,
        primary key (language, module))
      """,
  ),
  db.step(
    "create_manual",
    """
      create table manual (
        name text primary key,
        root text not null,
        machines text[] not null,
        languages text[] not null)
      """,
  ),
  db.step(
    "create_release",
    """
      create table release (
        id bigserial primary key,
        manual text not null references manual,
        machine text not null references machine,
        language text not null,
        text text not null,
        outdated text[] not null,
        released_by bigint not null references account,
        released_at timestamptz not null default now());
      create index release_by_manual on release (manual, id)
      """,
  ),
  db_rules.on_update("release_never_changes", "release", "false"),
  db_rules.on_delete("release_is_never_deleted", "release", "false"),
]

const machine_and_manual_revisions: List<db.Step> = [
  db.step(
    "add_machine_revision",
    "alter table machine add column revision bigint not null default 1 check (revision >= 1)",
  ),
  db.step(
    "add_manual_revision",
    "alter table manual add column revision bigint not null default 1 check (revision >= 1)",
  ),
  db_rules.on_update("machine_revision_goes_up", "machine", "new.revision = old.revision + 1"),
  db_rules.on_update("manual_revision_goes_up", "manual", "new.revision = old.revision + 1"),
]

const release_digests: List<db.Step> = [
  // Both are null in a release that an earlier build made.
  db.step(
    "add_release_digests",
    "alter table release add column text_digest bytea, add column warning_digests text",
  ),
  db.step(
    "index_release_by_edition",
    "create index concurrently if not exists release_by_edition on release (manual, machine, language, id)",
  ),

  // Hashing these at each request would double the time that a list of reissues takes. They have
  // a table of their own, since a release can't be changed.
  db.step(
    "create_earlier_digest",
    """
      create table earlier_digest (release bigint primary key, text_digest bytea not null);
      insert into earlier_digest
      select id, sha256(convert_to(text, 'UTF8')) from release
      where text_digest is null
        and id in (select max(id) from release group by manual, machine, language)
      """,
  ),
]

const translation_revisions: List<db.Step> = [
  db.step(
    "add_translation_revision",
    "alter table translation add column revision bigint not null default 1 check (revision >= 1)",
  ),
  db_rules.on_update(
    "translation_revision_goes_up",
    "translation",
    "new.revision = old.revision + 1",
  ),
]
