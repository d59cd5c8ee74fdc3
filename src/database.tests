// The migrations that earlier builds had, for scenes that start on their databases.

pub const before_revisions = first_tables

pub const before_translation_revisions =
  first_tables + machine_and_manual_revisions + release_digests
