// Refusals that name what was wrong with a request. The names go to the caller, and not to the log.
import error
import ./core/names { Name }
import ./core/prose

// Fails with 400 if one of `wanted` isn't in `known`. `kind` is what they name, such as "option".
pub fn check_known(kind: Literal, wanted: [Name], known: Set<Name>) {
  if wanted.first_where(name => not known.has(name)) is some(unknown) {
    fail error.with_field(
      error.bad_request("isn't a known {kind}", code: "unknown_{kind}"),
      unknown,
    )
  }
}

// Fails with 400 if one of `wanted` isn't among the machines or languages that a manual lists.
pub fn check_listed(wanted: [Text], listed: [Name]) {
  known = Set.of(listed.map(name => name[..]))
  if wanted.first_where(name => not known.has(name)) is some(unlisted) {
    fail error.with_field(
      error.bad_request("isn't listed by the manual", code: "not_listed"),
      unlisted,
    )
  }
}

// Fails with 400 unless the text of the passage with this id may be saved.
pub fn check_passage(id: Name, text: Str) {
  if not prose.is_one_visible_line(text) {
    reason: error.Sentence = "must be one line of visible text, with no control character"
    fail error.with_field(error.bad_request(reason, code: "unprintable"), id)
  }

  if prose.begins_with_warning_sign(text) {
    reason: error.Sentence = "can't begin with the warning sign, which the service adds to warnings"
    fail error.with_field(error.bad_request(reason, code: "warning_sign"), id)
  }
}
