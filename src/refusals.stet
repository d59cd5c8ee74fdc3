// Refusals that name what was wrong with a request. The names go to the caller, and not to the log.
import error
import ./core/names { Name }

// Fails with 400 if one of `wanted` isn't in `known`. `kind` is what they name, such as "option".
pub fn check_known(kind: Literal, wanted: [Name], known: Set<Name>) {
  if wanted.first_where(name => not known.has(name)) is some(unknown) {
    fail error.with_field(
      error.bad_request("isn't a known {kind}", code: "unknown_{kind}"),
      unknown,
    )
  }
}
