// The names by which editors refer to things. They're lower case, so each has just one spelling.

const name_bytes = ascii_set("abcdefghijklmnopqrstuvwxyz0123456789-_")

pub fn is_name(text: Str) -> Bool {
  1 <= text.size <= 64 and text.bytes.all(byte => name_bytes.has(byte))
}

pub type Name = Text where is_name(it), "must be 1 to 64 of a-z, 0-9, - and _"

expect is_name("oil-change_2") and not is_name("") and not is_name("Öl") and not is_name("a b")

// Returns each of the names once, in alphabetical order.
pub fn distinct(names: [Name]) -> List<Name> { Set.of(names).keys().sorted() }

expect distinct(["b", "a", "b"]) == ["a", "b"]
