// The names by which editors refer to things. They're lower case, so each has just one spelling.

const name_bytes = ascii_set("abcdefghijklmnopqrstuvwxyz0123456789-_")

pub fn is_name(text: Str) -> Bool {
  1 <= text.size <= 64 and text.bytes.all(byte => name_bytes.has(byte))
}

pub type Name = Text where is_name(it), "must be 1 to 64 of a-z, 0-9, - and _"

expect is_name("oil-change_2") and not is_name("") and not is_name("Öl") and not is_name("a b")

// Returns each of the names once, in alphabetical order.
pub fn distinct(names: [Name]) -> List<Name> {
  claim result.all_distinct(name => name)
  claim every name: Name { result.has(name) == names.has(name) }

  Set.of(names).keys().sorted()
}

expect distinct(["b", "a", "b"]) == ["a", "b"]

// The language that modules are written in.
pub const german: Str = "de"

// A language tag in lower case, such as "fr" or "pt-br".
fn is_language(text: Str) -> Bool {
  (primary, _) = text.cut('-')
  2 <= primary.size <= 3
    and primary.bytes.all(byte => byte is 'a'..='z')
    and not text.has('_')
    and text.split('-').all(part => not part.is_empty())
}

pub type Language = Name where is_language(it), "must be a lower-case tag, such as fr or pt-br"
pub type ForeignLanguage = Language where it != german

expect is_language(each("fr", "pt-br", "es-419", "fil"))
expect not is_language(each("", "f", "FR", "french", "pt_br", "pt-", "-br", "12"))
