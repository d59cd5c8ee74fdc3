// Finds what each module's warnings say in an edition, and which of them differ from a release's.
import json { Json }
import sha256
import ./outline { Line }
import ./wording { Wording }

// A SHA-256 hash. These are compared in place of words, since the releases of one language can
// come to gigabytes.
pub type Digest = [u8; 32]

// What a release keeps of its warnings. A module that has none in the edition has no entry.
pub data Digests { by_module: Map<Text, Digest> }
pub Digests is Json { is_saved = true }

// `untranslated` has each module with a warning that has no current translation.
pub data Warnings { digests: Digests, untranslated: Set<Text> }

// The words of a module's warnings, as they're written, with a line for each. No passage has a line
// break, so two lists of passages that differ never give the same bytes.
pub spec fn said_by(module: Str, lines: [Line], wording: Wording) -> [u8] {
  lines.flat_map(line => {
    if line.is_warning and line.module == module and wording.of(line) is :current(words) {
      words + "\n"
    } else {
      []
    }
  })
}

pub spec fn is_untranslated(module: Str, lines: [Line], wording: Wording) -> Bool {
  any line in lines {
    line.is_warning and line.module == module and wording.of(line) is not :current(_)
  }
}

pub spec fn digest_of(said: [u8]) -> Digest? {
  if said.is_empty() { none } else { sha256.sha256_of(said) }
}

pub spec fn Warnings.are_those_of(self, lines: [Line], wording: Wording) -> Bool {
  every module: Text {
    @digests.by_module.get(module) == digest_of(said_by(module, lines, wording))
      and @untranslated.has(module) == is_untranslated(module, lines, wording)
  }
}

pub fn of(lines: [Line], wording: Wording) -> Warnings {
  claim result.are_those_of(lines, wording)

  var said = Map<Text, Text>(), untranslated = Set<Text>()
  for line in lines {
    if not line.is_warning { continue }
    if wording.of(line) is :current(words) {
      said.get_or_insert(line.module, "").add("{words}\n")
    } else {
      untranslated.add(line.module)
    }
  }

  var by_module = Map<Text, Digest>()
  for module, words in said { by_module[module] = sha256.sha256(words) }
  Warnings { digests: Digests { by_module }, untranslated }
}

// Returns the modules whose warnings have changed, sorted.
pub fn Warnings.changed_since(self, released: Digests) -> List<Text> {
  claim result.is_sorted() and result.all_distinct(module => module)
  claim every module: Text {
    result.has(module)
      == (@untranslated.has(module)
        or @digests.by_module.get(module) != released.by_module.get(module))
  }

  var changed = @untranslated
  for module, digest in @digests.by_module {
    if released.by_module.get(module) != digest { changed.add(module) }
  }

  for module, _ in released.by_module {
    if not @digests.by_module.has(module) { changed.add(module) }
  }

  changed.keys().sorted()
}
