// Finds what each module's warnings say in an edition, and which of them differ from a release's.
// labels.stet does the same for the sections that they refer to.
part labels

import json { Json }
import sha256
import ./outline { Line }
import ./prose
import ./targets { SectionId, Targets }
import ./wording { Wording }

// A SHA-256 hash. These are compared in place of words, since the releases of one language can
// come to gigabytes.
pub type Digest = [u8; 32]

// What a release records of its warnings, in the column `warning_digests`. It has their sections as
// well as their digests, but its name has to stay. To `stet accept`, renaming or moving it or
// `Sections` is a change of the saved types, which would keep earlier builds out (database.stet).
//
// A module that has no warning in the edition has no entry in `by_module`. `sections` is none for a
// release from before those were recorded.
pub data Digests { by_module: Map<Text, Digest>, sections: Sections? = none }
pub Digests is Json { is_saved = true }

// For each label that a warning refers to, its section, if exactly one has it.
pub type Sections = Map<Text, SectionId>

// An edition's warnings as they are now. `untranslated` has each module with a warning that has no
// current translation.
pub data Warnings { by_module: Map<Text, Digest>, untranslated: Set<Text>, labels: Labels }

pub fn Warnings.record(self) -> Digests {
  // So what's proved of these warnings holds of what their release records.
  claim result.by_module == @by_module and result.sections == @labels.sections

  Digests { by_module: @by_module, sections: @labels.sections }
}

// The words of a module's warnings, as they're written, with a line for each. No passage has a line
// break, so two lists of passages that differ never give the same bytes.
pub spec fn said_by(module: Str, lines: [Line], wording: Wording) -> [u8] {
  lines.flat_map(line => {
    if line.is_warning and line.module == module and wording.of(line) is :current(words) {
      words + "\n"
    } else {
      []
    }
  })
}

pub spec fn is_untranslated(module: Str, lines: [Line], wording: Wording) -> Bool {
  any line in lines {
    line.is_warning and line.module == module and wording.of(line) is not :current(_)
  }
}

pub spec fn digest_of(said: [u8]) -> Digest? {
  if said.is_empty() { none } else { sha256.sha256_of(said) }
}

pub spec fn Warnings.are_those_of(self, lines: [Line], wording: Wording) -> Bool {
  (every module: Text {
    @by_module.get(module) == digest_of(said_by(module, lines, wording))
      and @untranslated.has(module) == is_untranslated(module, lines, wording)
  }) and @labels.are_those_of(lines, wording)
}

pub fn of(lines: [Line], wording: Wording) -> Warnings {
  claim result.are_those_of(lines, wording)

  var said = Map<Text, Text>(), untranslated = Set<Text>()
  for at, line in lines {
    invariant every module: Text {
      (said.get(module) else "") == said_by(module, lines[..at], wording)
    }

    invariant every _, words in said { not words.is_empty() }
    invariant every module: Text {
      untranslated.has(module) == is_untranslated(module, lines[..at], wording)
    }

    if not line.is_warning { continue }
    if wording.of(line) is :current(words) {
      said.get_or_insert(line.module, "").add("{words}\n")
    } else {
      untranslated.add(line.module)
    }
  }

  var by_module = Map<Text, Digest>()
  for module, words in said {
    invariant every other: Text {
      by_module.get(other)
        == if _rest.has(other) { none } else { digest_of(said.get(other) else "") }
    }

    by_module[module] = sha256.sha256(words)
  }

  Warnings { by_module, untranslated, labels: labels_in(lines, wording) }
}

pub spec fn Warnings.has_changed(self, module: Text, released: Digests) -> Bool {
  @untranslated.has(module)
    or @by_module.get(module) != released.by_module.get(module)
    or @labels.is_redirected(module, released.sections)
}

// Returns the modules whose warnings have changed, sorted.
pub fn Warnings.changed_since(self, released: Digests) -> List<Text> {
  claim result.is_sorted() and result.all_distinct(module => module)
  claim every module: Text { result.has(module) == @has_changed(module, released) }

  (now, then) = (@by_module, released.by_module)
  differing = (now.keys() + then.keys()).filter(module => now.get(module) != then.get(module))
  redirected = @labels.redirected_since(released.sections)
  Set.of(differing + redirected + @untranslated.keys()).keys().sorted()
}
