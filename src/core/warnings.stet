// Finds what each module's warnings say in an edition and where they send the reader, and which of
// them differ from a release's.
import json { Json }
import sha256
import ./outline { Line }
import ./prose
import ./targets { SectionId, Targets }
import ./wording { Wording }

// A SHA-256 hash. These are compared in place of words, since the releases of one language can
// come to gigabytes.
pub type Digest = [u8; 32]

// What a release keeps of its warnings. A module that has none in the edition has no entry.
// `sections` is none for a release from before those were recorded.
pub data Digests { by_module: Map<Text, Digest>, sections: Sections? = none }
pub Digests is Json { is_saved = true }

// For each label that a warning refers to, its section, if exactly one has it.
pub type Sections = Map<Text, SectionId>

// A label that one of a module's warnings refers to.
pub data Mention { module: Text, label: Text }

// `untranslated` has each module with a warning that has no current translation.
pub data Warnings { digests: Digests, untranslated: Set<Text>, mentions: Set<Mention> }

// The words of a module's warnings, as they're written, with a line for each. No passage has a line
// break, so two lists of passages that differ never give the same bytes.
pub spec fn said_by(module: Str, lines: [Line], wording: Wording) -> [u8] {
  lines.flat_map(line => {
    if line.is_warning and line.module == module and wording.of(line) is :current(words) {
      words + "\n"
    } else {
      []
    }
  })
}

pub spec fn is_untranslated(module: Str, lines: [Line], wording: Wording) -> Bool {
  any line in lines {
    line.is_warning and line.module == module and wording.of(line) is not :current(_)
  }
}

// One of the module's warnings has a reference to the label.
pub spec fn refers_to(module: Str, label: Str, lines: [Line], wording: Wording) -> Bool {
  any line in lines {
    line.is_warning
      and line.module == module
      and wording.of(line) is :current(words)
      and prose.spans(words).has(:reference(label))
  }
}

pub spec fn digest_of(said: [u8]) -> Digest? {
  if said.is_empty() { none } else { sha256.sha256_of(said) }
}

spec fn are_mentions_in(mentions: Set<Mention>, lines: [Line], wording: Wording) -> Bool {
  every mention: Mention {
    mentions.has(mention) == refers_to(mention.module, mention.label, lines, wording)
  }
}

spec fn are_sections_for(sections: Sections, mentions: Set<Mention>, lines: [Line]) -> Bool {
  (every mention in mentions {
    sections.has(mention.label) == (targets.sections_with(mention.label, lines) == 1)
  }) and every label, section in sections { targets.is_on(label, section, lines) }
}

pub spec fn Warnings.are_those_of(self, lines: [Line], wording: Wording) -> Bool {
  (every module: Text {
    @digests.by_module.get(module) == digest_of(said_by(module, lines, wording))
      and @untranslated.has(module) == is_untranslated(module, lines, wording)
  })
    and are_mentions_in(@mentions, lines, wording)
    and @digests.sections is some(sections)
    and are_sections_for(sections, @mentions, lines)
}

pub fn of(lines: [Line], wording: Wording) -> Warnings {
  claim result.are_those_of(lines, wording)

  var said = Map<Text, Text>(), untranslated = Set<Text>()
  for at, line in lines {
    invariant every module: Text {
      (said.get(module) else "") == said_by(module, lines[..at], wording)
    }

    invariant every _, words in said { not words.is_empty() }
    invariant every module: Text {
      untranslated.has(module) == is_untranslated(module, lines[..at], wording)
    }

    if not line.is_warning { continue }
    if wording.of(line) is :current(words) {
      said.get_or_insert(line.module, "").add("{words}\n")
    } else {
      untranslated.add(line.module)
    }
  }

  var by_module = Map<Text, Digest>()
  for module, words in said {
    invariant every other: Text {
      by_module.get(other)
        == if _rest.has(other) { none } else { digest_of(said.get(other) else "") }
    }

    by_module[module] = sha256.sha256(words)
  }

  mentions = mentions_in(lines, wording)
  Warnings {
    digests: Digests { by_module, sections: sections_for(mentions, lines) },
    untranslated,
    mentions,
  }
}

fn mentions_in(lines: [Line], wording: Wording) -> Set<Mention> {
  claim are_mentions_in(result, lines, wording)

  var mentions = Set<Mention>()
  for at, line in lines {
    invariant are_mentions_in(mentions, lines[..at], wording)

    if line.is_warning and wording.of(line) is :current(words) {
      spans = prose.spans(words)
      spec before = mentions
      for done, span in spans {
        invariant every mention: Mention {
          mentions.has(mention)
            == (before.has(mention)
              or (mention.module == line.module and spans[..done].has(:reference(mention.label))))
        }

        if span is :reference(label) { mentions.add(Mention { module: line.module, label }) }
      }
    }
  }

  mentions
}

fn sections_for(mentions: Set<Mention>, lines: [Line]) -> Sections {
  claim are_sections_for(result, mentions, lines)

  var sections = Sections()
  if mentions.is_empty() { return sections }  // That saves indexing the lines.

  index = Targets(lines)
  for mention in mentions {
    if index.section_of(mention.label) is some(section) { sections[mention.label] = section }
  }

  sections
}

// Whether a label that a warning refers to is no longer on exactly the section that it was on.
fn Digests.has_moved(self, label: Str, released: Digests) -> Bool {
  then = released.sections else return false
  now = (@sections else return true).get(label) else return true
  then.get(label) != now
}

pub spec fn Warnings.has_changed(self, module: Text, released: Digests) -> Bool {
  @untranslated.has(module)
    or @digests.by_module.get(module) != released.by_module.get(module)
    or any mention in @mentions {
      mention.module == module and @digests.has_moved(mention.label, released)
    }
}

// One section has the label now, and it had it then too.
pub spec fn leads_where_it_did(label: Str, then: [Line], now: [Line]) -> Bool {
  targets.sections_with(label, now) == 1 and any later in now {
    later.heading?.label == label and any earlier in then {
      earlier.heading?.label == label and earlier.module == later.module and earlier.id == later.id
    }
  }
}

// A warning has changed if one of its labels doesn't lead where it did in the release.
pub proof fn moved_labels_count(
  now: Warnings,
  lines: [Line],
  wording: Wording,
  then: Warnings,
  released_lines: [Line],
  released_wording: Wording,
  released: Digests,
  mention: Mention,
) {
  require now.are_those_of(lines, wording),
    then.are_those_of(released_lines, released_wording),
    released == then.digests
  claim if refers_to(mention.module, mention.label, lines, wording)
      and not leads_where_it_did(mention.label, released_lines, lines) {
    now.has_changed(mention.module, released)
  }

  label = mention.label
  if now.mentions.has(mention) and not now.digests.has_moved(label, released) {
    prove released.sections?.get(label) == then.digests.sections?.get(label)
    if now.digests.sections?.get(label) is some(section) {
      prove targets.is_on(label, section, lines)
    }
  }
}

// A label that leads where it did is no change, whatever its section's number and title are now.
pub proof fn kept_labels_dont_count(
  now: Warnings,
  lines: [Line],
  then: Warnings,
  released_lines: [Line],
  mention: Mention,
) {
  spec label = mention.label

  require now.mentions.has(mention), then.mentions.has(mention)
  require now.digests.sections is some(sections) and are_sections_for(sections, now.mentions, lines)
  require then.digests.sections is some(sections)
    and are_sections_for(sections, then.mentions, released_lines)
  require targets.sections_with(label, released_lines) == 1,
    leads_where_it_did(label, released_lines, lines)

  claim not now.digests.has_moved(label, then.digests)
}

// Returns the modules whose warnings have changed, sorted.
pub fn Warnings.changed_since(self, released: Digests) -> List<Text> {
  claim result.is_sorted() and result.all_distinct(module => module)
  claim every module: Text { result.has(module) == @has_changed(module, released) }

  (now, then) = (@digests.by_module, released.by_module)
  differing = (now.keys() + then.keys()).filter(module => now.get(module) != then.get(module))
  moved = @mentions.keys().filter(mention => @digests.has_moved(mention.label, released))
  Set.of(differing + moved.map(mention => mention.module) + @untranslated.keys()).keys().sorted()
}
