// Finds where an edition's warnings send the reader, and whether that's where its release's did.
part of warnings

// A label that one of a module's warnings refers to.
pub data Mention { module: Text, label: Text }

// The labels that an edition's warnings refer to, and the sections that those are on.
pub data Labels { mentions: Set<Mention>, sections: Sections }

// One of the module's warnings has a reference to the label.
pub spec fn refers_to(module: Str, label: Str, lines: [Line], wording: Wording) -> Bool {
  any line in lines {
    line.is_warning
      and line.module == module
      and wording.of(line) is :current(words)
      and prose.spans(words).has(:reference(label))
  }
}

spec fn are_mentions_in(mentions: Set<Mention>, lines: [Line], wording: Wording) -> Bool {
  every mention: Mention {
    mentions.has(mention) == refers_to(mention.module, mention.label, lines, wording)
  }
}

spec fn are_sections_for(sections: Sections, mentions: Set<Mention>, lines: [Line]) -> Bool {
  (every mention in mentions {
    sections.has(mention.label) == (targets.sections_with(mention.label, lines) == 1)
  }) and every label, section in sections { targets.is_on(label, section, lines) }
}

pub spec fn Labels.are_those_of(self, lines: [Line], wording: Wording) -> Bool {
  are_mentions_in(@mentions, lines, wording) and are_sections_for(@sections, @mentions, lines)
}

fn labels_in(lines: [Line], wording: Wording) -> Labels {
  claim result.are_those_of(lines, wording)

  mentions = mentions_in(lines, wording)
  sections = sections_for(mentions, lines)
  Labels { mentions, sections }
}

fn mentions_in(lines: [Line], wording: Wording) -> Set<Mention> {
  claim are_mentions_in(result, lines, wording)

  var mentions = Set<Mention>()
  for at, line in lines {
    invariant are_mentions_in(mentions, lines[..at], wording)

    if line.is_warning and wording.of(line) is :current(words) {
      spans = prose.spans(words)
      spec before = mentions
      for done, span in spans {
        invariant every mention: Mention {
          mentions.has(mention)
            == (before.has(mention)
              or (mention.module == line.module and spans[..done].has(:reference(mention.label))))
        }

        if span is :reference(label) { mentions.add(Mention { module: line.module, label }) }
      }
    }
  }

  mentions
}

fn sections_for(mentions: Set<Mention>, lines: [Line]) -> Sections {
  claim are_sections_for(result, mentions, lines)

  var sections = Sections()
  if mentions.is_empty() { return sections }  // That saves indexing the lines.

  index = Targets(lines)
  for mention in mentions {
    if index.section_of(mention.label) is some(section) { sections[mention.label] = section }
  }

  sections
}

// Whether a label that a warning refers to is no longer on exactly the section that it was on. One
// that's on no section now, or on several, has moved, whether or not the release had it.
fn Labels.has_moved(self, label: Str, released: Sections) -> Bool {
  now = @sections.get(label) else return true
  released.get(label) != now
}

// One of the module's warnings refers to a label that has moved. A release from before sections
// were recorded can't show that, so it's judged by its words alone.
pub spec fn Labels.is_redirected(self, module: Text, released: Sections?) -> Bool {
  released is some(sections) and any mention in @mentions {
    mention.module == module and @has_moved(mention.label, sections)
  }
}

// Returns those modules, perhaps with repeats.
fn Labels.redirected_since(self, released: Sections?) -> List<Text> {
  claim every module: Text { result.has(module) == @is_redirected(module, released) }

  sections = released else return []
  moved = @mentions.keys().filter(mention => @has_moved(mention.label, sections))
  moved.map(mention => mention.module)
}

// One section has the label now, and it had it then too.
pub spec fn leads_where_it_did(label: Str, then: [Line], now: [Line]) -> Bool {
  targets.sections_with(label, now) == 1 and any later in now {
    later.heading?.label == label and any earlier in then {
      earlier.heading?.label == label and earlier.module == later.module and earlier.id == later.id
    }
  }
}

// A warning has changed if one of its labels doesn't lead where it did in the release.
pub proof fn moved_labels_count(
  now: Warnings,
  lines: [Line],
  wording: Wording,
  then: Warnings,
  released_lines: [Line],
  released_wording: Wording,
  released: Digests,
  mention: Mention,
) {
  require now.are_those_of(lines, wording),
    then.are_those_of(released_lines, released_wording),
    released == then.record()
  claim if refers_to(mention.module, mention.label, lines, wording)
      and not leads_where_it_did(mention.label, released_lines, lines) {
    now.has_changed(mention.module, released)
  }

  label = mention.label
  if now.labels.mentions.has(mention)
      and released.sections is some(recorded)
      and not now.labels.has_moved(label, recorded) {
    prove recorded.get(label) == then.labels.sections.get(label)
    if now.labels.sections.get(label) is some(section) {
      prove targets.is_on(label, section, lines)
    }
  }
}

// A label that leads where it did is no change, whatever its section's number and title are now.
pub proof fn kept_labels_dont_count(
  now: Labels,
  lines: [Line],
  then: Labels,
  released_lines: [Line],
  mention: Mention,
) {
  spec label = mention.label

  require now.mentions.has(mention), are_sections_for(now.sections, now.mentions, lines)
  require then.mentions.has(mention), are_sections_for(then.sections, then.mentions, released_lines)
  require targets.sections_with(label, released_lines) == 1,
    leads_where_it_did(label, released_lines, lines)

  claim not now.has_moved(label, then.sections)
}
