// Turns an outline into the text of an edition, or says why it can't be released.
import ./obstacles { Obstacle, Reference, Untranslated }
import ./outline { Line, Outline }
import ./prose { Span }
import ./targets { Targets, leads_to_one, number_with }
import ./wording { Wording, Words }

const max_text_bytes = 16_000_000

pub type Verdict = ready(Releasable) | blocked(List<Obstacle>)

// Only `assemble` makes one. `outdated` names the modules of ordinary text whose translations are
// printed although they're outdated.
pub type Releasable { pub readonly text: Text, pub readonly outdated: List<Text> }

// Each reference in `words` leads to exactly one section among `lines`.
pub spec fn resolves(words: Str, lines: [Line]) -> Bool {
  every span in prose.spans(words) {
    if span is :reference(label) { leads_to_one(label, lines) }
  }
}

pub spec fn is_printable(words: Words, lines: [Line]) -> Bool {
  match words {
    :current(text) | :outdated(text) => resolves(text, lines)
    :lacking(_) => false
  }
}

pub spec fn are_printable(part: [Line], wording: Wording, lines: [Line]) -> Bool {
  every line in part { is_printable(wording.of(line), lines) }
}

spec fn gap_in(line: Line, wording: Wording) -> Obstacle? {
  :lacking(reason) = wording.of(line) else return none
  :needs_translation(Untranslated { module: line.module, reason })
}

spec fn with_numbers(spans: [Span], lines: [Line]) -> [u8] {
  spans.flat_map(span => match span {
    :words(plain) => plain.bytes
    :reference(label) => (number_with(label, lines) else "").bytes
  })
}

spec fn lead_in(line: Line) -> [u8] {
  number = if line.heading is some(heading) { heading.number + " " } else { "" }
  number + if line.is_warning { "⚠ " } else { "" }
}

spec fn as_printed(line: Line, words: Words, lines: [Line]) -> [u8] {
  match words {
    :current(text) | :outdated(text) =>
      lead_in(line) + with_numbers(prose.spans(text), lines) + "\n"
    :lacking(_) => []
  }
}

// The text has a line for each title or paragraph of `part`, with an empty line between them. Its
// references lead to sections among `lines`.
pub spec fn text_of(part: [Line], wording: Wording, lines: [Line]) -> [u8] {
  part.map(line => as_printed(line, wording.of(line), lines)).join("\n")
}

pub fn assemble(outline: Outline, wording: Wording) -> Verdict {
  claim if result is :ready(ready) { ready.text == text_of(outline.lines, wording, outline.lines) }
  claim if result is :ready(_) {
    outline.obstacles.is_empty() and are_printable(outline.lines, wording, outline.lines)
  }

  // Nothing else blocks it, but its size.
  claim if outline.obstacles.is_empty() and are_printable(outline.lines, wording, outline.lines) {
    result is :ready(_) or text_of(outline.lines, wording, outline.lines).size > 16_000_000
  }

  // It names just the modules whose outdated words it prints.
  claim if result is :ready(ready) {
    every module: Text {
      ready.outdated.has(module)
        == any line in outline.lines { line.module == module and wording.of(line) is :outdated(_) }
    }
  }

  // Each module that lacks words is among its obstacles.
  claim if result is :blocked(found) and found != [:too_large] {
    every line in outline.lines {
      if gap_in(line, wording) is some(gap) { found.has(gap) }
    }
  }

  targets = Targets(outline.lines)
  var obstacles = Set.of(outline.obstacles), outdated = Set<Text>(), text = ""
  for at, line in outline.lines {
    invariant if obstacles.is_empty() {
      text == text_of(outline.lines[..at], wording, outline.lines)
    }

    invariant obstacles.is_empty()
      == (outline.obstacles.is_empty()
        and are_printable(outline.lines[..at], wording, outline.lines))
    invariant every module: Text {
      outdated.has(module) == any done in outline.lines[..at] {
        done.module == module and wording.of(done) is :outdated(_)
      }
    }

    invariant every done in outline.lines[..at] {
      if gap_in(done, wording) is some(gap) { obstacles.has(gap) }
    }

    words = match wording.of(line) {
      :current(current) => current
      :outdated(earlier) => {
        outdated.add(line.module)
        earlier
      }
      :lacking(reason) => {
        obstacles.add(:needs_translation(Untranslated { module: line.module, reason }))
        line.german  // It's never shown, but its references are checked before it's translated.
      }
    }

    if at > 0 { text.add("\n") }
    text.add(print_line(line, words, targets, edit obstacles))
    if text.size > max_text_bytes {
      spec pieces = outline.lines.map(each => as_printed(each, wording.of(each), outline.lines))
      proof joined_start_is_no_longer(pieces, at + 1)
      prove pieces[..at + 1].join("\n") == text_of(outline.lines[..at + 1], wording, outline.lines)
      return :blocked([:too_large])
    }
  }

  if not obstacles.is_empty() { return :blocked(obstacles.keys()) }
  :ready(Releasable { text, outdated: outdated.keys() })
}

proof fn joined_start_is_no_longer(pieces: [[u8]], count: Int) {
  require 0 <= count <= pieces.size
  claim pieces[..count].join("\n").size <= pieces.join("\n").size

  if count < pieces.size { joined_start_is_no_longer(pieces[..pieces.size - 1], count) }
}

// Adds an obstacle for each reference in `words` that doesn't lead to exactly one section.
fn print_line(line: Line, words: Str, targets: Targets, edit obstacles: Set<Obstacle>) -> Text {
  claim obstacles.size >= (old obstacles).size
  claim every earlier in old obstacles { obstacles.has(earlier) }
  claim obstacles.is_empty() == ((old obstacles).is_empty() and resolves(words, targets.lines))
  claim if obstacles.is_empty() {
    result == lead_in(line) + with_numbers(prose.spans(words), targets.lines) + "\n"
  }

  var printed = ""
  if line.heading is some(heading) { printed.add("{heading.number} ") }
  if line.is_warning { printed.add("⚠ ") }

  for span in prose.spans(words) {
    match span {
      :words(plain) => printed.add(plain)
      :reference(label) => match targets.resolve(label) {
        some(number) => printed.add(number)
        none => obstacles.add(unresolved(line, label, targets))
      }
    }
  }

  printed + "\n"
}

fn unresolved(line: Line, label: Str, targets: Targets) -> Obstacle {
  number = targets.number_of(label)
  found_in = if number is some(printed) {
    targets.modules_numbered(printed)
  } else {
    targets.modules_with(label)
  }

  reference = Reference { module: line.module, passage: line.id, label, number, found_in }
  if found_in.is_empty() { :broken_reference(reference) } else { :ambiguous_reference(reference) }
}
