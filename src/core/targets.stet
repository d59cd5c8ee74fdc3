// Finds the section that a reference leads to, among those that are present in one edition.
import ./outline { Line }

pub spec fn sections_with(label: Str, lines: [Line]) -> Int {
  lines.count(line => line.heading is some(heading) and heading.label == label)
}

// The number of the first section that has the label.
pub spec fn number_with(label: Str, lines: [Line]) -> Str? {
  lines.first_where(line => line.heading?.label == label)?.heading?.number
}

pub spec fn sections_numbered(number: Str, lines: [Line]) -> Int {
  lines.count(line => line.heading is some(heading) and heading.number == number)
}

// A reader only sees the number, so no other section may have that, any more than the label.
pub spec fn leads_to_one(label: Str, lines: [Line]) -> Bool {
  sections_with(label, lines) == 1
    and number_with(label, lines) is some(number)
    and sections_numbered(number, lines) == 1
}

// Which section it is, whatever its number and its title.
pub data SectionId { module: Text, id: Text }

pub spec fn is_on(label: Str, section: SectionId, lines: [Line]) -> Bool {
  any line in lines {
    line.heading?.label == label and line.module == section.module and line.id == section.id
  }
}

// For each label or number, the positions of the lines that have it.
type Positions = Map<Text, List<Size>>

pub type Targets { pub readonly lines: [Line], by_label: Positions, by_number: Positions }
  claim indexes_labels(@by_label, @lines) and indexes_numbers(@by_number, @lines)
  claim has_labeled_numbers(@by_number, @lines)

spec fn indexes_numbers(positions: Positions, lines: [Line]) -> Bool {
  every number, found in positions { found.size == sections_numbered(number, lines) }
}

// Only these can be referred to. Indexing every number would slow the largest editions by a third.
spec fn has_labeled_numbers(positions: Positions, lines: [Line]) -> Bool {
  every line in lines {
    if line.heading is some(heading) and heading.label is not none { positions.has(heading.number) }
  }
}

spec fn indexes_labels(positions: Positions, lines: [Line]) -> Bool {
  (every label: Text {
    (positions.get(label)?.size else 0) == sections_with(label, lines)
  })
    and every label, found in positions {
      every at in found { at < lines.size and lines[at].heading?.label == label }
    }
}

pub fn Targets.new(lines: [Line]) -> Targets {
  claim result.lines == lines

  var by_label = Positions(), by_number = Positions()
  for at, line in lines {
    invariant indexes_labels(by_label, lines[..at])
    invariant indexes_numbers(by_number, []) and has_labeled_numbers(by_number, lines[..at])

    heading = line.heading else continue
    label = heading.label else continue
    by_label.get_or_insert(label, []).push(at)
    by_number[heading.number] = []
  }

  for at, line in lines {
    invariant indexes_numbers(by_number, lines[..at]) and has_labeled_numbers(by_number, lines)

    heading = line.heading else continue
    if edit by_number.get(heading.number) is some(found) { found.push(at) }
  }

  Targets { lines, by_label, by_number }
}

// Returns what a reference prints, or none unless that leads to exactly one section.
pub fn Targets.resolve(self, label: Str) -> Str? {
  claim (result is not none) == leads_to_one(label, @lines)
  claim result is none or result == number_with(label, @lines)

  // A reader who looks the number up can't arrive at another section.
  claim every line in @lines {
    if line.heading is some(heading) and result == heading.number { heading.label == label }
  }

  number = try @number_of(label)
  if @by_number.get(number)?.size == 1 { number } else { none }
}

// Returns the section's number, or none unless exactly one section has the label.
pub fn Targets.number_of(self, label: Str) -> Str? {
  claim (result is not none) == (sections_with(label, @lines) == 1)
  claim result is none or result == number_with(label, @lines)
  claim if result is some(number) {
    any line in @lines {
      line.heading is some(heading) and heading.label == label and heading.number == number
    }
  }

  [at] = try @by_label.get(label) else return none
  heading = @lines[at].heading else panic("only a heading has a label")
  heading.number
}

// Returns none unless exactly one section has the label.
pub fn Targets.section_of(self, label: Str) -> SectionId? {
  claim (result is not none) == (sections_with(label, @lines) == 1)
  claim if result is some(section) { is_on(label, section, @lines) }

  [at] = try @by_label.get(label) else return none
  SectionId { module: @lines[at].module, id: @lines[at].id }
}

// Returns the modules of the first few sections that have the label.
pub fn Targets.modules_with(self, label: Str) -> List<Text> {
  @modules_at(@by_label.get(label) else return [])
}

// Returns the modules of the first few sections that have a labeled section's number.
pub fn Targets.modules_numbered(self, number: Str) -> List<Text> {
  @modules_at(@by_number.get(number) else return [])
}

fn Targets.modules_at(self, positions: [Size]) -> List<Text> {
  positions.first_items(5).map(at => copy @lines[at].module)
}
