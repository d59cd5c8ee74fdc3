// Finds the section that a reference leads to, among those that are present in one edition.
import ./outline { Line }

pub spec fn sections_with(label: Str, lines: [Line]) -> Int {
  lines.count(line => line.heading is some(heading) and heading.label == label)
}

// The number of the first section that has the label.
pub spec fn number_with(label: Str, lines: [Line]) -> Str? {
  lines.first_where(line => line.heading?.label == label)?.heading?.number
}

// For each label, the positions of the lines that have it.
pub type Targets { pub readonly lines: [Line], positions: Map<Text, List<Size>> }
  claim indexes(@positions, @lines)

spec fn indexes(positions: Map<Text, List<Size>>, lines: [Line]) -> Bool {
  (every label: Text {
    (positions.get(label)?.size else 0) == sections_with(label, lines)
  })
    and every label, found in positions {
      every at in found { at < lines.size and lines[at].heading?.label == label }
    }
}

pub fn Targets.new(lines: [Line]) -> Targets {
  claim result.lines == lines

  var positions = Map<Text, List<Size>>()
  for at, line in lines {
    invariant indexes(positions, lines[..at])

    if line.label() is some(label) { positions.get_or_insert(label, []).push(at) }
  }

  Targets { lines, positions }
}

// Returns the section's number, or none unless exactly one section has the label.
pub fn Targets.number_of(self, label: Str) -> Str? {
  claim (result is not none) == (sections_with(label, @lines) == 1)
  claim result is none or result == number_with(label, @lines)
  claim if result is some(number) {
    any line in @lines {
      line.heading is some(heading) and heading.label == label and heading.number == number
    }
  }

  [at] = try @positions.get(label) else return none
  heading = @lines[at].heading else panic("only a heading has a label")
  heading.number
}

// Returns the modules of the first few sections that have the label.
pub fn Targets.modules_with(self, label: Str) -> List<Text> {
  positions = @positions.get(label) else return []
  positions.first_items(5).map(at => copy @lines[at].module)
}
