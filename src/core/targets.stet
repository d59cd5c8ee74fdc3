// Finds the section that a reference leads to, among those that are present in one edition.
import ./outline { Line }

// For each label, the positions of the lines that have it.
pub type Targets { lines: [Line], positions: Map<Text, List<Size>> }

pub fn Targets.new(lines: [Line]) -> Targets {
  var positions = Map<Text, List<Size>>()
  for at, line in lines {
    if line.label() is some(label) { positions.get_or_insert(label, []).push(at) }
  }

  Targets { lines, positions }
}

// Returns the section's number, or none unless exactly one section has the label.
pub fn Targets.number_of(self, label: Str) -> Str? {
  [at] = try @positions.get(label) else return none
  heading = @lines[at].heading else panic("only a heading has a label")
  heading.number
}

// Returns the modules of the first few sections that have the label.
pub fn Targets.modules_with(self, label: Str) -> List<Text> {
  positions = @positions.get(label) else return []
  positions.first_items(5).map(at => copy @lines[at].module)
}
