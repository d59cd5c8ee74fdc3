// Defines, for claims, the number that each section has to have, and shows when no two are the
// same.
import ./outline { Line }

// The parts of the latest section's number, such as [2, 1] for 2.1. Each section keeps the parts of
// those around it. The part at its own depth is its own number, or else one more than it was.
pub spec fn counters(lines: [Line]) -> [Int] {
  last = lines.last() else return []
  before = counters(lines[..lines.size - 1])
  heading = last.heading else return before
  part = heading.own_number else ((before.get(heading.depth) else 0) + 1)
  before[..min(heading.depth, before.size)] + [part]
}

// Each part with a dot after it, as in "2.1.".
pub spec fn dotted(parts: [Int]) -> [u8] { parts.flat_map(part => signed_decimal(part) + ['.']) }

pub spec fn is_numbered(lines: [Line]) -> Bool {
  every at, line in lines {
    if line.heading is some(heading) { heading.number + "." == dotted(counters(lines[..at + 1])) }
  }
}

// It's the whole of the last part, so 17 doesn't end in 7.
pub spec fn ends_in(number: [u8], part: Int) -> Bool {
  number == signed_decimal(part) or number.ends_with(['.'] + signed_decimal(part))
}

pub spec fn keeps_own_numbers(lines: [Line]) -> Bool {
  every line in lines {
    if line.heading is some(heading) and heading.own_number is some(own) {
      ends_in(heading.number, own)
    }
  }
}

pub proof fn own_numbers_are_kept(lines: [Line]) {
  require is_numbered(lines)
  claim keeps_own_numbers(lines)
}

// Each own number is higher than that of the section before it under the same parent.
pub spec fn counts_upward(lines: [Line]) -> Bool {
  every at, line in lines {
    if line.heading is some(heading) and heading.own_number is some(own) {
      is_higher(own, counters(lines[..at]), heading.depth)
    }
  }
}

spec fn is_higher(part: Int, parts: [Int], depth: Int) -> Bool {
  if parts.get(depth) is some(before) { part > before } else { true }
}

pub spec fn has_distinct_numbers(lines: [Line]) -> Bool {
  every later in 0..lines.size {
    every earlier in 0..later {
      if lines[earlier].heading is some(first) and lines[later].heading is some(second) {
        first.number != second.number
      }
    }
  }
}

pub proof fn numbers_are_distinct(lines: [Line]) {
  require is_numbered(lines), counts_upward(lines)
  claim has_distinct_numbers(lines)

  prove every later in 0..lines.size {
    every earlier in 0..later {
      if lines[earlier].heading is some(first) and lines[later].heading is some(second) {
        first.number != second.number
      }
    }
  } by {
    counters_rise(lines[..later + 1], earlier + 1)
    order_shows(counters(lines[..earlier + 1]), counters(lines[..later + 1]))
  }
}

// The order of a table of contents, in which 2 comes before 2.1, and that before 3.
spec fn comes_before(first: [Int], second: [Int]) -> Bool {
  second.size > 0
    and (first.size == 0
      or first[0] < second[0]
      or (first[0] == second[0] and comes_before(first[1..], second[1..])))
}

proof fn order_is_transitive(first: [Int], second: [Int], third: [Int]) {
  claim if comes_before(first, second) and comes_before(second, third) {
    comes_before(first, third)
  }

  if first.size > 0 and second.size > 0 and third.size > 0 {
    order_is_transitive(first[1..], second[1..], third[1..])
  }
}

proof fn next_comes_later(parts: [Int], depth: Int, part: Int) {
  require depth >= 0, is_higher(part, parts, depth)
  claim comes_before(parts, parts[..min(depth, parts.size)] + [part])

  if depth > 0 and parts.size > 0 { next_comes_later(parts[1..], depth - 1, part) }
}

proof fn counters_rise(lines: [Line], start: Int) {
  require 0 <= start <= lines.size, counts_upward(lines)
  claim counters(lines[..start]) == counters(lines)
    or comes_before(counters(lines[..start]), counters(lines))
  claim if start < lines.size and lines[lines.size - 1].heading is not none {
    comes_before(counters(lines[..start]), counters(lines))
  }

  if start < lines.size {
    earlier = lines[..lines.size - 1]
    counters_rise(earlier, start)
    if lines[lines.size - 1].heading is some(heading) {
      part = heading.own_number else ((counters(earlier).get(heading.depth) else 0) + 1)
      next_comes_later(counters(earlier), heading.depth, part)
      order_is_transitive(counters(lines[..start]), counters(earlier), counters(lines))
    }
  }
}

// Different parts are written differently, since no part has a dot in it.
proof fn order_shows(first: [Int], second: [Int]) {
  claim if comes_before(first, second) { dotted(first) != dotted(second) }

  if second.size > 0 { first_part_reads_back(second) }
  if first.size > 0 and second.size > 0 {
    first_part_reads_back(first)
    order_shows(first[1..], second[1..])
  }
}

proof fn first_part_reads_back(parts: [Int]) {
  require parts.size > 0
  claim dotted(parts).cut('.').0 == signed_decimal(parts[0])
  claim dotted(parts).cut('.').1 == dotted(parts[1..])

  prove dotted(parts) == signed_decimal(parts[0]) + ['.'] + dotted(parts[1..])
}
