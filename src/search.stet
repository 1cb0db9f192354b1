// Searches a whole khipu for sums. A cord's neighbors are the cords that hang from the same cord.
import big { Nat }
import ./khipu { Khipu }
import ./reading
import ./sums { Reach, Sum }

// The cords that hang from one cord, as indexes into the khipu, and their values.
pub data Row { cords: List<Size>, values: List<Nat?> }

pub data Match { row: Frozen<Row>, sum: Sum }

// A cord in a match, and the value that it was counted as.
pub data Term { cord: Size, value: Nat }

spec fn is_read_from(row: Row, khipu: Khipu) -> Bool {
  row.values.size == row.cords.size and every at, cord in row.cords {
    cord < khipu.cords.size and row.values[at] == reading.value(khipu.cords[cord].value)
  }
}

pub spec fn is_sound(found: Match, khipu: Khipu) -> Bool {
  is_read_from(found.row.value, khipu)
    and sums.is_exact(found.row.values, found.sum)
    and sums.is_nontrivial(found.row.values, found.sum)
}

// Returns the matches from left to right.
pub fn find(khipu: Khipu, reach: Reach) -> List<Match> {
  claim every found in result { is_sound(found, khipu) }

  // No damaged cord is a match's total, or is anywhere in its run.
  claim every found in result {
    every at, cord in found.row.cords {
      if at == found.sum.cord or found.sum.first <= at <= found.sum.last {
        not khipu.cords[cord].observed.is_broken and not khipu.cords[cord].observed.is_unreadable
      }
    }
  }

  var matches = List<Match>()
  for cords in rows(khipu) {
    row = Frozen.of(read_row(khipu, cords))
    matches.append(sums.find(row.values, reach).map(sum => Match { row, sum }))
  }

  matches.sort_by(found => (found.cord(), found.sum.first))
  matches
}

// Groups the cords by the cord that they hang from.
fn rows(khipu: Khipu) -> List<List<Size>> {
  var finished = List<List<Size>>(), open = List<List<Size>>()
  for at, cord in khipu.cords {
    // `open` has a row for each depth down to the previous cord's.
    if cord.depth == open.size { open.push([]) }
    finished.append(open.split_off(cord.depth + 1))
    open[cord.depth].push(at)
  }

  finished + open
}

fn read_row(khipu: Khipu, cords: [Size]) -> Row {
  claim is_read_from(result, khipu)

  Row { cords: copy cords, values: cords.map(cord => reading.value(khipu.cords[cord].value)) }
}

// The cord that equals the sum.
pub fn Match.cord(self) -> Size { @row.cords[@sum.cord] }

// The leftmost and rightmost of the cords that take part.
pub fn Match.span(self) -> (Size, Size) {
  (min(@cord(), @row.cords[@sum.first]), max(@cord(), @row.cords[@sum.last]))
}

pub fn Match.total(self) -> Term { @row.term(@sum.cord) }

// The cords that are added up, from left to right.
pub fn Match.addends(self) -> List<Term> {
  var terms = List<Term>()
  for at in @sum.first..=@sum.last {
    if at != @sum.cord { terms.push(@row.term(at)) }
  }

  terms
}

fn Row.term(self, at: Size) -> Term {
  Term { cord: @cords[at], value: @values[at] else panic("a match has no unknown cords") }
}
