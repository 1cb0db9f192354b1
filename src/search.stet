// Searches a whole khipu for sums. A cord's neighbors are the cords that hang from the same cord.
part search_terms

import big { Nat }
import ./khipu { Khipu }
import ./reading
import ./sums { Reach, Sum }
import ./verdict { SumCords }

// The cords that hang from one cord, as indexes into the khipu, and their values.
pub data Row { cords: List<Size>, values: List<Nat?> }

pub data Match { row: Frozen<Row>, sum: Sum }

// A cord in a match, and the value that it was counted as.
pub data Term { cord: Size, value: Nat }

// The two cords hang from the same cord. They're equally deep, and no cord between them is closer
// to the main cord, as another parent would be.
pub spec fn are_neighbors(khipu: Khipu, one: Int, other: Int) -> Bool {
  0 <= one < khipu.cords.size
    and 0 <= other < khipu.cords.size
    and khipu.cords[one].depth == khipu.cords[other].depth
    and every at, cord in khipu.cords {
      if one < at < other or other < at < one { cord.depth >= khipu.cords[one].depth }
    }
}

// These are one cord and all of its neighbors before `end`, from left to right.
spec fn is_row_up_to(cords: [Size], khipu: Khipu, end: Int) -> Bool {
  not cords.is_empty()
    and (every left in 0..cords.size {
      every right in left + 1..cords.size { cords[left] < cords[right] }
    })
    and (every cord in cords { cord < end and are_neighbors(khipu, cords[0], cord) })
    and every cord in 0..end {
      if are_neighbors(khipu, cords[0], cord) { cords.has(cord) }
    }
}

// These are all of the cords that hang from one cord, whatever their condition.
pub spec fn is_row(cords: [Size], khipu: Khipu) -> Bool {
  is_row_up_to(cords, khipu, khipu.cords.size)
}

spec fn is_read_from(row: Row, khipu: Khipu) -> Bool {
  row.values.size == row.cords.size and every at, cord in row.cords {
    cord < khipu.cords.size and row.values[at] == reading.value(khipu.cords[cord].value)
  }
}

pub spec fn is_sound(found: Match, khipu: Khipu) -> Bool {
  is_row(found.row.cords, khipu)
    and is_read_from(found.row.value, khipu)
    and sums.is_exact(found.row.values, found.sum)
    and sums.is_nontrivial(found.row.values, found.sum)
}

pub spec fn is_wanted(found: Match, khipu: Khipu, reach: Reach) -> Bool {
  is_sound(found, khipu) and sums.is_wanted(found.row.values, reach, found.sum)
}

// These are the match's own cord, and every other cord of its run in order.
pub spec fn is_on(found: Match, cords: SumCords) -> Bool {
  (row, sum) = (found.row.value, found.sum)
  sum.cord < row.cords.size
    and sum.first <= sum.last < row.cords.size
    and cords.total == row.cords[sum.cord]
    and cords.run.size
      == sum.last + 1 - sum.first - (if sum.first <= sum.cord <= sum.last { 1 } else { 0 })
    and every index, place in cords.run {
      at = sum.first + index + if sum.first <= sum.cord <= sum.first + index { 1 } else { 0 }
      place == row.cords.get(at)
    }
}

// No cord is broken or unreadable that is the match's total, or that hangs beside it from one end
// of its run to the other.
spec fn rests_on_no_damage(found: Match, khipu: Khipu) -> Bool {
  (cords, sum) = (found.row.cords, found.sum)
  is_undamaged(khipu, cords[sum.cord]) and every at in cords[sum.first]..=cords[sum.last] {
    if are_neighbors(khipu, cords[sum.cord], at) { is_undamaged(khipu, at) }
  }
}

spec fn is_undamaged(khipu: Khipu, at: Int) -> Bool {
  not khipu.cords[at].observed.is_broken and not khipu.cords[at].observed.is_unreadable
}

proof fn skips_none(found: Match, khipu: Khipu) {
  require is_sound(found, khipu)
  claim rests_on_no_damage(found, khipu)
}

// Returns the matches from left to right.
pub fn find(khipu: Khipu, reach: Reach) -> List<Match> {
  claim every found in result { is_wanted(found, khipu, reach) }

  // No sum is missed, in any row.
  claim every wanted: Match {
    if is_wanted(wanted, khipu, reach) { result.has(wanted) }
  }

  // No damaged cord is a match's total, is in its run, or is skipped over. This follows from the
  // first claim, and is kept as the plain statement of that rule.
  claim every found in result { rests_on_no_damage(found, khipu) } by { skips_none(found, khipu) }

  var matches = List<Match>()
  all_rows = rows(khipu)
  for done, cords in all_rows {
    // The prover would find this by itself, but only after a long search.
    invariant every found in matches { is_wanted(found, khipu, reach) }
    invariant every wanted: Match {
      if is_wanted(wanted, khipu, reach) and all_rows[..done].has(wanted.row.cords) {
        matches.has(wanted)
      }
    }

    row = Frozen.of(read_row(khipu, cords))
    prove every wanted: Match {
      if is_wanted(wanted, khipu, reach) and wanted.row.cords == cords { wanted.row == row }
    }

    matches.append(sums.find(row.values, reach).map(sum => Match { row, sum }))
  }

  matches.sort_by(found => found.order())
  matches
}

// `answer` is the sum that a search anywhere would find on exactly these cords, if there is one.
pub spec fn is_answer_for(answer: Match?, cords: SumCords, khipu: Khipu) -> Bool {
  match answer {
    some(found) => is_wanted(found, khipu, :anywhere) and is_on(found, cords)
    none => every found: Match {
      not (is_wanted(found, khipu, :anywhere) and is_on(found, cords))
    }
  }
}

// Returns the match for each of the khipu's verdicts, without searching for any others.
pub fn find_judged(khipu: Khipu) -> List<Match?> {
  claim result.size == khipu.verdicts.size
  claim every index, given in khipu.verdicts { is_answer_for(result[index], given.cords, khipu) }

  all_rows = read_rows(khipu)
  var answers = List<Match?>()
  for given in khipu.verdicts {
    answers.push(find_on(all_rows, given.cords, proof_only(khipu)))
  }

  answers
}

spec fn are_rows_of(all_rows: [Frozen<Row>], khipu: Khipu) -> Bool {
  (every row in all_rows { is_row(row.cords, khipu) and is_read_from(row.value, khipu) })
    and every found: Match {
      if is_sound(found, khipu) { all_rows.has(found.row) }
    }
}

fn read_rows(khipu: Khipu) -> List<Frozen<Row>> {
  claim are_rows_of(result, khipu)

  rows(khipu).map(cords => Frozen.of(read_row(khipu, cords)))
}

fn find_on(all_rows: [Frozen<Row>], cords: SumCords, khipu: ProofOnly<Khipu>) -> Match? {
  proved require are_rows_of(all_rows, khipu)
  claim is_answer_for(result, cords, khipu)

  for done, row in all_rows {
    invariant every found: Match {
      if is_wanted(found, khipu, :anywhere) and is_on(found, cords) {
        not all_rows[..done].has(found.row)
      }
    }

    if find_in_row(row, cords) is some(found) { return found }
  }

  none
}

fn find_in_row(row: Frozen<Row>, cords: SumCords) -> Match? {
  proved require row.values.size == row.cords.size
  proved require every left in 0..row.cords.size {
    every right in left + 1..row.cords.size { row.cords[left] < row.cords[right] }
  }

  claim match result {
    some(found) =>
      found.row == row and sums.is_wanted(row.values, :anywhere, found.sum) and is_on(found, cords)
    none => every sum: Sum {
      not (sums.is_wanted(row.values, :anywhere, sum) and is_on(Match { row, sum }, cords))
    }
  }

  sum = Sum {
    cord: try row.place_of(cords.total),
    first: try row.place_of(try cords.run.first()),
    last: try row.place_of(try cords.run.last()),
  }

  found = Match { row, sum }
  if sums.would_find(row.values, sum) and found.cords() == cords { found } else { none }
}

fn Row.place_of(self, cord: Size?) -> Size? { @cords.find(try cord) }

// A row at this depth that the cords from `end` on can still join.
spec fn is_open_row(cords: [Size], khipu: Khipu, depth: Int, end: Int) -> Bool {
  is_row_up_to(cords, khipu, end)
    and khipu.cords[cords[0]].depth == depth
    and every at, cord in khipu.cords {
      if cords[0] < at < end { cord.depth >= depth }
    }
}

// Groups the cords by the cord that they hang from.
fn rows(khipu: Khipu) -> List<List<Size>> {
  claim every cords in result { is_row(cords, khipu) }
  claim every cords: List<Size> {
    if is_row(cords, khipu) { result.has(cords) }
  }

  var finished = List<List<Size>>(), open = List<List<Size>>()
  for at, cord in khipu.cords {
    // `open` has a row for each depth down to the previous cord's.
    invariant open.size == if at == 0 { 0 } else { khipu.cords[at - 1].depth + 1 }
    invariant every depth, cords in open { is_open_row(cords, khipu, depth, at) }
    invariant every cords in finished { is_row(cords, khipu) }
    invariant every done in 0..at { (finished + open).any(cords => cords.has(done)) }

    if cord.depth == open.size { open.push([]) }
    finished.append(open.split_off(cord.depth + 1))
    open[cord.depth].push(at)
  }

  prove every cords: List<Size> {
    if is_row(cords, khipu) { (finished + open).has(cords) }
  } by {
    if (finished + open).first_where(row => row.has(cords[0])) is some(row) {
      rows_do_not_overlap(cords, row, khipu)
    }
  }

  finished + open
}

proof fn rows_do_not_overlap(one: [Size], other: [Size], khipu: Khipu) {
  require is_row(one, khipu), is_row(other, khipu), other.has(one[0])
  claim one == other

  // Each of them is a neighbor of the cord that the rows share.
  prove every cord in other { one.has(cord) }
}

fn read_row(khipu: Khipu, cords: [Size]) -> Row {
  claim is_read_from(result, khipu)

  Row { cords: copy cords, values: cords.map(cord => reading.value(khipu.cords[cord].value)) }
}

// The cord that equals the sum.
pub fn Match.cord(self) -> Size { @row.cords[@sum.cord] }

// Matches are listed by their own cords, and then by where their runs begin.
pub fn Match.order(self) -> (Size, Size) { (@cord(), @sum.first) }

// The leftmost and rightmost of the cords that take part.
pub fn Match.span(self) -> (Size, Size) {
  (min(@cord(), @row.cords[@sum.first]), max(@cord(), @row.cords[@sum.last]))
}

pub fn Match.total(self) -> Term { @row.term(@sum.cord) }

// The cords that are added up, from left to right.
pub fn Match.addends(self) -> List<Term> {
  claim if is_in_row(self) { lists_run(result, self, @sum.last + 1) }

  var terms = List<Term>()
  for at in @sum.first..=@sum.last {
    if at != @sum.cord { terms.push(@row.term(at)) }
  }

  terms
}

// The cords that a verdict on this match is about.
pub fn Match.cords(self) -> SumCords {
  claim if @sum.first <= @sum.last { is_on(self, result) }

  var run = List<Size?>()
  for at in @sum.first..=@sum.last {
    if at != @sum.cord { run.push(@row.cords[at]) }
  }

  SumCords { total: @cord(), run }
}

fn Row.term(self, at: Size) -> Term {
  Term { cord: @cords[at], value: @values[at] else panic("a match has no unknown cords") }
}
