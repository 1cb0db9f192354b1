// Finds the cords in one row that equal the sum of a run of the others. A value of none is unknown.
import big { Nat }

// The cord at index `cord` equals the total of the cords from `first` to `last`. If it hangs among
// them, it's left out of that total.
pub data Sum { cord: Size, first: Size, last: Size }

// Where a run may be: touching its cord, or anywhere in the same row.
pub type Reach = beside | anywhere

pub spec fn amount(value: Nat?) -> Int {
  if value is some(number) { number.value() } else { 0 }
}

// All of the cords are known, and the arithmetic is right.
pub spec fn is_exact(values: [Nat?], sum: Sum) -> Bool {
  sum.cord < values.size
    and sum.first <= sum.last < values.size
    and values[sum.cord] is not none
    and (every at in sum.first..=sum.last { values[at] is not none })
    and amount(values[sum.cord])
      == values[sum.first..sum.last + 1].sum(value => amount(value))
        - if sum.first <= sum.cord <= sum.last { amount(values[sum.cord]) } else { 0 }
}

// The run begins and ends with two other cords that are above zero.
pub spec fn is_nontrivial(values: [Nat?], sum: Sum) -> Bool {
  sum.first < sum.last < values.size
    and sum.cord != sum.first
    and sum.cord != sum.last
    and amount(values[sum.first]) > 0
    and amount(values[sum.last]) > 0
}

// Only cords of zero hang between the cord and its run.
spec fn touches(values: [Nat?], sum: Sum) -> Bool {
  every at, value in values {
    if sum.cord < at < sum.first or sum.last < at < sum.cord {
      value is not none and amount(value) == 0
    }
  }
}

pub spec fn is_wanted(values: [Nat?], reach: Reach, sum: Sum) -> Bool {
  is_exact(values, sum)
    and is_nontrivial(values, sum)
    and (reach is :anywhere or touches(values, sum))
}

// Whether a search anywhere in the row would find this one sum.
pub fn would_find(values: [Nat?], sum: Sum) -> Bool {
  claim result == is_wanted(values, :anywhere, sum)

  if not (sum.first < sum.last < values.size and sum.cord < values.size) { return false }
  if sum.cord == sum.first or sum.cord == sum.last { return false }
  if not is_above_zero(values[sum.first]) or not is_above_zero(values[sum.last]) { return false }

  wanted = values[sum.cord] else return false
  var total = Nat.zero()
  for at in sum.first..sum.last + 1 {
    invariant total.value()
      == values[sum.first..at].sum(value => amount(value))
        - if sum.first <= sum.cord < at { wanted.value() } else { 0 }

    number = values[at] else return false
    if at != sum.cord { total = total.add(number) }
  }

  proof wanted.equals_by_value(total)
  wanted == total
}

fn is_above_zero(value: Nat?) -> Bool { value is some(number) and not number.is_zero() }

// Returns the sums in no particular order. It takes time in proportion to the number of runs.
pub fn find(values: [Nat?], reach: Reach) -> List<Sum> {
  claim every sum in result { is_wanted(values, reach, sum) }
  claim every sum: Sum {
    if is_wanted(values, reach, sum) { result.has(sum) }
  }

  index = index_of(values)
  var sums = List<Sum>()
  for first in 0..values.size {
    invariant every sum: Sum {
      if sum.first < first and is_wanted(values, reach, sum) { sums.has(sum) }
    }

    sums.append(find_from(values, reach, index, first))
  }

  sums
}

// The cords that have each known value.
type ValueIndex = Map<Nat, List<Size>>

spec fn is_index_of(index: ValueIndex, values: [Nat?]) -> Bool {
  (every number, cords in index {
    every cord in cords { cord < values.size and values[cord] == number }
  })
    and every cord, value in values {
      if value is some(number) { index.get(number) is some(cords) and cords.has(cord) }
    }
}

fn index_of(values: [Nat?]) -> ValueIndex {
  claim is_index_of(result, values)

  var index = ValueIndex()
  for cord, value in values {
    invariant is_index_of(index, values[..cord])

    if value is some(number) { index.get_or_insert(number, []).push(cord) }
  }

  index
}

// Finds the sums whose run starts at `first`.
fn find_from(values: [Nat?], reach: Reach, index: ValueIndex, first: Size) -> List<Sum> {
  require first < values.size
  proved require is_index_of(index, values)
  claim every sum in result { is_wanted(values, reach, sum) }
  claim every sum: Sum {
    if sum.first == first and is_wanted(values, reach, sum) { result.has(sum) }
  }

  var sums = List<Sum>()
  var total = values[first] else return sums
  if total.is_zero() { return sums }
  for last in first + 1..values.size {
    invariant total.value() == values[first..last].sum(value => amount(value))
    invariant every sum: Sum {
      if sum.first == first and sum.last < last and is_wanted(values, reach, sum) { sums.has(sum) }
    }

    // No run goes past an unknown cord.
    number = values[last] else break
    if number.is_zero() { continue }
    total = total.add(number)
    cords = cords_equal_to_run(values, reach, index, first, last, total)
    sums.append(cords.map(cord => Sum { cord, first, last }))
  }

  sums
}

// Finds the cords that equal one run, whose cords come to `total`.
fn cords_equal_to_run(
  values: [Nat?],
  reach: Reach,
  index: ValueIndex,
  first: Size,
  last: Size,
  total: Nat,
) -> List<Size> {
  require first < last < values.size
  proved require is_index_of(index, values)
  proved require every at in first..=last { values[at] is not none }
  proved require amount(values[first]) > 0 and amount(values[last]) > 0
  proved require total.value() == values[first..last + 1].sum(value => amount(value))
  claim every cord: Size {
    result.has(cord) == is_wanted(values, reach, Sum { cord, first, last })
  }

  outside = cords_worth(values, index, total).filter(cord => {
    (cord < first or cord > last) and (reach is :anywhere or is_beside(values, cord, first, last))
  })

  if total.is_odd() { return outside }

  // A cord inside the run is counted in `total`, so it equals the others if it's half of that.
  outside + cords_worth(values, index, total.shr(1)).filter(cord => first < cord < last)
}

fn cords_worth(values: [Nat?], index: ValueIndex, number: Nat) -> List<Size> {
  proved require is_index_of(index, values)
  claim every cord: Size {
    result.has(cord)
      == (cord < values.size
        and values[cord] is not none
        and amount(values[cord]) == number.value())
  }

  prove every value in values {
    if value is some(other) { (other == number) == (other.value() == number.value()) }
  } by {
    if value is some(other) { other.equals_by_value(number) }
  }

  index.get(number) else []
}

fn is_beside(values: [Nat?], cord: Size, first: Size, last: Size) -> Bool {
  require first <= last < values.size, cord < first or last < cord < values.size
  claim result == touches(values, Sum { cord, first, last })

  between = if cord < first { values[cord + 1..first] } else { values[last + 1..cord] }
  between.all(value => value is some(number) and number.is_zero())
}
