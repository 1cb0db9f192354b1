fn row(text: Str) -> List<Nat?> { text.words().map(word => Nat.parse_decimal(word)) }

// Takes values such as "5 ? 3", and gives each sum as (cord, first, last).
fn found(text: Str, reach: Reach = :beside) -> List<(Int, Int, Int)> {
  find(row(text), reach).map(sum => (Int(sum.cord), Int(sum.first), Int(sum.last))).sorted()
}

test "a run may be on the right, on the left or around its cord" {
  expect found("50 20 30") == [(0, 1, 2)]
  expect found("20 30 50") == [(2, 0, 1)]
  expect found("20 50 30") == [(1, 0, 2)]
  expect found("20 30 51").is_empty()
}

test "only the wide search looks past other cords" {
  expect found("50 7 20 30").is_empty() and found("50 ? 20 30").is_empty()
  expect found("50 7 20 30", :anywhere) == [(0, 2, 3)]
  expect found("50 ? 20 30", :anywhere) == [(0, 2, 3)]
}

test "an unknown cord is neither a zero nor skipped" {
  reach = each(Reach.all)
  expect found("50 20 0 30", reach) == [(0, 1, 3)]
  expect found("50 20 ? 30", reach).is_empty() and found("? 20 30", reach).is_empty()
}

test "trivial sums are left out" {
  expect found(each("", "5", "0 0 0", "5 5", "5 5 0", "0 5 0 5 0", "5 5 5"), each(Reach.all))
    .is_empty()
}

test "zeros at the ends of a run don't make more sums" {
  expect found("50 0 20 30 0 0", each(Reach.all)) == [(0, 2, 3)]
}

test "large sums are exact" {
  expect found("18446744073709551616 18446744073709551615 1") == [(0, 1, 2)]
  expect found("18446744073709551617 18446744073709551615 1").is_empty()
  expect found("1 18446744073709551615 2", :anywhere).is_empty()
}

type Small = Int where 0 <= it <= 6

// Tries every cord against every run, as the spec words it.
fn plainly_found(values: [Small?], reach: Reach) -> List<(Int, Int, Int)> {
  var sums = List<(Int, Int, Int)>()
  for cord, value in values {
    wanted = value else continue
    for first in 0..values.size {
      for last in first..values.size {
        run = List.filled_by(last + 1 - first, i => first + i).filter(at => at != cord)
        if run.size < 2 or run.first() != first or run.last() != last { continue }
        if run.any(at => values[at] is none) or values[first] == 0 or values[last] == 0 { continue }
        gap = List
          .filled_by(values.size, at => at)
          .filter(at => cord < at < first or last < at < cord)
        if reach is :beside and gap.any(at => values[at] != 0) { continue }
        if run.sum(at => Int(values[at] else panic("it's known"))) == wanted {
          sums.push((cord, first, last))
        }
      }
    }
  }

  sums
}

test "each sum is found once, as by trying them all" (drawn: List<Small?>, reach: Reach) {
  values = drawn.first_items(14)
  text = values.map(value => if value is some(number) { "{number}" } else { "?" }).join(" ")
  expect found(text, reach) == plainly_found(values, reach)
}
