import ./khipu { Observation }
import ./sketch { sketch }

// Keeps every sum of a sketched khipu, from the last to the first.
fn judged(cords: Str) -> Khipu {
  var khipu = sketch(cords)
  for found in search.find(khipu, :anywhere).reversed() { khipu.judge(found.cords(), :kept) }
  khipu
}

fn lapses(khipu: Khipu) -> List<Lapse> { of(khipu).lapsed.map(entry => entry.lapse) }

type Small = Int where 0 <= it <= 4

test "every sum that a search finds stands, in the search's order" (cords: List<(Bool, Small)>) {
  words =
    cords.first_items(14).map(((is_below, value)) => "{if is_below { ">" } else { "" }}{value}")
  khipu = judged(words.join(" "))
  expect of(khipu).standing.map(entry => entry.found) == search.find(khipu, :anywhere)
  expect lapses(khipu).is_empty()
}

test "a sum lapses for the first reason that applies" {
  var khipu = judged("50 20 30")
  khipu.overrule(0, :number("51"))
  expect lapses(khipu) == [:not_a_sum]
  khipu.observe(each(0, 1), Observation { is_unreadable: true })
  expect lapses(khipu) == [:cord_unknown]
  khipu.remove_cord(2)
  expect lapses(khipu) == [:cord_removed]
}

test "a sum stands with other values, unless they make it trivial" {
  var khipu = judged("50 20 30")
  (left, right) = each(("0", "50"), ("50", "0"), ("1", "49"))
  khipu.overrule(1, :number(left))
  khipu.overrule(2, :number(right))
  expect lapses(khipu) == if left == "1" { [] } else { [:not_a_sum] }
}

test "a new neighbor in the run ends a sum, even if it's zero or unknown" {
  var khipu = judged("50 20 30")
  at = khipu.add_cord(:after, 1)
  khipu.observe(at, Observation { is_broken: each(false, true) })
  expect lapses(khipu) == [:not_a_sum]
  khipu.remove_cord(at)
  expect of(khipu).standing.size == 1
}

test "a sum lapses with a zero that's removed from its run, though the rest still add up" {
  var khipu = judged("50 20 0 30")
  khipu.remove_cord(2)
  expect lapses(khipu) == [:cord_removed] and search.find(khipu, :anywhere).size == 1
}

test "a subsidiary in the run, or a broken cord outside it, leaves a sum standing" {
  var khipu = judged("50 20 30")
  khipu.observe(khipu.add_cord(:below, 1), Observation { is_broken: true })
  khipu.observe(khipu.add_cord(:after, 0), Observation { is_broken: true })
  expect of(khipu).standing.size == 1
}

test "a verdict that no search could have led to has lapsed" {
  var khipu = sketch("50 20 30 >30")
  runs: List<List<Size?>> = [[], [0], [2, 1], [1, 3], [0, 1, 2], [1, 1, 2]]
  khipu.judge(SumCords { total: 0, run: each(runs) }, :kept)
  expect lapses(khipu) == [:not_a_sum]
}
