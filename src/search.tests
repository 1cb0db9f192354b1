import ./khipu { Cluster, Observation }
import ./sketch { sketch }

fn equations(khipu: Khipu, reach: Reach = :beside) -> List<Text> {
  labels = khipu.labels()
  find(khipu, reach).map(found => {
    addends = found.addends().map(term => "{labels[term.cord]} {term.value}")
    "{labels[found.cord()]} {found.total().value} = {addends.join(" + ")}"
  })
}

test "pendants are neighbors across their subsidiaries, which aren't added in" {
  expect equations(sketch("50 >4 20 >1 >>9x 30")) == ["P1 50 = P2 20 + P3 30"]
}

test "subsidiaries are neighbors only under the same parent" {
  expect equations(sketch("1 >2 >5 >>8 >3")) == ["P1s2 5 = P1s1 2 + P1s3 3"]
  expect equations(sketch("100 >2 >3 200 >5"), :anywhere).is_empty()
}

test "matches come from left to right" {
  expect equations(sketch("9 >1 >1 >2 4 5")) == ["P1 9 = P2 4 + P3 5", "P1s3 2 = P1s1 1 + P1s2 1"]
}

test "a broken cord supports no match, whatever is left on it or guessed for it" {
  var khipu = sketch(each("50x 20 30", "50 20x 30", "50 20 0x 30"))
  if each(true, false) {
    for at, cord in copy khipu.cords {
      if cord.observed.is_broken { khipu.overrule(at, :number(each("0", "20", "50"))) }
    }
  }

  expect equations(khipu, each(Reach.all)).is_empty()
}

test "an overrule makes or unmakes a match" {
  var khipu = sketch("51 20 30")
  khipu.overrule(0, :number("50"))
  expect equations(khipu) == ["P1 50 = P2 20 + P3 30"]
  khipu.overrule(1, :unknown)
  expect equations(khipu).is_empty()
}

type Depth = Int where 0 <= it <= 3

test "a row has all the cords with one parent, in order" (depths: List<Depth>) {
  khipu = sketch(depths.map(depth => ">".repeat(depth) + "1").join(" "))
  labels = khipu.labels()
  var by_parent = Map<Text, List<Size>>()
  for at, label in labels {
    parent = if label.contains("s") { label.cut_last('s').0 } else { "main" }
    by_parent.get_or_insert(parent, []).push(at)
  }

  expect rows(khipu).sorted() == by_parent.values().sorted()
}

test "an unknown cord is never stepped over, however it came to be unknown" {
  var khipu = sketch("50 20 0 30")
  expect equations(khipu) == ["P1 50 = P2 20 + P3 0 + P4 30"]
  match each("broken", "unreadable", "overfull", "overruled") {
    "broken" => khipu.observe(2, Observation { is_broken: true })
    "unreadable" => khipu.observe(2, Observation { is_unreadable: true })
    "overfull" => khipu.observe(2, Observation { clusters: [Cluster { knots: [:long(10)] }] })
    else => khipu.overrule(2, :unknown)
  }

  expect equations(khipu, each(Reach.all)).is_empty()
}

test "a cord is left out of its own run, wherever it hangs in it" {
  place = each(0..=4)
  var values = [11, 12, 13, 14].map(value => "{value}")
  values.insert(place, "50")
  [found] = find(sketch(values.join(" ")), :beside) else panic("there's one match")
  expect found.cord() == place
  expect found.addends().map(term => "{term.value}") == ["11", "12", "13", "14"]
}
