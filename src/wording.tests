import ./sketch { sketch }

fn cord(text: Str) -> Cord { sketch(text).cords[0].value }

test "a proposal shows its working" {
  expect value(cord("205")) == "Proposed value 205 = 2×100 + 0×10 + 5×1"
  expect value(cord("7?")) == "Proposed value 7 (doubted) = 7×1"
  expect value(Cord { depth: 0 }) == "Proposed value 0: no knots"
}

test "an overrule is shown beside the proposal" {
  expect value(Cord { ..cord("205"), overrule: :number("25") })
    == "Your value: 25. The knots propose 205."
  expect value(Cord { ..cord("205"), overrule: :unknown })
    == "Your value: unknown. The knots propose 205."
}

test "an unknown value has its reason" {
  expect value(Cord { ..cord("205x"), overrule: :number("25") })
    == "Value unknown: broken. Your 25 is kept, but isn't counted."
  overfull = Observation { clusters: [Cluster { knots: [:long(12)] }] }
  expect value(Cord { depth: 0, observed: overfull })
    == "Value unknown: a position comes to more than nine."
}

test "a cluster lists its knots in order" {
  expect cluster(Cluster { knots: [:single, :single, :long(4), :figure_eight] })
    == "2 single knots, 1 long knot of 4 turns, 1 figure-eight knot"
  expect cluster(Cluster { is_doubtful: true }) == "(doubted) empty"
}

test "the working names the place of each digit, however high" {
  expect value(cord("98765432101"))
    == "Proposed value 98765432101 = 9×10^10 + 8×10^9 + 7×10^8"
      + " + 6×10^7 + 5×10^6 + 4×10^5 + 3×10^4 + 2×1000 + 1×100 + 0×10 + 1×1"
}

test "an overrule of knots that can't be read doesn't show them as zero" {
  overfull = Observation { clusters: [Cluster { knots: [:long(12)] }] }
  expect value(Cord { depth: 0, observed: overfull, overrule: :number("12") })
    == "Your value: 12. The knots propose no value."
}
