fn singles(count: Size) -> List<Knot> { List.filled(count, Knot.single) }

// Takes the positions as they hang, from the main cord down.
fn cord_with(positions: [List<Knot>]) -> Cord {
  clusters = positions.reversed().map(knots => Cluster { knots })
  Cord { depth: 0, observed: Observation { clusters } }
}

fn shown(cord: Cord) -> Text {
  if value(cord) is some(number) { "{number}" } else { "unknown" }
}

test "units are farthest from the main cord" {
  expect shown(cord_with([singles(3), singles(2), [:long(5)]])) == "325"
  expect shown(cord_with([singles(4), [:figure_eight]])) == "41"
}

test "an empty position is a zero" {
  expect shown(cord_with([singles(3), [], [:long(5)]])) == "305"
  expect shown(cord_with([singles(3), [], []])) == "300"
  expect shown(cord_with([])) == "0"
}

test "a reading can be larger than any machine integer" {
  expect shown(cord_with(List.filled(30, singles(9)))) == "9".repeat(30)
}

test "a position of more than nine isn't carried, and has to be overruled" {
  expect shown(cord_with([singles(10), []])) == "unknown"
  expect shown(cord_with([[:long(Int.max_value()), :long(Int.max_value())]])) == "unknown"
  expect shown(Cord { ..cord_with([[:long(12)]]), overrule: :number("12") }) == "12"
}

test "the researcher can overrule with a number, or as unknown" {
  cord = cord_with([[:long(5)]])
  expect shown(Cord { ..cord, overrule: :number("050") }) == "50"
  expect shown(Cord { ..cord, overrule: :unknown }) == "unknown"
}

test "a damaged cord is unknown, even if it's bare or overruled" {
  var cord = if each(true, false) { cord_with([]) } else { cord_with([[:long(5)]]) }
  if each(true, false) { cord.overrule = :number("5") }
  if each(true, false) {
    cord.observed.is_broken = true
  } else {
    cord.observed.is_unreadable = true
  }

  expect shown(cord) == "unknown"
}

test "doubts, odd knots and overrules are caveats" {
  var cord = cord_with([singles(2), [:long(5)]])
  expect caveats(cord).is_empty()
  expect caveats(cord_with([[:long(2)], []])) == [:unusual]
  expect caveats(cord_with([singles(2)])) == [:unusual]
  cord.observed.clusters[1].is_doubtful = true
  expect caveats(cord) == [:doubted] and shown(cord) == "25"
  cord.overrule = :number("26")
  expect caveats(cord) == [:doubted, :overruled]
}

test "only one long or figure-eight knot in the units, and single knots above, are usual" {
  odd_clusters: List<List<Knot>> = [[:figure_eight], [:long(2)], [:single, :figure_eight]]
  odd = each(odd_clusters)
  cord = cord_with([copy odd] + List.filled(each(1..5), List<Knot>()))
  expect caveats(cord) == [:unusual] and shown(cord) != "unknown"
  expect caveats(cord_with([[:long(2), :figure_eight]])) == [:unusual]
  expect caveats(cord_with([singles(9), [], [:figure_eight]])).is_empty()
}
