// Turns a cord's knots into a number. Readings are worked out when they're needed, and never
// stored. Throughout, a value of none means "unknown", which is not the same as zero.
import big { Nat }
import ./khipu { Cluster, Cord, Knot, Observation }

pub type Digit = Int where 0 <= it <= 9

// A reason that a cord's value is unknown. The screen and the report both list these.
pub table Flaw | text: Str {
  broken       | "broken"
  unreadable   | "unreadable"
  overfull     | "a position comes to more than nine"
}

// A reason to trust a known value less.
pub table Caveat | mark: Str | text: Str {
  doubted        | "?"       | "doubted"
  unusual        | "!"       | "unusually knotted"
  overruled      | "*"       | "overruled"
}

// A long knot counts its turns, and any other knot counts one.
spec fn tally(cluster: Cluster) -> Int {
  cluster.knots.sum(knot => if knot is :long(turns) { turns } else { 1 })
}

// The first cluster, which is farthest from the main cord, has the units.
spec fn base_ten(clusters: [Cluster]) -> Int {
  if clusters.is_empty() { 0 } else { tally(clusters[0]) + 10 * base_ten(clusters[1..]) }
}

// Returns none if the knots come to more than nine.
pub fn digit(cluster: Cluster) -> Digit? {
  claim (result is none) == (tally(cluster) > 9)
  claim if result is some(found) { found == tally(cluster) }

  var total: i128 = 0
  for knot in cluster.knots {
    total += match knot {
      :single | :figure_eight => 1
      :long(turns) => turns
    }
  }

  Digit.of(total)
}

fn is_damaged(observed: Observation) -> Bool { observed.is_broken or observed.is_unreadable }

// The reading that the program proposes.
pub fn propose(observed: Observation) -> Nat? {
  claim (result is none)
    == (observed.is_broken
      or observed.is_unreadable
      or observed.clusters.any(cluster => tally(cluster) > 9))
  claim if result is some(number) { number.value() == base_ten(observed.clusters) }

  if is_damaged(observed) { return none }
  ten = Nat.from_u64(10)
  var number = Nat.zero()
  for position, cluster in reverse observed.clusters {
    // `number` reads the positions so far as if the cord ended there.
    invariant number.value() == base_ten(observed.clusters[position..])

    number = number.mul(ten).add(Nat.from_u64(u64(try digit(cluster))))
  }

  number
}

// The value that sums use: the researcher's reading if there is one, or else the proposal.
pub fn value(cord: Cord) -> Nat? {
  // Not even an overrule gives a damaged cord a value.
  claim if cord.observed.is_broken or cord.observed.is_unreadable {
    result is none
  } else {
    match cord.overrule {
      none => result == propose(cord.observed)
      some(:unknown) => result is none
      some(:number(digits)) =>
        result is some(number) and number.value() == value_of_digits(digits, 10)
    }
  }

  if is_damaged(cord.observed) { return none }
  match cord.overrule {
    none => propose(cord.observed)
    some(:unknown) => none
    some(:number(digits)) => Nat.parse_decimal(digits, digits.size)
  }
}

pub fn flaws(cord: Cord) -> List<Flaw> {
  // Each unknown value has a reason, unless it's the researcher who called it unknown.
  claim (value(cord) is none) == (not result.is_empty() or cord.overrule is some(:unknown))

  Flaw.all.filter(flaw => flaw.applies_to(cord))
}

fn Flaw.applies_to(self, cord: Cord) -> Bool {
  match self {
    :broken => cord.observed.is_broken
    :unreadable => cord.observed.is_unreadable
    // The knots decide only if there's neither damage nor an overrule.
    :overfull => cord.overrule is none
      and not is_damaged(cord.observed)
      and cord.observed.clusters.any(cluster => digit(cluster) is none)
  }
}

// By the usual convention, units are one long or figure-eight knot, and higher places are single
// knots. A cord that departs from it may hold two numbers, or no number at all.
fn is_conventional(position: Size, knots: [Knot]) -> Bool {
  if position > 0 { return knots.all(knot => knot is :single) }
  knots is [] | [:long(_)] | [:figure_eight]
}

pub fn caveats(cord: Cord) -> List<Caveat> {
  // No doubt goes unmentioned, wherever it is on the cord, and nor does an overrule.
  claim result.has(:doubted)
    == (cord.observed.is_doubtful or any cluster in cord.observed.clusters { cluster.is_doubtful })
  claim result.has(:overruled) == (cord.overrule is not none)

  Caveat.all.filter(caveat => caveat.applies_to(cord))
}

fn Caveat.applies_to(self, cord: Cord) -> Bool {
  clusters = cord.observed.clusters
  match self {
    :doubted => cord.observed.is_doubtful or clusters.any(cluster => cluster.is_doubtful)
    :unusual => cord.overrule is none
      and any position, cluster in clusters { not is_conventional(position, cluster.knots) }
    :overruled => cord.overrule is not none
  }
}
