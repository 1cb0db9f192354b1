// Describes cords, their readings and their sums in words.
import ./khipu { Cluster, Cord, Khipu, Knot, Observation }
import ./picture
import ./reading { Caveat }
import ./search { Match }
import ./verdict { SumCords, Verdict }

pub fn title(khipu: Khipu) -> Str {
  if khipu.title.is_empty() { "Untitled khipu" } else { khipu.title }
}

pub fn color(observed: Observation) -> Str {
  if observed.color.is_empty() { "color not recorded" } else { observed.color }
}

pub fn on_one_line(note: Str) -> Text { note.lines().join(" ↵ ") }

// Says what the cord is counted as, and why. It has the same warnings as `marks`.
pub fn value(cord: Cord) -> Text {
  // An overrule is spelled out below.
  cautions = caveat_list(reading.caveats(cord).filter(caveat => caveat is not :overruled))
  aside = if cautions.is_empty() { "" } else { " ({cautions})" }
  reasons = flaw_words(cord)
  if not reasons.is_empty() {
    guess = if cord.overrule is some(:number(digits)) {
      " Your {digits} is kept, but isn't counted."
    } else {
      ""
    }

    return "Value unknown: {reasons.join(" and ")}{aside}.{guess}"
  }

  proposal = reading.propose(cord.observed).map(proposed => "{proposed}") else "no value"
  overrule = cord.overrule else return "Proposed value {proposal}{aside}{working(cord.observed)}"
  yours = if overrule is :number(digits) { copy digits } else { "unknown" }
  "Your value: {yours}{aside}. The knots propose {proposal}."
}

// Lists all of the cord's warnings, beginning with any reasons that its value is unknown.
pub fn marks(cord: Cord) -> Text {
  var words = flaw_words(cord)
  cautions = caveat_words(cord)
  if not cautions.is_empty() { words.push(cautions) }
  words.join(", ")
}

fn flaw_words(cord: Cord) -> List<Text> { reading.flaws(cord).map(flaw => copy flaw.text) }

pub fn caveat_words(cord: Cord) -> Text { caveat_list(reading.caveats(cord)) }

fn caveat_list(caveats: [Caveat]) -> Text { caveats.map(caveat => caveat.text).join(", ") }

fn working(observed: Observation) -> Text {
  if observed.clusters.is_empty() { return ": no knots" }
  var terms = List<Text>()
  for position, cluster in reverse observed.clusters {
    digit = reading.digit(cluster) else panic("a proposal has a digit at each position")
    terms.push("{digit}{picture.place_value(position)}")
  }

  " = " + terms.join(" + ")
}

pub fn cluster(found: Cluster) -> Text {
  groups = found.knots.chunks_by(knot => knot).map(alike => knots(alike[0], alike.size))
  listed = if groups.is_empty() { "empty" } else { groups.join(", ") }
  if found.is_doubtful { "(doubted) {listed}" } else { listed }
}

fn knots(knot: Knot, count: Size) -> Text {
  match knot {
    :single => count.with_noun("single knot", "single knots")
    :long(turns) => "{count.with_noun("long knot", "long knots")} of {turns} turns"
    :figure_eight => count.with_noun("figure-eight knot", "figure-eight knots")
  }
}

pub fn labeled_sum(cords: SumCords, labels: [Text]) -> Text {
  "{label(cords.total, labels)} = {cords.run.map(place => label(place, labels)).join(" + ")}"
}

fn label(place: Size?, labels: [Text]) -> Text {
  if place is some(at) { labels[at] } else { "removed" }
}

fn arithmetic(found: Match) -> Text {
  "{found.total().value} = {found.addends().map(term => "{term.value}").join(" + ")}"
}

// Names the match's cords whose values are less to be trusted, if it has any.
pub fn weak_cords(khipu: Khipu, found: Match, labels: [Text]) -> Text? {
  weak = ([found.total()] + found.addends()).filter_map(term => {
    words = caveat_words(khipu.cords[term.cord].value)
    if words.is_empty() { none } else { "{labels[term.cord]} ({words})" }
  })

  if weak.is_empty() { none } else { weak.join(", ") }
}

pub fn comment(verdict: Verdict) -> Text? {
  if verdict.comment.is_empty() { none } else { "Comment: {verdict.comment}" }
}

pub data SumLine { text: Text, is_warning: Bool = false }

// What the list and the report say of a judged sum, starting with its labels. `standing` is its
// match, or none if it has lapsed.
pub fn judged_sum(khipu: Khipu, given: Verdict, standing: Match?, labels: [Text]) -> List<SumLine> {
  var lines: List<SumLine> = [SumLine { text: labeled_sum(given.cords, labels) }]
  if standing is some(found) {
    lines.push(SumLine { text: arithmetic(found) })
    if weak_cords(khipu, found, labels) is some(cords) {
      lines.push(SumLine { text: "It rests on {cords}.", is_warning: true })
    }
  }

  if comment(given) is some(text) { lines.push(SumLine { text }) }
  lines
}
