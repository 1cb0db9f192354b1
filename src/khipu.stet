// The record of a khipu: its cords, what the researcher saw on each, and the verdicts on its sums.
// Nothing here turns knots into numbers.
import json { Json }
import ./verdict { Crossing, Decision, Splice, SumCords, Verdict }

pub type Turns = Int where it >= 2
pub type Knot = single | long(Turns) | figure_eight

// The knots at one position on a cord, from the top down. An empty position can be doubted too.
pub data Cluster { knots: List<Knot> = [], is_doubtful: Bool = false }

// What the researcher saw on one cord.
pub data Observation {
  color: Text = "",
  // One for each position, starting with the position that is farthest from the main cord.
  clusters: List<Cluster> = [],
  is_broken: Bool = false,
  is_unreadable: Bool = false,
  is_doubtful: Bool = false,
  note: Text = "",
}

pub type Digits = Text where not it.is_empty() and it.bytes.all(byte => byte is '0'..='9')

// The researcher's own reading of a cord. It's an interpretation, so it isn't in Observation.
pub type Overrule = number(Digits) | unknown

// A pendant has depth 0, its subsidiaries have depth 1, and so on.
pub data Cord { depth: Size, observed: Observation = Observation {}, overrule: Overrule? = none }

// `cords` runs from left to right, and each cord is followed by all that hang from it. They're
// frozen so that the versions which are kept for undo can share them. So are `verdicts`, which are
// in the order that they were first given.
pub type Khipu {
  pub title: Text = "",
  pub is_invented: Bool = false,
  pub main_cord_color: Text = "",
  pub note: Text = "",
  pub readonly cords: List<Frozen<Cord>> = [],
  pub readonly verdicts: List<Frozen<Verdict>> = [],
}
  // Every subsidiary has a cord to hang from.
  claim every at in 0..@cords.size {
    @cords[at].depth == 0 or (at > 0 and @cords[at].depth - 1 <= @cords[at - 1].depth)
  }
  // No verdict names a place past the last cord, where it would pass to the next one that's added.
  claim every verdict in @verdicts { verdict.cords.is_within(@cords.size) }
  // No sum has two verdicts. Two that have lost cords may look alike.
  // allow(slow-guard): verdicts are given one at a time, by hand, and this runs only on opening.
  claim every later in 0..@verdicts.size {
    every earlier in 0..later {
      @verdicts[earlier].cords != @verdicts[later].cords or @verdicts[later].cords.has_removed()
    }
  }

pub Khipu is Json

// Where a new cord goes, in relation to one that is already there.
pub type Placement = before | after | below

pub type Side = left | right

pub fn Khipu.new() -> Khipu { Khipu {} }

// Returns the index just past the last of this cord's subsidiaries, at any depth.
pub fn Khipu.branch_end(self, at: Size) -> Size {
  require at < @cords.size
  claim at < result <= @cords.size
  claim every inner in at + 1..result { @cords[inner].depth > @cords[at].depth }
  claim result == @cords.size or @cords[result].depth <= @cords[at].depth

  var end = at + 1
  while end < @cords.size and @cords[end].depth > @cords[at].depth { end += 1 }
  end
}

// Adds a bare pendant at the right end of the main cord, and returns its index.
pub fn Khipu.add_pendant(edit self) -> Size {
  @cords.push(Frozen.of(Cord { depth: 0 }))
  @cords.size - 1
}

// Adds a bare neighbor or subsidiary of the cord `at`, and returns its index.
pub fn Khipu.add_cord(edit self, placement: Placement, at: Size) -> Size {
  require at < @cords.size
  claim result < @cords.size and @cords.without(result) == old @cords

  index = if placement is :before { at } else { @branch_end(at) }
  depth = if placement is :below { @cords[at].depth + 1 } else { @cords[at].depth }
  @cords.insert(index, Frozen.of(Cord { depth }))
  splice = Splice { start: index, end: index, added: 1 }
  @verdicts = following(@verdicts, cords => cords.after_splice(splice))
  index
}

// Removes a cord, and all that hang from it.
pub fn Khipu.remove_cord(edit self, at: Size) {
  require at < @cords.size

  end = @branch_end(at)
  @cords.remove_range(at, end)
  splice = Splice { start: at, end, added: 0 }
  @verdicts = following(@verdicts, cords => cords.after_splice(splice))
}

// Returns the next cord on that side that hangs from the same cord as the cord `at`.
fn Khipu.neighbor(self, at: Size, side: Side) -> Size? {
  require at < @cords.size

  depth = @cords[at].depth
  nearest = match side {
    :left => try @cords[..at].find_last_where(cord => cord.depth <= depth)
    :right => @branch_end(at)
  }

  if @cords.get(nearest)?.depth == depth { nearest } else { none }
}

// Swaps a cord with its neighbor, each with all that hang from it, and returns its new index.
// Returns none if it has no neighbor on that side.
pub fn Khipu.move_cord(edit self, at: Size, side: Side) -> Size? {
  require at < @cords.size

  other = try @neighbor(at, side)
  (left, right) = (min(at, other), max(at, other))
  end = @branch_end(right)
  @cords = @cords[..left] + @cords[right..end] + @cords[left..right] + @cords[end..]
  crossing = Crossing { left, right, end }
  @verdicts = following(@verdicts, cords => cords.after_crossing(crossing))
  crossing.moved(at)
}

// A verdict whose cords haven't moved stays shared with the earlier versions.
fn following(
  verdicts: [Frozen<Verdict>],
  moved: fn(SumCords) -> SumCords,
) -> List<Frozen<Verdict>> {
  verdicts.map(given => {
    cords = moved(given.cords)
    if cords == given.cords { given } else { Frozen.of(Verdict { ..given.value, cords }) }
  })
}

pub fn Khipu.observe(edit self, at: Size, take observed: Observation) {
  require at < @cords.size

  @cords[at].edit_value(cord => cord.observed = observed)
}

// Passing none goes back to the proposed reading.
pub fn Khipu.overrule(edit self, at: Size, take overrule: Overrule?) {
  require at < @cords.size

  // No interpretation changes what was recorded.
  claim @cords.size == old @cords.size and @cords[at].overrule == old overrule
  claim every index, cord in old @cords {
    @cords[index].observed == cord.observed and @cords[index].depth == cord.depth
  }

  @cords[at].edit_value(cord => cord.overrule = overrule)
}

// Returns the index of the verdict on the sum of exactly these cords.
pub fn Khipu.find_verdict(self, cords: SumCords) -> Size? {
  @verdicts.find_where(given => given.cords == cords)
}

// A sum that has been judged before keeps its comment, and its place among the verdicts.
pub fn Khipu.judge(edit self, take cords: SumCords, decision: Decision) {
  require cords.is_within(@cords.size) and not cords.has_removed()

  if @find_verdict(cords) is some(index) {
    @verdicts[index].edit_value(given => given.decision = decision)
  } else {
    @verdicts.push(Frozen.of(Verdict { cords, decision }))
  }
}

pub fn Khipu.comment(edit self, index: Size, take comment: Text) {
  require index < @verdicts.size

  @verdicts[index].edit_value(given => given.comment = comment)
}

pub fn Khipu.forget(edit self, index: Size) {
  require index < @verdicts.size

  _ = @verdicts.remove(index)
}

// Returns the pendant that the cord `at` hangs from, or is.
pub fn Khipu.pendant_of(self, at: Size) -> Size {
  require at < @cords.size

  @cords[..at + 1].find_last_where(cord => cord.depth == 0) else panic("the first is a pendant")
}

// Names each cord as khipu catalogs do: P2 is the second pendant, and P2s1 its first subsidiary.
pub fn Khipu.labels(self) -> List<Text> {
  var labels = List<Text>(), path = List<Int>()
  for cord in @cords {
    path.truncate(cord.depth + 1)
    if path.size == cord.depth { path.push(1) } else { path[cord.depth] += 1 }
    labels.push("P" + path.map(number => "{number}").join("s"))
  }

  labels
}

pub fn Observation.cluster_at(self, position: Size) -> Cluster {
  @clusters.get(position) else Cluster {}
}

pub fn Observation.change_cluster(edit self, position: Size, change: fn(edit Cluster)) {
  @clusters.grow_to(position + 1, Cluster {})
  change(edit @clusters[position])
  @drop_unused_positions()
}

// Opens an empty position, by moving this cluster and those above it toward the main cord.
pub fn Observation.insert_position(edit self, position: Size) {
  if position < @clusters.size { @clusters.insert(position, Cluster {}) }
}

// Removes a position and its knots, and moves the clusters above it down.
pub fn Observation.remove_position(edit self, position: Size) {
  if position < @clusters.size { _ = @clusters.remove(position) }
  @drop_unused_positions()
}

// The bare cord above the top cluster isn't stored, so untying a knot exactly undoes tying it.
fn Observation.drop_unused_positions(edit self) {
  while @clusters.last() is some(top) and top == Cluster {} { _ = @clusters.pop() }
}
