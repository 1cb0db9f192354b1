// The khipu that's being worked on, with the cursor and the history for undo. This module knows
// nothing about keys or the screen.
part desk_edits, desk_moves

import ./khipu { Cluster, Cord, Khipu, Knot, Observation, Overrule, Placement, Side }
import ./search { Match }
import ./sums { Reach }
import ./verdict { Decision, SumCords, Verdict }

// Position 0 is the one farthest from the main cord. `cord` is 0 while there are no cords.
pub data Cursor { cord: Size = 0, position: Size = 0 }

// A change to what was seen on the cord at the cursor.
pub type Mark =
  | tie(Knot)
  | untie
  | insert_position
  | remove_position
  | toggle_position_doubt
  | toggle_cord_doubt
  | toggle_broken
  | toggle_unreadable
  | color(Text)
  | note(Text)

// A change to the verdicts. `index` says which of the khipu's verdicts is meant.
pub type Judgment = decide(SumCords, Decision) | comment(index: Size, Text) | forget(index: Size)

pub type Edit =
  // After the pendant that the cursor is on or under.
  | add_pendant
  | add_cord(Placement)
  | remove_cord
  | move_cord(Side)
  | mark(Mark)
  | overrule(Overrule?)
  | title(Text)
  | main_cord_color(Text)
  | khipu_note(Text)
  | judgment(Judgment)

// An edit that was asked for can't be made.
pub table Refusal   | message: Str {
  no_cord           | "There's no cord yet."
  no_left_neighbor  | "This cord has no neighbor on its left that hangs from the same cord."
  no_right_neighbor | "This cord has no neighbor on its right that hangs from the same cord."
  no_knot           | "There's no knot at this position."
  no_verdict        | "This sum has no verdict yet. Press k to keep it, or j to reject it."
  nothing_to_undo   | "There's nothing to undo."
  nothing_to_redo   | "There's nothing to redo."
}

// The matches of a search that found some, and the one that's being shown.
pub data Findings {
  reach: Reach,
  matches: Frozen<List<Match>>,
  // The cords that equal any of the sums.
  totals: Frozen<Set<Size>>,
  index: Size = 0,
}

pub fn Findings.current(self) -> Match { @matches.value[@index] }

data Version { khipu: Frozen<Khipu>, cursor: Cursor }

pub type Desk {
  pub readonly khipu: Frozen<Khipu>,
  pub readonly cursor: Cursor = Cursor {},
  pub readonly findings: Findings? = none,
  past: List<Version> = [],
  future: List<Version> = [],
}
  // The matches on the screen are about the khipu as it is now.
  claim if @findings is some(findings) {
    every found in findings.matches.value { search.is_sound(found, @khipu.value) }
  }
  // Moving the cursor, searching and stepping change neither the record nor its history.
  claim every method except [apply, undo, redo, switch_to] {
    @khipu == old @khipu and @past == old @past and @future == old @future
  }
  // Undo and redo can't reach a version that's labeled differently.
  claim every version in @past + @future { version.khipu.is_invented == @khipu.is_invented }

pub fn Desk.new(take khipu: Khipu) -> Desk { Desk { khipu: Frozen.of(khipu) } }

spec fn Desk.version(self) -> Version { Version { khipu: @khipu, cursor: @cursor } }

// The cursor stops at each end of the main cord.
pub fn Desk.go_to_cord(edit self, cord: Int) { @cursor.cord = nearest_cord(@khipu.value, cord) }

fn nearest_cord(khipu: Khipu, cord: Int) -> Size { max(min(cord, khipu.cords.size - 1), 0) }

pub fn Desk.go_up(edit self) { @cursor.position += 1 }

pub fn Desk.go_down(edit self) {
  if @cursor.position > 0 { @cursor.position -= 1 }
}

pub fn Desk.apply(edit self, change: Edit) {
  // An edit changes what it names, and nothing else. One that's refused changes nothing.
  claim fails == is_refused(old @khipu.value, old @cursor, change)
  claim if succeeds {
    is_edited(old @khipu.value, @khipu.value, old @cursor, change, @cursor.cord)
  } else {
    identical(self, old self)
  }

  // Judging leaves the same match on the screen.
  claim if change is :judgment(_) { identical(@findings, old @findings) }

  // The next knot goes in the units of a new cord. No other edit moves the cursor up or down.
  claim if succeeds {
    @cursor.position == if change is :add_pendant | :add_cord(_) { 0 } else { old @cursor.position }
  }

  // Whatever it replaces is kept for undo. A move counts even if its two cords are exactly alike.
  claim if @khipu == old @khipu and not (succeeds and change is :move_cord(_)) {
    identical(self, old self)
  } else {
    @past == old @past + [old @version()] and @future.is_empty()
  }

  // These three follow from `is_edited`, and no proof needs them. They're kept as the plain
  // statements of rules that must always hold, and would catch a slip in that long definition.
  // No edit changes the invented label, an overrule no observation, and a judgment no cord.
  claim @khipu.is_invented == old @khipu.is_invented
  claim if change is :overrule(_) {
    @khipu.cords.size == old @khipu.cords.size
      and every at, cord in old @khipu.cords { @khipu.cords[at].observed == cord.observed }
  }

  claim if change is :judgment(_) { @khipu.cords == old @khipu.cords }

  var khipu = copy @khipu.value
  cord = apply_to(edit khipu, @cursor, change)
  if khipu == @khipu.value and change is not :move_cord(_) { return }

  is_new_cord = khipu.cords.size > @khipu.cords.size
  cursor = Cursor { cord, position: if is_new_cord { 0 } else { @cursor.position } }
  findings = if change is :judgment(_) { @findings } else { none }
  @past.push(@switch_to(Version { khipu: Frozen.of(khipu), cursor }))
  @findings = findings
  @future.clear()
}

pub fn Desk.undo(edit self) {
  claim fails == (old @past).is_empty()
  claim if succeeds {
    @past + [@version()] == old @past and @future == old @future + [old @version()]
  } else {
    identical(self, old self)
  }

  earlier = @past.pop() else fail Refusal.nothing_to_undo
  @future.push(@switch_to(earlier))
}

pub fn Desk.redo(edit self) {
  claim fails == (old @future).is_empty()
  claim if succeeds {
    @future + [@version()] == old @future and @past == old @past + [old @version()]
  } else {
    identical(self, old self)
  }

  later = @future.pop() else fail Refusal.nothing_to_redo
  @past.push(@switch_to(later))
}

// Shows the first match, if there is one.
pub fn Desk.find_sums(edit self, reach: Reach) {
  // The desk holds all of the sums that were asked for, and no others.
  claim every found: Match {
    (@findings is some(findings) and findings.matches.value.has(found))
      == search.is_wanted(found, @khipu.value, reach)
  }

  matches = search.find(@khipu.value, reach)
  first = matches.first() else return @close_findings()
  @go_to_cord(first.cord())
  totals = Frozen.of(Set.of(matches.map(found => found.cord())))
  @findings = Findings { reach, matches: Frozen.of(matches), totals }
}

// Steps forward or back through the matches, and around from the last to the first.
pub fn Desk.step_findings(edit self, steps: Int) {
  edit findings = @findings else return
  findings.index = (findings.index + steps).floor_mod(findings.matches.size)
  @cursor.cord = findings.current().cord()
}

// Steps to the next match that has no verdict, which may be all the way around. Returns false if
// there's none.
pub fn Desk.step_to_unjudged(edit self) -> Bool {
  findings = @findings else return false
  for steps in 1..=findings.matches.size {
    found = findings.matches.value[(findings.index + steps) % findings.matches.size]
    if @khipu.find_verdict(found.cords()) is none {
      @step_findings(steps)
      return true
    }
  }

  false
}

// The index of the verdict on the match that's being shown.
pub fn Desk.shown_verdict(self) -> Size? { @khipu.find_verdict((try @findings).current().cords()) }

pub fn Desk.close_findings(edit self) { @findings = none }

// Returns the version that it replaces.
fn Desk.switch_to(edit self, take version: Version) -> Version {
  proved require version.khipu.is_invented == @khipu.is_invented

  replaced = Version { khipu: @khipu, cursor: @cursor }
  @findings = none
  (@khipu, @cursor) = (version.khipu, version.cursor)
  replaced
}

// Returns the cord that the cursor belongs on afterward.
fn apply_to(edit khipu: Khipu, cursor: Cursor, change: Edit) -> Size {
  claim fails == is_refused(old khipu, cursor, change)
  claim if succeeds { is_edited(old khipu, khipu, cursor, change, result) }

  at = cursor.cord
  match change {
    :title(text) => khipu.title = text
    :main_cord_color(text) => khipu.main_cord_color = text
    :khipu_note(text) => khipu.note = text
    :judgment(judgment) => judge(edit khipu, judgment)
    :add_pendant | :add_cord(:before | :after) if khipu.cords.is_empty() =>
      return khipu.add_pendant()
    _ if khipu.cords.is_empty() => fail Refusal.no_cord
    :add_pendant => return khipu.add_cord(:after, khipu.pendant_of(at))
    :add_cord(placement) => return khipu.add_cord(placement, at)
    :remove_cord => khipu.remove_cord(at)
    :move_cord(:left) => return khipu.move_cord(at, :left) else fail Refusal.no_left_neighbor
    :move_cord(:right) => return khipu.move_cord(at, :right) else fail Refusal.no_right_neighbor
    :overrule(overrule) => khipu.overrule(at, overrule)
    :mark(mark) => khipu.observe(at, marked(khipu.cords[at].observed, cursor.position, mark))
  }

  nearest_cord(khipu, at)
}

fn judge(edit khipu: Khipu, judgment: Judgment) {
  match judgment {
    :decide(cords, decision) => {
      if cords.has_removed() or not cords.is_within(khipu.cords.size) { fail Refusal.no_cord }
      khipu.judge(cords, decision)
    }
    :comment(index, _) | :forget(index) if index >= khipu.verdicts.size => fail Refusal.no_verdict
    :comment(index, text) => khipu.comment(index, text)
    :forget(index) => khipu.forget(index)
  }
}

fn marked(take observed: Observation, position: Size, mark: Mark) -> Observation {
  claim fails == (mark is :untie and seen_at(old observed, position).knots.is_empty())
  claim if succeeds { is_marked(old observed, result, position, mark) }

  match mark {
    :tie(knot) => observed.change_cluster(position, cluster => cluster.knots.push(knot))
    :untie => {
      if observed.cluster_at(position).knots.is_empty() { fail Refusal.no_knot }
      observed.change_cluster(position, cluster => _ = cluster.knots.pop())
    }
    :insert_position => observed.insert_position(position)
    :remove_position => observed.remove_position(position)
    :toggle_position_doubt =>
      observed.change_cluster(position, cluster => cluster.is_doubtful = not cluster.is_doubtful)
    :toggle_cord_doubt => observed.is_doubtful = not observed.is_doubtful
    :toggle_broken => observed.is_broken = not observed.is_broken
    :toggle_unreadable => observed.is_unreadable = not observed.is_unreadable
    :color(text) => observed.color = text
    :note(text) => observed.note = text
  }

  observed
}
