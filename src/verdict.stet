// What the researcher decided about a sum. A verdict names its cords by where they are in the
// khipu's list, so the khipu has it follow them whenever that list changes.
import json { Json }

pub type Decision = kept | rejected

// The cord that equals the sum, and the cords that add up to it, from left to right. Each is an
// index into the khipu, or none for a cord that has been removed.
pub data SumCords { total: Size?, run: List<Size?> }

pub SumCords is Json { writes_null = true }

pub data Verdict { cords: SumCords, decision: Decision, comment: Text = "" }

pub fn SumCords.has_removed(self) -> Bool { @total is none or @run.any(place => place is none) }

// Each cord that's left is one of the first `count`.
pub fn SumCords.is_within(self, count: Int) -> Bool {
  is_below(@total, count) and @run.all(place => is_below(place, count))
}

fn is_below(place: Size?, count: Int) -> Bool {
  if place is some(at) { at < count } else { true }
}

// The cords from `start` up to `end` were taken out of the list, and `added` new ones put there.
pub data Splice { start: Size, end: Size, added: Size } where start <= end

fn Splice.moved(self, place: Size?) -> Size? {
  at = try place
  if at < @start { at } else if at < @end { none } else { at - (@end - @start) + @added }
}

// Returns where the same cords are after the splice.
pub fn SumCords.after(self, splice: Splice) -> SumCords {
  SumCords { total: splice.moved(@total), run: @run.map(place => splice.moved(place)) }
}
