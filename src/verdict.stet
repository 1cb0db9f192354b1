// What the researcher decided about a sum. A verdict names its cords by where they are in the
// khipu's list, so the khipu has it follow them whenever that list changes.
import json { Json }

pub type Decision = kept | rejected

// The cord that equals the sum, and the cords that add up to it, from left to right. Each is an
// index into the khipu, or none for a cord that has been removed.
pub data SumCords { total: Size?, run: List<Size?> }

pub SumCords is Json { writes_null = true }

pub data Verdict { cords: SumCords, decision: Decision, comment: Text = "" }

pub fn SumCords.has_removed(self) -> Bool { @total is none or @run.any(place => place is none) }

// Each cord that's left is one of the first `count`.
pub fn SumCords.is_within(self, count: Int) -> Bool {
  is_below(@total, count) and @run.all(place => is_below(place, count))
}

fn is_below(place: Size?, count: Int) -> Bool {
  if place is some(at) { at < count } else { true }
}

// The cords from `start` up to `end` were taken out of the list, and `added` new ones put there.
pub data Splice { start: Size, end: Size, added: Size } where start <= end

fn Splice.moved(self, place: Size?) -> Size? {
  at = try place
  if at < @start { at } else if at < @end { none } else { at - (@end - @start) + @added }
}

// Returns where the same cords are after the splice.
pub fn SumCords.after_splice(self, splice: Splice) -> SumCords {
  SumCords { total: splice.moved(@total), run: @run.map(place => splice.moved(place)) }
}

// The neighbors at `left` and `right` changed places, each with its subsidiaries. Those of `right`
// went up to `end`.
pub data Crossing { left: Size, right: Size, end: Size } where left < right < end

// Returns where the cord that was at `at` is now.
pub fn Crossing.moved(self, at: Size) -> Size {
  if at < @left or at >= @end { return at }
  if at < @right { at + (@end - @right) } else { at - (@right - @left) }
}

// Returns where the same cords are after the crossing. If the run has both neighbors, they change
// places in it too, so that it still goes from left to right. Sorting it couldn't be reversed if a
// file gave it in another order, and might leave one sum with two verdicts.
pub fn SumCords.after_crossing(self, crossing: Crossing) -> SumCords {
  (left, right) = (crossing.left, crossing.right)
  has_both = @run.has(left) and @run.has(right)
  run = @run.map(place => place.map(at => {
    cord = if has_both and at == left {
      right
    } else if has_both and at == right {
      left
    } else {
      at
    }

    crossing.moved(cord)
  }))

  SumCords { total: @total.map(at => crossing.moved(at)), run }
}
