// Proves that a move does no harm. It starts from what Desk.apply claims of one.
part of desk

// `parent` is the nearest cord to the left of `cord` that's closer to the main cord.
spec fn hangs_from(khipu: Khipu, cord: Int, parent: Int) -> Bool {
  0 <= parent < cord < khipu.cords.size
    and khipu.cords[parent].depth < khipu.cords[cord].depth
    and every between in parent + 1..cord { khipu.cords[between].depth >= khipu.cords[cord].depth }
}

pub proof fn move_keeps_every_cord(
  before: Khipu,
  after: Khipu,
  at: Size,
  side: Side,
  landed: Size,
) {
  require is_moved(before, after, at, side, landed)

  spec pair = pair_of(before, at, side, landed)

  // No cord is added, lost or changed, and the cursor is on the one that it was on.
  claim after.cords.size == before.cords.size and landed == place_after(pair, at)
  claim every place, cord in before.cords { after.cords[place_after(pair, place)] == cord }
  claim every later in 0..before.cords.size {
    every earlier in 0..later { place_after(pair, earlier) != place_after(pair, later) }
  }

  // Every cord still hangs from the cord that it hung from.
  claim every cord in 0..before.cords.size {
    every parent in 0..cord {
      if hangs_from(before, cord, parent) {
        hangs_from(after, place_after(pair, cord), place_after(pair, parent))
      }
    }
  }
}

// The run's remaining cords are neighbors, from left to right, as they are in any match.
spec fn is_in_order(khipu: Khipu, run: [Size?]) -> Bool {
  every later in 0..run.size {
    every earlier in 0..later {
      if run[earlier] is some(one) and run[later] is some(other) {
        one < other and search.are_neighbors(khipu, one, other)
      }
    }
  }
}

pub proof fn move_keeps_every_run(
  before: Khipu,
  after: Khipu,
  at: Size,
  side: Side,
  landed: Size,
  index: Size,
) {
  require is_moved(before, after, at, side, landed), index < before.verdicts.size
  require verdicts_cross(before, after, pair_of(before, at, side, landed))

  spec pair = pair_of(before, at, side, landed)
  spec was = before.verdicts[index].cords
  spec now = after.verdicts[index].cords

  // A verdict's run has the very cords that it had.
  claim every cord in 0..before.cords.size {
    is_in_run(was, cord) == is_in_run(now, place_after(pair, cord))
  }

  // It's still in a match's order, which is the order that a verdict is looked up in.
  claim if is_in_order(before, was.run) { is_in_order(after, now.run) }
}

// Nothing calls this. Its claim says that a cord that has moved can always move back, which leaves
// the khipu exactly as it was, verdicts and all.
pub fn moves_back(take desk: Desk, side: Side) -> Bool {
  claim succeeds and result

  before = copy desk
  desk.apply(:move_cord(side)) catch _ { return true }
  desk.apply(:move_cord(if side is :left { :right } else { :left }))
  desk.khipu == before.khipu and desk.cursor == before.cursor
}
