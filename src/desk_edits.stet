// What each edit does to the record, for the claims on Desk.apply. These definitions share no
// helper with the code that makes the edits, so that one slip can't change both.
part of desk

// An edit needs a cord unless it's about the whole khipu or hangs the first pendant. Untying needs
// a knot, and a move a neighbor. A judgment needs the cords or the verdict that it names.
spec fn is_refused(khipu: Khipu, cursor: Cursor, change: Edit) -> Bool {
  if change is :judgment(judgment) {
    return match judgment {
      :decide(cords, _) => not is_hanging(khipu, cords.total)
        or any place in cords.run { not is_hanging(khipu, place) }
      :comment(index, _) | :forget(index) => index >= khipu.verdicts.size
    }
  }

  if khipu.cords.is_empty() {
    return change is :add_cord(:below) | :remove_cord | :move_cord(_) | :overrule(_) | :mark(_)
  }

  if change is :move_cord(side) { return not has_neighbor(khipu, cursor.cord, side) }

  change is :mark(:untie)
    and khipu.cords.get(cursor.cord) is some(cord)
    and seen_at(cord.observed, cursor.position).knots.is_empty()
}

spec fn has_neighbor(khipu: Khipu, at: Size, side: Side) -> Bool {
  any other in 0..khipu.cords.size {
    search.are_neighbors(khipu, at, other) and if side is :left { other < at } else { other > at }
  }
}

spec fn is_hanging(khipu: Khipu, place: Size?) -> Bool {
  place is some(at) and at < khipu.cords.size
}

// `landed` is the cord that the cursor is on afterward, which is any that was added or moved.
spec fn is_edited(before: Khipu, after: Khipu, cursor: Cursor, change: Edit, landed: Int) -> Bool {
  at = cursor.cord
  after.is_invented == before.is_invented
    and after.title == (if change is :title(text) { text } else { before.title })
    and after.note == (if change is :khipu_note(text) { text } else { before.note })
    and after.main_cord_color
      == (if change is :main_cord_color(text) { text } else { before.main_cord_color })
    and match change {
      :title(_) | :khipu_note(_) | :main_cord_color(_) | :judgment(_) => after.cords == before.cords
      :add_pendant | :add_cord(_) => has_new_cord(before, after, landed)
        and hangs_as_asked(before, at, change, landed, after.cords[landed].depth)
      :remove_cord => lacks_branch(before, after, at)
      :move_cord(side) => is_moved(before, after, at, side, landed)
      :overrule(overrule) => differs_only_at(before, after, at)
        and after.cords[at].value == Cord { ..before.cords[at].value, overrule }
      :mark(mark) => differs_only_at(before, after, at)
        and after.cords[at].value
          == Cord { ..before.cords[at].value, observed: after.cords[at].observed }
        and is_marked(before.cords[at].observed, after.cords[at].observed, cursor.position, mark)
    }
    and match change {
      :judgment(judgment) => is_judged(before, after, judgment)
      :add_pendant | :add_cord(_) => verdicts_follow(before, after, landed)
      :remove_cord => verdicts_follow(before, after, at)
      :move_cord(side) => verdicts_cross(before, after, pair_of(before, at, side, landed))
      else => after.verdicts == before.verdicts
    }
}

spec fn is_judged(before: Khipu, after: Khipu, judgment: Judgment) -> Bool {
  (was, now) = (before.verdicts, after.verdicts)
  match judgment {
    :decide(cords, decision) => if was.any(given => given.cords == cords) {
      now.size == was.size and every at, given in was {
        now[at].value
          == if given.cords == cords { Verdict { ..given.value, decision } } else { given.value }
      }
    } else {
      now.size == was.size + 1
        and now[..was.size] == was
        and now[was.size].value == Verdict { cords, decision }
    }
    :comment(index, comment) => now.size == was.size and every at, given in was {
      now[at].value == if at == index { Verdict { ..given.value, comment } } else { given.value }
    }
    :forget(index) => index < was.size and now == was.without(index)
  }
}

// Cords were added or removed at `start`. Every verdict says what it did, about the same cords.
spec fn verdicts_follow(before: Khipu, after: Khipu, start: Int) -> Bool {
  growth = after.cords.size - before.cords.size
  after.verdicts.size == before.verdicts.size and every at, was in before.verdicts {
    now = after.verdicts[at]
    now.value == Verdict { ..was.value, cords: now.cords }
      and is_same_cord(was.cords.total, now.cords.total, start, growth)
      and now.cords.run.size == was.cords.run.size
      and every term, place in was.cords.run {
        is_same_cord(place, now.cords.run[term], start, growth)
      }
  }
}

// `growth` is below zero if cords were removed. One that's gone stays gone.
spec fn is_same_cord(was: Size?, now: Size?, start: Int, growth: Int) -> Bool {
  at = was else return now is none
  if start <= at < start - growth { return now is none }
  now is some(moved) and moved == if at < start { at } else { at + growth }
}

// The cord `at` is new and bare, and has taken no subsidiary from another cord.
spec fn has_new_cord(before: Khipu, after: Khipu, at: Int) -> Bool {
  0 <= at < after.cords.size
    and after.cords.without(at) == before.cords
    and after.cords[at].value == Cord { depth: after.cords[at].depth }
    and (at + 1 == after.cords.size or after.cords[at + 1].depth <= after.cords[at].depth)
}

// The edit asks for a cord at this index and depth, when the cursor is on the cord `at`.
spec fn hangs_as_asked(khipu: Khipu, at: Size, change: Edit, index: Int, depth: Int) -> Bool {
  cord = khipu.cords.get(at) else return index == 0 and depth == 0
  match change {
    :add_cord(:before) => depth == cord.depth and index == at
    :add_cord(:after) => depth == cord.depth and ends_branch(khipu, at, cord.depth, index)
    :add_cord(:below) => depth == cord.depth + 1 and ends_branch(khipu, at, cord.depth, index)
    else => depth == 0 and ends_branch(khipu, at, 0, index)
  }
}

// `end` is the first place after the cord `at` that has no cord deeper than `depth`.
spec fn ends_branch(khipu: Khipu, at: Size, depth: Int, end: Int) -> Bool {
  at < end <= khipu.cords.size
    and (every inner in at + 1..end { khipu.cords[inner].depth > depth })
    and (end == khipu.cords.size or khipu.cords[end].depth <= depth)
}

// The cord `at` is gone, with all that hung from it and no other.
spec fn lacks_branch(before: Khipu, after: Khipu, at: Size) -> Bool {
  end = at + before.cords.size - after.cords.size
  at < before.cords.size
    and ends_branch(before, at, before.cords[at].depth, end)
    and after.cords == before.cords[..at] + before.cords[end..]
}

// Two neighbors, and the place just past the subsidiaries of the one on the right.
spec data Pair { left: Int, right: Int, end: Int }

// The pair that has to change places for the cord `at` to end up at `landed`.
spec fn pair_of(khipu: Khipu, at: Size, side: Side, landed: Int) -> Pair {
  own_end = end_of_branch(khipu, at)
  match side {
    :left => Pair { left: landed, right: at, end: own_end }
    :right => Pair { left: at, right: own_end, end: own_end + landed - at }
  }
}

spec fn end_of_branch(khipu: Khipu, at: Size) -> Int {
  top = khipu.cords.get(at) else return at
  later = khipu.cords[at + 1..]
  at + 1 + (later.find_where(cord => cord.depth <= top.depth) else later.size)
}

// The cord `at` and the next neighbor on that side have changed places, each with all that hung
// from it and no other.
spec fn is_moved(before: Khipu, after: Khipu, at: Size, side: Side, landed: Int) -> Bool {
  Pair { left, right, end } = pair_of(before, at, side, landed)
  was = before.cords
  0 <= left < right < was.size
    and was[left].depth == was[right].depth
    and ends_branch(before, left, was[left].depth, right)
    and ends_branch(before, right, was[right].depth, end)
    and after.cords == was[..left] + was[right..end] + was[left..right] + was[end..]
}

// Where the cord that was at `at` is, once the pair has changed places.
spec fn place_after(pair: Pair, at: Int) -> Int {
  if pair.left <= at < pair.right {
    pair.end - (pair.right - at)
  } else if pair.right <= at < pair.end {
    pair.left + (at - pair.right)
  } else {
    at
  }
}

// Every verdict says what it did, about the same cords. If its run has both of the pair, each now
// stands where the other did in that run.
spec fn verdicts_cross(before: Khipu, after: Khipu, pair: Pair) -> Bool {
  after.verdicts.size == before.verdicts.size and every at, was in before.verdicts {
    now = after.verdicts[at]
    has_pair = is_in_run(was.cords, pair.left) and is_in_run(was.cords, pair.right)
    now.value == Verdict { ..was.value, cords: now.cords }
      and is_crossed(was.cords.total, now.cords.total, pair, false)
      and now.cords.run.size == was.cords.run.size
      and every term, place in was.cords.run {
        is_crossed(place, now.cords.run[term], pair, has_pair)
      }
  }
}

spec fn is_in_run(cords: SumCords, cord: Int) -> Bool {
  any place in cords.run { place is some(at) and at == cord }
}

spec fn is_crossed(was: Size?, now: Size?, pair: Pair, has_pair: Bool) -> Bool {
  at = was else return now is none
  is_traded = has_pair and (at == pair.left or at == pair.right)
  now is some(moved)
    and moved == place_after(pair, if is_traded { pair.left + pair.right - at } else { at })
}

spec fn differs_only_at(before: Khipu, after: Khipu, at: Size) -> Bool {
  at < before.cords.size == after.cords.size
    and every other, cord in before.cords { other == at or after.cords[other] == cord }
}

spec fn is_marked(before: Observation, after: Observation, position: Size, mark: Mark) -> Bool {
  match mark {
    :color(color) => after == Observation { ..before, color }
    :note(note) => after == Observation { ..before, note }
    :toggle_cord_doubt => after == Observation { ..before, is_doubtful: not before.is_doubtful }
    :toggle_broken => after == Observation { ..before, is_broken: not before.is_broken }
    :toggle_unreadable => after == Observation { ..before, is_unreadable: not before.is_unreadable }
    :tie(_) | :untie | :toggle_position_doubt | :insert_position | :remove_position => after
        == Observation { ..before, clusters: after.clusters }
      and every at: Size {
        is_cluster_marked(before, seen_at(after, at), at, position, mark)
      }
  }
}

// `now` is what a mark at `position` leaves at the position `at`.
spec fn is_cluster_marked(
  before: Observation,
  now: Cluster,
  at: Int,
  position: Size,
  mark: Mark,
) -> Bool {
  was = seen_at(before, at)
  if at < position { return now == was }
  match mark {
    :insert_position => now == if at == position { Cluster {} } else { seen_at(before, at - 1) }
    :remove_position => now == seen_at(before, at + 1)
    _ if at > position => now == was
    :tie(knot) => now.knots == was.knots + [knot] and now == Cluster { ..was, knots: now.knots }
    :untie => not was.knots.is_empty()
      and now.knots == was.knots.without(was.knots.size - 1)
      and now == Cluster { ..was, knots: now.knots }
    :toggle_position_doubt => now == Cluster { ..was, is_doubtful: not was.is_doubtful }
    else => now == was
  }
}

// The cord is bare above its top cluster.
spec fn seen_at(observed: Observation, position: Int) -> Cluster {
  if 0 <= position < observed.clusters.size { observed.clusters[position] } else { Cluster {} }
}
