// What each edit does to the record, for the claims on Desk.apply. These definitions share no
// helper with the code that makes the edits, so that one slip can't change both.
part of desk

// An edit needs a cord unless it's about the whole khipu or hangs the first pendant, and untying
// needs a knot.
spec fn is_refused(khipu: Khipu, cursor: Cursor, change: Edit) -> Bool {
  if khipu.cords.is_empty() {
    return change is :add_cord(:below) | :remove_cord | :overrule(_) | :mark(_)
  }

  change is :mark(:untie)
    and khipu.cords.get(cursor.cord) is some(cord)
    and seen_at(cord.observed, cursor.position).knots.is_empty()
}

// `landed` is the cord that the cursor is on afterward, which is the new one if one was added.
spec fn is_edited(before: Khipu, after: Khipu, cursor: Cursor, change: Edit, landed: Int) -> Bool {
  at = cursor.cord
  after.is_invented == before.is_invented
    and after.title == (if change is :title(text) { text } else { before.title })
    and after.note == (if change is :khipu_note(text) { text } else { before.note })
    and after.main_cord_color
      == (if change is :main_cord_color(text) { text } else { before.main_cord_color })
    and match change {
      :title(_) | :khipu_note(_) | :main_cord_color(_) => after.cords == before.cords
      :add_pendant | :add_cord(_) => has_new_cord(before, after, landed)
        and hangs_as_asked(before, at, change, landed, after.cords[landed].depth)
      :remove_cord => lacks_branch(before, after, at)
      :overrule(overrule) => differs_only_at(before, after, at)
        and after.cords[at].value == Cord { ..before.cords[at].value, overrule }
      :mark(mark) => differs_only_at(before, after, at)
        and after.cords[at].value
          == Cord { ..before.cords[at].value, observed: after.cords[at].observed }
        and is_marked(before.cords[at].observed, after.cords[at].observed, cursor.position, mark)
    }
}

// The cord `at` is new and bare, and has taken no subsidiary from another cord.
spec fn has_new_cord(before: Khipu, after: Khipu, at: Int) -> Bool {
  0 <= at < after.cords.size
    and after.cords.without(at) == before.cords
    and after.cords[at].value == Cord { depth: after.cords[at].depth }
    and (at + 1 == after.cords.size or after.cords[at + 1].depth <= after.cords[at].depth)
}

// The edit asks for a cord at this index and depth, when the cursor is on the cord `at`.
spec fn hangs_as_asked(khipu: Khipu, at: Size, change: Edit, index: Int, depth: Int) -> Bool {
  cord = khipu.cords.get(at) else return index == 0 and depth == 0
  match change {
    :add_cord(:before) => depth == cord.depth and index == at
    :add_cord(:after) => depth == cord.depth and ends_branch(khipu, at, cord.depth, index)
    :add_cord(:below) => depth == cord.depth + 1 and ends_branch(khipu, at, cord.depth, index)
    else => depth == 0 and ends_branch(khipu, at, 0, index)
  }
}

// `end` is the first place after the cord `at` that has no cord deeper than `depth`.
spec fn ends_branch(khipu: Khipu, at: Size, depth: Int, end: Int) -> Bool {
  at < end <= khipu.cords.size
    and (every inner in at + 1..end { khipu.cords[inner].depth > depth })
    and (end == khipu.cords.size or khipu.cords[end].depth <= depth)
}

// The cord `at` is gone, with all that hung from it and no other.
spec fn lacks_branch(before: Khipu, after: Khipu, at: Size) -> Bool {
  end = at + before.cords.size - after.cords.size
  at < before.cords.size
    and ends_branch(before, at, before.cords[at].depth, end)
    and after.cords == before.cords[..at] + before.cords[end..]
}

spec fn differs_only_at(before: Khipu, after: Khipu, at: Size) -> Bool {
  at < before.cords.size == after.cords.size
    and every other, cord in before.cords { other == at or after.cords[other] == cord }
}

spec fn is_marked(before: Observation, after: Observation, position: Size, mark: Mark) -> Bool {
  match mark {
    :color(color) => after == Observation { ..before, color }
    :note(note) => after == Observation { ..before, note }
    :toggle_cord_doubt => after == Observation { ..before, is_doubtful: not before.is_doubtful }
    :toggle_broken => after == Observation { ..before, is_broken: not before.is_broken }
    :toggle_unreadable => after == Observation { ..before, is_unreadable: not before.is_unreadable }
    :tie(_) | :untie | :toggle_position_doubt | :insert_position | :remove_position => after
        == Observation { ..before, clusters: after.clusters }
      and every at: Size {
        is_cluster_marked(before, seen_at(after, at), at, position, mark)
      }
  }
}

// `now` is what a mark at `position` leaves at the position `at`.
spec fn is_cluster_marked(
  before: Observation,
  now: Cluster,
  at: Int,
  position: Size,
  mark: Mark,
) -> Bool {
  was = seen_at(before, at)
  if at < position { return now == was }
  match mark {
    :insert_position => now == if at == position { Cluster {} } else { seen_at(before, at - 1) }
    :remove_position => now == seen_at(before, at + 1)
    _ if at > position => now == was
    :tie(knot) => now.knots == was.knots + [knot] and now == Cluster { ..was, knots: now.knots }
    :untie => not was.knots.is_empty()
      and now.knots == was.knots.without(was.knots.size - 1)
      and now == Cluster { ..was, knots: now.knots }
    :toggle_position_doubt => now == Cluster { ..was, is_doubtful: not was.is_doubtful }
    else => now == was
  }
}

// The cord is bare above its top cluster.
spec fn seen_at(observed: Observation, position: Int) -> Cluster {
  if 0 <= position < observed.clusters.size { observed.clusters[position] } else { Cluster {} }
}
