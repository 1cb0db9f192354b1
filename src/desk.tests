import ./khipu { Cluster }
import ./sketch { sketch }

test "the cursor moves to each new cord" {
  var desk = Desk.new(Khipu.new())
  for change in [Edit.add_pendant, :add_cord(:below), :add_cord(:after), :add_pendant] {
    desk.apply(change)
    expect desk.cursor.cord == desk.khipu.cords.size - 1
  }

  expect desk.khipu.labels() == ["P1", "P1s1", "P1s2", "P2"]
}

test "knots are tied and untied at the cursor, in order" {
  var desk = Desk.new(sketch("0 0"))
  desk.go_to_cord(1)
  desk.go_up()
  for mark in [Mark.tie(:long(3)), :tie(:single), :tie(:figure_eight), :untie] {
    desk.apply(:mark(mark))
  }

  expect desk.khipu.cords[1].observed.clusters
    == [Cluster {}, Cluster { knots: [:long(3), :single] }]
}

test "a doubt, a note and an overrule outlast changes to the cord's knots and color" {
  var desk = Desk.new(sketch("5"))
  desk.apply(:overrule(:number("7")))
  for mark in [Mark.toggle_position_doubt, :note("frayed"), :untie, :color("red")] {
    desk.apply(:mark(mark))
  }

  observed = Observation { color: "red", clusters: [Cluster { is_doubtful: true }], note: "frayed" }
  expect desk.khipu.cords[0].value == Cord { depth: 0, observed, overrule: :number("7") }
}

test "what can't be done is refused" {
  var desk = Desk.new(Khipu.new())
  expect desk.apply(each(Edit.remove_cord, :add_cord(:below), :mark(:untie))) fails :no_cord
  expect desk.undo() fails :nothing_to_undo
  desk.apply(:add_pendant)
  expect desk.apply(:mark(:untie)) fails :no_knot
  expect desk.redo() fails :nothing_to_redo
}

test "undo brings back a removed branch, and the cursor" {
  original = sketch("1 20 >3 >>4x")
  var desk = Desk.new(original)
  desk.go_to_cord(1)
  desk.apply(:remove_cord)
  expect desk.khipu.cords.size == 1 and desk.cursor.cord == 0
  desk.undo()
  expect desk.khipu.value == original and desk.cursor.cord == 1
}

test "a move takes the cursor along, and is one step even if the cords are alike" {
  (before, after) = each(("1 >2 3 >4", "3 >4 1 >2"), ("1 >2 1 >2", "1 >2 1 >2"))
  var desk = Desk.new(sketch(before))
  desk.go_up()
  desk.apply(:move_cord(:right))
  expect desk.khipu.value == sketch(after) and desk.cursor == Cursor { cord: 2, position: 1 }

  desk.undo()
  expect desk.khipu.value == sketch(before) and desk.cursor == Cursor { cord: 0, position: 1 }
  expect desk.undo() fails :nothing_to_undo

  desk.redo()
  expect desk.khipu.value == sketch(after) and desk.cursor == Cursor { cord: 2, position: 1 }
}

test "a subsidiary doesn't move to the next cord that has some" {
  var desk = Desk.new(sketch("1 >2 3 >4"))
  desk.go_to_cord(each(1, 3))
  expect desk.apply(:move_cord(:left)) fails :no_left_neighbor
  expect desk.apply(:move_cord(:right)) fails :no_right_neighbor
}

test "a new edit ends redo" {
  var desk = Desk.new(sketch("1"))
  desk.apply(:remove_cord)
  desk.undo()
  desk.apply(:title("New"))
  expect desk.redo() fails :nothing_to_redo
}

test "stepping through the matches moves the cursor, and goes around" {
  var desk = Desk.new(sketch("100 20 30 50 9 >1 >2 >3"))
  desk.find_sums(:beside)
  var visited = List<Size>()
  for steps in [1, 1, 1, -1] {
    desk.step_findings(steps)
    visited.push(desk.cursor.cord)
  }

  expect visited == [3, 7, 0, 7]
}

test "an edit or an undo closes the matches, unless it's a judgment" {
  var desk = Desk.new(sketch("50 20 30"))
  desk.apply(:title("Test"))
  desk.find_sums(:beside)
  expect desk.findings is not none
  if each(true, false) { desk.undo() } else { desk.apply(:mark(:toggle_broken)) }
  expect desk.findings is none
}

test "a judgment leaves the same match open, and is one change" {
  var desk = Desk.new(sketch("50 20 30 7 37"))
  cords = SumCords { total: 4, run: [2, 3] }
  desk.apply(:judgment(:decide(cords, :kept)))
  desk.find_sums(:beside)
  desk.step_findings(1)
  before = copy desk
  desk.apply(:judgment(:decide(cords, :kept)))
  expect desk == before

  desk.apply(:judgment(each(Judgment.decide(cords, :rejected), :comment(0, "why"), :forget(0))))
  expect desk.findings == before.findings and desk.cursor == before.cursor
  expect desk.khipu != before.khipu and desk.khipu.cords == before.khipu.cords
  desk.undo()
  expect desk.khipu == before.khipu
}

test "a judgment of what isn't there is refused" {
  var desk = Desk.new(sketch("50 20 30"))
  expect desk.apply(:judgment(each(Judgment.comment(0, "why"), :forget(0)))) fails :no_verdict
  for place in [3, none] {
    expect desk.apply(
      :judgment(:decide(SumCords { total: 0, run: [1, place] }, :kept))
    ) fails :no_cord
  }
}

type Step = change(Edit) | go_to(Int) | up | down

test "every edit can be undone and redone" (steps: List<Step>) {
  var khipu = sketch("50 >2 20 30x")
  khipu.judge(SumCords { total: 0, run: [2, 3] }, :kept)
  var desk = Desk.new(khipu)
  var versions: List<Khipu> = [desk.khipu.value]
  for step in steps {
    from = desk.cursor.cord
    match step {
      :change(change) => desk.apply(change) catch _ {}
      :go_to(cord) => desk.go_to_cord(cord)
      :up => desk.go_up()
      :down => desk.go_down()
    }

    expect desk.cursor.cord < max(desk.khipu.cords.size, 1)
    has_moved = step is :change(:move_cord(_)) and desk.cursor.cord != from
    if has_moved or versions.last() != desk.khipu.value { versions.push(desk.khipu.value) }
  }

  for earlier in reverse versions[..versions.size - 1] {
    desk.undo()
    expect desk.khipu.value == earlier
  }

  for later in versions[1..] {
    desk.redo()
    expect desk.khipu.value == later
  }
}
