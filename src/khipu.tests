// Makes P1, P1s1, P1s1s1, P1s2 and P2, and writes each one's label in its note.
fn branching() -> Khipu {
  var khipu = Khipu.new()
  first = khipu.add_pendant()
  _ = khipu.add_cord(:below, khipu.add_cord(:below, first))
  _ = khipu.add_cord(:below, first)
  _ = khipu.add_cord(:after, first)
  for at, label in khipu.labels() { khipu.observe(at, Observation { note: label }) }
  khipu
}

fn notes(khipu: Khipu) -> List<Text> { khipu.cords.map(cord => copy cord.observed.note) }

test "cords are labeled by where they hang" {
  khipu = branching()
  expect khipu.labels() == ["P1", "P1s1", "P1s1s1", "P1s2", "P2"]
  expect khipu.pendant_of(2) == 0 and khipu.pendant_of(4) == 4
}

test "a new neighbor takes no subsidiaries from the cord beside it" {
  var khipu = branching()
  expect khipu.add_cord(:after, 1) == 3 and khipu.add_cord(:before, 0) == 0
  expect khipu.labels() == ["P1", "P2", "P2s1", "P2s1s1", "P2s2", "P2s3", "P3"]
  expect notes(khipu) == ["", "P1", "P1s1", "P1s1s1", "", "P1s2", "P2"]
}

test "a cord is removed with its subsidiaries, and no others" {
  var khipu = branching()
  khipu.remove_cord(1)
  expect notes(khipu) == ["P1", "P1s2", "P2"]
  khipu.remove_cord(0)
  expect notes(khipu) == ["P2"]
}

test "a cord and its neighbor change places, each with its subsidiaries" {
  var khipu = branching()
  expect khipu.move_cord(3, :left) == 1
  expect notes(khipu) == ["P1", "P1s2", "P1s1", "P1s1s1", "P2"]
  expect khipu.move_cord(0, :right) == 1
  expect notes(khipu) == ["P2", "P1", "P1s2", "P1s1", "P1s1s1"]
  expect khipu.labels() == ["P1", "P2", "P2s1", "P2s2", "P2s2s1"]
}

test "a cord doesn't move past the end of its row" {
  var khipu = branching()
  for at in [0, 1, 2] { expect khipu.move_cord(at, :left) is none }
  for at in [2, 3, 4] { expect khipu.move_cord(at, :right) is none }
  expect khipu == branching()
}

test "tying high on a cord leaves empty positions below, and untying leaves no trace" {
  var observed = Observation {}
  observed.change_cluster(2, cluster => cluster.knots.push(:single))
  expect observed.clusters == [Cluster {}, Cluster {}, Cluster { knots: [:single] }]
  observed.change_cluster(2, cluster => cluster.knots.clear())
  expect observed == Observation {}
}

test "a doubt about an empty position is kept" {
  var observed = Observation {}
  observed.change_cluster(1, cluster => cluster.is_doubtful = true)
  expect observed.cluster_at(1).is_doubtful and not observed.cluster_at(5).is_doubtful
}

test "positions can be opened and closed" {
  (low, high) = (Cluster { knots: [:long(4)] }, Cluster { knots: [:single] })
  var observed = Observation { clusters: [low, high] }
  observed.insert_position(1)
  expect observed.clusters == [low, Cluster {}, high]
  observed.remove_position(0)
  expect observed.clusters == [Cluster {}, high]
  observed.remove_position(1)
  expect observed.clusters.is_empty()
}

test "a verdict follows its cords, and a removed cord's place never passes to another" {
  var khipu = branching()
  khipu.judge(SumCords { total: 0, run: [2, 4] }, :kept)
  _ = khipu.add_cord(:before, 1)
  expect khipu.verdicts[0].cords == SumCords { total: 0, run: [3, 5] }

  khipu.remove_cord(2)
  expect khipu.verdicts[0].cords == SumCords { total: 0, run: [none, 3] }

  khipu.remove_cord(3)
  expect khipu.add_pendant() == 3
  expect khipu.verdicts[0].cords == SumCords { total: 0, run: [none, none] }
}

test "a verdict follows cords that move, and its run still goes from left to right" {
  var khipu = branching()
  khipu.judge(SumCords { total: 2, run: [1, 3] }, :kept)
  _ = khipu.move_cord(1, :right)
  expect khipu.verdicts[0].cords == SumCords { total: 3, run: [1, 2] }

  _ = khipu.move_cord(4, :left)
  expect khipu.verdicts[0].cords == SumCords { total: 4, run: [2, 3] }
}

test "runs that only a file could give stay apart through a move, and come back as they were" {
  var khipu = branching()
  runs: List<List<Size?>> = [[], [1, 3], [3, 1], [1, 3, 1], [1, 2, 3], [2, 3], [4, 0], [0, 4]]
  for run in runs { khipu.judge(SumCords { total: 0, run }, :kept) }
  before = copy khipu
  landed = khipu.move_cord(each(0, 1), :right) else panic("it has a neighbor")
  expect Set.of(khipu.verdicts.map(given => copy given.cords)).size == runs.size
  _ = khipu.move_cord(landed, :left)
  expect khipu == before
}

test "judging a sum again keeps its comment and its place, and forgetting it doesn't" {
  (first, second) = (SumCords { total: 0, run: [1, 2] }, SumCords { total: 0, run: [1, 2, 3] })
  var khipu = branching()
  khipu.judge(first, :kept)
  khipu.judge(second, :kept)
  khipu.comment(0, "same color")
  khipu.judge(first, :rejected)
  expect khipu.verdicts[0].value
    == Verdict { cords: first, decision: :rejected, comment: "same color" }

  khipu.forget(0)
  khipu.judge(first, :kept)
  expect khipu.verdicts.map(given => given.value)
    == [Verdict { cords: second, decision: :kept }, Verdict { cords: first, decision: :kept }]
}
