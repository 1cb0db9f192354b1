// Judges, edits and moves at random, by keys, and compares the screens and the report with a model.
// The model knows each cord by a name in its note, so it has no places to keep up to date.
import random
import ./key_codes { clear_line, down, escape }
import ./khipu { Cord, Khipu }
import ./reading
import ./report
import ./search { Match }
import ./sitting { Sitting }
import ./sketch { sketch }

// `names` has the total, and then the run.
data ModelVerdict { names: List<Text>, decision: Text, comment: Text = "" }

// `changes` is how many times u has to be pressed to get back to these verdicts. If the change was
// a judgment, `judgment` has its kind and the names in its sum.
data Earlier { verdicts: List<ModelVerdict>, changes: Size, judgment: (Text, List<Text>)? = none }

data Trial {
  sitting: Sitting,
  verdicts: List<ModelVerdict> = [],
  history: List<Earlier> = [],
  next_name: Size = 0,
}

fn Trial.new() -> Trial {
  var khipu = sketch("2 1 1 >1 >1 >2 0 1 3 2")
  for at, cord in copy khipu.cords {
    var observed = copy cord.observed
    observed.note = "first {at}"
    khipu.observe(at, observed)
  }

  Trial { sitting: Sitting.new(khipu, rows: 60) }
}

fn names_of(khipu: Khipu, found: Match) -> List<Text> {
  ([found.total()] + found.addends()).map(term => copy khipu.cords[term.cord].observed.note)
}

fn place_of(khipu: Khipu, name: Str) -> Size? {
  khipu.cords.find_where(cord => cord.observed.note == name)
}

fn Trial.found(self) -> List<List<Text>> {
  search.find(@sitting.khipu(), :anywhere).map(found => names_of(@sitting.khipu(), found))
}

fn Trial.judged(self, names: [Text]) -> Size? {
  @verdicts.find_where(given => given.names == names)
}

// The verdicts as K should list them.
fn Trial.listed(self) -> List<ModelVerdict> {
  found = @found()
  found.filter_map(names => copy @verdicts[try @judged(names)])
    + @verdicts.filter(given => not found.has(given.names))
}

fn Trial.edit_cord(edit self, edit rng: random.Rng) {
  before = @sitting.khipu()
  if before.cords.is_empty() { return }

  @next_name += 1
  keys = match rng.below(8) {
    0 | 1 => "{["p", "a", "A", "b"][rng.below(4)]}nnew {@next_name}\r"
    2 => "X"
    3 | 4 => "x"
    else => "v{clear_line}{["0", "1", "1", "2", "3", ""][rng.below(6)]}\r"
  }

  @sitting.app.desk.go_to_cord(rng.below(before.cords.size))
  @sitting.press(keys)
  if @sitting.khipu() != before {
    @history.push(Earlier {
      verdicts: @verdicts,
      changes: if keys.contains("new") { 2 } else { 1 },
    })
  }
}

// Puts the cords that remain in the order that they hang. A removed one stays where it is.
fn left_to_right(khipu: Khipu, run: [Text]) -> List<Text> {
  var hanging = khipu.cords.map(cord => copy cord.observed.note).filter(name => run.has(name))
  var names = List<Text>()
  for name in run {
    names.push(if place_of(khipu, name) is none { copy name } else { hanging.remove(0) })
  }

  names
}

// The label that's this many steps along the same row, whether or not a cord has it.
fn label_beside(label: Str, steps: Int) -> Text {
  start = 1 + (label.bytes.find_last_where(byte => not byte.is_digit()) else panic("it has a P"))
  number = label[start..].to_int() else panic("it ends with a number")
  "{label[..start]}{number + steps}"
}

// A move gives two neighbors each other's labels, and their subsidiaries' labels follow.
fn relabeled(label: Str, one: Str, other: Str) -> Text {
  for (from, to) in [(one, other), (other, one)] {
    if label == from or label.starts_with("{from}s") { return "{to}{label[from.size..]}" }
  }

  copy label
}

fn Trial.move_cord(edit self, edit rng: random.Rng) {
  before = @sitting.khipu()
  if before.cords.is_empty() { return }

  (labels, at) = (before.labels(), rng.below(before.cords.size))
  (key, steps) = [("<", -1), (">", 1)][rng.below(2)]
  neighbor = label_beside(labels[at], steps)
  @sitting.app.desk.go_to_cord(at)
  @sitting.press(key)
  after = @sitting.khipu()
  if not labels.has(neighbor) {
    expect after == before and @sitting.screen.contains("no neighbor")
    return
  }

  var expected = Map<Text, Frozen<Cord>>()
  for place, cord in before.cords {
    expected[relabeled(labels[place], labels[at], neighbor)] = cord
  }

  var found = Map<Text, Frozen<Cord>>()
  for place, label in after.labels() { found[label] = after.cords[place] }
  expect found == expected and after.labels()[@sitting.app.desk.cursor.cord] == neighbor

  @history.push(Earlier { verdicts: @verdicts, changes: 1 })
  for edit given in @verdicts {
    given.names = given.names[..1] + left_to_right(after, given.names[1..])
  }
}

fn Trial.judge(edit self, edit rng: random.Rng) {
  found = @found()
  if found.is_empty() { return }

  (place, key) = (rng.below(found.size), ["k", "k", "j", "j", "m", "z"][rng.below(6)])
  decision: Text = if key == "k" { "kept" } else { "rejected" }
  (before, index) = (copy @verdicts, @judged(found[place]))
  @sitting.press("F")
  @sitting.app.desk.step_findings(place)
  @sitting.press(key)
  match (key, index) {
    ("k" | "j", none) => @verdicts.push(ModelVerdict { names: found[place], decision })
    ("k" | "j", some(at)) => @verdicts[at].decision = decision
    ("m", some(at)) => {
      @sitting.press("c{place}\r")
      @verdicts[at].comment.add("c{place}")
    }
    (_, some(at)) => _ = @verdicts.remove(at)
    else => expect @sitting.screen.contains("no verdict")
  }

  shown: Text = if @judged(found[place]) is some(at) { @verdicts[at].decision } else { "unjudged" }
  expect @sitting.screen.contains("Possible sum {place + 1} of {found.size} · {shown} ·")
  @sitting.press(escape)
  if @verdicts == before { return }

  kind: Text = match key {
    "m" => "comment"
    "z" => "forgetting"
    else => "verdict"
  }

  @history.push(Earlier { verdicts: before, changes: 1, judgment: (kind, found[place]) })
}

fn Trial.forget_in_list(edit self, edit rng: random.Rng) {
  listed = @listed()
  if listed.is_empty() { return }

  place = rng.below(listed.size)
  @sitting.press("K" + down.repeat(place) + "z")
  @sitting.press(escape)
  @history.push(Earlier {
    verdicts: @verdicts,
    changes: 1,
    judgment: ("forgetting", listed[place].names),
  })

  @verdicts.retain(given => given.names != listed[place].names)
}

// Undoes, redoes and undoes again. Each time, the screen speaks just if it was a judgment.
fn Trial.undo(edit self) {
  earlier = @history.pop() else return
  for (key, done) in [("u", "undone"), ("U", "redone"), ("u", "undone")] {
    for _ in 0..earlier.changes {
      @sitting.press(key)
      expect @sitting.notice() == match earlier.judgment {
        some((kind, names)) => "A {kind} was {done}: {@labeled(names)}"
        none => ""
      }
    }
  }

  @verdicts = earlier.verdicts
}

fn equation(terms: [Text]) -> Text { "{terms[0]} = {terms[1..].join(" + ")}" }

fn Trial.labeled(self, names: [Text]) -> Text {
  khipu = @sitting.khipu()
  equation(
    names.map(name => place_of(khipu, name).map(at => copy khipu.labels()[at]) else "removed")
  )
}

fn Trial.lines_for(self, given: ModelVerdict) -> List<Text> {
  khipu = @sitting.khipu()
  places = given.names.map(name => place_of(khipu, name))
  values = places.filter_map(place => "{try reading.value(khipu.cords[try place].value)}")
  state = if @found().has(given.names) {
    "stands"
  } else if places.has(none) {
    "lapsed: a cord was removed"
  } else if values.size < places.size {
    "lapsed: a cord is unknown"
  } else {
    "lapsed: no longer a sum"
  }

  var lines: List<Text> = ["{given.decision} · {state}", @labeled(given.names)]
  if state == "stands" { lines.push(equation(values)) }
  if not given.comment.is_empty() { lines.push("Comment: {given.comment}") }
  lines
}

fn without_caveats(lines: [Text]) -> List<Text> {
  lines
    .map(line => copy line.trim_prefix("▶").trim())
    .filter(line => not line.starts_with("It rests on"))
}

fn Trial.expect_list_and_report(edit self) {
  (listed, found) = (@listed(), @found())
  @sitting.press("K")
  if listed.is_empty() {
    expect @sitting.screen.contains("Nothing is judged")
  } else {
    expect without_caveats(@sitting.panel()) == listed.flat_map(given => @lines_for(given))
  }

  @sitting.press(escape)
  standing = listed.filter(given => found.has(given.names))
  kept = standing.filter(given => given.decision == "kept")
  [_, _, sums, counts] =
    report.text(@sitting.khipu()).split_text("\n\n").list() else panic("a report has four parts")
  expect without_caveats(sums.lines().map(line => copy line))[1..]
    == kept.flat_map(given => copy @lines_for(given)[1..])
  expect counts.words().filter_map(word => word.to_int()) == [
    found.size,
    kept.size,
    standing.size - kept.size,
    found.count(names => @judged(names) is none),
    listed.size - standing.size,
  ]
}

test "verdicts stay with their cords through any edits, and stand just while F finds them" {
  set_time_limit(120s)
  var states = Set<Text>()
  for seed in 0..14 {
    var rng = random.new(u64(seed)), trial = Trial.new()
    for _ in 0..30 {
      match rng.below(12) {
        0..=4 => trial.judge(edit rng)
        5..=8 => trial.edit_cord(edit rng)
        9 => trial.forget_in_list(edit rng)
        else => trial.undo()
      }

      if rng.below(2) == 0 { trial.move_cord(edit rng) }
      trial.expect_list_and_report()
      for given in trial.verdicts { states.add(trial.lines_for(given)[0]) }
    }
  }

  // Each decision was seen standing, and lapsed for each reason.
  expect states.size == 8
}
