// Moving cords with < and >, and what a move does to verdicts.
import ./desk { Cursor }
import ./key_codes { escape, home, right, up }
import ./reading
import ./sample
import ./sitting { Sitting, after, judged_twice }
import ./sketch { sketch }

fn Sitting.go_to(edit self, label: Str) {
  @app.desk.go_to_cord(@khipu().labels().find(label) else panic("there's such a cord"))
}

fn sample_at(label: Str, keys: Str) -> Sitting {
  var sitting = Sitting.new(sample.invented())
  sitting.go_to(label)
  sitting.press(keys)
  sitting
}

fn Sitting.is_on(self, label: Str) -> Bool { @screen.contains(" {label} · ") }

// Each cord's label and value, from left to right.
fn Sitting.cords(self) -> Text {
  khipu = @khipu()
  var cords = List<Text>()
  for at, label in khipu.labels() {
    value = reading.value(khipu.cords[at].value).map(number => "{number}") else "unknown"
    cords.push("{label} {value}")
  }

  cords.join(", ")
}

test "a move brings out a sum that the wrong order hid" {
  var sitting = after("", ["p{up}ss", "p{up}sssss", "pl7", "p{up}sss", "F"])
  expect sitting.screen.contains("No sums were found.")
  sitting.press("<")
  expect sitting.khipu() == sketch("20 50 30 7") and sitting.is_on("P3")
  sitting.press("f")
  expect sitting.screen.contains("Possible sum 1 of 1 ")
  expect sitting.panel()[..2] == ["P2 = P1 + P3", "50 = 20 + 30"]
}

test "a pendant takes its subsidiaries along, whichever of the two is moved" {
  var sitting = sample_at("P3", "<")
  expect sitting.is_on("P2")
  expect sitting.cords()
    .starts_with("P1 342, P2 205, P2s1 30, P2s2 21, P2s2s1 4, P2s3 9, P3 120, P4 17,")
  sitting.press("f")
  expect sitting.panel()[..2] == ["P1 = P2 + P3 + P4", "342 = 205 + 120 + 17"]

  other = sample_at("P2", ">")
  expect other.khipu() == sitting.khipu() and other.is_on("P3")
}

test "a subsidiary moves as far as its parent's last, and each move is undone" {
  var sitting = sample_at("P3s1", ">")
  once = sitting.khipu()
  expect sitting.cords().contains("P3 205, P3s1 21, P3s1s1 4, P3s2 30, P3s3 9, P4 17,")
  for is_refused in [false, true] {
    sitting.press(">")
    expect sitting.cords().contains("P3 205, P3s1 21, P3s1s1 4, P3s2 9, P3s3 30, P4 17,")
    expect sitting.screen.contains("no neighbor") == is_refused
  }

  sitting.press("uu")
  expect sitting.khipu() == sample.invented()
  sitting.press("U")
  expect sitting.khipu() == once
}

test "a move with no neighbor says why, and changes nothing" {
  (label, key, side) = each(
    ("P1", "<", "left"),
    ("P13", ">", "right"),
    ("P3s2s1", "<", "left"),
    ("P3s2s1", ">", "right"),
  )
  var sitting = sample_at(label, key)
  expect sitting.screen.contains("no neighbor on its {side} that hangs from the same cord.")
  expect sitting.is_on(label) and sitting.khipu() == sample.invented()
  sitting.press("u")
  expect sitting.screen.contains("There's nothing to undo.")
  expect after("", [key]).screen.contains("There's no cord yet.")
}

test "a moved cord keeps all that's recorded on it, and the cursor its position" {
  sitting = sample_at("P11", "{up}>>")
  expect sitting.app.desk.cursor == Cursor { cord: 16, position: 1 }
  for part in ["P13 · blue", "Proposed value 553", "At ×10: (doubted)", "may be a snarl"] {
    expect sitting.screen.contains(part)
  }

  was = sample.invented().cords
  expect sitting.khipu().cords == was[..14] + [was[15], was[16], was[14]]
  expect sitting.cords().ends_with("P11 unknown, P12 222, P13 553")
}

test "nothing moves on the other screens" {
  var sitting = sample_at("P2", each("f", "f{right}", "f\r", "?", "K", "l", "c", "C"))
  sitting.press(each("<", ">"))
  sitting.press(escape)
  expect sitting.khipu() == sample.invented()
}

test "< and > are ordinary characters in a note" {
  var expected = sample_at("P2", "").app.desk
  expected.apply(:mark(:note("a < b > c")))
  expect sample_at("P2", "na < b > c\r").app.desk == expected
}

test "the cursor goes along past a cord that's exactly alike" {
  expect after("", ["ppp{home}>e"]).cords() == "P1 0, P2 1, P3 0"
}

test "verdicts stand when two cords of their run change places" {
  var sitting = judged_twice()
  sitting.go_to("P2")
  sitting.press(">F")
  expect sitting.screen.contains("1 of 2 · kept") and sitting.screen.contains("same color")
  sitting.press("K")
  expect sitting.panel() == [
    "▶ kept · stands",
    "P1 = P2 + P3",
    "50 = 30 + 20",
    "Comment: same color",
    "rejected · stands",
    "P5 = P2 + P3",
    "50 = 30 + 20",
  ]
}

test "after a move, a verdict stands just if F finds a sum on its very cords" {
  (cords, label, state, labels) = each(
    ("50 20 30", "P1", "stands", "P2 = P1 + P3"),
    ("50 20 30 7", "P3", "lapsed: no longer a sum", "P1 = P2 + P4"),
    ("50 20 30 30", "P3", "lapsed: no longer a sum", "P1 = P2 + P4"),
    ("50 20 0 30", "P3", "lapsed: no longer a sum", "P1 = P2 + P3 + P4"),
  )
  var sitting = after(cords, ["fk", escape])
  before = sitting.khipu()
  sitting.go_to(label)
  sitting.press(">K")
  var expected: List<Text> = ["▶ kept · {state}", labels]
  if state == "stands" { expected.push("50 = 20 + 30") }
  expect sitting.panel() == expected

  sitting.press(escape)
  sitting.press("<")
  expect sitting.khipu() == before
}
