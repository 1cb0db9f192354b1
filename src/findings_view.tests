// How a match is shown and judged. findings_model.tests checks that the right ones are found.
import ./key_codes { end, escape, shift_tab }
import ./sitting { Sitting, after }
import ./sketch { sketch }

test "at any width, a sum that's cut short never looks complete" {
  columns = each(8..40)
  var sitting = Sitting.new(sketch("1000 100 200 300 400"), columns)
  sitting.press("f")
  expect sitting.panel()[1] == match columns - 2 {
    0..=20 => "1000 = (4 more terms)".first_bytes(columns - 3) + "…"
    21..=26 => "1000 = (4 more terms)"
    27 => "1000 = 100 + (3 more terms)"
    else => "1000 = 100 + 200 + 300 + 400"
  }
}

test "numbers that no machine integer holds are shown digit for digit" {
  cords = "100000000000000000001 99999999999999999998 3"
  expect after(cords, ["f"]).panel()[1] == "100000000000000000001 = 99999999999999999998 + 3"
  expect after(cords, ["f\r"]).panel()
    == ["99999999999999999998  P2", "+                     3  P3", "= 100000000000000000001  P1"]
}

test "a search steps through its matches, with their arithmetic" {
  first = after("50 20 30 7 37", ["f"]).screen
  for part in ["Possible sum 1 of 2", "P1 = P2 + P3", "50 = 20 + 30", "may be a coincidence"] {
    expect first.contains(part)
  }

  second = after("50 20 30 7 37", [each("fn", "f\t", "fp", "f{shift_tab}")]).screen
  expect second.contains("Possible sum 2 of 2") and second.contains("37 = 30 + 7")
}

test "a match says which shaky readings it rests on" {
  expect after("51 20? 30", ["v50\rf"]).screen.contains("rests on P1 (overruled), P2 (doubted).")
  expect after("60 10 20 30?", ["f"]).screen.contains("rests on P4 (doubted).")
}

test "a search that finds nothing says what it left out" {
  expect after("50 20 0x 30", ["f"]).screen.contains("F looks farther. Left out: 1 unknown cord.")
  expect after("", ["F"]).screen.contains("No sums were found.")
  expect after("50 7 20 30", ["F"]).screen.contains("50 = 20 + 30")
}

test "a long sum says how many terms don't fit, and Enter lists them all" {
  cords = "400" + " 10".repeat(39) + " 10?"
  summary = after(cords, ["f"]).screen
  expect summary.contains("400 = {"10 + ".repeat(11)}(29 more terms)")

  listed = after(cords, ["f\r", end]).screen
  expect listed.contains("+  10  P41  doubted") and listed.contains("= 400  P1")
}

test "a match is kept, rejected or forgotten, and stays on the screen" {
  (keys, decision) = each(
    ("", "unjudged"),
    ("k", "kept"),
    ("j", "rejected"),
    ("kj", "rejected"),
    ("jk", "kept"),
    ("kz", "unjudged"),
  )
  var sitting = after("50 20 30 7 37", ["fn", keys])
  expect sitting.screen.contains("Possible sum 2 of 2 · {decision} ·")
  expect sitting.screen.contains("may be a coincidence")
  sitting.press("\r")
  expect sitting.screen.contains("Possible sum 2 of 2 · {decision} ·")
  expect after("50 20 30 7 37", ["fn{keys}n"]).screen.contains("1 of 2 · unjudged")
}

test "a verdict is the same in both searches, and is undone and redone" {
  expect after("50 20 30 7 50", ["Fkf"]).screen.contains("1 of 1 · kept")
  expect after("50 20 30", ["fkj", escape, "uF"]).screen.contains("· kept")
  expect after("50 20 30", ["fkj", escape, "uuUUF"]).screen.contains("· rejected")
  expect after("50 20 30", ["fk", escape, "u"]).khipu() == sketch("50 20 30")
}

test "a comment is edited like a note, and outlasts a change of verdict" {
  var sitting = after("50 20 30 7 37", ["fknkm same\nkz \r", "mmore\r", "mnot this", escape, "j"])
  expect sitting.khipu().verdicts.map(given => copy given.comment) == ["", " same\nkz more"]
  for part in ["2 of 2 · rejected", "37 = 30 + 7", "coincidence", "Comment:  same", "│kz more"] {
    expect sitting.screen.contains(part)
  }

  sitting.press("zk")
  expect not sitting.screen.contains("Comment")
  sitting.press(escape)
  sitting.press("uuuufn")
  expect sitting.screen.contains("· kept") and sitting.screen.contains("│kz  ")
}

test "a sum with no verdict has none to comment on or forget" {
  sitting = after("50 20 30", ["f", each("m", "z")])
  expect sitting.screen.contains("This sum has no verdict") and sitting.app.mode is :viewing_match
  expect sitting.khipu() == sketch("50 20 30")
}

test "a long comment leaves room for the sum, and Enter shows all of it" {
  var sitting = after("50 20 30", ["fkm{each("word ", "word\n").repeat(60)}the end\r"])
  for part in ["· kept", "50 = 20 + 30", "coincidence", "Comment: word", "…", " value ", "q quit"] {
    expect sitting.screen.contains(part)
  }

  sitting.press("\r")
  sitting.press(end)
  expect sitting.screen.contains("the end")
}

test "o goes to the next match with no verdict, and around" {
  cords = "50 20 30 7 37 50"
  expect after(cords, ["Fnkpo"]).screen.contains("3 of 3 · unjudged")
  expect after(cords, ["Fkpjo"]).screen.contains("2 of 3 · unjudged")

  last = after(cords, ["Fkojoo"]).screen
  expect last.contains("3 of 3 · unjudged") and not last.contains("all judged")
  done = after(cords, ["Fkojoko"]).screen
  expect done.contains("3 of 3 · kept") and done.contains("all judged")
}
