// What the screen says when a verdict, a comment or a forgetting is undone or redone.
import ./key_codes { escape, right, up }
import ./sitting { after }

test "undoing and redoing a verdict, a comment and a forgetting each say so" {
  entered = ["p{up}sssss", "p{up}ss", "p{up}sss"].join("")
  var sitting = after("", [entered, "fkma comment\r", escape])
  for (key, said) in [
    ("u", "A comment was undone: P1 = P2 + P3"),
    ("u", "A verdict was undone: P1 = P2 + P3"),
    ("u", ""),
    ("U", ""),
    ("U", "A verdict was redone: P1 = P2 + P3"),
    ("U", "A comment was redone: P1 = P2 + P3"),
    (up, ""),
  ] {
    sitting.press(key)
    expect sitting.notice() == said
  }

  for keys in ["Kz", escape, "u"] { sitting.press(keys) }
  expect sitting.notice() == "A forgetting was undone: P1 = P2 + P3"
  sitting.press("K")
  expect sitting.panel()
    == ["▶ kept · stands", "P1 = P2 + P3", "50 = 20 + 30", "Comment: a comment"]
}

test "a forgetting that's undone names a removed cord, whose return says nothing" {
  var sitting = after("50 20 30", ["fk", escape, "X", "Kz", escape, "u"])
  expect sitting.notice() == "A forgetting was undone: removed = P1 + P2"
  sitting.press("u")
  expect sitting.notice() == "" and sitting.khipu().cords.size == 3
  sitting.press("K")
  expect sitting.panel() == ["▶ kept · stands", "P1 = P2 + P3", "50 = 20 + 30"]
}

test "only the sum is cut short" {
  sitting = after("400" + " 10".repeat(40), ["fkz", escape, "u"])
  expect sitting.notice()
    == "A forgetting was undone: P1 = P2 + P3 + P4 + P5 + P6 + P7 + P8 + P9 + P10 + P11…"
}

// Swapping P3 and P4 leaves the cords as they were, and changes only the verdict's places.
test "undoing an edit that a verdict follows says nothing of it" {
  var sitting = after("50 20 30 30", ["fk", escape, right.repeat(2), each(">", "X", "A", "x")])
  for key in ["u", "U"] {
    sitting.press(key)
    expect sitting.notice() == ""
  }
}
