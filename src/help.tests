// The help page, and the hints in the last two rows.
import ./key_codes { end, escape, page_down }
import ./sitting { after }

test "the help lists every letter that does something" {
  page = after("5", ["?"]).screen
  for event in after("5", []).session.active_events() {
    if event is :key(:char(letter), :plain) and letter != '?' { expect page.contains(" {letter} ") }
  }

  expect after("5", ["?", end]).screen.contains("never saved.")
  expect after("5", ["?", escape]).screen.contains("Proposed value 5")
}

test "the help and the hints give the keys for judging" {
  hints = after("50 20 30", ["f"]).screen.lines()[22..].join("  ")
  page = after("5", ["?"]).screen + after("5", ["?", page_down]).screen
  for letter in "kjmzoKw".chars {
    expect ("  " + hints).contains("  {letter} ") and page.contains("  {letter}  ")
  }

  expect not hints.contains("…")
  expect after("5", []).screen.contains("K verdicts  w report  u undo  ? keys  q quit")
}

test "the help gives the keys for moving a cord, and every hint fits" {
  expect after("5", ["?"]).screen
    .contains("< >  move it and its subsidiaries past its left or right neighbor")
  expect after("5", []).screen.lines()[22..].map(line => line.trim()) == [
    "p pendant  b subsidiary  s single  l long  e figure-eight  c color  n note",
    "d doubt  x broken  v value  f sums  K verdicts  w report  u undo  ? keys  q quit",
  ]
}
