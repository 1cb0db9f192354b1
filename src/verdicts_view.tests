// What the list of judged sums says as their cords change, and how it's chosen from and scrolled.
import ./key_codes { down, escape, home, left, page_down, page_up, right, up }
import ./sitting { Sitting, after, judged_twice }

fn listed(edit sitting: Sitting) -> List<Text> {
  sitting.press("K")
  lines = sitting.panel()
  sitting.press(escape)
  lines
}

const both_stand: List<Text> = [
  "▶ kept · stands",
  "P1 = P2 + P3",
  "50 = 20 + 30",
  "Comment: same color",
  "rejected · stands",
  "P5 = P2 + P3",
  "50 = 20 + 30",
]

fn both_lapsed(reason: Str) -> List<Text> {
  [
    "▶ kept · lapsed: {reason}",
    "P1 = P2 + P3",
    "Comment: same color",
    "rejected · lapsed: {reason}",
    "P5 = P2 + P3",
  ]
}

test "verdicts follow their cords when the labels renumber" {
  var sitting = judged_twice()
  expect listed(edit sitting) == both_stand
  sitting.press("{home}A")
  expect listed(edit sitting) == [
    "▶ kept · stands",
    "P2 = P3 + P4",
    "50 = 20 + 30",
    "Comment: same color",
    "rejected · stands",
    "P6 = P3 + P4",
    "50 = 20 + 30",
  ]
}

test "verdicts lapse while a cord is broken" {
  var sitting = judged_twice()
  sitting.press("{home}{right}x")
  expect listed(edit sitting) == both_lapsed("a cord is unknown")
  sitting.press("x")
  expect listed(edit sitting) == both_stand
}

test "a verdict stands again with other values" {
  var sitting = judged_twice()
  sitting.press("{home}{right}v21\r")
  expect listed(edit sitting) == both_lapsed("no longer a sum")
  sitting.press("{home}v51\r")
  expect listed(edit sitting) == [
    "▶ kept · stands",
    "P1 = P2 + P3",
    "51 = 21 + 30",
    "It rests on P1 (overruled), P2 (overruled).",
    "Comment: same color",
    "rejected · lapsed: no longer a sum",
    "P5 = P2 + P3",
  ]
}

test "a verdict doesn't pass to a new cord with the same label and value" {
  var sitting = judged_twice()
  sitting.press("{home}XA{up}sssssF")
  expect sitting.screen.contains("1 of 2 · unjudged") and sitting.screen.contains("P1 = P2 + P3")
  sitting.press("n")
  expect sitting.screen.contains("2 of 2 · rejected") and sitting.screen.contains("P5 = P2 + P3")
  expect listed(edit sitting) == [
    "▶ rejected · stands",
    "P5 = P2 + P3",
    "50 = 20 + 30",
    "kept · lapsed: a cord was removed",
    "removed = P2 + P3",
    "Comment: same color",
  ]
}

test "undo brings back a removed cord's verdicts" {
  var sitting = judged_twice()
  sitting.press("{home}Xu")
  expect listed(edit sitting) == both_stand
}

test "a run with a new cord in it is another sum" {
  var sitting = judged_twice()
  sitting.press("{home}{right}a")
  expect listed(edit sitting).count(line => line.ends_with("lapsed: no longer a sum")) == 2
  for (keys, labels) in [("F", "P1 = P2 + P3 + P4"), ("n", "P6 = P2 + P3 + P4")] {
    sitting.press(keys)
    expect sitting.screen.contains("of 2 · unjudged") and sitting.panel()[0] == labels
  }

  sitting.press(escape)
  sitting.press("{home}{right}{right}X")
  expect listed(edit sitting) == both_stand
  sitting.press("Kz")
  expect sitting.panel() == ["▶ rejected · stands", "P5 = P2 + P3", "50 = 20 + 30"]
}

test "z forgets the chosen sum, whatever order they were judged in" {
  // P6 is judged first, then P1, and then P5. Breaking P4 leaves only P1 and P6 standing.
  var sitting = after("50 20 30 7 37 50", ["Fpknjnk", escape, "{left}x", "K"])
  (keys, remaining) = each(
    (copy up, ["P6", "P5"]),
    (copy down, ["P1", "P5"]),
    (down.repeat(5), ["P1", "P6"]),
    (down.repeat(5) + up, ["P1", "P5"]),
  )
  sitting.press("{keys}z")
  expect sitting.panel().filter(line => line.starts_with("P")).map(line => line[..2]) == remaining
  sitting.press("zzz")
  expect sitting.screen.contains("Nothing is judged")
}

test "Esc goes back to the match, which shows what was forgotten" {
  sitting = after("50 20 30 7 37", ["fnkKz", escape])
  expect sitting.screen.contains("Possible sum 2 of 2 · unjudged")
}

test "a search from the list that finds nothing closes the list and the match" {
  var sitting = after("20 30 7 50", ["FkKf"])
  expect sitting.notice() == "No sums beside their cords. F looks farther."
  expect sitting.screen.contains(" P4 · ") and sitting.screen.contains("d doubt")
  expect not sitting.screen.contains("Judged sum") and sitting.app.desk.findings is none
  expect listed(edit sitting) == ["▶ kept · stands", "P4 = P1 + P2", "50 = 20 + 30"]
}

table ListKey | text: Str {
  previous    | up
  next        | down
  back_a_page | page_up
  on_a_page   | page_down
  forget      | "z"
}

test "the chosen sum is always in view" (keys: List<ListKey>) {
  var sitting = after("2" + " 1 1 5".repeat(30), ["F" + "kn".repeat(30) + "K"])
  sitting.press(down.repeat(20))
  expect sitting.panel()[..2] == ["▶ kept · stands", "P1 = P62 + P63"]
  for key in keys.first_items(12) {
    sitting.press(key.text)
    expect sitting.screen.contains("│▶") or sitting.screen.contains("│┆")
  }
}

test "a sum and a comment that are taller than the screen can be read whole" {
  words = List.filled_by(500, at => "word{at}")
  var sitting = after("300" + " 1".repeat(300), ["fk"])
  sitting.app.apply(:judgment(:comment(0, words.join(" "))))
  sitting.press("K")
  var seen = Set<Text>()
  for _ in 0..10 {
    for line in sitting.panel() {
      for word in line.words() { seen.add(word) }
    }

    sitting.press(page_down)
  }

  expect words.all(word => seen.has(word))
    and sitting.khipu().labels().all(label => seen.has(label))
}
