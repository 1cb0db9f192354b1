import ./key_codes { escape, home, right, up }
import ./khipu { Cluster, Observation, Overrule }
import ./sample
import ./sitting { Sitting, after, judged_twice }
import ./sketch { sketch }
import ./verdict { SumCords }

test "the sample's report" {
  var sitting = Sitting.new(sample.invented())
  sitting.press("Fkojok")
  expect text(sitting.khipu()) == """
    A made-up herd count
    INVENTED SAMPLE: this is not a real khipu.

    17 cords, from left to right
    Cord    Color         Value    Marks
    P1      white         342
    P2      light brown   120
    P3      medium brown  205
    P3s1    red           30
    P3s2    white/red     21
    P3s2s1  yellow        4
    P3s3    red           9
    P4      light brown   17
    P5      white         64
    P6      dark brown    40
    P7      dark brown    unknown  broken
    P8      dark brown    24
    P9      blue          450
    P10     white         1003
    P11     blue          553      doubted
    P12     gray          unknown  unreadable
    P13     green         222      overruled

    Kept sums, which are only possibilities, since coincidences happen
    P1 = P2 + P3 + P4
      342 = 120 + 205 + 17
    P10 = P9 + P11
      1003 = 450 + 553
      It rests on P11 (doubted).

    Searching anywhere in each row, 4 sums found: 2 kept, 1 rejected and 1 unjudged.
    Verdicts on sums that no longer stand: 0 lapsed.

    """
}

test "a lapsed sum is only counted" {
  var sitting = judged_twice()
  sitting.press("{home}{right}x")
  expect text(sitting.khipu()) == """
    Untitled khipu

    5 cords, from left to right
    Cord  Color               Value    Marks
    P1    color not recorded  50
    P2    color not recorded  unknown  broken
    P3    color not recorded  30
    P4    color not recorded  7
    P5    color not recorded  50

    No kept sum stands.

    Searching anywhere in each row, 0 sums found: 0 kept, 0 rejected and 0 unjudged.
    Verdicts on sums that no longer stand: 2 lapsed.

    """
}

test "a cord has one line with all of its marks, and a damaged one no value" {
  khipu = after("5", ["v7\rDxr"]).khipu()
  expect text(khipu).contains("unknown  broken, unreadable, doubted, overruled\n")

  var odd = sketch("5")
  odd.observe(0, Observation {
    color: "red\nP2",
    clusters: [Cluster { knots: [:single, :single] }],
  })

  expect text(odd).lines().filter(line => line.starts_with("P"))
    == ["P1    red\u{fffd}P2  2      unusually knotted"]
}

fn Sitting.report(self) -> List<Text> {
  text(@khipu()).lines().map(line => line.words().list().join(" "))
}

test "an unusually knotted cord is marked, in its row and under its sum" {
  var sitting = after("", ["p{up}l5D", "p{up}ss", "p{up}sss", "Fk", escape])
  for marks in ["doubted, unusually knotted", "doubted, overruled"] {
    expect sitting.report()[4..7] == [
      "P1 color not recorded 50 {marks}",
      "P2 color not recorded 20",
      "P3 color not recorded 30",
    ]
    expect sitting.report().has("It rests on P1 ({marks}).")
    sitting.press("v50\r")
  }
}

test "a cord with too many knots at a position has that as its reason, unless it's damaged" {
  var sitting = after("", ["p" + "s".repeat(10)])
  expect sitting.report()[4]
    == "P1 color not recorded unknown a position comes to more than nine, unusually knotted"
  sitting.press("x")
  expect sitting.report()[4] == "P1 color not recorded unknown broken, unusually knotted"
}

test "a cord that's broken and unreadable has both reasons, and its overrule isn't counted" {
  sitting = after("", ["pev7\rxr"])
  expect sitting.panel()[0]
    == "Value unknown: broken and unreadable. Your 7 is kept, but isn't counted."
  expect sitting.report()[4] == "P1 color not recorded unknown broken, unreadable, overruled"
}

test "a cord that's overruled as unknown has no other reason, even with too many knots" {
  sitting = after("", ["pl12\rdv?\r"])
  expect sitting.screen.lines().any(line => line.trim() == "value  unk.")
  expect sitting.panel()[0] == "Your value: unknown (doubted). The knots propose no value."
  expect sitting.report()[4] == "P1 color not recorded unknown doubted, overruled"
}

// The reason and the cautions in a line such as "Value unknown: broken and unreadable (doubted)."
fn warnings_in(line: Str) -> List<Text> {
  var warnings = List<Text>()
  (before, aside) = line.cut('(')
  if before.strip_prefix("Value unknown: ") is some(reason) {
    for part in reason.cut('.').0.trim().split_text(" and ") { warnings.push(copy part) }
  }

  if aside is some(rest) {
    for part in rest.cut(')').0.split_text(", ") { warnings.push(copy part) }
  }

  warnings
}

test "a cord's row has every warning that the screen gives, in the same order" (
  seen: Observation,
  overrule: Overrule?,
) {
  var khipu = sketch("0")
  khipu.observe(0, Observation { ..seen, color: "red" })
  khipu.overrule(0, overrule)
  sitting = Sitting.new(khipu, columns: 1000)

  // The screen calls an overrule "Your value".
  var warnings = warnings_in(sitting.panel()[0])
  if overrule is not none { warnings.push("overruled") }
  expect sitting.report()[4].words().list()[3..].join(" ") == warnings.join(", ")
}

test "a kept sum rests on the same cords in the report as on the screen" {
  var sitting = after("50 20 30", [right.repeat(each(0..3))])
  digit = ["5", "2", "3"][sitting.app.desk.cursor.cord]
  for keys in ["{up}Il{digit}", "D", "d", "v{digit}0\r"] {
    if each(false, true) { sitting.press(keys) }
  }

  sitting.press("FkK")
  expect sitting.panel()[0] == "▶ kept · stands"
  expect sitting.report()[9..].split_where(line => line.is_empty())[0] == sitting.panel()[1..]
}

test "nothing is cut short" {
  (zeros, words) = ("0".repeat(6000), "word ".repeat(200))
  var khipu = sketch("1 ".repeat(301))
  khipu.title = words
  khipu.overrule(0, :number("1{zeros}299"))
  khipu.overrule(1, :number("1{zeros}000"))
  khipu.judge(SumCords { total: 0, run: List.filled_by(300, at => Size.of(at + 1)) }, :kept)
  khipu.comment(0, "{words}\nP1 = P9")
  lines = text(khipu).lines()
  expect lines[0] == words and lines[4].contains(" 1{zeros}299 ")
  expect lines.last_items(8)[..5] == [
    "P1 = {khipu.labels()[1..].join(" + ")}",
    "  1{zeros}299 = 1{zeros}000{" + 1".repeat(299)}",
    "  It rests on P1 (overruled), P2 (overruled).",
    "  Comment: {words}",
    "    P1 = P9",
  ]
}

test "any khipu has a report, which is labeled just if it's invented" (khipu: Khipu) {
  expect text(khipu).strip_prefix("{wording.title(khipu)}\n")?.starts_with("INVENTED SAMPLE")
    == khipu.is_invented
}
