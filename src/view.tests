import ./desk { Edit }
import ./key_codes {
  backspace, clear_line, ctrl_h, down, end, escape, left, page_down, pasted, right, shift_tab, up,
}
import ./khipu { Cluster, Khipu, Observation }
import ./report
import ./sample
import ./sitting { Sitting, after }
import ./sketch { sketch }

test "an empty desk says how to begin" {
  expect after("", []).screen.contains("Press p to hang the first pendant")
  expect after("", [each("s", "l", "b", "x", "X")]).screen.contains("There's no cord yet.")
  expect not after("", ["s", "p"]).screen.contains("There's no cord yet.")
}

test "single keys build a khipu" {
  sitting = after("", ["pl5{up}{up}ss", "b{up}sss{down}e", "al9", "pl7"])
  expect sitting.khipu() == sketch("205 >31 >9 7")
  expect sitting.screen.contains("Proposed value 7 = 7×1")
  expect sitting.screen.contains("At ×1: 1 long knot of 7 turns")
}

test "a cord can be put before the first, and a knot can be untied" {
  expect after("5", ["Ase{backspace}{backspace}l3"]).khipu() == sketch("3 5")
}

test "a long knot can be canceled" {
  expect after("5", ["l1s", escape, "3"]).khipu() == sketch("5")
}

test "positions can be opened and closed" {
  expect after("25", ["{up}i"]).khipu() == sketch("205")
  expect after("205", ["{up}I"]).khipu() == sketch("25")
}

test "doubts and damage go on and off" {
  expect after("5", ["dDxr"]).first() == Observation {
    clusters: [Cluster { knots: [:long(5)], is_doubtful: true }],
    is_broken: true,
    is_unreadable: true,
    is_doubtful: true,
  }

  expect after("5", ["r"]).screen.contains("Value unknown: unreadable.")
  expect after("5", ["dDxrdDxr"]).khipu() == sketch("5")
}

test "removing a cord says how much went, and can be undone" {
  expect after("1 2 >3", ["{right}{right}{left}X"]).screen.contains("Removed 2 cords.")
  expect after("1 2 >3", ["{right}Xu"]).khipu() == sketch("1 2 >3")
  expect after("1 2 >3", ["{right}XuU"]).khipu() == sketch("1")
}

test "colors are chosen with a key, typed or cleared" {
  expect after("5", ["c"]).screen.contains("l ██ light brown")
  expect after("5", ["cl"]).screen.contains("P1 · light brown")
  expect after("5", ["cwct/red\r"]).first().color == "white/red"
  expect after("5", ["cwc{backspace}"]).first().color == ""
  expect after("", ["Cd"]).khipu().main_cord_color == "dark brown"
}

test "each color key records the color that's shown beside it" {
  dye = each(Dye.all)
  expect after("5", ["c"]).screen.contains("{dye.key} ██ {dye.title}")
  expect after("5", ["c{dye.key}"]).first().color == dye.title
}

test "notes are kept as they're typed, and their letters aren't commands" {
  sitting = after("5", ["n  quipu ñ?\nXq \r", "TUR 1\r", "Nworn\r"])
  expect sitting.first().note == "  quipu ñ?\nXq " and not sitting.session.has_quit()
  expect sitting.screen.contains("UR 1  worn") and sitting.screen.contains("¶")
  expect after("5", ["nold\r", "n and new", escape]).first().note == "old"
}

test "opening a field and accepting it changes nothing" (text: Text) {
  var sitting = after("5", [])
  for change in [Edit.mark(:note(text)), :mark(:color(text)), :title(text), :khipu_note(text)] {
    sitting.app.apply(change)
  }

  before = sitting.khipu()
  sitting.session.send_keys("n\rct\rT\rN\r")
  sitting.render()
  expect sitting.khipu() == before and sitting.app.mode is :browsing
}

test "a value is overruled and restored, and the knots stay" {
  overruled = after("205", ["v25\r"])
  expect overruled.screen.contains("Your value: 25.") and overruled.screen.contains("25*")
  expect overruled.first() == after("205", []).first()
  expect after("205", ["v?\r"]).screen.contains("Your value: unknown.")
  expect after("205", ["v25\r", "v{clear_line}\r"]).khipu() == sketch("205")
}

test "an answer that isn't a number stays to be corrected" {
  sitting = after("5", [each("v-3\r", "v1.5\r", "v1 2\r", "lt1\r", "lt\r")])
  expect sitting.screen.contains("can't be used") and sitting.app.mode is :typing(_)
  expect sitting.khipu() == sketch("5")
}

test "a long knot can have more than nine turns" {
  expect after("", ["plt12\r"]).first().clusters == [Cluster { knots: [:long(12)] }]
}

test "1 and 2 at the question of turns are twelve, and one step to undo" {
  var sitting = after("", ["pl12\r"])
  expect sitting.first().clusters == [Cluster { knots: [:long(12)] }]
  expect sitting.screen.contains("Value unknown: a position comes to more than nine.")
  expect report.text(sitting.khipu()).contains("unknown  a position comes to more than nine\n")
  sitting.press("u")
  expect sitting.khipu() == after("", ["p"]).khipu()
}

// A number that begins with 2 to 9 is tied at its first digit, so a longer one needs t.
test "a long knot has just the turns that were typed" {
  turns = each(2..130)
  needs_t = 20 <= turns < 100
  keys = "l{if needs_t or each(false, true) { "t" } else { "" }}{turns}"
  var sitting = after("0", [keys])
  if keys.size > 2 {
    expect sitting.khipu() == sketch("0") and sitting.panel()[0] == "{turns}"
    sitting.press("\r")
  }

  expect sitting.first().clusters == [Cluster { knots: [:long(turns)] }]
  expect sitting.app.mode is :browsing
}

test "one turn is refused, and stays to be corrected" {
  var sitting = after("5", ["l1\r"])
  expect sitting.screen.contains("can't be used") and sitting.panel()[0] == "1"
  sitting.press(escape)
  expect sitting.khipu() == sketch("5")
  sitting.press("lt")
  expect sitting.app.mode is :typing(:turns) and sitting.app.draft == ""
}

test "a search steps through its matches, with their arithmetic" {
  first = after("50 20 30 7 37", ["f"]).screen
  for part in ["Possible sum 1 of 2", "P1 = P2 + P3", "50 = 20 + 30", "may be a coincidence"] {
    expect first.contains(part)
  }

  second = after("50 20 30 7 37", [each("fn", "f\t", "fp", "f{shift_tab}")]).screen
  expect second.contains("Possible sum 2 of 2") and second.contains("37 = 30 + 7")
}

test "a match says which shaky readings it rests on" {
  expect after("51 20? 30", ["v50\rf"]).screen.contains("rests on P1 (overruled), P2 (doubted).")
  expect after("60 10 20 30?", ["f"]).screen.contains("rests on P4 (doubted).")
}

test "a match is kept, rejected or forgotten, and stays on the screen" {
  (keys, decision) = each(
    ("", "unjudged"),
    ("k", "kept"),
    ("j", "rejected"),
    ("kj", "rejected"),
    ("jk", "kept"),
    ("kz", "unjudged"),
  )
  var sitting = after("50 20 30 7 37", ["fn", keys])
  expect sitting.screen.contains("Possible sum 2 of 2 · {decision} ·")
  expect sitting.screen.contains("may be a coincidence")
  sitting.press("\r")
  expect sitting.screen.contains("Possible sum 2 of 2 · {decision} ·")
  expect after("50 20 30 7 37", ["fn{keys}n"]).screen.contains("1 of 2 · unjudged")
}

test "a verdict is the same in both searches, and is undone and redone" {
  expect after("50 20 30 7 50", ["Fkf"]).screen.contains("1 of 1 · kept")
  expect after("50 20 30", ["fkj", escape, "uF"]).screen.contains("· kept")
  expect after("50 20 30", ["fkj", escape, "uuUUF"]).screen.contains("· rejected")
  expect after("50 20 30", ["fk", escape, "u"]).khipu() == sketch("50 20 30")
}

test "a comment is edited like a note, and outlasts a change of verdict" {
  var sitting = after("50 20 30 7 37", ["fknkm same\nkz \r", "mmore\r", "mnot this", escape, "j"])
  expect sitting.khipu().verdicts.map(given => copy given.comment) == ["", " same\nkz more"]
  for part in ["2 of 2 · rejected", "37 = 30 + 7", "coincidence", "Comment:  same", "│kz more"] {
    expect sitting.screen.contains(part)
  }

  sitting.press("zk")
  expect not sitting.screen.contains("Comment")
  sitting.press(escape)
  sitting.press("uuuufn")
  expect sitting.screen.contains("· kept") and sitting.screen.contains("│kz  ")
}

test "a sum with no verdict has none to comment on or forget" {
  sitting = after("50 20 30", ["f", each("m", "z")])
  expect sitting.screen.contains("This sum has no verdict") and sitting.app.mode is :browsing
  expect sitting.khipu() == sketch("50 20 30")
}

test "a long comment leaves room for the sum, and Enter shows all of it" {
  var sitting = after("50 20 30", ["fkm{each("word ", "word\n").repeat(60)}the end\r"])
  for part in ["· kept", "50 = 20 + 30", "coincidence", "Comment: word", "…", " value ", "q quit"] {
    expect sitting.screen.contains(part)
  }

  sitting.press("\r")
  sitting.press(end)
  expect sitting.screen.contains("the end")
}

test "o goes to the next match with no verdict, and around" {
  cords = "50 20 30 7 37 50"
  expect after(cords, ["Fnkpo"]).screen.contains("3 of 3 · unjudged")
  expect after(cords, ["Fkpjo"]).screen.contains("2 of 3 · unjudged")

  last = after(cords, ["Fkojoo"]).screen
  expect last.contains("3 of 3 · unjudged") and not last.contains("all judged")
  done = after(cords, ["Fkojoko"]).screen
  expect done.contains("3 of 3 · kept") and done.contains("all judged")
}

test "a search that finds nothing says what it left out" {
  expect after("50 20 0x 30", ["f"]).screen.contains("F looks farther. Left out: 1 unknown cord.")
  expect after("", ["F"]).screen.contains("No sums were found.")
  expect after("50 7 20 30", ["F"]).screen.contains("50 = 20 + 30")
}

test "no key edits the khipu while matches are shown" {
  expect after("50 20 30", ["fpsxX{backspace}"]).khipu() == sketch("50 20 30")
  expect after("50 20 30", ["f", escape, "xf"]).screen.contains("No sums")
}

test "a long sum says how many terms don't fit, and Enter lists them all" {
  cords = "400" + " 10".repeat(39) + " 10?"
  summary = after(cords, ["f"]).screen
  expect summary.contains("400 = {"10 + ".repeat(11)}(29 more terms)")

  listed = after(cords, ["f\r", end]).screen
  expect listed.contains("+  10  P41  doubted") and listed.contains("= 400  P1")
}

test "the help lists every letter that does something" {
  page = after("5", ["?"]).screen
  for event in after("5", []).session.active_events() {
    if event is :key(:char(letter), :plain) and letter != '?' { expect page.contains(" {letter} ") }
  }

  expect after("5", ["?", end]).screen.contains("never saved.")
  expect after("5", ["?", escape]).screen.contains("Proposed value 5")
}

test "the help and the hints give the keys for judging" {
  hints = after("50 20 30", ["f"]).screen.lines()[22..].join("  ")
  page = after("5", ["?"]).screen + after("5", ["?", page_down]).screen
  for letter in "kjmzoKw".chars {
    expect ("  " + hints).contains("  {letter} ") and page.contains("  {letter}  ")
  }

  expect not hints.contains("…")
  expect after("5", []).screen.contains("K verdicts  w report  u undo  ? keys  q quit")
}

test "the help gives the keys for moving a cord, and every hint fits" {
  expect after("5", ["?"]).screen
    .contains("< >  move it and its subsidiaries past its left or right neighbor")
  expect after("5", []).screen.lines()[22..].map(line => line.trim()) == [
    "p pendant  b subsidiary  s single  l long  e figure-eight  c color  n note",
    "d doubt  x broken  v value  f sums  K verdicts  w report  u undo  ? keys  q quit",
  ]
}

test "no keys break the screen" (choices: List<u8>, columns: u8, rows: u8) {
  var sitting = after("50 >2 20 30 7x", [])
  sitting.session.resize((columns / 2, rows / 4))
  for choice in choices.first_items(60) {
    sitting.choose(choice)
    expect sitting.app.desk.cursor.cord < max(sitting.khipu().cords.size, 1)
    if sitting.session.has_quit() { break }
  }
}

fn Sitting.is_labeled(self) -> Bool { @screen.lines()[0].contains("INVENTED SAMPLE") }

test "the sample is labeled on every screen, however its save is going" {
  var sitting = Sitting.new(sample.invented())
  sitting.app.save_status = each(SaveStatus.no_file, :saving, :saved, :failed("the disk is full"))
  sitting.press(
    each(
      "",
      "f",
      "Fn",
      "f\r",
      "K",
      "fkK",
      "fkm",
      "?",
      "l",
      "lt",
      "c",
      "n",
      "v",
      "T",
      "u",
      "X".repeat(12),
    )
  )
  expect sitting.is_labeled()
}

test "the sample's label is the last thing to give way on a narrow screen" {
  var khipu = sample.invented()
  khipu.title = "A real one ".repeat(20)
  expect Sitting.new(khipu, columns: each(17..50), rows: each(3, 24)).is_labeled()
}

// Sends one of the events that the screen is listening for.
fn Sitting.choose(edit self, choice: u8) {
  events = @session.active_events()
  @session.send_event(events[choice % events.size])
  @render()
}

test "no keys take the label off the sample, or put it on a real khipu" (
  choices: List<u8>,
  is_invented: Bool,
) {
  var sitting = Sitting.new(if is_invented { sample.invented() } else { sketch("50 20 30") })
  for choice in choices.first_items(40) {
    sitting.choose(choice)
    if sitting.session.has_quit() { break }
    expect sitting.is_labeled() == is_invented
  }
}

// The cursor is on the tens of a subsidiary, and there's something to lose in every field.
fn fully_recorded() -> Sitting {
  var sitting = after("50 >234 >>1 20 30", [right])
  sitting.press("TUR 1\rNworn\rCdcrnfrayed\rv6\rDd{up}d")
  sitting
}

// What each edit does is proved, so this only has to show that each key asks for the right one.
test "each key makes its own edit and no other, even on a damaged cord" {
  (keys, change) = each(
    ("p", Edit.add_pendant),
    ("b", Edit.add_cord(:below)),
    ("a", Edit.add_cord(:after)),
    ("A", Edit.add_cord(:before)),
    ("X", Edit.remove_cord),
    ("s", Edit.mark(:tie(:single))),
    ("e", Edit.mark(:tie(:figure_eight))),
    ("l2", Edit.mark(:tie(:long(2)))),
    ("l9", Edit.mark(:tie(:long(9)))),
    ("lt 11 \r", Edit.mark(:tie(:long(11)))),
    (copy backspace, Edit.mark(:untie)),
    ("i", Edit.mark(:insert_position)),
    ("I", Edit.mark(:remove_position)),
    ("d", Edit.mark(:toggle_position_doubt)),
    ("D", Edit.mark(:toggle_cord_doubt)),
    ("x", Edit.mark(:toggle_broken)),
    ("r", Edit.mark(:toggle_unreadable)),
    ("cb", Edit.mark(:color("blue"))),
    ("c{backspace}", Edit.mark(:color(""))),
    ("ct/Gray \r", Edit.mark(:color("red/Gray "))),
    ("n End \r", Edit.mark(:note("frayed End "))),
    ("v0\r", Edit.overrule(:number("60"))),
    ("v{clear_line}007\r", Edit.overrule(:number("007"))),
    ("v{clear_line}?\r", Edit.overrule(:unknown)),
    ("v{clear_line}\r", Edit.overrule(none)),
    ("T B \r", Edit.title("UR 1 B ")),
    ("N\nOld \r", Edit.khipu_note("worn\nOld ")),
    ("Ct/Red \r", Edit.main_cord_color("dark brown/Red ")),
  )
  var sitting = fully_recorded()
  sitting.press(each("", "xr"))
  var expected = copy sitting.app.desk
  expected.apply(change)
  sitting.press(keys)
  expect sitting.app.desk == expected and sitting.app.mode is :browsing
}

test "looking, searching and canceled questions leave the record alone" {
  var sitting = fully_recorded()
  before = sitting.khipu()
  looks = ["f", "Fnp\r", "?", "{left}{down}{end}"]
  questions = ["l", "c", "C", "lt5", "ctx", "nx", "v1", "Tx", "Nx"]
  sitting.press(if each(true, false) { each(looks) } else { each(questions) })
  sitting.press(escape)
  expect sitting.khipu() == before
}

test "an overrule that's opened and accepted stays as it was" {
  typed = each("?", "0", "007")
  expect after("5", ["v{typed}\r", "v\r"]).khipu() == after("5", ["v{typed}\r"]).khipu()
}

test "a note has every character that was typed or pasted" (drawn: Text, is_pasted: Bool) {
  var text = ""
  for char in drawn.chars {
    // A control character is a key, such as Enter or Ctrl-U, and isn't text.
    if char == '\n' or not (Int(char) < 0x20 or 0x7f <= Int(char) < 0xa0) { text.push_char(char) }
  }

  typed = if is_pasted { pasted(text) } else { copy text }
  khipu = after("5", ["n", typed, "\r", "N", typed, "\r"]).khipu()
  expect khipu.cords[0].observed.note == text and khipu.note == text
}

test "a pasted note keeps its tabs and lines, and none of it is a command" {
  expect after("5", ["n", pasted("a\tb\r\nXq"), "\r"]).first().note == "a\tb\nXq"
}

test "no keys edit anything but verdicts until the matches are closed" (choices: List<u8>) {
  var sitting = after("50 20 30 7 37", ["f"])
  for choice in choices.first_items(40) {
    if sitting.app.desk.findings is none or sitting.session.has_quit() { break }
    sitting.choose(choice)
    var khipu = sitting.khipu()
    while not khipu.verdicts.is_empty() { khipu.forget(0) }
    expect khipu == sketch("50 20 30 7 37")
      and sitting.app.mode is :browsing
        | :typing(:comment)
        | :listing_terms
        | :listing_verdicts(_)
        | :help
  }
}

test "README's keys record 205 on a new pendant, the second time too" {
  expect after("", ["pl5{up}{up}ss", "pl5{up}{up}ss"]).khipu() == sketch("205 205")
}

test "Backspace unties a knot and clears a color when it's sent as Ctrl-H" {
  untied = after("", ["pl5{ctrl_h}"])
  expect untied.first().clusters == [] and untied.screen.contains("Proposed value 0: no knots")
  expect after("5", ["crc{ctrl_h}"]).screen.contains("P1 · color not recorded")
  expect after("5", ["nabc{ctrl_h}\r"]).first().note == "ab"
  expect after("52 20 32", ["f{ctrl_h}"]).app == after("52 20 32", ["f"]).app
}

test "bytes 8 and 127 do the same on every screen" (choices: List<u8>) {
  set_time_limit(120s)
  var sitting = after("52 20 32", ["crCdfkmwhy\r", escape])
  sitting.press(each("", "l", "l1", "c", "C", "ct", "nab", "v12", "f", "fm", "f\r", "K", "?"))
  for choice in choices.first_items(4) {
    if not sitting.session.has_quit() { sitting.choose(choice) }
  }

  var other = copy sitting
  sitting.press(backspace)
  other.press(ctrl_h)
  expect other.app == sitting.app and other.screen == sitting.screen
}
