// That each key asks for the right edit, and only on the screens where it should.
import ./desk { Edit }
import ./key_codes { backspace, clear_line, ctrl_h, down, end, escape, left, right, up }
import ./khipu { Cluster, Observation }
import ./sitting { Sitting, after }
import ./sketch { sketch }

test "single keys build a khipu" {
  sitting = after("", ["pl5{up}{up}ss", "b{up}sss{down}e", "al9", "pl7"])
  expect sitting.khipu() == sketch("205 >31 >9 7")
  expect sitting.screen.contains("Proposed value 7 = 7×1")
  expect sitting.screen.contains("At ×1: 1 long knot of 7 turns")
}

test "README's keys record 205 on a new pendant, the second time too" {
  expect after("", ["pl5{up}{up}ss", "pl5{up}{up}ss"]).khipu() == sketch("205 205")
}

test "a cord can be put before the first, and a knot can be untied" {
  expect after("5", ["Ase{backspace}{backspace}l3"]).khipu() == sketch("3 5")
}

test "positions can be opened and closed" {
  expect after("25", ["{up}i"]).khipu() == sketch("205")
  expect after("205", ["{up}I"]).khipu() == sketch("25")
}

test "doubts and damage go on and off" {
  expect after("5", ["dDxr"]).first() == Observation {
    clusters: [Cluster { knots: [:long(5)], is_doubtful: true }],
    is_broken: true,
    is_unreadable: true,
    is_doubtful: true,
  }

  expect after("5", ["r"]).screen.contains("Value unknown: unreadable.")
  expect after("5", ["dDxrdDxr"]).khipu() == sketch("5")
}

test "removing a cord says how much went, and can be undone" {
  expect after("1 2 >3", ["{right}{right}{left}X"]).screen.contains("Removed 2 cords.")
  expect after("1 2 >3", ["{right}Xu"]).khipu() == sketch("1 2 >3")
  expect after("1 2 >3", ["{right}XuU"]).khipu() == sketch("1")
}

// The cursor is on the tens of a subsidiary, and there's something to lose in every field.
fn fully_recorded() -> Sitting {
  var sitting = after("50 >234 >>1 20 30", [right])
  sitting.press("TUR 1\rNworn\rCdcrnfrayed\rv6\rDd{up}d")
  sitting
}

// What each edit does is proved, so this only has to show that each key asks for the right one.
test "each key makes its own edit and no other, even on a damaged cord" {
  (keys, change) = each(
    ("p", Edit.add_pendant),
    ("b", Edit.add_cord(:below)),
    ("a", Edit.add_cord(:after)),
    ("A", Edit.add_cord(:before)),
    ("X", Edit.remove_cord),
    ("s", Edit.mark(:tie(:single))),
    ("e", Edit.mark(:tie(:figure_eight))),
    ("l2", Edit.mark(:tie(:long(2)))),
    ("l9", Edit.mark(:tie(:long(9)))),
    ("lt 11 \r", Edit.mark(:tie(:long(11)))),
    (copy backspace, Edit.mark(:untie)),
    ("i", Edit.mark(:insert_position)),
    ("I", Edit.mark(:remove_position)),
    ("d", Edit.mark(:toggle_position_doubt)),
    ("D", Edit.mark(:toggle_cord_doubt)),
    ("x", Edit.mark(:toggle_broken)),
    ("r", Edit.mark(:toggle_unreadable)),
    ("cb", Edit.mark(:color("blue"))),
    ("c{backspace}", Edit.mark(:color(""))),
    ("ct/Gray \r", Edit.mark(:color("red/Gray "))),
    ("n End \r", Edit.mark(:note("frayed End "))),
    ("v0\r", Edit.overrule(:number("60"))),
    ("v{clear_line}007\r", Edit.overrule(:number("007"))),
    ("v{clear_line}?\r", Edit.overrule(:unknown)),
    ("v{clear_line}\r", Edit.overrule(none)),
    ("T B \r", Edit.title("UR 1 B ")),
    ("N\nOld \r", Edit.khipu_note("worn\nOld ")),
    ("Ct/Red \r", Edit.main_cord_color("dark brown/Red ")),
  )
  var sitting = fully_recorded()
  sitting.press(each("", "xr"))
  var expected = copy sitting.app.desk
  expected.apply(change)
  sitting.press(keys)
  expect sitting.app.desk == expected and sitting.app.mode is :transcribing
}

test "looking, searching and canceled questions leave the record alone" {
  var sitting = fully_recorded()
  before = sitting.khipu()
  looks = ["f", "Fnp\r", "?", "{left}{down}{end}"]
  questions = ["l", "c", "C", "lt5", "ctx", "nx", "v1", "Tx", "Nx"]
  sitting.press(if each(true, false) { each(looks) } else { each(questions) })
  sitting.press(escape)
  expect sitting.khipu() == before
}

test "no key edits the khipu while matches are shown" {
  expect after("50 20 30", ["fpsxX{backspace}"]).khipu() == sketch("50 20 30")
  expect after("50 20 30", ["f", escape, "xf"]).screen.contains("No sums")
}

test "no keys edit anything but verdicts until the matches are closed" (choices: List<u8>) {
  var sitting = after("50 20 30 7 37", ["f"])
  for choice in choices.first_items(40) {
    if sitting.app.desk.findings is none or sitting.session.has_quit() { break }
    sitting.choose(choice)
    var khipu = sitting.khipu()
    while not khipu.verdicts.is_empty() { khipu.forget(0) }
    expect khipu == sketch("50 20 30 7 37")
    expect match sitting.app.mode {
      :transcribing => sitting.app.desk.findings is none
      :viewing_match => sitting.app.desk.findings is not none
      else => sitting.app.mode is :typing(:comment) | :listing_terms | :listing_verdicts(_) | :help
    }
  }
}

test "Backspace unties a knot and clears a color when it's sent as Ctrl-H" {
  untied = after("", ["pl5{ctrl_h}"])
  expect untied.first().clusters == [] and untied.screen.contains("Proposed value 0: no knots")
  expect after("5", ["crc{ctrl_h}"]).screen.contains("P1 · color not recorded")
  expect after("5", ["nabc{ctrl_h}\r"]).first().note == "ab"
  expect after("52 20 32", ["f{ctrl_h}"]).app == after("52 20 32", ["f"]).app
}

test "bytes 8 and 127 do the same on every screen" (choices: List<u8>) {
  set_time_limit(120s)
  var sitting = after("52 20 32", ["crCdfkmwhy\r", escape])
  sitting.press(each("", "l", "l1", "c", "C", "ct", "nab", "v12", "f", "fm", "f\r", "K", "?"))
  for choice in choices.first_items(4) {
    if not sitting.session.has_quit() { sitting.choose(choice) }
  }

  var other = copy sitting
  sitting.press(backspace)
  other.press(ctrl_h)
  expect other.app == sitting.app and other.screen == sitting.screen
}
