// The questions: a long knot's turns, a color, and the fields that are typed in.
import ./desk { Edit }
import ./key_codes { backspace, clear_line, escape, pasted }
import ./khipu { Cluster }
import ./palette { Dye }
import ./report
import ./sitting { after }
import ./sketch { sketch }

test "a long knot can be canceled" {
  expect after("5", ["l1s", escape, "3"]).khipu() == sketch("5")
}

test "a long knot can have more than nine turns" {
  expect after("", ["plt12\r"]).first().clusters == [Cluster { knots: [:long(12)] }]
}

test "1 and 2 at the question of turns are twelve, and one step to undo" {
  var sitting = after("", ["pl12\r"])
  expect sitting.first().clusters == [Cluster { knots: [:long(12)] }]
  expect sitting.screen.contains("Value unknown: a position comes to more than nine.")
  expect report.text(sitting.khipu()).contains("unknown  a position comes to more than nine\n")
  sitting.press("u")
  expect sitting.khipu() == after("", ["p"]).khipu()
}

// A number that begins with 2 to 9 is tied at its first digit, so a longer one needs t.
test "a long knot has just the turns that were typed" {
  turns = each(2..130)
  needs_t = 20 <= turns < 100
  keys = "l{if needs_t or each(false, true) { "t" } else { "" }}{turns}"
  var sitting = after("0", [keys])
  if keys.size > 2 {
    expect sitting.khipu() == sketch("0") and sitting.panel()[0] == "{turns}"
    sitting.press("\r")
  }

  expect sitting.first().clusters == [Cluster { knots: [:long(turns)] }]
  expect sitting.app.mode is :transcribing
}

test "one turn is refused, and stays to be corrected" {
  var sitting = after("5", ["l1\r"])
  expect sitting.screen.contains("can't be used") and sitting.panel()[0] == "1"
  sitting.press(escape)
  expect sitting.khipu() == sketch("5")
  sitting.press("lt")
  expect sitting.app.mode is :typing(:turns) and sitting.app.draft == ""
}

test "colors are chosen with a key, typed or cleared" {
  expect after("5", ["c"]).screen.contains("l ██ light brown")
  expect after("5", ["cl"]).screen.contains("P1 · light brown")
  expect after("5", ["cwct/red\r"]).first().color == "white/red"
  expect after("5", ["cwc{backspace}"]).first().color == ""
  expect after("", ["Cd"]).khipu().main_cord_color == "dark brown"
}

test "each color key records the color that's shown beside it" {
  dye = each(Dye.all)
  expect after("5", ["c"]).screen.contains("{dye.key} ██ {dye.title}")
  expect after("5", ["c{dye.key}"]).first().color == dye.title
}

test "notes are kept as they're typed, and their letters aren't commands" {
  sitting = after("5", ["n  quipu ñ?\nXq \r", "TUR 1\r", "Nworn\r"])
  expect sitting.first().note == "  quipu ñ?\nXq " and not sitting.session.has_quit()
  expect sitting.screen.contains("UR 1  worn") and sitting.screen.contains("¶")
  expect after("5", ["nold\r", "n and new", escape]).first().note == "old"
}

test "a note has every character that was typed or pasted" (drawn: Text, is_pasted: Bool) {
  var text = ""
  for char in drawn.chars {
    // A control character is a key, such as Enter or Ctrl-U, and isn't text.
    if char == '\n' or not (Int(char) < 0x20 or 0x7f <= Int(char) < 0xa0) { text.push_char(char) }
  }

  typed = if is_pasted { pasted(text) } else { copy text }
  khipu = after("5", ["n", typed, "\r", "N", typed, "\r"]).khipu()
  expect khipu.cords[0].observed.note == text and khipu.note == text
}

test "a pasted note keeps its tabs and lines, and none of it is a command" {
  expect after("5", ["n", pasted("a\tb\r\nXq"), "\r"]).first().note == "a\tb\nXq"
}

test "opening a field and accepting it changes nothing" (text: Text) {
  var sitting = after("5", [])
  for change in [Edit.mark(:note(text)), :mark(:color(text)), :title(text), :khipu_note(text)] {
    sitting.app.apply(change)
  }

  before = sitting.khipu()
  sitting.session.send_keys("n\rct\rT\rN\r")
  sitting.render()
  expect sitting.khipu() == before and sitting.app.mode is :transcribing
}

test "a value is overruled and restored, and the knots stay" {
  overruled = after("205", ["v25\r"])
  expect overruled.screen.contains("Your value: 25.") and overruled.screen.contains("25*")
  expect overruled.first() == after("205", []).first()
  expect after("205", ["v?\r"]).screen.contains("Your value: unknown.")
  expect after("205", ["v25\r", "v{clear_line}\r"]).khipu() == sketch("205")
}

test "an overrule that's opened and accepted stays as it was" {
  typed = each("?", "0", "007")
  expect after("5", ["v{typed}\r", "v\r"]).khipu() == after("5", ["v{typed}\r"]).khipu()
}

test "an answer that isn't a number stays to be corrected" {
  sitting = after("5", [each("v-3\r", "v1.5\r", "v1 2\r", "lt1\r", "lt\r")])
  expect sitting.screen.contains("can't be used") and sitting.app.mode is :typing(_)
  expect sitting.khipu() == sketch("5")
}
