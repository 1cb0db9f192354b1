// The things that are typed in rather than chosen with one key.
import ./desk { Desk, Edit }
import ./khipu { Digits, Overrule, Turns }

const color_advice = "Any name or code. Write white/red for a cord of two colors."

pub table Field   | heading: Str               | rows: Size | advice: Str {
  title           | "Title of the khipu"       | 1          | "Such as its museum and catalog number."
  khipu_note      | "Note on the khipu"        | 3          | ""
  main_cord_color | "Color of the main cord"   | 1          | color_advice
  color           | "Color of this cord"       | 1          | color_advice
  note            | "Note on this cord"        | 3          | ""
  comment         | "Comment on this sum"      | 3          | ""
  turns           | "Turns in the long knot"   | 1          | "A whole number, 2 or more."
  value           | "Your value for this cord" | 1          | "A whole number, or ? for unknown. Leave it empty to use the proposal."
}

// The text that the field starts with.
pub fn Field.current(self, desk: Desk) -> Text {
  at = desk.cursor.cord
  match self {
    :title => desk.khipu.title
    :khipu_note => desk.khipu.note
    :main_cord_color => desk.khipu.main_cord_color
    :color => desk.khipu.cords[at].observed.color
    :note => desk.khipu.cords[at].observed.note
    :comment => desk.khipu.verdicts[commented(desk)].comment
    :turns => ""
    :value => match desk.khipu.cords[at].overrule {
      none => ""
      some(:unknown) => "?"
      some(:number(digits)) => digits
    }
  }
}

fn commented(desk: Desk) -> Size {
  desk.shown_verdict() else panic("only a judged match is commented on")
}

// Returns none if the field can't hold this text. Words are kept exactly as they were typed.
pub fn Field.to_edit(self, desk: Desk, typed: Str) -> Edit? {
  match self {
    :title => :title(typed)
    :khipu_note => :khipu_note(typed)
    :main_cord_color => :main_cord_color(typed)
    :color => :mark(:color(typed))
    :note => :mark(:note(typed))
    :comment => :judgment(:comment(commented(desk), typed))
    :turns => :mark(:tie(:long(try Turns.of(try typed.trim().to_int()))))
    :value => match typed.trim() {
      "" => :overrule(none)
      "?" => :overrule(Overrule.unknown)
      else => :overrule(Overrule.number(try Digits.of(typed.trim())))
    }
  }
}
