// The colors that one key records. A color is stored as text, so any other can be typed in.
import colors { ColorSupport }
import extra/tui { Color }

pub table Dye  | key: Char | title: Str     | shade: u8 {
  white        | 'w'       | "white"        | 231
  yellow       | 'y'       | "yellow"       | 221
  light_brown  | 'l'       | "light brown"  | 180
  medium_brown | 'm'       | "medium brown" | 173
  dark_brown   | 'd'       | "dark brown"   | 130
  red          | 'r'       | "red"          | 203
  green        | 'g'       | "green"        | 71
  blue         | 'b'       | "blue"         | 75
  gray         | 'a'       | "gray"         | 246
  black        | 'k'       | "black"        | 16
}

// With only 16 colors, the cloth behind the cords comes out black, so black is drawn dark gray.
pub fn Dye.color(self, support: ColorSupport) -> Color {
  :numbered(if self is :black and support is :ansi16 { 8 } else { @shade })
}

const unrecorded = Color.numbered(250)

// Returns the color to draw at this step along a cord. One such as "white/red" alternates.
pub fn shade(color: Str, step: Size, support: ColorSupport) -> Color {
  plies = color.split('/').list()
  name = plies[step % plies.size].trim()
  dye = Dye.all.first_where(dye => dye.title.equals_no_case_ascii(name)) else return unrecorded
  dye.color(support)
}

expect shade("red", 0, :ansi256) == :numbered(203)
expect shade("White / red", 2, :ansi256) == :numbered(231)
expect shade("", 1, :ansi256) == unrecorded and shade("AB:MB", 0, :ansi256) == unrecorded
