// The colors that one key records, and how this terminal draws them. A color is stored as text, so
// any other can be typed in.
import colors { ColorSupport }
import extra/tui { Color }

pub table Dye  | key: Char | title: Str     | color_number: u8 {
  white        | 'w'       | "white"        | 231
  yellow       | 'y'       | "yellow"       | 221
  light_brown  | 'l'       | "light brown"  | 180
  medium_brown | 'm'       | "medium brown" | 173
  dark_brown   | 'd'       | "dark brown"   | 130
  red          | 'r'       | "red"          | 203
  green        | 'g'       | "green"        | 71
  blue         | 'b'       | "blue"         | 75
  gray         | 'a'       | "gray"         | 246
  black        | 'k'       | "black"        | 16
}

// The picture has its own background, so that white and black cords show on a light or dark screen.
pub const cloth = Color.numbered(237)

const unrecorded = Color.numbered(250)

// All that's drawn differently from one terminal to another. The defaults suit most.
pub data Palette {
  black: Color = :numbered(Dye.black.color_number),
  swatch_background: Color = :usual,
}

// With only 16 colors, the cloth comes out black, so black is drawn dark gray. And any dye may come
// out as the terminal's own background, so its swatch lies on the cloth.
pub fn Palette.new(support: ColorSupport) -> Palette {
  if support is :ansi16 {
    Palette { black: :numbered(8), swatch_background: cloth }
  } else {
    Palette {}
  }
}

pub fn Palette.color_of(self, dye: Dye) -> Color {
  if dye is :black { @black } else { :numbered(dye.color_number) }
}

// Returns the color to draw at this step along a cord. One such as "white/red" alternates.
pub fn Palette.color_along(self, recorded: Str, step: Size) -> Color {
  plies = recorded.split('/').list()
  name = plies[step % plies.size].trim()
  dye = Dye.all.first_where(dye => dye.title.equals_no_case_ascii(name)) else return unrecorded
  @color_of(dye)
}

expect Palette(:ansi256).color_along("red", 0) == :numbered(203)
expect Palette(:ansi256).color_along("White / red", 2) == :numbered(231)
expect Palette(:ansi256).color_along("", 1) == unrecorded
expect Palette(:ansi256).color_along("AB:MB", 0) == unrecorded
