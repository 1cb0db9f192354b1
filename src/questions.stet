// The three questions, each with the keys that answer it.
import extra/term_ui as ui
import extra/tui { Run, Style }
import ./app { App }
import ./field { Field }
import ./footer { key_style }
import ./keys { is_typed }
import ./palette { Dye, Palette }
import ./panel

pub fn choose_turns(edit app: App) {
  panel.show("Long knot", () => ui.text("How many turns does it have?"))
  footer.show(app, ["2-9 turns  t type a larger number  1 begin typing 10 to 19", "Esc cancel"])
  for turns in 2..=9 {
    if is_typed(Char(u8('0' + turns))) { app.apply(:mark(:tie(:long(turns)))) }
  }

  // No long knot has one turn, so a 1 can only begin a larger number.
  if is_typed('1') { app.start_typing(:turns, "1") }
  if is_typed('t') { app.ask(:typing(:turns)) }
  if ui.is_pressed(:escape) { app.go_back() }
}

pub fn choose_color(edit app: App, field: Field) {
  panel.show(field.heading, () => {
    for dyes in Dye.all.chunks(4) {
      ui.styled_text(dyes.flat_map(dye => swatch(dye, app.palette)), wraps: false)
    }
  })

  footer.show(app, ["t type another color  Backspace not recorded", "Esc cancel"])
  for dye in Dye.all {
    if is_typed(dye.key) { app.answer(field, dye.title) }
  }

  if keys.is_backspace() { app.answer(field, "") }
  if is_typed('t') { app.ask(:typing(field)) }
  if ui.is_pressed(:escape) { app.go_back() }
}

fn swatch(dye: Dye, palette: Palette) -> List<Run> {
  background = palette.swatch_background
  [
    Run { text: "{dye.key}", style: key_style },
    Run { text: " ", style: Style { ..key_style, background } },
    Run { text: "██", style: Style { color: palette.color_of(dye), background } },
    Run { text: " ", style: Style { background } },
    Run { text: dye.title.pad_end(14) },
  ]
}

pub fn type_in(edit app: App, field: Field) {
  panel.show(field.heading, () => {
    if ui.text_input(field.name, edit app.draft, max_rows: field.rows) {
      app.answer(field, app.draft)
    }

    if not field.advice.is_empty() { ui.label(field.advice, style: Style { dim: true }) }
  })

  accepting = if field.rows > 1 { "Enter keep  Ctrl-J new line" } else { "Enter keep" }
  footer.show(app, [accepting, "Esc cancel"])
  if ui.is_pressed(:escape) { app.go_back() }
}
