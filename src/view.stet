// The screen: a title, the picture, a panel for details or a question, and hints about the keys.
import extra/term_ui as ui
import extra/tui { Run, Style }
import ./app { App }
import ./desk { Desk }
import ./keys { is_typed }
import ./picture
import ./wording

// The panel keeps one height, so that the picture doesn't jump when a question is asked.
const panel_height = ui.Length.fixed(5)

const key_style = Style { color: :cyan, bold: true }

// This runs again after every key or timer, so change the state only inside a handler.
pub fn show(edit app: App) {
  ui.intercept_keys(_ => {
    app.notice.clear()
    false
  })

  title_bar(app)
  ui.canvas((edit frame) => picture.draw(edit frame, app.desk))
  match app.mode {
    :browsing => browse(edit app)
    :choosing_turns => choose_turns(edit app)
  }
}

fn title_bar(app: App) {
  title = app.desk.khipu.title
  ui.label(if title.is_empty() { "Untitled khipu" } else { title }, style: Style { bold: true })
}

// Takes pairs such as "p pendant", with two spaces between them.
fn hint_runs(pairs: Str) -> List<Run> {
  pairs.split_text("  ").flat_map(pair => {
    (key, meaning) = pair.cut(' ')
    [Run { text: key, style: key_style }, Run { text: " {meaning else ""}  " }]
  })
}

// The last two rows. A notice takes the place of the first.
fn footer(app: App, first: Str, second: Str) {
  if app.notice.is_empty() {
    ui.styled_text(hint_runs(first), wraps: false)
  } else {
    ui.label(app.notice, style: Style { color: :yellow, bold: true })
  }

  ui.styled_text(hint_runs(second), wraps: false)
}

fn browse(edit app: App) {
  details(app.desk)
  footer(
    app,
    "p pendant  b subsidiary  s single  l long  e figure-eight",
    "d doubt  x broken  u undo  q quit",
  )
  keys.move_cursor(edit app)
  keys.transcribe(edit app)
  if is_typed('q') { ui.quit() }
}

fn details(desk: Desk) {
  cord = desk.khipu.cords.get(desk.cursor.cord) else return welcome()
  (observed, position) = (cord.observed, desk.cursor.position)
  color = if observed.color.is_empty() { "color not recorded" } else { observed.color }
  ui.panel("{desk.khipu.labels()[desk.cursor.cord]} · {color}", height: panel_height, () => {
    ui.label(wording.value(cord.value))
    ui.label("At {picture.place_value(position)}: {wording.cluster(observed.cluster_at(position))}")
    if not observed.note.is_empty() { ui.label("Note: {observed.note.lines().join(" ↵ ")}") }
  })
}

fn welcome() {
  ui.panel("A bare main cord", height: panel_height, () => {
    ui.text("Press p to hang the first pendant. The arrows choose a cord and a position on it.")
  })
}

fn choose_turns(edit app: App) {
  ui.panel("Long knot", height: panel_height, () => ui.text("How many turns does it have?"))
  footer(app, "2-9 turns", "Esc cancel")
  for turns in 2..=9 {
    if is_typed(Char(u8('0' + turns))) { app.apply(:mark(:tie(:long(turns)))) }
  }

  if ui.is_pressed(:escape) { app.mode = :browsing }
}
