// The screen: a title, the picture, a panel for details or a question, and hints about the keys.
import colors { ColorSupport }
import extra/term_ui as ui
import extra/tui { Color, Run, Style }
import ./app { App, SaveStatus }
import ./desk { Desk }
import ./field { Field }
import ./findings_view
import ./help
import ./keys { is_typed }
import ./khipu { Khipu }
import ./palette { Dye }
import ./picture
import ./verdicts_view
import ./wording

// The panel keeps one height, so that the picture doesn't jump when a question is asked.
const panel_rows = 5
const panel_height = ui.Length.fixed(panel_rows)

const key_style = Style { color: :cyan, bold: true }

// This runs again after every key or timer, so change the state only inside a handler.
pub fn show(edit app: App) {
  claim if old app.desk.khipu.is_invented { invented_label called }

  // No key edits the khipu while a match's terms or the help are shown.
  claim if old app.mode is :listing_terms | :help { app.desk.khipu == old app.desk.khipu }

  // While sums are being judged, no key changes anything in it but the verdicts.
  claim if old is_judging(app) {
    has_same_record(app.desk.khipu.value, old app.desk.khipu.value)
  }

  ui.intercept_keys(_ => {
    app.notice.clear()
    false
  })

  title_bar(app)
  if app.mode is not :listing_terms | :listing_verdicts(_) | :help {
    ui.canvas((edit frame) => picture.draw(edit frame, app.desk, app.color_support))
  }

  match app.mode {
    :browsing => browse(edit app)
    :choosing_turns => choose_turns(edit app)
    :choosing_color(field) => choose_color(edit app, field)
    :typing(field) => type_in(edit app, field)
    :listing_terms => list_terms(edit app)
    :listing_verdicts(chosen) => list_verdicts(edit app, chosen)
    :help => read_help(edit app)
  }
}

spec fn is_judging(app: App) -> Bool {
  app.mode is :typing(:comment) | :listing_verdicts(_)
    or (app.mode is :browsing and app.desk.findings is not none)
}

spec fn has_same_record(one: Khipu, other: Khipu) -> Bool {
  one.cords == other.cords
    and one.title == other.title
    and one.is_invented == other.is_invented
    and one.main_cord_color == other.main_cord_color
    and one.note == other.note
}

fn title_bar(app: App) {
  khipu = app.desk.khipu
  ui.row(gap: 1, () => {
    if khipu.is_invented { invented_label() }

    heading: List<Run> = [
      Run { text: wording.title(khipu.value), style: Style { bold: true } },
      Run { text: "  {on_one_line(khipu.note)}", style: Style { dim: true } },
    ]
    ui.styled_text(heading, wraps: false, width: :fill)
    ui.label(status_word(app.save_status), style: Style { dim: true })
  })

  if app.save_status is :failed(reason) {
    ui.text(
      "NOT SAVED: {reason}. If you quit, your work will go in a separate file.",
      style: Style { color: :red, bold: true },
    )
  }
}

// Its width is fixed, so that on a narrow screen the title and the status give way first.
fn invented_label() {
  text = " INVENTED SAMPLE "
  ui.label(
    text,
    style: Style { color: :yellow, bold: true, reverse: true },
    width: :fixed(text.size),
  )
}

table status_word(status: SaveStatus) -> Str {
  :no_file   => "no changes yet"
  :saving    => "saving…"
  :saved     => "saved"
  :failed(_) => ""
}

fn on_one_line(note: Str) -> Text { note.lines().join(" ↵ ") }

// Takes pairs such as "p pendant", with two spaces between them.
fn hint_runs(pairs: Str) -> List<Run> {
  var runs = List<Run>()
  for pair in pairs.split_text("  ") {
    (key, meaning) = pair.cut(' ')
    if not runs.is_empty() { runs.push(Run { text: "  " }) }
    runs.append([Run { text: key, style: key_style }, Run { text: " {meaning else ""}" }])
  }

  runs
}

// The last two rows. A notice takes the place of the first.
fn footer(app: App, first: Str, second: Str) {
  if app.notice.is_empty() {
    ui.styled_text(hint_runs(first), wraps: false)
  } else {
    ui.label(app.notice, style: Style { color: :yellow, bold: true })
  }

  ui.styled_text(hint_runs(second), wraps: false)
}

fn browse(edit app: App) {
  if app.desk.findings is some(findings) {
    findings_view.summary(app.desk.khipu.value, findings, panel_rows)
    footer(app, findings_view.first_hints, findings_view.second_hints)
    findings_view.step(edit app)
  } else {
    details(app.desk)
    footer(
      app,
      "p pendant  b subsidiary  s single  l long  e figure-eight  c color  n note",
      "d doubt  x broken  v value  f sums  K verdicts  w report  u undo  ? keys  q quit",
    )
    keys.transcribe(edit app)
  }

  keys.move_cursor(edit app)
  keys.search(edit app)
  keys.report(edit app)
  if is_typed('K') { app.mode = :listing_verdicts(0) }
  if is_typed('?') { app.mode = :help }
  if is_typed('q') { ui.quit() }
}

fn list_terms(edit app: App) {
  findings_view.every_term(app.desk.khipu.value, app.desk.findings else panic("a match is open"))
  page_footer(edit app)
}

fn list_verdicts(edit app: App, chosen: Size) {
  verdicts_view.show(edit app, chosen)
  footer(app, verdicts_view.first_hints, verdicts_view.second_hints)
  keys.search(edit app)
  keys.report(edit app)
  if ui.is_pressed(:escape) { app.mode = :browsing }
  if is_typed('q') { ui.quit() }
}

fn read_help(edit app: App) {
  help.show()
  page_footer(edit app)
}

fn page_footer(edit app: App) {
  ui.styled_text(hint_runs("↑↓ scroll  Esc back"), wraps: false)
  if ui.is_pressed(:escape) or is_typed('q') or is_typed('?') { app.mode = :browsing }
}

fn details(desk: Desk) {
  cord = desk.khipu.cords.get(desk.cursor.cord) else return welcome()
  (observed, position) = (cord.observed, desk.cursor.position)
  color = wording.color(observed)
  ui.panel("{desk.khipu.labels()[desk.cursor.cord]} · {color}", height: panel_height, () => {
    ui.label(wording.value(cord.value))
    ui.label("At {picture.place_value(position)}: {wording.cluster(observed.cluster_at(position))}")
    if not observed.note.is_empty() { ui.label("Note: {on_one_line(observed.note)}") }
  })
}

fn welcome() {
  ui.panel("A bare main cord", height: panel_height, () => {
    ui.text("Press p to hang the first pendant. Arrows choose a cord and a position.")
    ui.text("To look at an invented khipu first, quit and start again with --sample.")
  })
}

fn choose_turns(edit app: App) {
  ui.panel("Long knot", height: panel_height, () => ui.text("How many turns does it have?"))
  footer(app, "2-9 turns  t type a larger number  1 begin typing 10 to 19", "Esc cancel")
  for turns in 2..=9 {
    if is_typed(Char(u8('0' + turns))) { app.apply(:mark(:tie(:long(turns)))) }
  }

  // No long knot has one turn, so a 1 can only begin a larger number.
  if is_typed('1') {
    app.ask(:typing(:turns))
    app.draft = "1"
  }

  if is_typed('t') { app.ask(:typing(:turns)) }
  if ui.is_pressed(:escape) { app.mode = :browsing }
}

fn choose_color(edit app: App, field: Field) {
  ui.panel(field.heading, height: panel_height, () => {
    for dyes in Dye.all.chunks(4) {
      ui.styled_text(dyes.flat_map(dye => swatch(dye, app.color_support)), wraps: false)
    }
  })

  footer(app, "t type another color  Backspace not recorded", "Esc cancel")
  for dye in Dye.all {
    if is_typed(dye.key) { app.answer(field, dye.title) }
  }

  if keys.is_backspace() { app.answer(field, "") }
  if is_typed('t') { app.ask(:typing(field)) }
  if ui.is_pressed(:escape) { app.mode = :browsing }
}

// One of only 16 colors may be the terminal's own background, so the swatch then lies on the cloth.
fn swatch(dye: Dye, support: ColorSupport) -> List<Run> {
  background: Color = if support is :ansi16 { picture.cloth } else { :usual }
  [
    Run { text: "{dye.key}", style: key_style },
    Run { text: " ", style: Style { ..key_style, background } },
    Run { text: "██", style: Style { color: dye.color(support), background } },
    Run { text: " ", style: Style { background } },
    Run { text: dye.title.pad_end(14) },
  ]
}

fn type_in(edit app: App, field: Field) {
  ui.panel(field.heading, height: panel_height, () => {
    if ui.text_input(field.name, edit app.draft, max_rows: field.rows) {
      app.answer(field, app.draft)
    }

    if not field.advice.is_empty() { ui.label(field.advice, style: Style { dim: true }) }
  })

  footer(
    app,
    if field.rows > 1 { "Enter keep  Ctrl-J new line" } else { "Enter keep" },
    "Esc cancel",
  )
  if ui.is_pressed(:escape) { app.mode = :browsing }
}
