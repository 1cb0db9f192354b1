// The screen: a title, the picture, a panel for details or a question, and hints about the keys.
import extra/term_ui as ui
import ./app { App }
import ./details
import ./findings_view
import ./footer
import ./help
import ./keys { is_typed }
import ./khipu { Khipu }
import ./picture
import ./questions
import ./title_bar
import ./verdicts_view

// This runs again after every key or timer, so change the state only inside a handler.
pub fn show(edit app: App) {
  claim if old app.desk.khipu.is_invented { title_bar.invented_label called }

  // No key edits the khipu while a match's terms or the help are shown.
  claim if old app.mode is :listing_terms | :help { app.desk.khipu == old app.desk.khipu }

  // While sums are being judged, no key changes anything in it but the verdicts.
  claim if old is_judging(app) {
    has_same_record(app.desk.khipu.value, old app.desk.khipu.value)
  }

  // No key leads to transcribing with a match still open, which the claim above would miss.
  claim if old app.is_consistent() { app.is_consistent() }

  ui.intercept_keys(_ => {
    app.notice.clear()
    false
  })

  title_bar.show(app)
  if app.mode is not :listing_terms | :listing_verdicts(_) | :help {
    ui.canvas((edit frame) => picture.draw(edit frame, app.desk, app.color_support))
  }

  match app.mode {
    :transcribing => transcribe(edit app)
    :viewing_match => view_match(edit app)
    :choosing_turns => questions.choose_turns(edit app)
    :choosing_color(field) => questions.choose_color(edit app, field)
    :typing(field) => questions.type_in(edit app, field)
    :listing_terms => list_terms(edit app)
    :listing_verdicts(chosen) => list_verdicts(edit app, chosen)
    :help => read_help(edit app)
  }
}

spec fn is_judging(app: App) -> Bool {
  app.mode is :viewing_match | :typing(:comment) | :listing_verdicts(_)
}

spec fn has_same_record(one: Khipu, other: Khipu) -> Bool {
  one.cords == other.cords
    and one.title == other.title
    and one.is_invented == other.is_invented
    and one.main_cord_color == other.main_cord_color
    and one.note == other.note
}

fn transcribe(edit app: App) {
  details.show(app.desk)
  footer.show(
    app,
    "p pendant  b subsidiary  s single  l long  e figure-eight  c color  n note",
    "d doubt  x broken  v value  f sums  K verdicts  w report  u undo  ? keys  q quit",
  )
  keys.transcribe(edit app)
  browse(edit app)
}

fn view_match(edit app: App) {
  findings_view.summary(app.desk.khipu.value, app.desk.findings else panic("a match is open"))
  footer.show(app, findings_view.first_hints, findings_view.second_hints)
  findings_view.step(edit app)
  browse(edit app)
}

fn browse(edit app: App) {
  keys.move_cursor(edit app)
  keys.search(edit app)
  keys.report(edit app)
  if is_typed('K') { app.mode = :listing_verdicts(0) }
  if is_typed('?') { app.mode = :help }
  if is_typed('q') { ui.quit() }
}

fn list_terms(edit app: App) {
  findings_view.every_term(app.desk.khipu.value, app.desk.findings else panic("a match is open"))
  page_footer(edit app)
}

fn list_verdicts(edit app: App, chosen: Size) {
  verdicts_view.show(edit app, chosen)
  footer.show(app, verdicts_view.first_hints, verdicts_view.second_hints)
  keys.search(edit app)
  keys.report(edit app)
  if ui.is_pressed(:escape) { app.go_back() }
  if is_typed('q') { ui.quit() }
}

fn read_help(edit app: App) {
  help.show()
  page_footer(edit app)
}

fn page_footer(edit app: App) {
  footer.hints("↑↓ scroll  Esc back")
  if ui.is_pressed(:escape) or is_typed('q') or is_typed('?') { app.go_back() }
}
