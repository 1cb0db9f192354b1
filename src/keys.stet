// What each key does on each screen, and the hints that say so. The keys that answer a question are
// with it, in questions.stet. The widget library has its own for scrolling a page and editing a
// field, and it handles Ctrl-C, Ctrl-L and Ctrl-Z.
import extra/term_ui as ui
import ./app { App }
import ./desk { Edit }
import ./khipu { Khipu }
import ./verdicts_view

// Page Up and Page Down move by this many cords.
const page = 10

pub fn is_typed(char: Char) -> Bool { ui.is_pressed(:char(char)) }

// Some terminals send Backspace as Ctrl-H.
pub fn is_backspace() -> Bool {
  ui.is_pressed(:backspace) or ui.is_pressed(:char('h'), mods: :ctrl)
}

pub const transcribing_hints = [
  "p pendant  b subsidiary  s single  l long  e figure-eight  c color  n note",
  "d doubt  x broken  v value  f sums  K verdicts  w report  u undo  ? keys  q quit",
]

pub fn while_transcribing(edit app: App) {
  claim if old app.mode is :transcribing and old app.is_consistent() { app.is_consistent() }

  if pressed_edit() is some(change) { app.apply(change) }
  if is_typed('X') { app.remove_cord() }

  if is_typed('l') { app.ask_about_cord(:choosing_turns) }
  if is_typed('c') { app.ask_about_cord(:choosing_color(:color)) }
  if is_typed('n') { app.ask_about_cord(:typing(:note)) }
  if is_typed('v') { app.ask_about_cord(:typing(:value)) }
  if is_typed('C') { app.ask(:choosing_color(:main_cord_color)) }
  if is_typed('N') { app.ask(:typing(:khipu_note)) }
  if is_typed('T') { app.ask(:typing(:title)) }

  if is_typed('u') { app.undo() }
  if is_typed('U') { app.redo() }
  navigate(edit app)
}

// The edits that one key makes, with nothing to ask or to say.
fn pressed_edit() -> Edit? {
  if is_typed('p') { return :add_pendant }
  if is_typed('b') { return :add_cord(:below) }
  if is_typed('a') { return :add_cord(:after) }
  if is_typed('A') { return :add_cord(:before) }
  if is_typed('<') { return :move_cord(:left) }
  if is_typed('>') { return :move_cord(:right) }

  if is_typed('s') { return :mark(:tie(:single)) }
  if is_typed('e') { return :mark(:tie(:figure_eight)) }
  if is_backspace() { return :mark(:untie) }
  if is_typed('i') { return :mark(:insert_position) }
  if is_typed('I') { return :mark(:remove_position) }

  if is_typed('d') { return :mark(:toggle_position_doubt) }
  if is_typed('D') { return :mark(:toggle_cord_doubt) }
  if is_typed('x') { return :mark(:toggle_broken) }
  if is_typed('r') { return :mark(:toggle_unreadable) }

  none
}

pub const match_hints = [
  "k keep  j reject  m comment  z forget  o next to judge  K verdicts  w report",
  "n next  p previous  Enter every term  ←→ look  f/F search  Esc back  q quit",
]

pub fn on_match(edit app: App) {
  claim has_same_record(app.desk.khipu.value, old app.desk.khipu.value)
  claim if old app.is_consistent() { app.is_consistent() }

  if is_typed('n') or ui.is_pressed(:tab) { app.desk.step_findings(1) }
  if is_typed('p') or ui.is_pressed(:tab, mods: :shift) { app.desk.step_findings(-1) }
  if is_typed('o') { app.step_to_unjudged() }
  if is_typed('k') { app.judge_match(:kept) }
  if is_typed('j') { app.judge_match(:rejected) }
  if is_typed('m') { app.comment_on_match() }
  if is_typed('z') { app.forget_match() }
  if ui.is_pressed(:enter) { app.mode = :listing_terms }
  if ui.is_pressed(:escape) { app.close_match() }
  navigate(edit app)
}

pub const list_hints = [
  "↑↓ choose  z forget  w report  PgUp/PgDn scroll",
  "f/F search  Esc back  q quit",
]

// `chosen` is a place in the list of judged sums, and `verdict` the index of the verdict there.
// It's none if the list is empty.
pub fn in_list(edit app: App, chosen: Size, verdict: Size?) {
  if verdict is some(index) {
    if ui.is_pressed(:up) { verdicts_view.choose(edit app, chosen - 1) }
    if ui.is_pressed(:down) { verdicts_view.choose(edit app, chosen + 1) }
    if is_typed('z') {
      app.apply(:judgment(:forget(index)))
      verdicts_view.choose(edit app, chosen)
    }
  }

  if ui.is_pressed(:escape) { app.go_back() }
  search_report_or_quit(edit app)
}

pub const page_hints = "↑↓ scroll  Esc back"

// A page is the help, or every term of a match.
pub fn on_page(edit app: App) {
  if ui.is_pressed(:escape) or is_typed('q') or is_typed('?') { app.go_back() }
}

// These work both while transcribing and on a match.
fn navigate(edit app: App) {
  claim app.desk.khipu == old app.desk.khipu
  claim if old app.is_consistent() { app.is_consistent() }

  move_cursor(edit app)
  if is_typed('K') { app.mode = :listing_verdicts(0) }
  if is_typed('?') { app.mode = :help }
  search_report_or_quit(edit app)
}

fn move_cursor(edit app: App) {
  cord = app.desk.cursor.cord
  if ui.is_pressed(:left) { app.desk.go_to_cord(cord - 1) }
  if ui.is_pressed(:right) { app.desk.go_to_cord(cord + 1) }
  if ui.is_pressed(:page_up) { app.desk.go_to_cord(cord - page) }
  if ui.is_pressed(:page_down) { app.desk.go_to_cord(cord + page) }
  if ui.is_pressed(:home) { app.desk.go_to_cord(0) }
  if ui.is_pressed(:end) { app.desk.go_to_cord(app.desk.khipu.cords.size - 1) }
  if ui.is_pressed(:up) { app.desk.go_up() }
  if ui.is_pressed(:down) { app.desk.go_down() }
}

fn search_report_or_quit(edit app: App) {
  if is_typed('f') { app.find_sums(:beside) }
  if is_typed('F') { app.find_sums(:anywhere) }
  if is_typed('w') { app.wants_report = true }
  if is_typed('q') { ui.quit() }
}

// The two differ in nothing but their verdicts.
pub spec fn has_same_record(one: Khipu, other: Khipu) -> Bool {
  one.cords == other.cords
    and one.title == other.title
    and one.is_invented == other.is_invented
    and one.main_cord_color == other.main_cord_color
    and one.note == other.note
}
