// What each key does while no question is being asked.
import extra/term_ui as ui
import ./app { App }

// Page Up and Page Down move by this many cords.
const page = 10

pub fn is_typed(char: Char) -> Bool { ui.is_pressed(:char(char)) }

// Some terminals send Backspace as Ctrl-H.
pub fn is_backspace() -> Bool {
  ui.is_pressed(:backspace) or ui.is_pressed(:char('h'), mods: :ctrl)
}

pub fn move_cursor(edit app: App) {
  cord = app.desk.cursor.cord
  if ui.is_pressed(:left) { app.desk.go_to_cord(cord - 1) }
  if ui.is_pressed(:right) { app.desk.go_to_cord(cord + 1) }
  if ui.is_pressed(:page_up) { app.desk.go_to_cord(cord - page) }
  if ui.is_pressed(:page_down) { app.desk.go_to_cord(cord + page) }
  if ui.is_pressed(:home) { app.desk.go_to_cord(0) }
  if ui.is_pressed(:end) { app.desk.go_to_cord(app.desk.khipu.cords.size - 1) }
  if ui.is_pressed(:up) { app.desk.go_up() }
  if ui.is_pressed(:down) { app.desk.go_down() }
}

pub fn search(edit app: App) {
  if is_typed('f') { app.find_sums(:beside) }
  if is_typed('F') { app.find_sums(:anywhere) }
}

pub fn report(edit app: App) {
  if is_typed('w') { app.wants_report = true }
}

pub fn transcribe(edit app: App) {
  if is_typed('p') { app.apply(:add_pendant) }
  if is_typed('b') { app.apply(:add_cord(:below)) }
  if is_typed('a') { app.apply(:add_cord(:after)) }
  if is_typed('A') { app.apply(:add_cord(:before)) }
  if is_typed('X') { app.remove_cord() }
  if is_typed('<') { app.apply(:move_cord(:left)) }
  if is_typed('>') { app.apply(:move_cord(:right)) }

  if is_typed('s') { app.apply(:mark(:tie(:single))) }
  if is_typed('l') { app.ask_about_cord(:choosing_turns) }
  if is_typed('e') { app.apply(:mark(:tie(:figure_eight))) }
  if is_backspace() { app.apply(:mark(:untie)) }
  if is_typed('i') { app.apply(:mark(:insert_position)) }
  if is_typed('I') { app.apply(:mark(:remove_position)) }

  if is_typed('d') { app.apply(:mark(:toggle_position_doubt)) }
  if is_typed('D') { app.apply(:mark(:toggle_cord_doubt)) }
  if is_typed('x') { app.apply(:mark(:toggle_broken)) }
  if is_typed('r') { app.apply(:mark(:toggle_unreadable)) }

  if is_typed('c') { app.ask_about_cord(:choosing_color(:color)) }
  if is_typed('n') { app.ask_about_cord(:typing(:note)) }
  if is_typed('v') { app.ask_about_cord(:typing(:value)) }
  if is_typed('C') { app.ask(:choosing_color(:main_cord_color)) }
  if is_typed('N') { app.ask(:typing(:khipu_note)) }
  if is_typed('T') { app.ask(:typing(:title)) }

  if is_typed('u') { app.undo() }
  if is_typed('U') { app.redo() }
}
