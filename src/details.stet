// Describes the cord and the position at the cursor.
import extra/term_ui as ui
import ./desk { Desk }
import ./panel
import ./picture
import ./wording

pub fn show(desk: Desk) {
  cord = desk.khipu.cords.get(desk.cursor.cord) else return welcome()
  (observed, position) = (cord.observed, desk.cursor.position)
  color = wording.color(observed)
  panel.show("{desk.khipu.labels()[desk.cursor.cord]} · {color}", () => {
    ui.label(wording.value(cord.value))
    ui.label("At {picture.place_value(position)}: {wording.cluster(observed.cluster_at(position))}")
    if not observed.note.is_empty() { ui.label("Note: {wording.on_one_line(observed.note)}") }
  })
}

fn welcome() {
  panel.show("A bare main cord", () => {
    ui.text("Press p to hang the first pendant. Arrows choose a cord and a position.")
    ui.text("To look at an invented khipu first, quit and start again with --sample.")
  })
}
