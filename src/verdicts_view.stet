// Lists every judged sum, with nothing cut short.
import extra/term_ui as ui
import extra/tui { Frame, Style }
import ./app { App }
import ./khipu { Khipu }
import ./review { Review }
import ./wording

const list_name = "verdicts"

// `chosen` counts down the list, which has the standing sums and then the lapsed ones. Returns the
// index of the chosen sum's verdict, or none if nothing is judged.
pub fn show(edit app: App, chosen: Size) -> Size? {
  khipu = app.desk.khipu
  if khipu.verdicts.is_empty() {
    show_none()
    return none
  }

  (reviewed, labels, count) = (review.of(khipu.value), khipu.labels(), khipu.verdicts.size)
  heading = "Judged sum {chosen + 1} of {count} · even a kept sum is only a possibility"
  ui.panel(heading, height: :fill, () => {
    ui.scroll_list(list_name, count, takes_focus: false, place => {
      entry(khipu.value, labels, reviewed, place, is_chosen: place == chosen)
    })

    // Scrolling takes the choice along, so that z never forgets a sum that's out of view.
    (first, end) = ui.visible_items(list_name)
    if ui.has_changed("in view", "{first} {end}") and first < end {
      app.mode = :listing_verdicts(min(chosen.clamp(first, end - 1), count - 1))
    }
  })

  verdict_at(reviewed, chosen)
}

fn show_none() {
  ui.panel("Judged sums", height: :fill, () => {
    ui.text("Nothing is judged. Find sums with f or F, and press k to keep one or j to reject it.")
  })
}

// The choice stops at each end of the list.
pub fn choose(edit app: App, place: Int) {
  chosen = max(min(place, app.desk.khipu.verdicts.size - 1), 0)
  app.mode = :listing_verdicts(chosen)
  ui.scroll_to(list_name, chosen)
}

fn verdict_at(reviewed: Review, place: Size) -> Size {
  reviewed.standing.get(place)?.index else reviewed.lapsed[place - reviewed.standing.size].index
}

fn entry(khipu: Khipu, labels: [Text], reviewed: Review, place: Size, is_chosen: Bool) {
  given = khipu.verdicts[verdict_at(reviewed, place)]
  standing = reviewed.standing.get(place)
  state: Text = if standing is none {
    "lapsed: {reviewed.lapsed[place - reviewed.standing.size].lapse.reason}"
  } else {
    "stands"
  }

  ui.row(() => {
    ui.canvas(width: :fixed(2), height: :auto, (edit frame) => {
      if is_chosen { draw_marker(edit frame) }
    })

    ui.column(width: :fill, () => {
      ui.label("{given.decision.name} · {state}", style: Style { bold: true, reverse: is_chosen })
      for line in wording.judged_sum(khipu, given.value, standing?.found, labels) {
        ui.text(line.text, style: if line.is_warning { Style { color: :yellow } } else { Style {} })
      }
    })
  })
}

// It runs down the whole entry, whose first row may be out of view.
fn draw_marker(edit frame: Frame) {
  for row in 0..frame.rows {
    frame.put(0, row, if row == 0 { "▶" } else { "┆" }, Style { color: :cyan, bold: true })
  }
}
