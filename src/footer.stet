// The bottom of every screen, which has hints about the keys, or a notice.
import extra/term_ui as ui
import extra/tui { Run, Style }
import ./app { App }

pub const key_style = Style { color: :cyan, bold: true }

// Two rows of hints. A notice takes the place of the first.
pub fn show(app: App, rows: [Str; 2]) {
  if app.notice.is_empty() {
    hints(rows[0])
  } else {
    ui.label(app.notice, style: Style { color: :yellow, bold: true })
  }

  hints(rows[1])
}

// One row. It takes pairs such as "p pendant", with two spaces between them.
pub fn hints(pairs: Str) {
  var runs = List<Run>()
  for pair in pairs.split_text("  ") {
    (key, meaning) = pair.cut(' ')
    if not runs.is_empty() { runs.push(Run { text: "  " }) }
    runs.append([Run { text: key, style: key_style }, Run { text: " {meaning else ""}" }])
  }

  ui.styled_text(runs, wraps: false)
}
