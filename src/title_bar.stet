// The top of every screen: the khipu's title and note, and how its saving is going.
import extra/term_ui as ui
import extra/tui { Run, Style }
import ./app { App, SaveStatus }
import ./wording

pub fn show(app: App) {
  khipu = app.desk.khipu
  ui.row(gap: 1, () => {
    if khipu.is_invented { invented_label() }

    heading: List<Run> = [
      Run { text: wording.title(khipu.value), style: Style { bold: true } },
      Run { text: "  {wording.on_one_line(khipu.note)}", style: Style { dim: true } },
    ]
    ui.styled_text(heading, wraps: false, width: :fill)
    ui.label(status_word(app.save_status), style: Style { dim: true })
  })

  if app.save_status is :failed(reason) {
    ui.text(
      "NOT SAVED: {reason}. If you quit, your work will go in a separate file.",
      style: Style { color: :red, bold: true },
    )
  }
}

// Its width is fixed, so that on a narrow screen the title and the status give way first.
pub fn invented_label() {
  text = " INVENTED SAMPLE "
  ui.label(
    text,
    style: Style { color: :yellow, bold: true, reverse: true },
    width: :fixed(text.size),
  )
}

table status_word(status: SaveStatus) -> Str {
  :no_file   => "no changes yet"
  :saving    => "saving…"
  :saved     => "saved"
  :failed(_) => ""
}
