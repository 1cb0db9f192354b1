// Runs the view for tests. A Session stands in for the terminal.
import extra/term_ui as ui
import ./app { App }
import ./key_codes { escape }
import ./khipu { Khipu, Observation }
import ./sketch { sketch }
import ./view

pub data Sitting { app: App, session: ui.Session = ui.Session.new((80, 24)), screen: Text = "" }

pub fn Sitting.new(take khipu: Khipu, columns: Size = 80, rows: Size = 24) -> Sitting {
  var sitting = Sitting { app: App.new(khipu), session: ui.Session.new((columns, rows)) }
  sitting.render()
  sitting
}

pub fn Sitting.render(edit self) {
  frame = @session.render((edit provider) => with ui.View = edit provider { view.show(edit @app) })
  @screen = frame.text()
}

// Types the keys in one burst.
pub fn Sitting.press(edit self, keys: Str) {
  @session.send_keys(keys)
  @render()
}

// Starts on a sketched khipu, and types each group of keys in one burst.
pub fn after(cords: Str, groups: [Str]) -> Sitting {
  var sitting = Sitting.new(sketch(cords))
  for group in groups { sitting.press(group) }
  sitting
}

// P1 = P2 + P3 is kept, with a comment, and P5 = P2 + P3 is rejected.
pub fn judged_twice() -> Sitting { after("50 20 30 7 50", ["Fkmsame color\rnj", escape]) }

// The lines inside the panel, without its border, its scroll bar or the line down a chosen sum.
pub fn Sitting.panel(self) -> List<Text> {
  @screen.lines().filter_map(line => {
    inside = (try line.strip_prefix("│")).trim_prefix("┆").trim_suffix("│").trim_suffix("┃").trim()
    if inside.is_empty() { none } else { copy inside }
  })
}

// What's shown in place of the first row of hints for transcribing, or "" if they're there.
pub fn Sitting.notice(self) -> Text {
  row = @screen.lines().last_items(2)[0]
  if row.starts_with("p pendant") { "" } else { copy row }
}

pub fn Sitting.khipu(self) -> Khipu { @app.desk.khipu.value }
pub fn Sitting.first(self) -> Observation { @app.desk.khipu.cords[0].observed }

// Sends one of the events that the screen is listening for.
pub fn Sitting.choose(edit self, choice: u8) {
  events = @session.active_events()
  @session.send_event(events[choice % events.size])
  @render()
}
