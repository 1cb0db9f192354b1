// Runs the view for tests. A Session stands in for the terminal.
import extra/term_ui as ui
import ./app { App }
import ./khipu { Khipu, Observation }
import ./sketch { sketch }
import ./view

pub data Sitting { app: App, session: ui.Session = ui.Session.new((80, 24)), screen: Text = "" }

pub fn Sitting.new(take khipu: Khipu, columns: Size = 80, rows: Size = 24) -> Sitting {
  var sitting = Sitting { app: App.new(khipu), session: ui.Session.new((columns, rows)) }
  sitting.render()
  sitting
}

pub fn Sitting.render(edit self) {
  frame = @session.render((edit provider) => with ui.View = edit provider { view.show(edit @app) })
  @screen = frame.text()
}

// Types the keys in one burst.
pub fn Sitting.press(edit self, keys: Str) {
  @session.send_keys(keys)
  @render()
}

// Starts on a sketched khipu, and types each group of keys in one burst.
pub fn after(cords: Str, groups: [Str]) -> Sitting {
  var sitting = Sitting.new(sketch(cords))
  for group in groups { sitting.press(group) }
  sitting
}

pub fn Sitting.khipu(self) -> Khipu { @app.desk.khipu.value }
pub fn Sitting.first(self) -> Observation { @app.desk.khipu.cords[0].observed }
