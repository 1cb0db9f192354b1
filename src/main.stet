// khipu [--sample] [FILE]
//
// Records the cords and knots of a khipu on the whole terminal, and saves each change in FILE.
import cli
import io
import screen_io { ScreenIo }
import system { Stdout }
import terminal
import extra/term_ui as ui
import ./app { App }
import ./file_format
import ./khipu { Khipu }
import ./palette { Palette }
import ./patient_screen {
  Backlog, ByteQueue, CarefulSuspend, DeferredWrites, FlushPermit, OneUsePermit,
}
import ./report
import ./sample
import ./storage { Storage }
import ./view

// Records the cords and knots of a khipu, and looks for sums. Each change is saved in FILE, which
// is khipu.json unless you name another.
data Options {
  file: cli.File?,
  sample: Bool,  // start from an invented khipu, in invented-sample.json unless you name a FILE
}

Options is cli.Cli { file as "FILE" }

// How long the program has to finish after a signal such as SIGTERM.
const time_to_stop = 5s

const save_delay = 250ms
const recheck_delay = 2s

// A file is only ever written by an update, which sees what it replaces, or under a new name.
claim never uses files except [files.read, io.update, io.save_new]

// Why the last save failed, and the file that has the work instead, if one could be written.
data Unsaved { reason: LogLine, rescue: Text? }

type State { app: App, storage: Storage, unsaved: Unsaved? = none }

// A change is saved soon. Between changes, a slower timer retries a save that failed, and notices
// if the file no longer holds one that succeeded.
fn autosave(edit state: State) {
  if not state.storage.is_behind(state.app.desk.khipu) {
    state.app.save_status = if state.storage.has_file() { :saved } else { :no_file }
  } else if state.app.save_status is not :failed(_) {
    state.app.save_status = :saving
  }

  is_due = if state.app.save_status is :saving {
    ui.every("save", save_delay)
  } else {
    ui.every("recheck", recheck_delay)
  }

  if is_due {
    state.storage.save(state.app.desk.khipu) catch e { state.app.save_status = :failed("{e}") }
  }
}

fn write_report(edit app: App) {
  // Reporting changes nothing on the desk, and replaces no file.
  claim identical(app.desk, old app.desk)
  claim never uses files except [io.save_new]

  name = storage.save_report(report.text(app.desk.khipu.value)) catch e {
    app.notice = "Can't write the report: {e}"
    return
  }

  app.notice = "The report is in {name}"
}

fn run_view(edit state: State) -> ui.Ending {
  state.app.palette = Palette(ScreenIo.palette())
  ui.run(
    edit state,
    ui.Options { uses_mouse: false },
    (edit draft, edit provider) => with ui.View = edit provider {
      autosave(edit draft)
      view.show(edit draft.app)
      if replace(edit draft.app.wants_report, false) { write_report(edit draft.app) }
    },
  )
}

// Runs the view so that a stalled terminal can't freeze it. What isn't sent is left in the Backlog.
fn run_without_blocking(edit state: State, screen: terminal.Screen) -> ui.Ending {
  with FlushPermit = OneUsePermit {}, Stdout = DeferredWrites {} {
    // ScreenIo is provided twice, since CarefulSuspend only wraps the terminal's own. Each provider
    // calls those outside it, so the order matters.
    with ScreenIo = screen.io() {
      with ScreenIo = CarefulSuspend {} { run_view(edit state) }
    }
  }
}

fn save_or_rescue(edit state: State) -> Unsaved? {
  // It prints nothing, so it never waits for the terminal. While the screen is up, nor does the
  // log.
  claim never uses Stdout
  claim never uses Console

  // The work goes in its own file, or else one rescue is tried.
  claim (result is none) == (Storage.save returned _)
  claim storage.rescue.calls.size == if result is none { 0 } else { 1 }

  khipu = state.app.desk.khipu
  state.storage.save(khipu) catch e {
    rescue: Text? = storage.rescue(khipu.value) catch _ { none }
    return Unsaved { reason: "{e}", rescue }
  }

  none
}

// Takes over the terminal, runs the view until it ends, and then puts the terminal back.
fn run_on_screen(edit state: State) -> u8 {
  (ending, received) = terminal.full_screen(time_to_stop, screen => with Backlog = ByteQueue {} {
    ended = run_without_blocking(edit state, screen)

    // The work is kept however the session ended, and before anything blocks on the terminal.
    state.unsaved = as_cleanup(() => save_or_rescue(edit state))
    patient_screen.write_backlog()
    ended
  }) catch e {
    return io.report(1, "khipu: can't use the terminal: {e}")
  }

  // If a signal stopped the program, it exits by that signal once main has returned.
  if received is some(signal) { Signals.exit_with_signal(signal) }
  match ending {
    :quit => 0
    :interrupted => 130  // as a shell reports Ctrl-C
  }
}

fn main() -> u8 {
  options = cli.read<Options>("khipu") catch e { return cli.report(e) }
  usual_path: Path = if options.sample { "invented-sample.json" } else { "khipu.json" }
  path = options.file?.path() else usual_path
  fresh = if options.sample { sample.invented() } else { Khipu.new() }
  (opened, khipu) = storage.open(path, fresh) catch e {
    return io.report(1, "khipu: can't open {path.display()}: {e}")
  }

  if options.sample and not khipu.is_invented {
    return io.report(1, "khipu: {path.display()} holds another khipu, so the sample can't go there")
  }

  var state = State { app: App.new(khipu), storage: opened }
  exit_code = run_on_screen(edit state)
  unsaved = state.unsaved else return exit_code
  Log.line("khipu: can't save {path.display()}: {unsaved.reason}")
  if unsaved.rescue is some(name) { return io.report(1, "khipu: your work is in {name} instead") }

  Console.print(file_format.encode(state.app.desk.khipu.value))
  io.report(1, "khipu: no other file could be written either, so your work is printed")
}
