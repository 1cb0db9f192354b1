// Keeps a terminal that has stopped taking output from freezing the program. An ordinary write
// blocks every task until the terminal takes it, so a signal would end the program before it could
// save. Here those writes are held back, and go out with the next frame, whose wait a signal ends.
import screen_io { ScreenIo }
import system { Stdout }
import tasks

pub shared port Backlog = HeldOutput { add, take_all, set_suspending, take_suspending }

pub data HeldOutput { bytes: List<u8> = [], is_suspending: Bool = false }

fn HeldOutput.add(edit self, more: [u8]) { @bytes.extend(more) }
fn HeldOutput.take_all(edit self) -> List<u8> { replace(edit @bytes, []) }
fn HeldOutput.set_suspending(edit self, is_suspending: Bool) { @is_suspending = is_suspending }
fn HeldOutput.take_suspending(edit self) -> Bool { replace(edit @is_suspending, false) }

// Writes what's held. This blocks until the terminal has taken it.
pub fn release() { Stdout.write(Backlog.take_all()) }

// Provide this outside the screen's own ScreenIo, so that it gets what that writes.
pub data PatientOutput {}

pub PatientOutput is Stdout {
  fn write(self, data: [u8]) { Backlog.add(data) }

  fn flush(self) -> Stdout.flush {
    if not Backlog.take_suspending() { return :done }
    release()
    Stdout.flush()
  }

  // A frame that's canceled halfway doesn't wait to finish. The rest of it is held.
  fn write_unbuffered(self, data: [u8], _more_ms: Int) -> Stdout.write_unbuffered {
    held = Backlog.take_all()
    output = held + data
    match Stdout.write_unbuffered(output, 0) {
      :done => :done
      :torn(written) => {
        Backlog.add(output[written..])
        :done
      }
      unwritten => {
        Backlog.add(held)
        unwritten
      }
    }
  }
}

// Provide this inside the screen's own ScreenIo.
pub data PatientScreen {}

pub PatientScreen is ScreenIo {
  forward size, palette, is_full_screen, hold, release, draw, write, read, wait_for_resize

  // The shell needs its screen back before the program stops, so that one flush can't be held. It's
  // made only once the terminal has taken all that came before it.
  fn suspend(self) -> ScreenIo.suspend {
    match ScreenIo.draw("") {
      :done => if tasks.is_canceled() { return :canceled }
      :timed_out => return :timed_out
      :canceled => return :canceled
      :malformed => return :malformed
    }

    Backlog.set_suspending(true)
    outcome = ScreenIo.suspend()
    Backlog.set_suspending(false)
    outcome
  }
}
