// Keeps a terminal that has stopped taking output from freezing the program. An ordinary write
// blocks every task until the terminal takes it, so a signal would end the program before it could
// save. Here those writes are held back, and go out with the next frame, whose wait a signal ends.
//
// Output passes through three layers, which main.run_on_screen provides:
// 1. CarefulSuspend is the ScreenIo that the widgets call. It changes only what Ctrl-Z does.
// 2. The terminal's own ScreenIo turns those calls into writes to Stdout.
// 3. DeferredWrites is that Stdout. It keeps what would block in the Backlog.
import screen_io { ScreenIo }
import system { Stdout }
import tasks

// The bytes that the terminal hasn't been sent yet.
pub shared port Backlog = ByteQueue { add, take_all }

pub data ByteQueue { bytes: List<u8> = [] }

fn ByteQueue.add(edit self, more: [u8]) { @bytes.extend(more) }
fn ByteQueue.take_all(edit self) -> List<u8> { replace(edit @bytes, []) }

// This blocks until the terminal has taken all of it.
pub fn write_backlog() { Stdout.write(Backlog.take_all()) }

// How CarefulSuspend tells DeferredWrites that one flush may block.
pub shared port FlushPermit = OneUsePermit { grant, revoke, use_up }

pub data OneUsePermit { is_granted: Bool = false }

fn OneUsePermit.grant(edit self) { @is_granted = true }
fn OneUsePermit.revoke(edit self) { @is_granted = false }
fn OneUsePermit.use_up(edit self) -> Bool { replace(edit @is_granted, false) }

pub data DeferredWrites {}

pub DeferredWrites is Stdout {
  fn write(self, data: [u8]) { Backlog.add(data) }

  fn flush(self) -> Stdout.flush {
    if not FlushPermit.use_up() { return :done }
    write_backlog()
    Stdout.flush()
  }

  // A frame that's canceled halfway doesn't wait to finish. The rest of it is held.
  fn write_unbuffered(self, data: [u8], _more_ms: Int) -> Stdout.write_unbuffered {
    held = Backlog.take_all()
    output = held + data
    match Stdout.write_unbuffered(output, 0) {
      :done => :done
      :torn(written) => {
        Backlog.add(output[written..])
        :done
      }
      unwritten => {
        Backlog.add(held)
        unwritten
      }
    }
  }
}

pub data CarefulSuspend {}

pub CarefulSuspend is ScreenIo {
  forward size, palette, is_full_screen, hold, release, draw, write, read, wait_for_resize

  // The shell needs its screen back before the program stops, so that one flush can't be held. It's
  // made only once the terminal has taken all that came before it.
  fn suspend(self) -> ScreenIo.suspend {
    match ScreenIo.draw("") {
      :done => if tasks.is_canceled() { return :canceled }
      :timed_out => return :timed_out
      :canceled => return :canceled
      :malformed => return :malformed
    }

    FlushPermit.grant()
    outcome = ScreenIo.suspend()
    FlushPermit.revoke()
    outcome
  }
}
