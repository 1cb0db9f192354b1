// Keeps the khipu's file up to date, without ever replacing what another program put there.
import io
import ./file_format
import ./khipu { Khipu }

// How long a save waits for another desk's save of the same file.
const longest_wait = 2s

pub data ChangedElsewhere {}

ChangedElsewhere is Shown {
  fn text(self) -> LogLine { "another program has changed the file" }
}

pub type Storage {
  path: Path,
  // The contents that may be replaced. A save that fails may have taken effect or not, so there are
  // then two.
  own_contents: List<Frozen<List<u8>>>,
  // The khipu that was last read or written, or none if a save has failed.
  saved: Frozen<Khipu>?,
  // Until there's been a change to save, this desk has nothing to lose.
  has_work: Bool = false,
}

// If there's no file, this returns `fresh`, and the file is made at the first change.
pub fn open(take path: Path, take fresh: Khipu) -> (Storage, Khipu) {
  claim never uses files except [files.read]

  contents = io.read(path) catch io.Error { reason: :missing, .. } {
    return (Storage { path, own_contents: [], saved: Frozen.of(fresh) }, fresh)
  }

  khipu = file_format.decode(contents)
  (Storage { path, own_contents: [Frozen.of(contents)], saved: Frozen.of(khipu) }, khipu)
}

pub fn Storage.has_file(self) -> Bool { not @own_contents.is_empty() }
pub fn Storage.is_behind(self, khipu: Frozen<Khipu>) -> Bool { @saved != khipu }

// A file that can't be read may have lost the work too. Saving again will say what's wrong with it.
fn Storage.is_intact(self) -> Bool {
  found = io.read(@path) catch io.Error(_) { return false }
  @own_contents.any(own => own.value == found)
}

// Call this even if the khipu hasn't changed, since its file may have been replaced or removed.
pub fn Storage.save(edit self, khipu: Frozen<Khipu>) {
  // A khipu counts as saved only once its own file has been written, so a failed save is retried.
  claim before io.update(path, _, _, _) { identical(path, old @path) }
  claim if succeeds and old @saved != khipu { io.update returned _ }
  claim if succeeds { @saved == khipu } else { @saved is none }

  // Once there's work to lose, no save succeeds without writing the file or finding it intact.
  claim @has_work == (old @has_work or old @saved != khipu)
  claim if succeeds and @has_work { io.update returned _ or Storage.is_intact returned true }

  if not @is_behind(khipu) and (not @has_work or @is_intact()) { return }
  (@saved, @has_work) = (none, true)
  contents = Frozen.of(file_format.encode(khipu.value).into_bytes())
  io.update(@path, wait: longest_wait, found => {
    if found is some(bytes) and not @own_contents.any(own => own.value == bytes) {
      fail ChangedElsewhere {}
    }

    @own_contents.retain(own => found is some(bytes) and own.value == bytes)
    @own_contents.push(contents)
    copy contents.value
  })

  (@own_contents, @saved) = ([contents], khipu)
}

// Saves a khipu under a new name in the working folder, and returns that name.
pub fn rescue(khipu: Khipu) -> Text {
  // It never replaces a file.
  claim never uses files except [io.save_new]
  claim if succeeds { io.save_new returned _ }

  save_numbered(file_format.encode(khipu), number => "rescued-khipu-{number}.json")
}

// Saves a report under a new name in the working folder, and returns that name.
pub fn save_report(report: Str) -> Text {
  // It never replaces a file.
  claim never uses files except [io.save_new]
  claim if succeeds { io.save_new returned _ }

  save_numbered(report, number => "khipu-report-{number}.txt")
}

// Uses the lowest number from 1 whose name is free.
fn save_numbered(contents: Str, name_for: fn(Int) -> Text) -> Text {
  var number = 0
  loop {
    number += 1
    name = name_for(number)
    io.save_new("./{name}", contents, wait: longest_wait) catch io.Error { reason: :exists, .. } {
      continue
    }

    return name
  }
}
