import sim
import system { FakeDisk }
import ./sketch { sketch }

with Fs, Disk, FileInfo, FileControl = FakeDisk.new()

fn reopened() -> Khipu { open("k.json", Khipu.new()).1 }

test "a failing disk never damages the file, or makes our own save look like another's" {
  versions = ["1", "1 2", "1 2 3", "1 2 3 4"].map(cords => Frozen.of(sketch(cords)))
  var storage = open("k.json", Khipu.new()).0
  storage.save(versions[0])
  simulate(() => {
    for version in versions[1..3] {
      storage.save(version) catch io.Error(_) {}
    }
  })

  expect versions[..3].has(Frozen.of(reopened()))
  storage.save(versions[3])
  Disk.restart(0)
  expect reopened() == versions[3].value
}

test "a crash leaves the old khipu or the new one" {
  (before, after) = (sketch("1"), sketch("1 2"))
  io.save("k.json", file_format.encode(before))
  simulate(() => sim.with_crashes(() => {
    {
      var storage = open("k.json", Khipu.new()).0
      storage.save(Frozen.of(after))
    } catch io.Error(_) {}
  }))

  Disk.restart(Sim.below(9))
  expect reopened() == before or reopened() == after
}

type Version = Int where 0 <= it <= 2

// Another program may write any version, even one that this desk saved earlier.
type Event = save(Version) | other_saves(Version) | other_empties | other_deletes | reopen

fn version(number: Version) -> Khipu { sketch(["", "5", "7"][number]) }
fn file() -> List<u8>? { Fs.files.get("k.json") }

test "a save leaves the work in the file or fails, and replaces only what this desk knows" (
  events: List<Event>,
) {
  var (storage, opened) = open("k.json", Khipu.new())
  var known = file(), has_work = false
  for event in events.first_items(12) {
    match event {
      :other_saves(number) => io.save("k.json", file_format.encode(version(number)))
      :other_empties => io.save("k.json", "")
      :other_deletes => io.remove("k.json")
      :reopen if file() is some([]) => expect open("k.json", Khipu.new()) fails _
      :reopen => {
        (storage, opened) = open("k.json", Khipu.new())
        (known, has_work) = (file(), false)
      }
      :save(number) => {
        (khipu, before) = (version(number), file())
        if khipu == opened and not has_work {
          storage.save(Frozen.of(khipu))
          expect file() == before
        } else if before is none or before == known {
          storage.save(Frozen.of(khipu))
          expect file() == file_format.encode(khipu).into_bytes()
          (known, has_work) = (file(), true)
        } else {
          expect storage.save(Frozen.of(khipu)) fails ChangedElsewhere {}
          expect file() == before
          has_work = true
        }
      }
    }
  }
}

test "any khipu comes back from its file, and from a rescue" (khipu: Khipu) {
  var storage = open("k.json", Khipu.new()).0
  storage.save(Frozen.of(khipu))
  expect reopened() == khipu
  expect open("./{rescue(khipu)}", Khipu.new()).1 == khipu
}

test "a file that can't be read isn't taken for a missing one" {
  io.save("k.json", file_format.encode(sketch("5")))
  Fs.denied.push("k.json")
  expect open("k.json", Khipu.new()) fails io.Error { reason: :denied, .. }
}

test "a version that another program put back isn't replaced, though this desk once saved it" {
  var storage = open("k.json", Khipu.new()).0
  for number in 1..=2 { storage.save(Frozen.of(version(number))) }
  io.save("k.json", file_format.encode(version(1)))
  expect storage.save(Frozen.of(version(0))) fails ChangedElsewhere {}
  expect reopened() == version(1)
}
