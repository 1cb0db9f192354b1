import sim
import system { FakeDisk }
import ./sketch { sketch }

with Fs, Disk, FileInfo, FileControl = FakeDisk.new()

fn reopened() -> Khipu { open("k.json", Khipu.new()).1 }

test "a failing disk never damages the file, or makes our own save look like another's" {
  versions = ["1", "1 2", "1 2 3", "1 2 3 4"].map(cords => Frozen.of(sketch(cords)))
  var storage = open("k.json", Khipu.new()).0
  storage.save(versions[0])
  simulate(() => {
    for version in versions[1..3] {
      storage.save(version) catch io.Error(_) {}
    }
  })

  expect versions[..3].has(Frozen.of(reopened()))
  storage.save(versions[3])
  Disk.restart(0)
  expect reopened() == versions[3].value
}

test "a crash leaves the old khipu or the new one" {
  (before, after) = (sketch("1"), sketch("1 2"))
  io.save("k.json", file_format.encode(before))
  simulate(() => sim.with_crashes(() => {
    {
      var storage = open("k.json", Khipu.new()).0
      storage.save(Frozen.of(after))
    } catch io.Error(_) {}
  }))

  Disk.restart(Sim.below(9))
  expect reopened() == before or reopened() == after
}
