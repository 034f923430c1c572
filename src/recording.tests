import system { FakeDisk }
import ./helpers { Dcd }

with Fs, Disk, FileInfo, FileControl = FakeDisk.new()

fn save_converted(original: Recording, source_of: [Size]) {
  plan = Plan.compile(source_of, source_of, original.header.layout.atoms)
  file_changes.save_by_writer("out", (edit writer) => original.convert(plan, edit writer))
}

test "a recording that changes while it's read is refused" {
  io.save("in", Dcd { frames: 2 }.of_atoms([0, 1]))
  original = Recording.open("in")
  io.open_to_write("in").resize(each(200, 1000))
  expect save_converted(original, [1]) fails Unreadable {
    reason: io.Error { reason: :changed, .. },
  }

  expect not io.exists("out")
}
