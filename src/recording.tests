import random
import system { FakeDisk }
import ./helpers { Dcd, random_order }

with Fs, Disk, FileInfo, FileControl = FakeDisk.new()

fn save_converted(original: Recording, source_of: [Size], tuning: Tuning = Tuning {}) {
  molecule_of: List<Size> = source_of.map(origin => origin / 5)
  file_changes.save_by_writer("out", (edit writer) => {
    original.convert(source_of, molecule_of, edit writer, tuning)
  })
}

test "however it's read, a recording comes out as from a plain indexed copy" (seed: u64) {
  var rng = random.new(seed)
  format = Dcd {
    frames: rng.below(12),
    is_big_endian: rng.below(2) == 0,
    has_cell: rng.below(2) == 0,
  }

  atom_count = 1 + rng.below(40)
  source_of = copy random_order(edit rng, atom_count)[rng.below(atom_count)..]
  io.save("in", format.of_atoms(List.filled_by(atom_count, atom => atom)))

  tuning = Tuning { block_bytes: rng.below(2000), skip_bytes: rng.below(40) }
  save_converted(Recording.open("in"), source_of, tuning)
  expect io.read("out") == format.of_atoms(source_of)
}

test "a long stretch of omitted atoms isn't read" {
  layout = Layout { order: :little, has_cell: false, atoms: 1000 }
  expect plan_reads(layout, [0, 2], 1, 100).map(span => (span.start, span.end))
    == [(0, 16), (4004, 4024), (8012, 8032), (12_020, 12_024)]
}

test "a recording that changes while it's read is refused" {
  io.save("in", Dcd { frames: 2 }.of_atoms([0, 1]))
  original = Recording.open("in")
  io.open_to_write("in").resize(each(200, 1000))
  expect save_converted(original, [1]) fails Unreadable {
    reason: io.Error { reason: :changed, .. },
  }

  expect not io.exists("out")
}
