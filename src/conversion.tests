import io
import random
import system { FakeDisk }
import ./helpers/dcd_files { Dcd, marker_at }
import ./helpers/generators { random_order, random_tuning }
import ./helpers/sketches { stretch_sizes }
import ./recording { Unreadable }

with Fs, Disk, FileInfo, FileControl = FakeDisk.new()

// Makes the segments from last to first, to show that none depends on another.
fn converted(original: Recording, source_of: [Size], tuning: Tuning = Tuning {}) -> List<u8> {
  origins = source_of.map(origin => u32(origin))
  job = Conversion(original, origins, stretch_sizes(source_of.map(origin => origin / 5)), tuning)
  var output = List.filled(job.size(), u8(0xee)), buffers = job.new_buffers()
  for segment in reverse 0..job.segment_count() {
    job.write_segment(segment, edit buffers, (at, bytes) => {
      expect at % tuning.tile_bytes == 0
      output[at..at + bytes.size].copy_from(bytes)
    })
  }

  original.refuse_if_changed()
  output
}

test "however it's read, a recording comes out as from a plain indexed copy" (seed: u64) {
  var rng = random.new(seed)
  format = Dcd {
    frames: rng.below(12),
    is_big_endian: rng.below(2) == 0,
    has_cell: rng.below(2) == 0,
  }

  atom_count = 1 + rng.below(40)
  source_of = copy random_order(edit rng, atom_count)[rng.below(atom_count)..]
  io.save("in", format.of_atoms(List.filled_by(atom_count, atom => atom)))

  tuning = random_tuning(edit rng)
  expect converted(Recording.open("in"), source_of, tuning) == format.of_atoms(source_of)
}

test "each of a frame's markers is checked, however it's read" {
  var file = Dcd { frames: 3 }.of_atoms([0, 1, 2])
  file.store_le32(marker_at(1, each(0..8)), 16)
  io.save("in", file)
  expect converted(Recording.open("in"), [1], Tuning {
    skip_atoms: each(0, 3),
  }) fails dcd.Error.damaged_frame(1)
}

test "a recording that changes while it's read is refused" {
  io.save("in", Dcd { frames: 2 }.of_atoms([0, 1]))
  original = Recording.open("in")
  io.open_to_write("in").resize(each(200, 1000))
  expect converted(original, [1]) fails Unreadable { reason: io.Error { reason: :changed, .. } }
}
