import io
import random
import system { FakeDisk }
import ./helpers/dcd_files { Dcd, declaring, marker_at }
import ./helpers/generators { random_order, random_tuning }
import ./recording { Unreadable }

with Fs, Disk, FileInfo, FileControl = FakeDisk.new()

// The file `earlier`, followed by these atoms of the file `in`.
fn joined(source_of: [Size], tuning: Tuning = Tuning {}) -> List<u8> {
  (earlier, original) = (Recording.open("earlier"), Recording.open("in"))
  added = Conversion(original, source_of.map(origin => u32(origin)), [u32(source_of.size)], tuning)
  job = Output.after(earlier, added, tuning)
  var file = List<u8>(), buffers = job.new_buffers()
  for segment in 0..job.segment_count() {
    job.write_segment(segment, edit buffers, (at, bytes) => {
      expect at == file.size
      file.extend(bytes)
    })
  }

  expect job.size() == file.size
  file
}

test "however they're read, the earlier frames stay, and the converted ones follow" (seed: u64) {
  var rng = random.new(seed)
  first = Dcd {
    frames: rng.below(6),
    is_big_endian: rng.below(2) == 0,
    has_cell: rng.below(2) == 0,
    title: "1".repeat(rng.below(200)),
  }

  second = Dcd {
    ..first,
    frames: rng.below(6),
    first_frame: first.frames,
    title: "2".repeat(rng.below(200)),
  }

  atom_count = 1 + rng.below(40)
  source_of = copy random_order(edit rng, atom_count)[rng.below(atom_count)..]
  var earlier = first.of_atoms(source_of)
  if rng.below(2) == 0 { earlier = declaring(0, earlier) }
  io.save("earlier", earlier)
  io.save("in", second.of_atoms(List.filled_by(atom_count, atom => atom)))

  expect joined(source_of, random_tuning(edit rng))
    == Dcd { ..first, frames: first.frames + second.frames }.of_atoms(source_of)
}

test "each of a frame's markers is checked, and damage is blamed on the right recording" {
  good = Dcd { frames: 3 }.of_atoms([0, 1, 2])
  var damaged = copy good
  damaged.store_le32(marker_at(1, each(0..8)), 16)
  tuning = Tuning { skip_atoms: each(0, 3) }

  io.save("earlier", damaged)
  io.save("in", good)
  expect joined([2, 1, 0], tuning) fails DamagedEarlier { problem: :damaged_frame(1) }

  io.save("earlier", good)
  io.save("in", damaged)
  expect joined([2, 1, 0], tuning) fails dcd.Error.damaged_frame(1)
}

test "either recording is refused if it changes while it's read" {
  names: List<Path> = ["earlier", "in"]
  for name in names { io.save(name, Dcd { frames: 2 }.of_atoms([0])) }
  (earlier, original) = (Recording.open("earlier"), Recording.open("in"))
  job = Output.after(earlier, Conversion(original, [0], [1]))
  job.refuse_if_changed()

  io.open_to_write(names[each(0, 1)]).add("more")
  expect job.refuse_if_changed() fails Unreadable { reason: io.Error { reason: :changed, .. } }
}
