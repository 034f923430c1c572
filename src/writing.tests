import file_details
import sim
import system { FakeDisk }
import ./conversion { Conversion, Tuning }
import ./helpers/dcd_files { Dcd, marker_at }
import ./recording { Recording }

with Fs, Disk, FileInfo, FileControl = FakeDisk.new()

const format = Dcd { frames: 60 }

fn save(job: Output) {
  draft = Draft.begin("out")
  write_draft(job, draft, () => {})
  draft.commit()
}

// Saves the atoms in reverse, in about ten segments. Saving `done` stands for what a run does
// between writing a draft and committing it.
fn save_reversed(original: Recording, meanwhile: concurrent fn() fails io.Error) {
  tuning = Tuning { tile_bytes: 250, segment_tiles: 2, skip_atoms: 0 }
  job = Output(Conversion(original, [2, 1, 0], [3], tuning))
  expect job.segment_count() > 2 * segments_between_syncs
  draft = Draft.begin("out")
  write_draft(job, draft, meanwhile)
  io.save("done", "")
  draft.commit()
}

test "whatever fails, and however the cores take turns, the recording is the old one or the new" {
  io.save("in", format.of_atoms([0, 1, 2]))
  if each(false, true) { file_details.make_symlink("linked", "out") }
  io.save("out", "old")
  var is_saved = false
  simulate(() => {
    save_reversed(Recording.open("in"), () => {}) catch _ { return }
    is_saved = true
  })

  Disk.restart(Sim.below(9))
  if io.read("out") == "old" {
    expect not is_saved
  } else {
    expect io.read("out") == format.of_atoms([2, 1, 0]) and io.exists("done")
  }
}

// Whether every file that a reader would take for a recording, hidden or not, is one of these.
fn only_whole_recordings(whole: [List<u8>]) -> Bool {
  Fs.files.all((_, bytes) => not bytes.first_items(8).ends_with("CORD") or whole.has(bytes))
}

test "wherever a save stops, nothing in the folder passes for a recording unless it's whole" {
  short = Dcd { frames: 4 }
  whole = [short.of_atoms([0, 1, 2]), short.of_atoms([2, 1, 0])]
  io.save("in", whole[0])
  if each(false, true) { file_details.make_symlink("linked", "out") }

  // That's several segments, or only one.
  tuning = Tuning { tile_bytes: each(250, 1000), segment_tiles: 1, block_bytes: 1, skip_atoms: 0 }
  original = Recording.open("in")
  job = Output(Conversion(original, [2, 1, 0], [3], tuning))
  always(
    () => only_whole_recordings(whole),
    () => simulate(() => {
      save(job) catch _ {}
    }),
  )
}

test "nor does anything after a power cut, whichever writes it loses" {
  whole = [format.of_atoms([0, 1, 2]), format.of_atoms([2, 1, 0])]
  io.save("in", whole[0])
  if each(false, true) { file_details.make_symlink("linked", "out") }
  original = Recording.open("in")
  tuning = Tuning { tile_bytes: 2048, segment_tiles: 1, skip_atoms: 0 }
  job = Output(Conversion(original, [2, 1, 0], [3], tuning))

  // The last choice lets the save finish, so every change before that has had its turn.
  changes = each(0..=20)
  Disk.power_loss_after = changes
  save(job) catch _ { expect changes < 20 }
  Disk.restart(each(0..10))
  expect only_whole_recordings(whole)
}

test "the signature is saved whole, even if it's split between writes" {
  single = Dcd { frames: 1, is_big_endian: each(false, true) }
  io.save("in", single.of_atoms([0, 1, 2]))
  if each(false, true) { file_details.make_symlink("linked", "out") }
  original = Recording.open("in")
  tuning = Tuning { tile_bytes: each(3, 8, 9), segment_tiles: 1, skip_atoms: 0 }
  save(Output(Conversion(original, [1], [1], tuning)))
  expect io.read("out") == single.of_atoms([1])
}

test "the first damaged frame is the one that's reported, whichever core finds it" {
  var file = format.of_atoms([0, 1, 2])
  for frame in 7..60 { file.store_le32(marker_at(frame, 7), 0) }
  io.save("in", file)
  original = Recording.open("in")
  simulate(only: [], () => {
    expect save_reversed(original, () => {}) fails dcd.Error.damaged_frame(7)
  })

  expect io.list_names(".") == ["in"]
}

test "nothing is saved if the other work fails, which is reported before any damage" {
  var file = format.of_atoms([0, 1, 2])
  if each(false, true) { file.store_le32(marker_at(0, 0), 0) }
  io.save("in", file)
  expect save_reversed(Recording.open("in"), () => fail io.error("table", :full)) fails io.Error {
    reason: :full,
    ..,
  }

  expect io.list_names(".") == ["in"]
}

test "nothing is saved if the recording changes while it's read" {
  io.save("in", format.of_atoms([0, 1, 2]))
  original = Recording.open("in")
  io.open_to_write("in").resize(each(2000, 9000))
  expect save_reversed(original, () => {}) fails Unreadable {
    reason: io.Error { reason: :changed, .. },
  }

  expect io.list_names(".") == ["in"]
}

// The simulated writers finish too soon for the tests above to meet this.
test "a sync that fails while segments are being written stops the save" {
  draft = Draft.begin("out")
  draft.write_at(0, "frames")
  Disk.failing_syncs = 1
  with Segments = Progress { count: 2 * segments_between_syncs, begun: segments_between_syncs } {
    keep_syncing(draft)
    expect Segments.first_failure() is some(:unwritable(_))
    expect Segments.begin_next() is none
  }

  expect draft.commit() fails io.Error { .. }
  _ = take draft
  expect io.list_names(".").is_empty()
}

// Adds the atoms of `in` to `out` in reverse, in a few segments for each.
fn add_reversed() {
  (earlier, original) = (Recording.open("out"), Recording.open("in"))
  tuning = Tuning { tile_bytes: 250, segment_tiles: 1, skip_atoms: 0 }
  job = Output.after(earlier, Conversion(original, [2, 1, 0], [3], tuning), tuning)
  expect job.segment_count() >= 4
  save(job)
}

test "whatever fails, and however the cores take turns, frames are all added or none is" {
  part = Dcd { frames: 5, first_frame: 6 }.of_atoms([0, 1, 2])
  (before, after) = (Dcd { frames: 6 }.of_atoms([2, 1, 0]), Dcd { frames: 11 }.of_atoms([2, 1, 0]))
  io.save("in", part)
  if each(false, true) { file_details.make_symlink("linked", "out") }
  io.save("out", before)
  var is_saved = false
  always(
    () => only_whole_recordings([part, before, after]),
    () => simulate(() => {
      add_reversed() catch _ { return }
      is_saved = true
    }),
  )

  Disk.restart(Sim.below(9))
  expect io.read("out") == after or (io.read("out") == before and not is_saved)
}

test "damage in the earlier frames is reported before any in the new, whichever core finds it" {
  var earlier = Dcd { frames: 6 }.of_atoms([2, 1, 0]), part = Dcd { frames: 5 }.of_atoms([0, 1, 2])
  earlier.store_le32(earlier.size - 4, 0)
  part.store_le32(marker_at(0, 0), 0)
  io.save("out", earlier)
  io.save("in", part)
  simulate(only: [], () => {
    expect add_reversed() fails DamagedEarlier { problem: :damaged_frame(5) }
  })

  expect io.list_names(".") == ["in", "out"] and io.read("out") == earlier
}
