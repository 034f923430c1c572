import ./helpers/dcd_files { Dcd, header_bytes, marker_at }

fn header_of(file: [u8]) -> Header {
  Header.parse(copy file[..header_size(file.first_items(opening_bytes), file.size)], file.size)
}

fn sample() -> List<u8> { Dcd { frames: 2 }.of_atoms([0, 1, 2]) }

fn sample_with(at: Size, number: u32) -> List<u8> {
  var file = sample()
  file.store_le32(at, number)
  file
}

// A frame's seams as they are in `converted`, or none if one is damaged.
fn converted_seams(frame: [u8], layout: Layout, converted: Layout) -> List<List<u8>>? {
  var seams = List<List<u8>>()
  for seam in 0..4 {
    var bytes = copy frame[layout.seam_at(seam)..][..layout.seam_bytes(seam)]
    if not layout.convert_seam(seam, converted, edit bytes) { return none }
    seams.push(bytes)
  }

  seams
}

test "a header and a frame are converted, in either byte order, with a cell or without" {
  dcd = Dcd { frames: 1, is_big_endian: each(false, true), has_cell: each(false, true) }
  file = dcd.of_atoms([0, 1, 2, 3, 4])
  header = header_of(file)
  converted = header.with_atoms(3)

  frame = file[header.bytes.size..]
  var output = copy converted.bytes
  for seam, bytes in converted_seams(frame, header.layout, converted.layout) else [] {
    output.extend(bytes)
    if seam < 3 {
      output.extend(frame[header.layout.coordinates_at(seam) + 4..][..12])
    }
  }

  expect output == dcd.of_atoms([1, 2, 3])
}

test "a count of frames that's too low is corrected" {
  expect sample().starts_with(header_of(sample_with(8, each(0, 1))).with_atoms(3).bytes)
}

test "an X-PLOR file's time step isn't taken for a flag" {
  var file = Dcd { frames: 2, has_cell: false }.of_atoms([0])
  file.store_le32(84, 0)
  file.store_le64(44, F64(0.002).bits())
  expect header_of(file).frames == 2
}

test "a file that's cut short anywhere is refused" {
  for size in 0..sample().size { expect header_of(sample()[..size]) fails _ }

  expect header_of(sample()[..sample().size - 1]) fails :partial_frame(1)
  expect header_of(sample_with(8, 3)) fails :missing_frames(3, 2)
}

test "a header that can't be honored is refused" {
  expect header_of(sample_with(each(0, 4, 88), 5)) fails :not_dcd
  expect header_of(sample_with(each(92, 180, 184, 188, 192), 0xffff_ffff)) fails :damaged_header
  expect header_of(sample_with(40, 1)) fails :unsupported("fixed atoms")
  expect header_of(sample_with(52, 1)) fails :unsupported("a fourth axis")
  expect header_of(sample_with(56, 1)) fails :unsupported("charges")
}

test "each of a frame's markers is checked" {
  file = sample_with(marker_at(0, each(0..8)), 16)
  layout = header_of(file).layout
  expect converted_seams(file[header_bytes..], layout, layout) is none
}

test "a header that's followed by more frames counts them all, and keeps the rest" {
  format = Dcd { frames: 2, is_big_endian: each(false, true), has_cell: each(false, true) }
  var added = Dcd { ..format, frames: 3 }.of_atoms([0, 1])
  (added[13], added[100]) = (1, 'B')  // Its first step and its title are its own.

  joined = header_of(format.of_atoms([0, 1])).followed_by(header_of(added))
  expect joined == header_of(Dcd { ..format, frames: 5 }.of_atoms([0, 1]))
}

test "frames can only follow others of the same shape" {
  format = Dcd { frames: each(0, 2) }
  added = header_of(format.of_atoms([0, 1]))
  expect header_of(format.of_atoms([0])).followed_by(added) fails :atoms(1)

  big = header_of(Dcd { ..format, is_big_endian: true }.of_atoms([0, 1]))
  expect big.followed_by(added) fails :order(:big)

  unboxed = header_of(Dcd { ..format, has_cell: false }.of_atoms([0, 1]))
  expect unboxed.followed_by(added) fails :has_cell(false)
  expect added.followed_by(unboxed) fails :has_cell(true)
}

test "the total has to fit in a header" {
  two = header_of(sample())
  expect Header { ..two, frames: 0x7fff_fffd }.followed_by(two).frames == 0x7fff_ffff
  expect Header { ..two, frames: 0x7fff_fffe }.followed_by(two) fails :too_many_frames
}
