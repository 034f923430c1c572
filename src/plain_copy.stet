// What a converted recording should hold, byte by byte. It's only for proofs, and works out the
// format's offsets for itself, so that a slip in dcd.stet can't change it.
//
// `contents` is the original file, and `header` is what was read from its start.
import ./dcd { ByteOrder, Header, Layout }

spec fn cell_size(layout: Layout) -> Int {
  if layout.has_cell { 4 + 48 + 4 } else { 0 }
}

spec fn record_size(atoms: Int) -> Int { 4 + 4 * atoms + 4 }

// Where an axis's record starts in a frame that has this many atoms.
pub spec fn record_at(layout: Layout, atoms: Int, axis: Int) -> Int {
  cell_size(layout) + axis * record_size(atoms)
}

pub spec fn frame_size(layout: Layout, atoms: Int) -> Int { record_at(layout, atoms, 3) }

pub spec fn frame_at(header: Header, atoms: Int, frame: Int) -> Int {
  header.bytes.size + frame * frame_size(header.layout, atoms)
}

// One of the four bytes that a number is written as.
pub spec fn number_byte(order: ByteOrder, number: Int, place: Int) -> u8? {
  rising = [number % 256, number / 256 % 256, number / 65_536 % 256, number / 16_777_216 % 256]
  u8.of(try rising.get(if order is :little { place } else { 3 - place }))
}

// Only the counts of frames and of atoms change.
pub spec fn header_byte(header: Header, atoms: Int, at: Int) -> u8? {
  atoms_at = header.bytes.size - 8
  if atoms_at <= at < atoms_at + 4 {
    return number_byte(header.layout.order, atoms, at - atoms_at)
  }

  if 8 <= at < 12 {
    return number_byte(header.layout.order, header.frames, at - 8)
  }

  header.bytes.get(at)
}

// Only the count of frames changes.
pub spec fn recounted_byte(header: Header, frames: Int, at: Int) -> u8? {
  if 8 <= at < 12 { number_byte(header.layout.order, frames, at - 8) } else { header.bytes.get(at) }
}

// The byte at offset `at` of the frame whose original starts at `original_at`.
pub spec fn frame_byte(
  layout: Layout,
  contents: [u8],
  source_of: [u32],
  original_at: Int,
  at: Int,
) -> u8? {
  if at < cell_size(layout) { return contents.get(original_at + at) }

  atoms = source_of.size
  axis = if at < record_at(layout, atoms, 1) {
    0
  } else if at < record_at(layout, atoms, 2) {
    1
  } else {
    2
  }

  offset = at - (record_at(layout, atoms, axis) + 4)
  if not (0 <= offset < 4 * atoms) {
    return number_byte(layout.order, 4 * atoms, (offset + 4) % 4)
  }

  axis_at = original_at + record_at(layout, layout.atoms, axis) + 4
  contents.get(axis_at + 4 * source_of[offset / 4] + offset % 4)
}

pub spec fn file_byte(header: Header, contents: [u8], source_of: [u32], at: Int) -> u8? {
  opaque
  if at < header.bytes.size { return header_byte(header, source_of.size, at) }

  frame = (at - header.bytes.size) / frame_size(header.layout, source_of.size)
  original_at = frame_at(header, header.layout.atoms, frame)
  frame_byte(
    header.layout,
    contents,
    source_of,
    original_at,
    at - frame_at(header, source_of.size, frame),
  )
}

pub proof fn in_frame(header: Header, contents: [u8], source_of: [u32], frame: Int, at: Int) {
  spec start = frame_at(header, source_of.size, frame)

  require frame >= 0 and start <= at < start + frame_size(header.layout, source_of.size)

  claim file_byte(header, contents, source_of, at) == frame_byte(
    header.layout,
    contents,
    source_of,
    frame_at(header, header.layout.atoms, frame),
    at - start,
  )
}

spec fn coordinate_at(header: Header, atoms: Int, frame: Int, axis: Int, atom: Int) -> Int {
  frame_at(header, atoms, frame) + record_at(header.layout, atoms, axis) + 4 + 4 * atom
}

// In every frame, each of a retained atom's coordinates has the four bytes of its source atom's.
pub proof fn keeps_coordinates(
  header: Header,
  contents: [u8],
  source_of: [u32],
  frame: Size,
  axis: Int,
  atom: Size,
  place: Int,
) {
  require 0 <= axis < 3 and atom < source_of.size and 0 <= place < 4

  spec to = coordinate_at(header, source_of.size, frame, axis, atom)
  spec from = coordinate_at(header, header.layout.atoms, frame, axis, source_of[atom])
  claim file_byte(header, contents, source_of, to + place) == contents.get(from + place)

  in_frame(header, contents, source_of, frame, to + place)
}

// A recording that held `kept` and had the header `earlier`, once it has gained the converted
// frames of `contents`.
pub spec fn appended_byte(
  earlier: Header,
  kept: [u8],
  header: Header,
  contents: [u8],
  source_of: [u32],
  at: Int,
) -> u8? {
  if at < earlier.bytes.size {
    return recounted_byte(earlier, earlier.frames + header.frames, at)
  }

  end = frame_at(earlier, earlier.layout.atoms, earlier.frames)
  if at < end { return kept_byte(earlier, kept, at) }
  file_byte(header, contents, source_of, at - end + header.bytes.size)
}

// An earlier frame's byte stays as it was. A marker is written afresh, which changes nothing if it
// was right.
pub spec fn kept_byte(header: Header, kept: [u8], at: Int) -> u8? {
  (layout, atoms) = (header.layout, header.layout.atoms)
  in_axes = (at - header.bytes.size) % frame_size(layout, atoms) - cell_size(layout)
  in_record = in_axes % record_size(atoms)
  if in_axes < 0 or 4 <= in_record < 4 + 4 * atoms { return kept.get(at) }
  number_byte(layout.order, 4 * atoms, in_record % 4)
}

pub spec fn is_same_order(source_of: [u32], atoms: Int) -> Bool {
  source_of.size == atoms and every atom, origin in source_of { origin == atom }
}
