// Writes recordings for tests to read, and to compare outputs with.

// A plain DCD writer, whose coordinates are arbitrary bits that depend on the frame, the axis and
// the atom's id. So the right conversion of a recording is the recording of the retained ids.
pub data Dcd {
  frames: Size,
  is_big_endian: Bool = false,
  has_cell: Bool = true,
  first_frame: Size = 0,  // A later part of a simulation goes on from an earlier one.
  title: Text = "A test".pad_end(80),
}

pub fn Dcd.of_atoms(self, ids: [Size]) -> List<u8> {
  var settings = [u32(0); 20]
  (settings[0], settings[2], settings[10], settings[19]) =
    (u32(@frames), 500, u32(Int(@has_cell)), 24)

  var file = @record(concat(["CORD", @words(settings)]))
  file.append(@record(concat([@words([1]), @title])))
  file.append(@record(@words([u32(ids.size)])))
  for frame in @first_frame..@first_frame + @frames {
    if @has_cell { file.append(@record(@words([u32(frame + 7); 12]))) }
    for axis in 0..3 {
      file.append(@record(@words(ids.map(id => coordinate(frame, axis, id)))))
    }
  }

  file
}

// In frame 0, atom 3 is at a signaling NaN, a negative zero and a subnormal number.
fn coordinate(frame: Int, axis: Int, id: Int) -> u32 {
  odd_floats: [u32; 3] = [0x7fa0_0001, 0x8000_0000, 1]
  odd_floats[axis] +% u32.wrap(frame * 1_000_003 + (id - 3) * 2_654_435_761)
}

fn Dcd.words(self, numbers: [u32]) -> List<u8> {
  var bytes = List<u8>()
  for number in numbers {
    if @is_big_endian { bytes.put_be32(number) } else { bytes.put_le32(number) }
  }

  bytes
}

fn Dcd.record(self, body: [u8]) -> List<u8> {
  marker = @words([u32(body.size)])
  concat([marker, body, marker])
}

// Where the first frame begins, if the title has 80 bytes: after the records of the settings, the
// title and the count of atoms. A record has a marker of 4 bytes at each end.
pub const header_bytes = (8 + 84) + (8 + 84) + (8 + 4)

// A frame of three atoms has a record for the unit cell, and then one for each axis.
const frame_bytes = (8 + 48) + 3 * (8 + 3 * 4)
const marker_offsets: List<Size> = [0, 52, 56, 72, 76, 92, 96, 112]

// Where one of a frame's eight markers is, in a recording of three atoms with a unit cell.
pub fn marker_at(frame: Size, marker: Size) -> Size {
  header_bytes + frame * frame_bytes + marker_offsets[marker]
}

// The same little-endian recording, with another count of frames in its header.
pub fn declaring(frames: u32, take file: List<u8>) -> List<u8> {
  var changed = file
  changed.store_le32(8, frames)
  changed
}

// The tests that damage a marker would prove little if they missed it.
test "each marker is where `marker_at` says, and holds its record's size" {
  (file, marker) = (Dcd { frames: 2 }.of_atoms([0, 1, 2]), each(0..8))
  expect file.le32(marker_at(each(0, 1), marker)) == if marker < 2 { 48 } else { 12 }
  expect file.size == marker_at(2, 0)
}
