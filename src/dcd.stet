// The DCD recording format. A file is a series of records, each with its size in bytes before and
// after it. The header has three: the settings, the title and the number of atoms. Each frame then
// has the unit cell if the settings say so, and a record for each axis with a coordinate per atom.
import ./plain_copy
import ./shuffle { coordinate_bytes }

pub type Error =
  | not_dcd
  | damaged_header
  | unsupported(feature: Text)
  | partial_frame(whole_frames: Size)
  | missing_frames(declared: Int, found: Size)
  | damaged_frame(index: Size)

pub fn Error.message(self) -> Text {
  match self {
    :not_dcd => "it isn't a DCD recording"
    :damaged_header => "its header is damaged"
    :unsupported(feature) => "recordings with {feature} aren't supported"
    :partial_frame(whole_frames) => "it ends partway through frame {whole_frames + 1}"
    :missing_frames(declared, found) => "it declares {declared} frames, but has only {found}"
    :damaged_frame(index) => "frame {index + 1} is damaged"
  }
}

const marker_bytes = 4
const settings_bytes = 84
const cell_bytes = 48

// Offsets in the file
const frame_count_at = 8
const fixed_atoms_at = 40
const has_cell_at = 48
const has_fourth_axis_at = 52
const has_charges_at = 56
const charmm_version_at = 84
const title_at = settings_bytes + 2 * marker_bytes

// How much of a file `header_size` needs.
pub const opening_bytes = title_at + marker_bytes

pub type ByteOrder = little | big

fn ByteOrder.load(self, bytes: [u8], at: Size) -> u32 {
  claim at + 4 <= bytes.size
  claim every i in at..at + 4 { bytes[i] == plain_copy.number_byte(self, result, i - at) }

  if self is :little { bytes.load_le32(at) } else { bytes.load_be32(at) }
}

fn ByteOrder.store(self, edit bytes: [u8], at: Size, number: u32) {
  claim every i, byte in bytes {
    if at <= i < at + 4 {
      byte == plain_copy.number_byte(self, number, i - at)
    } else {
      byte == (old bytes)[i]
    }
  }

  if self is :little { bytes.store_le32(at, number) } else { bytes.store_be32(at, number) }
}

// Whether a record of `size` bytes starts at `at`, counting from its first marker.
fn ByteOrder.has_record(self, bytes: [u8], at: Size, size: Size) -> Bool {
  @load(bytes, at) == size and @load(bytes, at + marker_bytes + size) == size
}

// An axis's size has to fit in a marker, which is signed.
pub type AtomCount = Int where 0 < it < 1 << 29

// The shape of every frame of a recording.
pub data Layout { order: ByteOrder, has_cell: Bool, atoms: AtomCount }

pub fn Layout.frame_bytes(self) -> Size { @axis_at(3) }

fn Layout.axis_bytes(self) -> Size { @atoms * coordinate_bytes }

// Where an axis's first marker is in a frame.
fn Layout.axis_at(self, axis: Int) -> Size {
  cell = if @has_cell { cell_bytes + 2 * marker_bytes } else { 0 }
  cell + axis * (@axis_bytes() + 2 * marker_bytes)
}

pub type Header {
  pub readonly bytes: List<u8>,
  pub readonly layout: Layout,
  pub readonly frames: Size,
}

// A reader knows a DCD by its first marker and the word CORD. Converting doesn't change them.
pub const signature_bytes = marker_bytes + 4

pub fn Header.signature(self) -> [u8] { @bytes[..signature_bytes] }

fn byte_order(opening: [u8]) -> ByteOrder {
  if opening.size < opening_bytes or not opening[marker_bytes..].starts_with("CORD") {
    fail Error.not_dcd
  }

  ByteOrder.all.first_where(order => order.has_record(opening, 0, settings_bytes))
    else fail Error.not_dcd
}

pub fn header_size(opening: [u8], file_size: Size) -> Size {
  title_bytes = Int(byte_order(opening).load(opening, title_at))
  size = title_at + (title_bytes + 2 * marker_bytes) + (4 + 2 * marker_bytes)
  if size > file_size { fail Error.damaged_header }
  size
}

// `bytes` is the start of the file, as far as `header_size` said.
pub fn Header.parse(take bytes: List<u8>, file_size: Size) -> Header {
  // No frame is left out.
  claim if succeeds {
    result.bytes == bytes
      and plain_copy.frame_at(result, result.layout.atoms, result.frames) == file_size
  }

  order = byte_order(bytes)
  if header_size(bytes, file_size) != bytes.size { fail Error.damaged_header }

  atoms_at = bytes.size - (4 + 2 * marker_bytes)
  if not order.has_record(bytes, title_at, atoms_at - title_at - 2 * marker_bytes)
      or not order.has_record(bytes, atoms_at, 4) {
    fail Error.damaged_header
  }

  atoms = AtomCount.of(order.load(bytes, atoms_at + marker_bytes)) else fail Error.damaged_header

  // X-PLOR's files have no version and no flags, and part of their time step is where a flag goes.
  has_flags = order.load(bytes, charmm_version_at) != 0
  if order.load(bytes, fixed_atoms_at) != 0 { fail Error.unsupported("fixed atoms") }
  if has_flags and order.load(bytes, has_fourth_axis_at) != 0 {
    fail Error.unsupported("a fourth axis")
  }

  if has_flags and order.load(bytes, has_charges_at) != 0 { fail Error.unsupported("charges") }

  layout = Layout { order, has_cell: has_flags and order.load(bytes, has_cell_at) != 0, atoms }
  frames = count_frames(file_size - bytes.size, layout, order.load(bytes, frame_count_at))
  Header { bytes, layout, frames }
}

// Some programs never update the header's count, so only one that's too high is a sign of damage.
fn count_frames(body_bytes: Size, layout: Layout, declared: Int) -> Size {
  frames = body_bytes / layout.frame_bytes()
  if body_bytes % layout.frame_bytes() != 0 { fail Error.partial_frame(frames) }
  if frames < declared { fail Error.missing_frames(declared, frames) }
  if frames > i32.max_value() {
    fail Error.unsupported("more frames than a header can count")
  }

  frames
}

// The header of the converted recording. Only its counts of atoms and frames differ.
pub fn Header.with_atoms(self, atoms: AtomCount) -> Header {
  claim result.layout == Layout { ..@layout, atoms } and result.frames == @frames
  claim result.bytes.size == @bytes.size
  claim every at, byte in result.bytes { byte == plain_copy.header_byte(self, atoms, at) }

  var bytes = @bytes
  @layout.order.store(edit bytes, frame_count_at, u32(@frames))
  @layout.order.store(edit bytes, @bytes.size - 4 - marker_bytes, u32(atoms))
  Header { bytes, layout: Layout { ..@layout, atoms }, frames: @frames }
}

// Why one recording's frames can't follow another's. Each case says what the first one has.
pub type Clash = atoms(Size) | order(ByteOrder) | has_cell(Bool) | too_many_frames

pub fn Clash.message(self) -> Text {
  match self {
    :atoms(atoms) => "it has {atoms.with_noun("atom", "atoms")}, unlike the new frames"
    :order(order) => "it's {order.name}-endian, unlike the new frames"
    :has_cell(true) => "it has a unit cell, unlike the new frames"
    :has_cell(false) => "it has no unit cell, unlike the new frames"
    :too_many_frames => "with the new frames, it would have more than a header can count"
  }
}

// This recording's header, once it has the frames of `added` too. Only its count of frames differs.
pub fn Header.followed_by(self, added: Header) -> Header {
  claim succeeds == (@layout == added.layout and @frames + added.frames < 1 << 31)
  claim if succeeds {
    result.layout == @layout
      and result.frames == @frames + added.frames
      and result.bytes.size == @bytes.size
      and every at, byte in result.bytes {
        byte == plain_copy.recounted_byte(self, @frames + added.frames, at)
      }
  }

  if @layout.atoms != added.layout.atoms { fail Clash.atoms(@layout.atoms) }
  if @layout.order != added.layout.order { fail Clash.order(@layout.order) }
  if @layout.has_cell != added.layout.has_cell { fail Clash.has_cell(@layout.has_cell) }
  frames = @frames + added.frames
  if frames > i32.max_value() { fail Clash.too_many_frames }

  var bytes = @bytes
  @layout.order.store(edit bytes, frame_count_at, u32(frames))
  Header { bytes, layout: @layout, frames }
}

// A frame is four seams, with an axis's coordinates between each two. A seam holds the markers that
// close one axis and open the next, and the first also holds the cell.
pub type Seam = Int where 0 <= it <= 3

pub inline fn Layout.seam_at(self, seam: Seam) -> Size {
  if seam == 0 { 0 } else { @axis_at(seam) - marker_bytes }
}

// This doesn't depend on the number of atoms.
pub inline fn Layout.seam_bytes(self, seam: Seam) -> Size {
  match seam {
    0 => @axis_at(0) + marker_bytes
    3 => marker_bytes
    else => 2 * marker_bytes
  }
}

pub fn Layout.last_seam_up_to(self, offset: Size) -> Seam {
  [1, 2, 3].count(seam => @seam_at(seam) <= offset)
}

pub inline fn Layout.coordinates_at(self, axis: Int) -> Size { @axis_at(axis) + marker_bytes }

// Changes a seam of this layout into one of `converted`. Returns false if it's damaged.
pub inline fn Layout.convert_seam(self, seam: Seam, converted: Layout, edit bytes: [u8]) -> Bool {
  require bytes.size == @seam_bytes(seam)
  spec cell = if seam == 0 { plain_copy.record_at(self, @atoms, 0) } else { 0 }

  // It's damaged exactly when one of its markers is wrong.
  claim result == every i, byte in old bytes {
    if i >= cell {
      byte == plain_copy.number_byte(@order, 4 * @atoms, i % 4)
    } else {
      4 <= i < 4 + 48 or byte == plain_copy.number_byte(@order, 48, i % 4)
    }
  }

  claim if result {
    every i, byte in bytes {
      if i < cell {
        byte == (old bytes)[i]
      } else {
        byte == plain_copy.number_byte(@order, 4 * converted.atoms, i % 4)
      }
    }
  }

  var at = 0
  if seam == 0 and @has_cell {
    if not @order.has_record(bytes, 0, cell_bytes) { return false }
    at = @axis_at(0)
  }

  for marker in at..bytes.size by marker_bytes {
    invariant every i, byte in bytes {
      if at <= i < marker {
        byte == plain_copy.number_byte(@order, 4 * converted.atoms, i % 4)
      } else {
        byte == (old bytes)[i]
      }
    }

    if @order.load(bytes, marker) != @axis_bytes() { return false }
    @order.store(edit bytes, marker, u32(converted.axis_bytes()))
  }

  true
}
