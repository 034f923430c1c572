// Produces the converted recording in parts, each of which can be made without the others.
import ./dcd { Header, Seam }
import ./recording { Recording }
import ./sections { Cut, Span }
import ./shuffle { Plan, Section, coordinate_bytes, slack_bytes }

// These affect only the speed.
pub data Tuning {
  // Writes are of whole tiles, since the system then caches the file in fewer and larger pages.
  tile_bytes: Size where it > 0 = 256 << 10,
  part_tiles: Size where it > 0 = 8,
  section_atoms: Size = 16 << 10,
  skip_atoms: Size = 4 << 10,
  block_bytes: Size where it > 0 = 128 << 10,  // Frames too small to skip in are read in blocks.
}

pub type Conversion {
  pub readonly original: read Recording,
  converted: Header,
  plan: Plan,
  block_frames: Size?,  // None if frames are read a section at a time
  skip_atoms: Size,
  tile_bytes: Size,
  part_bytes: Size,
  input_bytes: Size,  // The most that one step reads
  step_bytes: Size,   // The most that one step produces
}

// `source_of` has an entry for each target atom, and `piece_sizes` divides those into molecules.
pub fn Conversion.new(
  original: Recording,
  source_of: [u32],
  piece_sizes: [u32],
  tuning: Tuning = Tuning {},
) -> Conversion {
  layout = original.header.layout
  converted = original.header.with_atoms(source_of.size)
  var block_frames: Size? = none, input_bytes = 0, step_bytes = 0
  var cuts: List<Cut> = [sections.whole(piece_sizes, layout.atoms)]
  if layout.atoms <= tuning.skip_atoms {
    frames = max(min(tuning.block_bytes / layout.frame_bytes(), original.header.frames), 1)
    block_frames = frames
    input_bytes = frames * layout.frame_bytes()
    step_bytes = frames * converted.layout.frame_bytes()
  } else {
    cuts = sections.cut(source_of, piece_sizes, tuning.section_atoms, tuning.skip_atoms)
    seam_bytes = max(layout.seam_bytes(0), layout.seam_bytes(1))
    for cut in cuts {
      atoms_read = tuning.skip_atoms + cut.input_atoms()
      input_bytes = max(input_bytes, seam_bytes + atoms_read * coordinate_bytes)
      step_bytes = max(step_bytes, seam_bytes + cut.targets.size() * coordinate_bytes)
    }
  }

  // A step that crosses from one part into the next is taken for both, so a part has several.
  part_tiles = max(tuning.part_tiles, (steps_in_a_part * step_bytes).ceil_div(tuning.tile_bytes))
  Conversion {
    original,
    converted,
    plan: Plan.compile(source_of, piece_sizes, cuts),
    block_frames,
    skip_atoms: tuning.skip_atoms,
    tile_bytes: tuning.tile_bytes,
    part_bytes: part_tiles * tuning.tile_bytes,
    input_bytes,
    step_bytes,
  }
}

const steps_in_a_part = 8

pub fn Conversion.size(self) -> Size {
  @converted.bytes.size + @converted.frames * @converted.layout.frame_bytes()
}

pub fn Conversion.part_count(self) -> Size { @size().ceil_div(@part_bytes) }

pub type Buffers { input: List<u8>, output: List<u8> }

pub fn Conversion.new_buffers(self) -> Buffers {
  Buffers {
    input: List.filled(@input_bytes + slack_bytes, 0),
    output: List.filled(min(@tile_bytes, @size()) + @step_bytes + slack_bytes, 0),
  }
}

// Passes `write` the part's bytes in order, each time with their offset in the converted recording.
pub fn Conversion.write_part<E>(
  self,
  part: Size,
  edit buffers: Buffers,
  write: fn(Size, [u8]) fails E,
) {
  end = min((part + 1) * @part_bytes, @size())
  var at = part * @part_bytes, filled = 0
  while at < end {
    while filled < min(@tile_bytes, end - at) {
      made = @take_step(at + filled, edit buffers.input, edit buffers.output[filled..])
      early = at + filled - made.start
      if early > 0 {
        buffers.output.copy_items(filled + early, filled, made.size() - early)
      }

      filled += made.size() - early
    }

    size = if filled >= end - at { end - at } else { filled - filled % @tile_bytes }
    write(at, buffers.output[..size])
    buffers.output.copy_items(size, 0, filled - size)
    (at, filled) = (at + size, filled - size)
  }
}

// Produces some of the header, a block of frames, a section or a frame's last seam: whichever has
// the byte at offset `at`. An axis's first section comes with the seam before it. Returns which of
// the converted recording's bytes are now at the start of `output`.
fn Conversion.take_step(self, at: Size, edit input: [u8], edit output: [u8]) -> Span {
  if at < @converted.bytes.size {
    bytes = @converted.bytes[at..].first_items(@step_bytes)
    output[..bytes.size].copy_from(bytes)
    return Span { start: at, end: at + bytes.size }
  }

  layout = @converted.layout
  frame = (at - @converted.bytes.size) / layout.frame_bytes()
  frame_at = @converted.bytes.size + frame * layout.frame_bytes()
  if @block_frames is some(most) {
    frames = min(most, @converted.frames - frame)
    @convert_block(frame, frames, edit input, edit output)
    return Span { start: frame_at, end: frame_at + frames * layout.frame_bytes() }
  }

  seam = layout.last_seam_up_to(at - frame_at)
  coordinates_at = frame_at + layout.seam_at(seam) + layout.seam_bytes(seam)
  if seam == 3 {
    edit bytes = output[..layout.seam_bytes(seam)]
    @original.read_at(@frame_at(frame) + @original.header.layout.seam_at(seam), edit bytes)
    @convert_seam(frame, seam, edit bytes)
    return Span { start: coordinates_at - bytes.size, end: coordinates_at }
  }

  atom = max(at - coordinates_at, 0) / coordinate_bytes
  section = @plan.sections[@plan.sections.partition_point(other => other.targets.end <= atom)]
  seam_bytes = if section.targets.start == 0 { layout.seam_bytes(seam) } else { 0 }
  spans_at = @read_section(frame, seam, seam_bytes, section, edit input)
  if seam_bytes > 0 {
    output[..seam_bytes].copy_from(input[..seam_bytes])
    @convert_seam(frame, seam, edit output[..seam_bytes])
  }

  @plan.apply(section, input[spans_at..], edit output[seam_bytes..])
  Span {
    start: coordinates_at + section.targets.start * coordinate_bytes - seam_bytes,
    end: coordinates_at + section.targets.end * coordinate_bytes,
  }
}

// Where a frame is in the original.
fn Conversion.frame_at(self, frame: Size) -> Size {
  @original.header.bytes.size + frame * @original.header.layout.frame_bytes()
}

inline fn Conversion.convert_seam(self, frame: Size, seam: Seam, edit bytes: [u8]) {
  if not @original.header.layout.convert_seam(seam, @converted.layout, edit bytes) {
    fail dcd.Error.damaged_frame(frame)
  }
}

// Reads the `seam_bytes` before the axis, and then the section's spans. Returns where those begin.
//
// A span that's near the seam is read along with it. Two reads in a row would make the system read
// ahead from the disk, through the omitted water.
fn Conversion.read_section(
  self,
  frame: Size,
  axis: Int,
  seam_bytes: Size,
  section: Section,
  edit input: [u8],
) -> Size {
  axis_at = @frame_at(frame) + @original.header.layout.coordinates_at(axis)
  var spans = section.spans[..], spans_at = seam_bytes, filled = seam_bytes
  if seam_bytes > 0 and spans[0].start <= @skip_atoms {
    spans_at += spans[0].start * coordinate_bytes
    filled += spans[0].end * coordinate_bytes
    spans = spans[1..]
  }

  if filled > 0 {
    @original.read_at(axis_at - seam_bytes, edit input[..filled])
  }

  for span in spans {
    size = span.size() * coordinate_bytes
    @original.read_at(axis_at + span.start * coordinate_bytes, edit input[filled..filled + size])
    filled += size
  }

  spans_at
}

fn Conversion.convert_block(self, first: Size, frames: Size, edit input: [u8], edit output: [u8]) {
  (from, to) = (@original.header.layout, @converted.layout)
  @original.read_at(@frame_at(first), edit input[..frames * from.frame_bytes()])
  for frame in 0..frames {
    original = input[frame * from.frame_bytes()..]
    edit converted = output[frame * to.frame_bytes()..]
    for axis in 0..3 {
      @plan.apply(
        @plan.sections[0],
        original[from.coordinates_at(axis)..],
        edit converted[to.coordinates_at(axis)..],
      )
    }

    // The seams come last, since the shuffles write past the coordinates.
    for seam in 0..4 {
      edit bytes = converted[to.seam_at(seam)..][..to.seam_bytes(seam)]
      bytes.copy_from(original[from.seam_at(seam)..][..bytes.size])
      @convert_seam(first + frame, seam, edit bytes)
    }
  }
}
