// Produces the converted recording in segments, each of which can be made without the others.
import ./dcd { Header, Seam }
import ./plain_copy
import ./recording { Recording, reads_agree }
import ./sections { Cut, Span, atoms_in }
import ./shuffle { Plan, Section, coordinate_bytes, slack_bytes }

part conversion_proofs

// These affect only the speed.
pub data Tuning {
  // Writes are of whole tiles, since the system then caches the file in fewer and larger pages.
  tile_bytes: Size where it > 0 = 256 << 10,
  segment_tiles: Size where it > 0 = 8,
  section_atoms: Size = 16 << 10,
  skip_atoms: Size = 4 << 10,
  block_bytes: Size where it > 0 = 128 << 10,  // Frames too small to skip in are read in blocks.
}

pub type Conversion {
  pub readonly original: read Recording,
  pub readonly source_of: ProofOnly<List<u32>>,
  pub readonly converted: Header,
  plan: Plan,
  block_frames: Size?,  // None if frames are read a section at a time
  skip_atoms: Size,
  tile_bytes: Size,
  segment_bytes: Size,
  input_bytes: Size,  // The most that one step reads
  step_bytes: Size,   // The most that one step produces
}
  claim @plan.is_exact(@source_of)
  claim @block_frames is none
    or (@plan.sections is [only]
      and only.spans == [Span { start: 0, end: @original.header.layout.atoms }])
  claim @converted.layout.atoms == @source_of.size
    and @converted.layout.order == @original.header.layout.order
    and @converted.layout.has_cell == @original.header.layout.has_cell
  claim @converted.frames == @original.header.frames
    and @converted.bytes.size == @original.header.bytes.size
  claim every at, byte in @converted.bytes {
    byte == plain_copy.header_byte(@original.header, @source_of.size, at)
  }

// If the original holds `contents`, then a plain indexed copy has `bytes` at offset `at`.
pub spec fn Conversion.is_right(self, contents: [u8], at: Int, bytes: [u8]) -> Bool {
  every i, byte in bytes {
    byte == plain_copy.file_byte(@original.header, contents, @source_of, at + i)
  }
}

// `source_of` has an entry for each target atom, and `stretch_sizes` divides those into molecules,
// or into their stretches where they're interleaved.
pub fn Conversion.new(
  original: Recording,
  source_of: [u32],
  stretch_sizes: [u32],
  tuning: Tuning = Tuning {},
) -> Conversion {
  claim result.source_of == source_of and identical(result.original.header, original.header)

  layout = original.header.layout
  converted = original.header.with_atoms(source_of.size)
  var block_frames: Size? = none, input_bytes = 0, step_bytes = 0
  var cuts: List<Cut> = [sections.whole(stretch_sizes, layout.atoms)]
  if layout.atoms <= tuning.skip_atoms {
    frames = max(min(tuning.block_bytes / layout.frame_bytes(), original.header.frames), 1)
    block_frames = frames
    input_bytes = frames * layout.frame_bytes()
    step_bytes = frames * converted.layout.frame_bytes()
  } else {
    cuts = sections.cut(source_of, stretch_sizes, tuning.section_atoms, tuning.skip_atoms)
    seam_bytes = max(layout.seam_bytes(0), layout.seam_bytes(1))
    for cut in cuts {
      atoms_read = tuning.skip_atoms + cut.input_atoms()
      input_bytes = max(input_bytes, seam_bytes + atoms_read * coordinate_bytes)
      step_bytes = max(step_bytes, seam_bytes + cut.targets.size() * coordinate_bytes)
    }
  }

  // A step that crosses from one segment into the next is taken for both, so a segment has several.
  segment_tiles =
    max(tuning.segment_tiles, (steps_in_a_segment * step_bytes).ceil_div(tuning.tile_bytes))
  Conversion {
    original,
    source_of: proof_only(source_of),
    converted,
    plan: Plan.compile(source_of, stretch_sizes, cuts),
    block_frames,
    skip_atoms: tuning.skip_atoms,
    tile_bytes: tuning.tile_bytes,
    segment_bytes: segment_tiles * tuning.tile_bytes,
    input_bytes,
    step_bytes,
  }
}

const steps_in_a_segment = 8

pub fn Conversion.size(self) -> Size {
  claim result == @file_size()

  @converted.bytes.size + @converted.frames * @converted.layout.frame_bytes()
}

pub spec fn Conversion.file_size(self) -> Int {
  plain_copy.frame_at(@original.header, @source_of.size, @original.header.frames)
}

// Each segment ends where the next begins.
pub spec fn Conversion.segment_at(self, segment: Int) -> Int {
  min(segment * @segment_bytes, @file_size())
}

pub fn Conversion.segment_count(self) -> Size {
  claim @segment_at(0) == 0 and @segment_at(result) == @file_size()

  @size().ceil_div(@segment_bytes)
}

pub type Buffers { input: List<u8>, output: List<u8> }

pub fn Conversion.new_buffers(self) -> Buffers {
  Buffers {
    input: List.filled(@input_bytes + slack_bytes, 0),
    output: List.filled(min(@tile_bytes, @size()) + @step_bytes + slack_bytes, 0),
  }
}

// Passes `write` the segment's bytes in order, each time with their offset in the converted
// recording.
pub fn Conversion.write_segment<E>(
  self,
  segment: Size,
  edit buffers: Buffers,
  write: fn(Size, [u8]) fails E,
) {
  // All that it writes is right.
  claim before pass_on(offset, bytes, _) {
    every contents: List<u8> {
      if reads_agree(contents) { @is_right(contents, offset, bytes) }
    }
  }

  // It writes all of the segment, and nothing outside it.
  claim before pass_on(offset, bytes, _) {
    @segment_at(segment) <= offset and offset + bytes.size <= @segment_at(segment + 1)
  }

  claim if succeeds {
    every offset in @segment_at(segment)..@segment_at(segment + 1) { is_written(offset) }
  }

  end = min((segment + 1) * @segment_bytes, @size())
  var at = segment * @segment_bytes, filled = 0
  while at < end {
    // The segment has been written as far as `at`, and the buffer holds what comes next.
    invariant every offset in @segment_at(segment)..min(at, end) { is_written(offset) }
    invariant every contents: List<u8> {
      if reads_agree(contents) { @is_right(contents, at, buffers.output[..filled]) }
    }

    while filled < min(@tile_bytes, end - at) {
      invariant every contents: List<u8> {
        if reads_agree(contents) { @is_right(contents, at, buffers.output[..filled]) }
      }

      made = @take_step(at + filled, edit buffers.input, edit buffers.output[filled..])
      early = at + filled - made.start
      if early > 0 {
        buffers.output.copy_items(filled + early, filled, made.size() - early)
      }

      filled += made.size() - early
    }

    size = if filled >= end - at { end - at } else { filled - filled % @tile_bytes }
    pass_on(at, buffers.output[..size], write)
    buffers.output.copy_items(size, 0, filled - size)
    (at, filled) = (at + size, filled - size)
  }
}

// A claim can't name a callback, so each write goes through here.
fn pass_on<E>(at: Size, bytes: [u8], write: fn(Size, [u8]) fails E) { write(at, bytes) }

pub spec fn is_written(offset: Int) -> Bool {
  any pass_on(at, bytes, _) returned _ { at <= offset < at + bytes.size }
}

// Produces some of the header, a block of frames, a section or a frame's last seam: whichever has
// the byte at offset `at`. An axis's first section comes with the seam before it. Returns which of
// the converted recording's bytes are now at the start of `output`.
fn Conversion.take_step(self, at: Size, edit input: [u8], edit output: [u8]) -> Span {
  claim if succeeds {
    result.start <= at and result.end - result.start <= output.size
  }

  claim every contents: List<u8> {
    if succeeds and reads_agree(contents) {
      @is_right(contents, result.start, output[..result.end - result.start])
    }
  }

  if at < @converted.bytes.size {
    bytes = @converted.bytes[at..].first_items(@step_bytes)
    output[..bytes.size].copy_from(bytes)
    return Span { start: at, end: at + bytes.size }
  }

  layout = @converted.layout
  frame = (at - @converted.bytes.size) / layout.frame_bytes()
  frame_at = @converted.bytes.size + frame * layout.frame_bytes()
  if @block_frames is some(most) {
    frames = min(most, @converted.frames - frame)
    @convert_block(frame, frames, edit input, edit output)
    return Span { start: frame_at, end: frame_at + frames * layout.frame_bytes() }
  }

  seam = layout.last_seam_up_to(at - frame_at)
  coordinates_at = frame_at + layout.seam_at(seam) + layout.seam_bytes(seam)
  if seam == 3 {
    @convert_last_seam(frame, edit output[..layout.seam_bytes(seam)])
    return Span { start: coordinates_at - layout.seam_bytes(seam), end: coordinates_at }
  }

  atom = max(at - coordinates_at, 0) / coordinate_bytes
  index = @plan.sections.partition_point(other => other.targets.end <= atom)
  targets = @plan.sections[index].targets
  seam_bytes = if targets.start == 0 { layout.seam_bytes(seam) } else { 0 }
  @convert_section(frame, seam, seam_bytes, index, edit input, edit output)
  Span {
    start: coordinates_at + targets.start * coordinate_bytes - seam_bytes,
    end: coordinates_at + targets.end * coordinate_bytes,
  }
}

inline fn Conversion.convert_last_seam(self, frame: Size, edit bytes: [u8]) {
  require bytes.size == @converted.layout.seam_bytes(3)
  claim every contents: List<u8> {
    if succeeds {
      @is_right(contents, @converted_at(frame) + @frame_size() - 4, bytes)
    }
  }

  @original.read_at(@frame_at(frame) + @original.header.layout.seam_at(3), edit bytes)
  @convert_seam(frame, 3, edit bytes)
  prove every contents: List<u8> {
    @is_right(contents, @converted_at(frame) + @frame_size() - 4, bytes)
  } by {
    in_frame(self, contents, frame, @frame_size() - 4, bytes)
  }
}

// Produces the `seam_bytes` before the axis, and then the section.
inline fn Conversion.convert_section(
  self,
  frame: Size,
  axis: Int,
  seam_bytes: Size,
  index: Size,
  edit input: [u8],
  edit output: [u8],
) {
  proved require 0 <= axis < 3 and index < @plan.sections.size
  spec targets = @plan.sections[index].targets
  proved require seam_bytes
    == if targets.start == 0 { @converted.layout.seam_bytes(axis) } else { 0 }
  spec start = @converted_at(frame) + @record_at(axis) + 4 + 4 * targets.start - seam_bytes
  spec size = seam_bytes + 4 * (targets.end - targets.start)
  claim if succeeds { size <= output.size }
  claim every contents: List<u8> {
    if succeeds and reads_agree(contents) { @is_right(contents, start, output[..size]) }
  }

  section = @plan.sections[index]
  spans_at = @read_section(frame, axis, seam_bytes, section, edit input)
  if seam_bytes > 0 {
    output[..seam_bytes].copy_from(input[..seam_bytes])
    @convert_seam(frame, axis, edit output[..seam_bytes])
  }

  spec before = output[seam_bytes..]
  @plan.apply(section, input[spans_at..], edit output[seam_bytes..])
  prove every contents: List<u8> {
    if reads_agree(contents) { @is_right(contents, start, output[..size]) }
  } by {
    moves_atoms(
      self,
      index,
      input[spans_at..],
      before,
      output[seam_bytes..],
      contents,
      @original_axis_at(frame, axis),
    )
    in_frame(self, contents, frame, start - @converted_at(frame), output[..size])
  }
}

// Where a frame is in the original.
fn Conversion.frame_at(self, frame: Size) -> Size {
  @original.header.bytes.size + frame * @original.header.layout.frame_bytes()
}

inline fn Conversion.convert_seam(self, frame: Size, seam: Seam, edit bytes: [u8]) {
  if not @original.header.layout.convert_seam(seam, @converted.layout, edit bytes) {
    fail dcd.Error.damaged_frame(frame)
  }
}

// Reads the `seam_bytes` before the axis, and then the section's spans. Returns where those begin.
//
// A span that's near the seam is read along with it. Two reads in a row would make the system read
// ahead from the disk, through the omitted water.
fn Conversion.read_section(
  self,
  frame: Size,
  axis: Int,
  seam_bytes: Size,
  section: Section,
  edit input: [u8],
) -> Size {
  proved require 0 <= axis < 3
  spec start = @original_axis_at(frame, axis)
  claim if succeeds { seam_bytes <= result <= input.size }
  claim every contents: List<u8> {
    if succeeds and reads_agree(contents) {
      has_bytes(input, seam_bytes, contents, start - seam_bytes)
        and has_atoms(input, result, atoms_in(section.spans), contents, start)
    }
  }

  axis_at = @frame_at(frame) + @original.header.layout.coordinates_at(axis)
  var spans = section.spans[..], spans_at = seam_bytes, filled = seam_bytes
  if seam_bytes > 0 and spans[0].start <= @skip_atoms {
    spans_at += spans[0].start * coordinate_bytes
    filled += spans[0].end * coordinate_bytes
    spans = spans[1..]
  }

  if filled > 0 {
    @original.read_at(axis_at - seam_bytes, edit input[..filled])
  }

  spec merged = section.spans.size - spans.size
  for done, span in spans {
    spec atoms = atoms_in(section.spans[..merged + done])

    invariant filled == spans_at + atoms.size * coordinate_bytes and filled <= input.size
    invariant every contents: List<u8> {
      if reads_agree(contents) {
        has_bytes(input, seam_bytes, contents, axis_at - seam_bytes)
          and has_atoms(input, spans_at, atoms, contents, axis_at)
      }
    }

    size = span.size() * coordinate_bytes
    @original.read_at(axis_at + span.start * coordinate_bytes, edit input[filled..filled + size])
    filled += size
  }

  spans_at
}

fn Conversion.convert_block(self, first: Size, frames: Size, edit input: [u8], edit output: [u8]) {
  proved require @block_frames is not none
  spec start = @converted_at(first)
  spec size = frames * @frame_size()
  claim if succeeds { size <= output.size }
  claim every contents: List<u8> {
    if succeeds and reads_agree(contents) { @is_right(contents, start, output[..size]) }
  }

  (from, to) = (@original.header.layout, @converted.layout)
  @original.read_at(@frame_at(first), edit input[..frames * from.frame_bytes()])
  for frame in 0..frames {
    // The frames so far are right, and what's written past one is overwritten by the next.
    invariant frame * @frame_size() <= output.size and every contents: List<u8> {
      if reads_agree(contents) { @is_right(contents, start, output[..frame * @frame_size()]) }
    }

    original = input[frame * from.frame_bytes()..]
    @convert_frame(first + frame, original, edit output[frame * to.frame_bytes()..])
  }
}

inline fn Conversion.convert_frame(self, frame: Size, original: [u8], edit converted: [u8]) {
  require original.size >= @original.header.layout.frame_bytes()
  proved require @block_frames is not none
  spec original_size = plain_copy.frame_size(@original.header.layout, @original.header.layout.atoms)
  claim if succeeds { @frame_size() <= converted.size }
  claim every contents: List<u8> {
    if succeeds and has_bytes(original, original_size, contents, @original_at(frame)) {
      @is_right(contents, @converted_at(frame), converted[..@frame_size()])
    }
  }

  (from, to) = (@original.header.layout, @converted.layout)
  for axis in 0..3 {
    invariant axis < 1 or @has_axis(converted, original, 0)
    invariant axis < 2 or @has_axis(converted, original, 1)
    invariant axis < 3 or @has_axis(converted, original, 2)

    @plan.apply(
      @plan.sections[0],
      original[from.coordinates_at(axis)..],
      edit converted[to.coordinates_at(axis)..],
    )
  }

  // The seams come last, since the shuffles write past the coordinates.
  for seam in 0..4 {
    invariant seam < 1 or @has_seam(converted, original, 0)
    invariant seam < 2 or @has_seam(converted, original, 1)
    invariant seam < 3 or @has_seam(converted, original, 2)
    invariant seam < 4 or @has_seam(converted, original, 3)

    edit bytes = converted[to.seam_at(seam)..][..to.seam_bytes(seam)]
    bytes.copy_from(original[from.seam_at(seam)..][..bytes.size])
    @convert_seam(frame, seam, edit bytes)
  }

  prove every contents: List<u8> {
    if has_bytes(original, original_size, contents, @original_at(frame)) {
      @is_right(contents, @converted_at(frame), converted[..@frame_size()])
    }
  } by {
    whole_frame(self, contents, frame, original, converted)
  }
}
