// The terms and lemmas of the proof that a conversion gives what plain_copy.stet says.
part of conversion

spec fn Conversion.record_at(self, axis: Int) -> Int {
  plain_copy.record_at(@original.header.layout, @source_of.size, axis)
}

spec fn Conversion.frame_size(self) -> Int { @record_at(3) }

spec fn Conversion.converted_at(self, frame: Int) -> Int {
  plain_copy.frame_at(@original.header, @source_of.size, frame)
}

spec fn Conversion.original_at(self, frame: Int) -> Int {
  plain_copy.frame_at(@original.header, @original.header.layout.atoms, frame)
}

spec fn Conversion.original_axis_at(self, frame: Int, axis: Int) -> Int {
  layout = @original.header.layout
  plain_copy.frame_at(@original.header, layout.atoms, frame)
    + plain_copy.record_at(layout, layout.atoms, axis)
    + 4
}

// From offset `at`, the input has these atoms' coordinates on the original's axis at `axis_at`.
spec fn has_atoms(input: [u8], at: Int, atoms: [Int], contents: [u8], axis_at: Int) -> Bool {
  0 <= at and at + 4 * atoms.size <= input.size and every i in at..at + 4 * atoms.size {
    input[i] == contents.get(axis_at + 4 * atoms[(i - at) / 4] + (i - at) % 4)
  }
}

// The input starts with the `size` bytes that the original has at offset `at`.
spec fn has_bytes(input: [u8], size: Int, contents: [u8], at: Int) -> Bool {
  size <= input.size and every i in 0..size { input[i] == contents.get(at + i) }
}

spec fn Conversion.origins(self, start: Int, end: Int) -> [Int] {
  require 0 <= start <= end <= @source_of.size

  @source_of[start..end].map(origin => Int(origin))
}

// If a section's input has its spans, then its output has its targets' origins.
proof fn moves_atoms(
  job: Conversion,
  index: Int,
  input: [u8],
  before: [u8],
  output: [u8],
  contents: [u8],
  axis_at: Int,
) {
  require 0 <= index < job.plan.sections.size

  spec section = job.plan.sections[index]

  require output.size == before.size
    and output.size >= 4 * (section.targets.end - section.targets.start)
  require every at, byte in output {
    byte == job.plan.origin(section, at / 4).byte(input, at, before[at])
  }

  require has_atoms(input, 0, atoms_in(section.spans), contents, axis_at)

  claim has_atoms(
    output,
    0,
    job.origins(section.targets.start, section.targets.end),
    contents,
    axis_at,
  )
}

// A converted frame has this axis's coordinates from the original frame.
spec fn Conversion.has_axis(self, converted: [u8], original: [u8], axis: Int) -> Bool {
  layout = @original.header.layout
  from = plain_copy.record_at(layout, layout.atoms, axis) + 4
  has_atoms(converted, @record_at(axis) + 4, @origins(0, @source_of.size), original, from)
}

spec fn Conversion.has_seam(self, converted: [u8], original: [u8], seam: Int) -> Bool {
  start = if seam == 0 { 0 } else { @record_at(seam) - 4 }
  end = if seam == 3 { @record_at(3) } else { @record_at(seam) + 4 }
  0 <= start and end <= converted.size and every i in start..end {
    converted[i]
      == if i < @record_at(0) {
        original.get(i)
      } else {
        plain_copy.number_byte(@original.header.layout.order, 4 * @source_of.size, i % 4)
      }
  }
}

// Bytes that are right for their frame are right for the file.
proof fn in_frame(job: Conversion, contents: [u8], frame: Int, offset: Int, bytes: [u8]) {
  require frame >= 0 and 0 <= offset and offset + bytes.size <= job.frame_size()
  require every i, byte in bytes {
    byte == plain_copy.frame_byte(
      job.original.header.layout,
      contents,
      job.source_of,
      job.original_at(frame),
      offset + i,
    )
  }

  claim job.is_right(contents, job.converted_at(frame) + offset, bytes)

  spec start = job.converted_at(frame) + offset
  prove every i, byte in bytes {
    byte == plain_copy.file_byte(job.original.header, contents, job.source_of, start + i)
  } by {
    plain_copy.in_frame(job.original.header, contents, job.source_of, frame, start + i)
  }
}

proof fn whole_frame(job: Conversion, contents: [u8], frame: Int, original: [u8], converted: [u8]) {
  spec layout = job.original.header.layout

  require frame >= 0 and job.block_frames is not none
  require has_bytes(
    original,
    plain_copy.frame_size(layout, layout.atoms),
    contents,
    job.original_at(frame),
  )
  require job.has_axis(converted, original, 0),
    job.has_axis(converted, original, 1),
    job.has_axis(converted, original, 2)
  require job.has_seam(converted, original, 0), job.has_seam(converted, original, 1)
  require job.has_seam(converted, original, 2), job.has_seam(converted, original, 3)

  claim job.is_right(contents, job.converted_at(frame), converted[..job.frame_size()])

  prove every origin in job.source_of { origin < layout.atoms }
  in_frame(job, contents, frame, 0, converted[..job.frame_size()])
}
