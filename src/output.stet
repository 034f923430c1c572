// Produces the recording that a run saves, in segments: the converted frames, after those of an
// earlier recording if there is one.
import ./conversion { Conversion, Tuning }
import ./dcd { Header }
import ./plain_copy
import ./recording { Recording, reads_agree }

// The earlier recording is converted to its own order. That copies it, and refuses the same damage
// as in any other.
pub type Output {
  pub readonly header: Header,
  pub readonly earlier: Conversion?,
  pub readonly added: Conversion,
}
  claim if @earlier is some(earlier) {
    plain_copy.is_same_order(earlier.source_of, earlier.original.header.layout.atoms)
      and earlier.original.header.layout == @added.converted.layout
      and @header.bytes.size == earlier.original.header.bytes.size
      and every at, byte in @header.bytes {
        byte == plain_copy.recounted_byte(
          earlier.original.header,
          earlier.original.header.frames + @added.original.header.frames,
          at,
        )
      }
  }

// If the earlier recording holds `kept` and the original holds `contents`, then the output should
// have `bytes` at offset `at`.
spec fn Output.is_right(self, kept: [u8], contents: [u8], at: Int, bytes: [u8]) -> Bool {
  earlier = @earlier else return @added.is_right(contents, at, bytes)
  every i, byte in bytes {
    byte == plain_copy.appended_byte(
      earlier.original.header,
      kept,
      @added.original.header,
      contents,
      @added.source_of,
      at + i,
    )
  }
}

// The damage is in the earlier recording, and not in the one that's being added.
pub data DamagedEarlier { problem: dcd.Error }

pub fn Output.new(take added: Conversion) -> Output {
  Output { header: added.converted, earlier: none, added }
}

// Fails with a `dcd.Clash` if the frames don't fit.
pub fn Output.after(
  earlier: Recording,
  take added: Conversion,
  tuning: Tuning = Tuning {},
) -> Output {
  header = earlier.header.followed_by(added.converted)
  atoms = header.layout.atoms
  same_order = List.filled_by(atoms, atom => u32(atom))
  unchanged = Conversion(earlier, same_order, List.filled(atoms, u32(1)), tuning)
  Output { header, earlier: unchanged, added }
}

pub fn Output.size(self) -> Size { @added_at() + @added.size() - @added.converted.bytes.size }

// Where the first added frame goes.
fn Output.added_at(self) -> Size { @earlier?.size() else @header.bytes.size }

pub fn Output.segment_count(self) -> Size {
  (@earlier?.segment_count() else 0) + @added.segment_count()
}

pub type Buffers { earlier: conversion.Buffers?, added: conversion.Buffers }

pub fn Output.new_buffers(self) -> Buffers {
  Buffers { earlier: @earlier?.new_buffers(), added: @added.new_buffers() }
}

// Passes `write` the segment's bytes in order, each time with their offset in the output.
pub fn Output.write_segment<E>(
  self,
  segment: Size,
  edit buffers: Buffers,
  write: fn(Size, [u8]) fails E,
) {
  // All that it writes is right. Each segment reads just one of the two recordings.
  spec is_earlier = @earlier is some(job) and segment < job.segment_count()
  claim before pass_on(offset, bytes, _) {
    every kept: List<u8>, contents: List<u8> {
      if reads_agree(if is_earlier { kept } else { contents }) {
        @is_right(kept, contents, offset, bytes)
      }
    }
  }

  earlier = @earlier else return @added.write_segment(
    segment,
    edit buffers.added,
    (at, bytes) => pass_on(at, bytes, write),
  )

  if segment >= earlier.segment_count() {
    own_segment = segment - earlier.segment_count()
    return write_frames(@added, own_segment, @added_at(), edit buffers.added, write)
  }

  if segment == 0 { pass_on(0, @header.bytes, write) }
  edit own = buffers.earlier else panic("the buffers are another output's")
  write_frames(earlier, segment, @header.bytes.size, edit own, write) catch dcd.Error(problem) {
    fail DamagedEarlier { problem }
  }
}

// Writes a segment without the job's own header, moved so that the first frame is at `first_at`.
fn write_frames<E>(
  job: Conversion,
  segment: Size,
  first_at: Size,
  edit buffers: conversion.Buffers,
  write: fn(Size, [u8]) fails E,
) {
  spec shift = first_at - job.converted.bytes.size
  claim before pass_on(offset, bytes, _) {
    first_at <= offset
      and offset + bytes.size <= job.file_size() + shift
      and every contents: List<u8> {
        if reads_agree(contents) { job.is_right(contents, offset - shift, bytes) }
      }
  }

  header_bytes = job.converted.bytes.size
  job.write_segment(segment, edit buffers, (at, bytes) => {
    skipped = max(header_bytes - at, 0)
    if skipped < bytes.size {
      pass_on(first_at + at + skipped - header_bytes, bytes[skipped..], write)
    }
  })
}

// A claim can't name a callback, so each write goes through here.
fn pass_on<E>(at: Size, bytes: [u8], write: fn(Size, [u8]) fails E) { write(at, bytes) }

pub fn Output.refuse_if_changed(self) {
  if @earlier is some(earlier) { earlier.original.refuse_if_changed() }
  @added.original.refuse_if_changed()
}
