// Produces the recording that a run saves, in parts: the converted frames, after those of an
// earlier recording if there is one.
import ./conversion { Conversion, Tuning }
import ./dcd { Header }
import ./recording { Recording }

// The earlier recording is converted to its own order. That copies it, and refuses the same damage
// as in any other.
pub type Output {
  pub readonly header: Header,
  pub readonly earlier: Conversion?,
  pub readonly added: Conversion,
}

// The damage is in the earlier recording, and not in the one that's being added.
pub data DamagedEarlier { problem: dcd.Error }

pub fn Output.new(take added: Conversion) -> Output {
  Output { header: added.converted, earlier: none, added }
}

// Fails with a `dcd.Clash` if the frames don't fit.
pub fn Output.after(
  earlier: Recording,
  take added: Conversion,
  tuning: Tuning = Tuning {},
) -> Output {
  header = earlier.header.followed_by(added.converted)
  atoms = header.layout.atoms
  same_order = List.filled_by(atoms, atom => u32(atom))
  unchanged = Conversion(earlier, same_order, List.filled(atoms, u32(1)), tuning)
  Output { header, earlier: unchanged, added }
}

pub fn Output.size(self) -> Size { @added_at() + @added.size() - @added.converted.bytes.size }

// Where the first added frame goes.
fn Output.added_at(self) -> Size { @earlier?.size() else @header.bytes.size }

pub fn Output.part_count(self) -> Size { (@earlier?.part_count() else 0) + @added.part_count() }

pub type Buffers { earlier: conversion.Buffers?, added: conversion.Buffers }

pub fn Output.new_buffers(self) -> Buffers {
  Buffers { earlier: @earlier?.new_buffers(), added: @added.new_buffers() }
}

// Passes `write` the part's bytes in order, each time with their offset in the output.
pub fn Output.write_part<E>(
  self,
  part: Size,
  edit buffers: Buffers,
  write: fn(Size, [u8]) fails E,
) {
  earlier = @earlier else return @added.write_part(part, edit buffers.added, write)
  if part >= earlier.part_count() {
    own_part = part - earlier.part_count()
    return write_frames(@added, own_part, @added_at(), edit buffers.added, write)
  }

  if part == 0 { write(0, @header.bytes) }
  edit own_buffers = buffers.earlier else panic("the buffers are another output's")
  write_frames(
    earlier,
    part,
    @header.bytes.size,
    edit own_buffers,
    write,
  ) catch dcd.Error(problem) {
    fail DamagedEarlier { problem }
  }
}

// Writes a part without the job's own header, and moves it so that the first frame is at
// `first_at`.
fn write_frames<E>(
  job: Conversion,
  part: Size,
  first_at: Size,
  edit buffers: conversion.Buffers,
  write: fn(Size, [u8]) fails E,
) {
  header_bytes = job.converted.bytes.size
  job.write_part(part, edit buffers, (at, bytes) => {
    skipped = max(header_bytes - at, 0)
    if skipped < bytes.size {
      write(first_at + at + skipped - header_bytes, bytes[skipped..])
    }
  })
}

pub fn Output.refuse_if_changed(self) {
  if @earlier is some(earlier) { earlier.original.refuse_if_changed() }
  @added.original.refuse_if_changed()
}
