// Reads a recording from its file, and converts it a piece at a time.
import file_changes { Writer }
import io
import ./dcd { Header }
import ./shuffle { Plan, slack_bytes }

pub type Recording { file: io.File, opened_as: io.Stat, pub readonly header: Header }

// The recording couldn't be read, as opposed to the output that couldn't be written.
pub data Unreadable { reason: io.Error }

pub fn Recording.open(path: Path) -> Recording {
  {
    file = io.open(path)
    opened_as = file.stat()
    size = file.size()
    opening = read_start(file, min(dcd.opening_bytes, size))
    header = Header.parse(read_start(file, dcd.header_size(opening, size)), size)
    Recording { file, opened_as, header }
  } catch io.Error(reason) {
    fail Unreadable { reason }
  }
}

fn read_start(file: io.File, size: Size) -> List<u8> {
  file.read_exact(0, size) else fail file.error(:changed)
}

pub fn Recording.convert(self, plan: Plan, edit out: Writer) {
  converted = @header.with_atoms(plan.target_atoms)
  out.add(converted.bytes)

  layout = @header.layout
  var input = List.filled(layout.frame_bytes() + slack_bytes, u8(0))
  var output = List.filled(converted.layout.frame_bytes() + slack_bytes, u8(0))
  for frame in 0..@header.frames {
    @read_at(@header.bytes.size + frame * layout.frame_bytes(), edit input[..layout.frame_bytes()])
    if not layout.is_intact(input) { fail dcd.Error.damaged_frame(frame) }
    layout.convert_frame(plan, input, edit output)
    out.add(output[..converted.layout.frame_bytes()])
  }

  // A simulation that's started again overwrites its recording, which would mix two runs' frames.
  now = @file.stat() catch reason { fail Unreadable { reason } }
  if now != @opened_as { fail Unreadable { reason: @file.error(:changed) } }
}

fn Recording.read_at(self, at: Size, edit into: [u8]) {
  size = @file.read_at(at, edit into) catch reason { fail Unreadable { reason } }
  if size < into.size { fail Unreadable { reason: @file.error(:changed) } }
}
