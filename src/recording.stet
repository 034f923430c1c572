// Reads a recording from its file, and converts it a piece at a time.
import file_changes { Writer }
import io
import ./dcd { Header, Layout }
import ./shuffle { Plan, slack_bytes }

pub type Recording { file: io.File, opened_as: io.Stat, pub readonly header: Header }

// The recording couldn't be read, as opposed to the output that couldn't be written.
pub data Unreadable { reason: io.Error }

pub fn Recording.open(path: Path) -> Recording {
  {
    file = io.open(path)
    opened_as = file.stat()
    size = file.size()
    opening = read_start(file, min(dcd.opening_bytes, size))
    header = Header.parse(read_start(file, dcd.header_size(opening, size)), size)
    Recording { file, opened_as, header }
  } catch io.Error(reason) {
    fail Unreadable { reason }
  }
}

fn read_start(file: io.File, size: Size) -> List<u8> {
  file.read_exact(0, size) else fail file.error(:changed)
}

// These affect only the speed.
pub data Tuning {
  // Small frames are read in blocks of this size, which stay in cache.
  block_bytes: Size = 256 << 10,
  skip_bytes: Size = 16 << 10,  // Reading a shorter gap is quicker than another system call.
}

// What's done for each block of frames.
type Job { plan: Plan, converted: Header, block_frames: Size, reads: List<Span> }
type Span { start: Size, end: Size }

// `source_of` and `molecule_of` have an entry for each target atom.
pub fn Recording.convert(
  self,
  source_of: [Size],
  molecule_of: [Size],
  edit out: Writer,
  tuning: Tuning = Tuning {},
) {
  layout = @header.layout
  block_frames = max(tuning.block_bytes / layout.frame_bytes(), 1)
  job = Job {
    plan: Plan.compile(source_of, molecule_of, layout.atoms),
    converted: @header.with_atoms(source_of.size),
    block_frames,
    reads: plan_reads(layout, source_of.sorted(), block_frames, tuning.skip_bytes),
  }

  out.add(job.converted.bytes)
  var input = List.filled(block_frames * layout.frame_bytes() + slack_bytes, u8(0))
  var output = List.filled(block_frames * job.converted.layout.frame_bytes() + slack_bytes, u8(0))
  for first in 0..@header.frames by block_frames {
    frames = min(block_frames, @header.frames - first)
    @convert_block(job, first, frames, edit input, edit output)
    out.add(output[..frames * job.converted.layout.frame_bytes()])
  }

  // A simulation that's started again overwrites its recording, which would mix two runs' frames.
  now = @file.stat() catch reason { fail Unreadable { reason } }
  if now != @opened_as { fail Unreadable { reason: @file.error(:changed) } }
}

// The parts of a block that have to be read. Omitted water is most of a typical frame.
fn plan_reads(
  layout: Layout,
  retained: [Size],
  block_frames: Size,
  skip_bytes: Size,
) -> List<Span> {
  var reads = List<Span>()
  for frame in 0..block_frames {
    layout.visit_needed_parts(retained, (offset, size) => {
      start = frame * layout.frame_bytes() + offset
      if edit reads.last() is some(last) and start - last.end <= skip_bytes {
        last.end = start + size
      } else {
        reads.push(Span { start, end: start + size })
      }
    })
  }

  reads
}

fn Recording.convert_block(
  self,
  job: Job,
  first: Size,
  frames: Size,
  edit input: [u8],
  edit output: [u8],
) {
  layout = @header.layout
  block_at = @header.bytes.size + first * layout.frame_bytes()
  block_bytes = frames * layout.frame_bytes()  // The last block may be short.
  for span in job.reads {
    if span.start >= block_bytes { break }
    @read_at(block_at + span.start, edit input[span.start..min(span.end, block_bytes)])
  }

  for frame in 0..frames {
    original = input[frame * layout.frame_bytes()..]
    if not layout.is_intact(original) { fail dcd.Error.damaged_frame(first + frame) }
    layout.convert_frame(
      job.plan,
      original,
      edit output[frame * job.converted.layout.frame_bytes()..],
    )
  }
}

fn Recording.read_at(self, at: Size, edit into: [u8]) {
  size = @file.read_at(at, edit into) catch reason { fail Unreadable { reason } }
  if size < into.size { fail Unreadable { reason: @file.error(:changed) } }
}
