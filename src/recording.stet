// Reads a recording from its file.
import io
import ./dcd { Header }

pub type Recording { file: io.File, pub readonly opened_as: io.Stat, pub readonly header: Header }

// The recording couldn't be read, as opposed to the output that couldn't be written.
pub data Unreadable { reason: io.Error }

pub fn Recording.open(path: Path) -> Recording {
  {
    file = io.open(path)
    opened_as = file.stat()
    size = file.size()
    opening = read_start(file, min(dcd.opening_bytes, size))
    header = Header.parse(read_start(file, dcd.header_size(opening, size)), size)
    Recording { file, opened_as, header }
  } catch io.Error(reason) {
    fail Unreadable { reason }
  }
}

fn read_start(file: io.File, size: Size) -> List<u8> {
  file.read_exact(0, size) else fail file.error(:changed)
}

// Every read so far has given what `contents` has at that offset. A proof can't know that a file
// stays as it is, so this is the condition of each claim about what's read.
pub spec fn reads_agree(contents: [u8]) -> Bool {
  every Disk.read_at(_, at, into) returned answer {
    if answer is :ok(size) {
      0 <= size <= into.size and appears_at(contents, into[..size], at)
    }
  }
}

// This blocks its core, which has nothing else to do. That's quicker than `File.read_at`'s wait.
pub fn Recording.read_at(self, at: Size, edit into: [u8]) {
  claim every contents: List<u8> {
    if succeeds and reads_agree(contents) { appears_at(contents, into, at) }
  }

  match Disk.read_at(@file.handle, at, edit into) {
    :ok(size) => if size < into.size { fail Unreadable { reason: @file.error(:changed) } }
    :failed(reason) => fail Unreadable { reason: @file.error(reason) }
  }
}

// A simulation that's started again overwrites its recording, which would mix two runs' frames.
pub fn Recording.refuse_if_changed(self) {
  now = @file.stat() catch reason { fail Unreadable { reason } }
  if now != @opened_as { fail Unreadable { reason: @file.error(:changed) } }
}
