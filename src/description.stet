// Reads a description from its file. A large one is scanned on all cores, and never held whole.
import cores
import io
import ./mol2 { Description, Reader }
import ./mol2_scan { Scan }

pub fn load(
  path: Path,
  chunk_bytes: Size = mol2.usual_chunk_bytes,
  with_points: Bool = false,
) -> Description {
  // `io.read` copes with a pipe or a file that's being rewritten, and words every other failure.
  in_chunks = load_large(path, chunk_bytes, with_points) catch io.Error(_) { none }
  in_chunks else mol2.parse(io.read(path), with_points: with_points)
}

// Returns none unless it's a file of several chunks, which stays the same while it's read.
fn load_large(path: Path, chunk_bytes: Size, with_points: Bool) -> Description? {
  before = try io.stat(path)
  if before.kind is not :file or before.size < 2 * chunk_bytes { return none }

  file = io.open(path)
  starts: List<Size> = List.filled_by(before.size.ceil_div(chunk_bytes), n => n * chunk_bytes)
  loaded = cores
      .fold(
        starts,
        :in_order,
        Reader(with_points),
        start => read_chunk(file, start, chunk_bytes),
        (edit reader, take chunk) => reader.add(chunk.bytes[chunk.start..], chunk.scan),
      )
      .finish() catch mol2.Error(e) {
    if file.stat() == before { fail e }
    return none
  }

  if file.stat() == before { loaded } else { none }
}

// The lines are in `bytes[start..]`.
type Chunk { bytes: List<u8>, start: Size, scan: Scan }

const usual_line_bytes = 256

// Reads and scans the lines that begin in `size` bytes from `at`.
fn read_chunk(file: io.File, at: Size, size: Size) -> Chunk {
  // The byte before a line is what shows that it begins there.
  from = max(at - 1, 0)
  last = at + size - 1 - from
  var bytes = List.filled(last + usual_line_bytes, u8(0))
  bytes.truncate(file.read_at(from, edit bytes))

  start = if at == 0 { 0 } else { bytes.find_or_end('\n') + 1 }
  if start > last or start >= bytes.size { return Chunk { bytes: [], start: 0, scan: Scan {} } }

  var end = min(last, bytes.size)
  loop {
    end += bytes[end..].find_or_end('\n')
    if end < bytes.size or not file.read_more(from + bytes.size, edit bytes) { break }
  }

  bytes.truncate(end + 1)
  scan = mol2_scan.scan(bytes[start..])
  Chunk { bytes, start, scan }
}
