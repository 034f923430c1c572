// Reads a description from its file. A large one is scanned on all cores, and never held whole.
import cores
import io
import ./mol2 { Description, Reader }
import ./mol2_scan { Scan }

pub fn load(
  path: Path,
  piece_bytes: Size = mol2.usual_piece_bytes,
  with_points: Bool = false,
) -> Description {
  // `io.read` copes with a pipe or a file that's being rewritten, and words every other failure.
  in_pieces = load_large(path, piece_bytes, with_points) catch io.Error(_) { none }
  in_pieces else mol2.parse(io.read(path), with_points: with_points)
}

// Returns none unless it's a file of several pieces, which stays the same while it's read.
fn load_large(path: Path, piece_bytes: Size, with_points: Bool) -> Description? {
  before = try io.stat(path)
  if before.kind is not :file or before.size < 2 * piece_bytes { return none }

  file = io.open(path)
  starts: List<Size> = List.filled_by(before.size.ceil_div(piece_bytes), n => n * piece_bytes)
  loaded = cores
      .fold(
        starts,
        :in_order,
        Reader(with_points),
        start => read_piece(file, start, piece_bytes),
        (edit reader, take piece) => reader.add(piece.bytes[piece.start..], piece.scan),
      )
      .finish() catch mol2.Error(e) {
    if file.stat() == before { fail e }
    return none
  }

  if file.stat() == before { loaded } else { none }
}

// The lines are in `bytes[start..]`.
type Piece { bytes: List<u8>, start: Size, scan: Scan }

const usual_line_bytes = 256

// Reads and scans the lines that begin in `size` bytes from `at`.
fn read_piece(file: io.File, at: Size, size: Size) -> Piece {
  // The byte before a line is what shows that it begins there.
  from = max(at - 1, 0)
  last = at + size - 1 - from
  var bytes = List.filled(last + usual_line_bytes, u8(0))
  bytes.truncate(file.read_at(from, edit bytes))

  start = if at == 0 { 0 } else { bytes.find_or_end('\n') + 1 }
  if start > last or start >= bytes.size { return Piece { bytes: [], start: 0, scan: Scan {} } }

  var end = min(last, bytes.size)
  loop {
    end += bytes[end..].find_or_end('\n')
    if end < bytes.size or not file.read_more(from + bytes.size, edit bytes) { break }
  }

  bytes.truncate(end + 1)
  scan = mol2_scan.scan(bytes[start..])
  Piece { bytes, start, scan }
}
