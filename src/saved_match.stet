// Compares this run's match with the one in a table that an earlier run saved.
import io
import ./report { Report }
import ./rows

// `saved` and `wanted` are the cells of a row that tell of its two atoms.
pub type Difference =
  | no_row(atom: Size)
  | other_row(saved: Text, wanted: Text)
  | extra_row(saved: Text)
  | unreadable(io.Error)

// `table` is the file's name.
pub fn Difference.message(self, table: Str) -> Text {
  found = match self {
    :no_row(atom) => "no row for target atom {atom + 1}"
    :other_row(saved, wanted) => "\"{saved}\" where this run has \"{wanted}\""
    :extra_row(saved) => "\"{saved}\" after this run's last target atom"
    :unreadable(e) => return "{e}"
  }

  "{table} has {found}. "
    + "Use the recording's own table, and the same descriptions and options as before"
}

// Returns none if the file's rows for the target are this run's, in order. Only their atoms count,
// since earlier versions gave other reasons for the same choices.
pub fn first_difference(path: Path, current: Report) -> Difference? {
  compare(path, current) catch e {
    return match e {
      Difference(first) => first
      io.Error(reason) => :unreadable(reason)
    }
  }

  none
}

fn compare(path: Path, current: Report) {
  source_of = current.found.source_of[..]
  var atom: Size = 0, wanted = List<u8>()
  if io.stat(path)?.kind == :file {
    io.open(path).each_line(line => {
      // The heading and an omitted atom's row don't begin with a number.
      if line.cut('\t').0.parse_digits(10) is none { return }
      origin = source_of.get(atom) else fail Difference.extra_row(shown(line))
      wanted.clear()
      rows.add_pair_cells(edit wanted, current.target, current.source, atom, origin)
      if not line.starts_with(wanted) and line != wanted[..wanted.size - 1] {
        fail Difference.other_row(shown(line), shown(wanted))
      }

      atom += 1
    })
  }

  if atom < source_of.size { fail Difference.no_row(atom) }
}

fn shown(row: [u8]) -> Text {
  row.split('\t').map(cell => cell.utf8_lossy()).first_items(rows.pair_cells).join(" ")
}
