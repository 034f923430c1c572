// Reads back the match in a table that an earlier run saved.
import io
import ./rows

// Returns each target atom's source atom, counted from 0, or nothing if the file isn't a table.
pub fn read_from(path: Path) -> List<Int> {
  if io.stat(path)?.kind != :file { return [] }
  file = io.open(path)
  titles = rows.heading.trim_end()
  if file.read_exact(0, titles.size) != titles { return [] }

  var source_of = List<Int>()
  file.each_line(line => {
    if pair_in(line) is some((atom, origin)) and atom == source_of.size { source_of.push(origin) }
  })

  source_of
}

// A row's target atom and source atom. The heading and an omitted atom's row have no such pair.
fn pair_in(row: [u8]) -> (Int, Int)? { (try position_in(row, 0), try position_in(row, 3)) }

fn position_in(row: [u8], column: Size) -> Int? {
  Int(try Size.of(try (try row.split('\t').get(column)).parse_digits(10))) - 1
}
