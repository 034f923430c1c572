// Reads the table that a run saved on the simulated machine.
import server/scenarios { read_file }

// One side of a row. All three are "-" on the target's side of an omitted atom's row.
pub data Cells { number: Text, residue: Text, name: Text }

pub data Row { target: Cells, source: Cells, element: Text, status: Text, set: Text, reason: Text }

fn Row.new(line: Str) -> Row {
  [atom, residue, name, origin, origin_residue, origin_name, element, _kind, status, set, reason] =
    line.split('\t').list() else panic("{line} isn't a row")
  Row {
    target: Cells { number: atom, residue, name },
    source: Cells { number: origin, residue: origin_residue, name: origin_name },
    element,
    status,
    set,
    reason,
  }
}

// All the rows after the heading.
fn saved_rows() -> List<Row> {
  (read_file("table") else "").lines()[1..].map(line => Row(line))
}

fn target_rows() -> List<Row> { saved_rows().filter(row => row.target.number != "-") }

// The target and source atom of each of the table's first rows.
pub fn saved_pairs(count: Size) -> List<Text> {
  saved_rows()[..count].map(row => "{row.target.number}<{row.source.number}")
}

// Each target residue in the table, with its source residue and how its molecule was chosen.
pub fn saved_residues() -> Text {
  var pairs = target_rows().map(row => "{row.target.residue}<{row.source.residue} {row.reason}")
  pairs.dedup()
  pairs.join(", ")
}

// The target's names in the table that differ from their source atoms'.
pub fn saved_renamings() -> Text {
  target_rows()
    .filter(row => row.target.name != row.source.name)
    .map(row => "{row.target.name}<{row.source.name}")
    .join(" ")
}

// The target atoms in the table whose status is `chosen_by_stereo`, each with its set.
pub fn saved_by_stereo() -> Text {
  saved_rows()
    .filter(row => row.status == "chosen_by_stereo")
    .map(row => "{row.target.number}:{row.set}")
    .join(" ")
}

// Both atoms and the element in each row for the target. The table may have lost or moved any line.
pub fn paired_atoms(table: Str) -> List<(Cells, Cells, Text)> {
  (read_file(table) else "").lines()
    .filter(line => line.cut('\t').0.to_int() is not none)
    .map(line => Row(line))
    .map(row => (row.target, row.source, row.element))
}
