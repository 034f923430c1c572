// Refuses a run that would overwrite one of its inputs, or one of its outputs with the other.
//
// The paths nearly always show that before the run begins. But a disk may have several ways to
// spell a name, and doesn't say so while the file has yet to be written. So the two outputs are
// compared again as more comes to exist: first the table's draft, and then the table.
import cli
import file_details
import io
import ./table_draft { TableDraft }

// Both files' names, as the user wrote them.
pub data Overwrite { output: Text, other: Text }

fn Overwrite.new(output: cli.File, other: cli.File) -> Overwrite {
  Overwrite { output: output.text(), other: other.text() }
}

pub fn refuse_by_paths(inputs: [cli.File], table: cli.File, out: cli.File?) {
  for output in [table] + [out].filter_map(file => file) {
    for input in inputs {
      if is_one_file(output.path(), input.path()) { fail Overwrite(output, input) }
    }
  }

  if out is some(recording) and is_one_file(destination(recording), destination(table)) {
    fail Overwrite(recording, table)
  }
}

// For when `out` is busy. On a disk that ignores case, this run could be waiting for itself.
pub fn refuse_by_draft(own: TableDraft, table: cli.File, out: cli.File) {
  if own.is_spelled_like(out.path()) { fail Overwrite(table, out) }
}

// For when the table may have been saved, but the recording hasn't.
pub fn refuse_by_saved_table(table: cli.File, out: cli.File) {
  if io.is_same_file(table.path(), out.path()) { fail Overwrite(table, out) }
}

// The first test sees hard links, and the second sees files that don't exist yet.
fn is_one_file(a: Path, b: Path) -> Bool { io.is_same_file(a, b) or io.is_within(a, b) }

// A save follows a link even if its file is missing, which `io.is_within` doesn't. One that a save
// wouldn't follow is left for the save to refuse.
fn destination(output: cli.File) -> Path {
  file_details.resolve_link(output.path()) catch io.Error { reason: :denied, .. } { output.path() }
}
