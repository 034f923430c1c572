// Runs commands on the simulated machine, and looks at its disk.
import file_details
import server/scenarios { CommandResult, main_host, run_command, write_file }
import ../atoms { Atom }
import ./mol2_files { as_mol2 }
import ./samples { Sample }

// Saves the two descriptions as `source` and `target`, and matches them.
pub fn run_sample(sample: Sample, options: Str = "", table: Str = "table") -> CommandResult {
  write_file("source", sample.source)
  write_file("target", sample.target)
  run_command("source target --table {table} {options}".trim())
}

pub fn run_match(
  target: [Atom],
  source: [Atom],
  options: Str = "",
  table: Str = "table",
) -> CommandResult {
  run_sample(Sample { source: as_mol2(source), target: as_mol2(target) }, options, table)
}

// Also checks that the command changed no file and left no draft.
pub fn run_changing_nothing(command: Str) -> CommandResult {
  before = all_files()
  result = run_command(command)
  expect all_files() == before
  result
}

pub fn refused(exit_code: u8, message: Str) -> CommandResult {
  CommandResult { exit_code, stderr: "reorder: {message}\n" }
}

// The command is refused as a bad input, and changes nothing.
pub fn expect_refusal(command: Str, message: Str) {
  expect run_changing_nothing(command) == refused(2, message)
}

// Each file's name and contents, hidden or not.
pub fn all_files() -> Map<Text, List<u8>> { main_host().edit_disk((edit disk) => copy disk.files) }

pub fn make_link(at: Path, target: Path) {
  main_host().run_function(() => file_details.make_symlink(target, at) catch e { panic("{e}") })
}
