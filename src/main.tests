// These tests run the real main on a simulated machine.
import server/scenarios { CommandResult, read_file, run_command, write_file }
import ./helpers { as_mol2, joined, sketch }

fn with_tool(scene: fn()) {
  water = sketch("O H1 H2: H1-O-H2", "HOH")
  source = as_mol2(joined([water, sketch("C O H: C-O-H", "LIG"), water]))
  target = as_mol2(sketch("H9 O9 C9: H9-O9-C9", "LIG"))
  scenarios.run(main, autostart: false, files: [("source", source), ("target", target)], scene)
}

fn refused(exit_code: u8, message: Str) -> CommandResult {
  CommandResult { exit_code, stderr: "reorder: {message}\n" }
}

const summary = """
  kind  molecule   copies  kept  omitted  interchangeable sets in each
     1  HOH (H2O)       2     0        2                             -
     2  LIG (CHO)       1     1        0                             0
  Kept 3 of 9 atoms.

  """

// The target and source atom of each of the table's first rows.
fn saved_pairs(count: Size) -> List<Text> {
  rows = (read_file("table") else "").lines()[1..=count]
    .map(row => row.split('\t').map(cell => copy cell))
  rows.map(cells => "{cells[0]}<{cells[3]}")
}

test "a match is saved as a table, and summed up" with scenarios {
  with_tool(() => {
    expect run_command("source target --table table") == CommandResult { stdout: summary }
    expect saved_pairs(4) == ["1<6", "2<5", "3<4", "-<1"]
  })
}

test "atoms are omitted from a molecule only on request" with scenarios {
  with_tool(() => {
    write_file("heavy", as_mol2(sketch("O C: O-C", "LIG")))
    expect run_command("source heavy --table table") == refused(
      1,
      "no source molecule has the elements and bonds of LIG (CO) at target atom 1, not even LIG (CHO)",
    )
    expect read_file("table") is none

    option = each("--omit-element H", "--omit-atom X --omit-atom H")
    expect run_command("source heavy --table table {option}").exit_code == 0
    expect saved_pairs(2) == ["1<5", "2<4"]
  })
}

test "each mistake has its message and exit code" with scenarios {
  with_tool(() => {
    write_file("pdb", "ATOM 1 N")
    expect run_command("source x --table table") == refused(2, "\"x\": no such file or folder")
    expect run_command("pdb target --table table")
      == refused(2, "pdb: line 1: expected @<TRIPOS>MOLECULE")
    expect run_command("source target --table ./target")
      == refused(2, "writing ./target would overwrite target")
    expect run_command("source target --table no/table")
      == refused(3, "\"no/table\": no such file or folder")
    expect run_command("source target --table table --omit-element h").stderr
      .contains("such as H or Cl")
  })
}
