// These tests run the real main on a simulated machine. This file has those of the options and the
// messages, and the machine that the others in scenes/ share.
import server/scenarios { CommandResult, read_file, read_file_bytes, run_command, write_file }
import ./helpers/commands { expect_refusal, refused, run_changing_nothing, run_match, run_sample }
import ./helpers/dcd_files { Dcd }
import ./helpers/mol2_files { as_mol2 }
import ./helpers/samples
import ./helpers/saved_tables { saved_pairs }
import ./helpers/sketches { joined, sketch, waters }

// Starts a machine with three files. `source` has a water, a ligand and another water, `target` has
// just the ligand with its atoms in reverse, and `in` has three frames of the source.
pub fn with_tool(scene: fn()) {
  water = sketch("O H1 H2: H1-O-H2", "HOH")
  source = as_mol2(joined([water, sketch("C O H: C-O-H", "LIG"), water]))
  target = as_mol2(sketch("H9 O9 C9: H9-O9-C9", "LIG"))
  original = Dcd { frames: 3 }.of_atoms(all_atoms)
  scenarios.run(
    main,
    autostart: false,
    files: [("source", source), ("target", target), ("in", original)],
    scene,
  )
}

// The atoms of `source` and `in`.
pub const all_atoms: List<Size> = [0, 1, 2, 3, 4, 5, 6, 7, 8]

pub const converting = "source target --table table --in in --out out"
pub const appending = "{converting} --append"

// What a match of `source` and `target` prints.
pub const summary = """
  kind  molecule   copies  kept  omitted  interchangeable sets in each
     1  HOH (H2O)       2     0        2                             -
     2  LIG (CHO)       1     1        0                             0
  Kept 3 of 9 atoms.

  """

// What a run with --append prints.
pub fn added(frames: Size, in_all: Size, first_lines: Str = summary) -> CommandResult {
  CommandResult { stdout: "{first_lines}Frames added: {frames}. Frames in all: {in_all}.\n" }
}

test "a match is saved as a table, and summed up" with scenarios {
  with_tool(() => {
    expect run_command("source target --table table") == CommandResult { stdout: summary }
    expect saved_pairs(4) == ["1<6", "2<5", "3<4", "-<1"]
  })
}

test "line ends, ids and the ways to list a bond make no difference" with scenarios {
  with_tool(() => {
    expect run_sample(samples.formate) == CommandResult {
      stdout: """
        kind  molecule    copies  kept  omitted  interchangeable sets in each
           1  FMT (CHO2)       1     1        0                             1
           2  FMT (Na)         1     1        0                             0
        Kept 5 of 5 atoms.

        """,
    }

    expect saved_pairs(5) == ["1<5", "2<4", "3<2", "4<3", "5<1"]
  })
}

test "a recording is converted" with scenarios {
  with_tool(() => {
    format = Dcd {
      frames: each(0, 1, 3),
      is_big_endian: each(false, true),
      has_cell: each(false, true),
    }

    write_file("in", format.of_atoms(all_atoms))
    expect run_command(converting) == CommandResult { stdout: summary }
    expect read_file_bytes("out") == format.of_atoms([5, 4, 3])
    expect saved_pairs(3) == ["1<6", "2<5", "3<4"]
  })
}

test "a target that the source can't supply is refused" with scenarios {
  with_tool(() => {
    write_file("ion", as_mol2(sketch("K")))
    expect run_command("source ion --table table")
      == refused(1, "no source molecule has the elements and bonds of K at target atom 1")
    write_file("ions", as_mol2(sketch("K K")))
    expect run_command("ion ions --table table")
      == refused(1, "the target has 2 copies of K, but the source has only 1")
    expect run_match(waters("HOH:1 HOH:2 HOH:3"), waters("HOH:1 HOH:2"))
      == refused(1, "the target has 3 copies of HOH (H2O), but the source has only 2")
  })
}

test "each mistake has its message and exit code" with scenarios {
  with_tool(() => {
    write_file("pdb", "ATOM 1 N")
    expect run_command("source x --table table") == refused(2, "\"x\": no such file or folder")
    expect run_command("pdb target --table table")
      == refused(2, "pdb: line 1: expected @<TRIPOS>MOLECULE")
    expect run_command("source target --table ./target")
      == refused(2, "writing ./target would overwrite target")
    expect run_command("source target --table no/table")
      == refused(3, "\"no/table\": no such file or folder")
    expect run_command("source target --table table --omit-element h").stderr
      .contains("such as H or Cl")
  })
}

test "--append needs a recording to add, and another to add it to" with scenarios {
  with_tool(() => {
    result = run_command("source target --table table --append")
    expect result.exit_code == 2 and result.stderr.contains("--append needs --in and --out")
    expect run_command(
      "source target --table table --append {each("--in in", "--out in")}"
    ).exit_code == 2
    expect read_file("table") is none

    expect_refusal(
      "source source --table table --in in --out in --append",
      "writing in would overwrite in",
    )
  })
}

test "a second --in, --out or --table is refused, and nothing is written" with scenarios {
  with_tool(() => {
    write_file("other", Dcd { frames: 2 }.of_atoms(all_atoms))
    option = each("--in", "--out", "--table")
    result = run_changing_nothing("{each(converting, appending)} {option}{each(" ", "=")}other")
    expect result.exit_code == 2 and result.stderr.contains("{option} was given twice")
  })
}

test "a flag may be repeated, since that drops nothing" with scenarios {
  with_tool(() => {
    expect run_command("{appending} --append --stereo --stereo")
      == added(3, 3, summary + "Centers kept: 0. Atoms chosen by stereo: 0.\n")
  })
}

test "the count of frames comes after that of centers" with scenarios {
  with_tool(() => {
    expect run_command("{appending} --stereo")
      == added(3, 3, summary + "Centers kept: 0. Atoms chosen by stereo: 0.\n")
  })
}
