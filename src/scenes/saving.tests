// Runs that are refused or fail, and what they leave of the inputs and the earlier outputs.
import server/scenarios {
  CommandResult, main_host, power_loss, read_file, read_file_bytes, run_command, write_file,
}
import ../helpers/commands { all_files, expect_refusal, make_link, refused, run_changing_nothing }
import ../helpers/dcd_files { Dcd }
import ../helpers/mol2_files { as_mol2 }
import ../helpers/saved_tables { saved_pairs }
import ../helpers/sketches { sketch }
import ../main { all_atoms, converting, summary, with_tool }

test "a bad recording leaves the earlier outputs as they were" with scenarios {
  with_tool(() => {
    write_file("out", "old recording")
    write_file("table", "old table")
    good = Dcd { frames: 3 }.of_atoms(all_atoms)

    write_file("in", good[..good.size - 1])
    expect run_command(converting) == refused(2, "in: it ends partway through frame 3")
    write_file("in", concat([good[..good.size - 1], "x"]))
    expect run_command(converting) == refused(2, "in: frame 3 is damaged")
    write_file("in", Dcd { frames: 3 }.of_atoms([0, 1]))
    expect run_command(converting) == refused(2, "in: it has 2 atoms, but the source has 9")
    write_file("in", "")
    expect run_command(converting) == refused(2, "in: it isn't a DCD recording")

    expect read_file("out") == "old recording" and read_file("table") == "old table"
    expect all_files().size == 5  // No draft is left.
  })
}

test "a bad input is reported before an output that can't be written" with scenarios {
  with_tool(() => {
    expect run_command(converting).exit_code == 0
    command =
      "source target --in in {each("--table no/table --out out", "--table table --out no/out")}"
    expect run_changing_nothing(command).exit_code == 3

    write_file("in", Dcd { frames: 3 }.of_atoms([0, 1]))
    expect_refusal(command, "in: it has 2 atoms, but the source has 9")
  })
}

test "so is a part that doesn't fit" with scenarios {
  with_tool(() => {
    command = "source target --table no/table --in in --out out --append"
    write_file("out", Dcd { frames: 1 }.of_atoms([5, 4, 3]))
    expect run_changing_nothing(command).stderr.contains("no/table has no row for target atom 1")

    write_file("out", Dcd { frames: 0 }.of_atoms([0, 1]))
    expect_refusal(command, "can't add frames to out: it has 2 atoms, unlike the new frames")
  })
}

test "with --table /dev/null no table is saved, so no part can be added later" with scenarios {
  with_tool(() => {
    expect run_changing_nothing("source target --table /dev/null")
      == CommandResult { stdout: summary }

    if each(false, true) { write_file("out", "old recording") }
    command = "source target --table /dev/null --in in --out out"
    expect run_command(command) == CommandResult { stdout: summary }
    expect read_file_bytes("out") == Dcd { frames: 3 }.of_atoms([5, 4, 3])
    expect all_files().size == 4

    result = run_changing_nothing("{command} --append")
    expect result.exit_code == 2 and result.stderr.contains("/dev/null has no row")
  })
}

test "no output may be an input or the other output" with scenarios {
  with_tool(() => {
    other = each("source", "target", "in", "table")
    expect run_command("source target --table table --in in --out ./{other}")
      == refused(2, "writing ./{other} would overwrite {other}")
    expect run_command("source target --table in --in in --out out")
      == refused(2, "writing in would overwrite in")
    expect_refusal("source target --table ./source", "writing ./source would overwrite source")
    expect run_command("source target --table table --in in").stderr.contains("go together")
  })
}

test "the outputs may not meet through links, even at a file that doesn't exist yet"
    with scenarios {
  with_tool(() => {
    make_link("link", "new")
    make_link("twin", "./new")
    make_link("chain", "link")
    (table, out) = each(("new", "link"), ("link", "new"), ("link", "twin"), ("chain", "new"))
    expect run_command("source target --table {table} --in in --out {out}")
      == refused(2, "writing {out} would overwrite {table}")
    expect read_file("new") is none
  })
}

test "no input is overwritten through a link" with scenarios {
  with_tool(() => {
    inputs: List<Path> = ["source", "target", "in"]
    input = inputs[each(0..3)]
    contents = read_file_bytes("{input}")
    make_link("link", input)
    outputs = each("--table link --out out", "--table table --out link")
    expect run_command("source target --in in {outputs}")
      == refused(2, "writing link would overwrite {input}")
    expect read_file_bytes("{input}") == contents
  })
}

test "the table doesn't replace the recording on a disk that ignores case" with scenarios {
  with_tool(() => {
    main_host().edit_disk((edit disk) => { disk.ignores_case = true })
    expect_refusal("source target --table OUT --in in --out out", "writing OUT would overwrite out")
  })
}

test "whatever fails, a recording is whole, and a table describes the one beside it"
    with scenarios {
  with_tool(() => {
    make_link("table_link", "table")
    make_link("out_link", "out")
    outputs = "--table {each("table", "table_link")} --out {each("out", "out_link")}"
    command = "source target --in in {outputs}"
    expect run_command(command).exit_code == 0
    expect saved_pairs(3) == ["1<6", "2<5", "3<4"]
    new_table = read_file("table")

    format = Dcd { frames: 3 }
    write_file("water", as_mol2(sketch("O H1 H2: H1-O-H2", "HOH")))
    expect run_command("source water --table table --in in --out out").exit_code == 0
    old_table = read_file("table")

    var exit_code = 0
    simulate(() => { exit_code = run_command(command).exit_code })
    power_loss()

    if read_file_bytes("out") == format.of_atoms([0, 1, 2]) {
      expect exit_code != 0
      expect read_file("table") == old_table or read_file("table") is none
    } else {
      expect read_file_bytes("out") == format.of_atoms([5, 4, 3])
      expect (exit_code != 0 and read_file("table") is none) or read_file("table") == new_table
    }

    // Nor does a draft that's left behind pass for a recording, unless it's whole.
    for file in all_files().values() {
      expect not file.contains("CORD")
        or [all_atoms, [0, 1, 2], [5, 4, 3]].any(atoms => file == format.of_atoms(atoms))
    }
  })
}
