// These tests run the real main on a simulated machine.
import random
import sim
import server/scenarios {
  CommandResult, check_concurrent, main_host, power_loss, read_file, read_file_bytes, run_command,
  start_command, write_file,
}
import ./atoms { Atom }
import ./helpers/commands {
  all_files, expect_refusal, make_link, refused, run_changing_nothing, run_match, run_sample,
}
import ./helpers/dcd_files { Dcd, declaring, header_bytes }
import ./helpers/generators { disturbed, random_order }
import ./helpers/mol2_files { as_mol2 }
import ./helpers/samples { Sample }
import ./helpers/saved_tables {
  paired_atoms, saved_by_stereo, saved_pairs, saved_renamings, saved_residues,
}
import ./helpers/sketches { add_bond, copies_of, joined, reordered, sketch }

const all_atoms: List<Size> = [0, 1, 2, 3, 4, 5, 6, 7, 8]
const converting = "source target --table table --in in --out out"

fn with_tool(scene: fn()) {
  water = sketch("O H1 H2: H1-O-H2", "HOH")
  source = as_mol2(joined([water, sketch("C O H: C-O-H", "LIG"), water]))
  target = as_mol2(sketch("H9 O9 C9: H9-O9-C9", "LIG"))
  original = Dcd { frames: 3 }.of_atoms(all_atoms)
  scenarios.run(
    main,
    autostart: false,
    files: [("source", source), ("target", target), ("in", original)],
    scene,
  )
}

const summary = """
  kind  molecule   copies  kept  omitted  interchangeable sets in each
     1  HOH (H2O)       2     0        2                             -
     2  LIG (CHO)       1     1        0                             0
  Kept 3 of 9 atoms.

  """

test "a match is saved as a table, and summed up" with scenarios {
  with_tool(() => {
    expect run_command("source target --table table") == CommandResult { stdout: summary }
    expect saved_pairs(4) == ["1<6", "2<5", "3<4", "-<1"]
  })
}

test "atoms are omitted from a molecule only on request" with scenarios {
  with_tool(() => {
    write_file("heavy", as_mol2(sketch("O C: O-C", "LIG")))
    expect run_command("source heavy --table table") == refused(
      1,
      "no source molecule has the elements and bonds of LIG (CO) at target atom 1. "
        + "The closest is LIG (CHO)",
    )
    expect read_file("table") is none

    option = each("--omit-element H", "--omit-atom X --omit-atom H")
    expect run_command("source heavy --table table {option}").exit_code == 0
    expect saved_pairs(2) == ["1<5", "2<4"]
  })
}

test "omitting an atom doesn't drop the part of its molecule that lies beyond it" with scenarios {
  with_tool(() => {
    write_file("carbon", as_mol2(sketch("C", "LIG")))
    expect run_command("source carbon --table table --omit-atom O") == refused(
      1,
      "the --omit options cut a molecule into pieces, and the match would keep one but lose "
        + "source atom 6 (LIG:0 H), which they don't name",
    )
    expect read_file("table") is none

    expect run_command("source carbon --table table --omit-atom O --omit-atom H").exit_code == 0
    expect saved_pairs(1) == ["1<4"]

    write_file("pieces", as_mol2(sketch("C H", "LIG")))
    expect run_command("source pieces --table table --omit-atom O").exit_code == 0
    expect saved_pairs(2) == ["1<4", "2<6"]
  })
}

fn waters(labels: Str, names: Str = "OW HW1 HW2") -> List<Atom> {
  var water = sketch("O H1 H2: H1-O-H2")
  for position, name in names.words().list() { water[position].name = name }
  copies_of(water, labels)
}

test "copies that are called something else are paired by number, if all of them can be"
    with scenarios {
  with_tool(() => {
    source = waters("HOH:1 HOH:2 HOH:3 HOH:4")
    expect run_match(waters("WAT:3", "O H1 H2"), source) == CommandResult {
      stdout: """
        kind  molecule   copies  kept  omitted  interchangeable sets in each
           1  HOH (H2O)       4     1        3                             1
        Kept 3 of 12 atoms.

        """,
    }

    expect saved_residues() == "WAT:3<HOH:3 number_only"

    expect run_match(copies_of(sketch("O"), "HOH:3"), source, "--omit-element H").exit_code == 0
    expect saved_residues() == "HOH:3<HOH:3 number_only"

    expect run_match(waters("WAT:3 WAT:9", "O H1 H2"), source) == CommandResult {
      stdout: """
        kind  molecule   copies  kept  omitted  interchangeable sets in each
           1  HOH (H2O)       4     2        2                             1
        Kept 6 of 12 atoms.

        """,
    }

    expect saved_residues() == "WAT:3<HOH:1 order, WAT:9<HOH:2 order"
  })
}

// Glucose or galactose, less its hydrogens and the oxygen on C1.
fn sugar_ring() -> List<Atom> {
  sketch("C1 C2 O2 C3 O3 C4 O4 C5 O5 C6 O6: C1-C2-C3-C4-C5-O5-C1 C2-O2 C3-O3 C4-O4 C5-C6-O6")
}

test "a sugar gets its namesake, though their names end in different numbers" with scenarios {
  with_tool(() => {
    var sugar = sugar_ring() + sketch("O1")
    add_bond(edit sugar, 0, 11)
    result = run_match(copies_of(sugar, "GAL1:1 GLC2:2"), copies_of(sugar, "GLC1:1 GAL2:2"))
    expect result == CommandResult {
      stdout: """
        kind  molecule     copies  kept  omitted  interchangeable sets in each
           1  GLC1 (C6O6)       2     2        0                             0
        Kept 24 of 24 atoms.

        """,
    }

    expect saved_residues() == "GAL1:1<GAL2:2 name_and_order, GLC2:2<GLC1:1 name_and_order"
  })
}

test "a number stays part of a name only if every copy has a namesake with it" with scenarios {
  with_tool(() => {
    ligand = sketch("C1 O1: C1-O1")
    expect run_match(copies_of(ligand, "LIG2:2 LIG3:3"), copies_of(ligand, "LIG1:1 LIG2:2"))
      == CommandResult {
        stdout: """
          kind  molecule   copies  kept  omitted  interchangeable sets in each
             1  LIG1 (CO)       2     2        0                             0
          Kept 4 of 4 atoms.

          """,
      }

    expect saved_residues() == "LIG2:2<LIG1:1 name_and_order, LIG3:3<LIG2:2 name_and_order"

    expect run_match(copies_of(ligand, "LG2:1 LG1:2"), copies_of(ligand, "LG1:1 LG2:2"))
      == CommandResult {
        stdout: """
          kind  molecule  copies  kept  omitted  interchangeable sets in each
             1  LG1 (CO)       2     2        0                             0
          Kept 4 of 4 atoms.

          """,
      }

    expect saved_residues() == "LG2:1<LG2:2 name_and_order, LG1:2<LG1:1 name_and_order"
  })
}

// A glycerol with a sugar on O1, and another on O3.
fn glycoside(glycerol: Str, sugars: Str) -> List<Atom> {
  var made = joined([
    copies_of(sketch("C1 O1 C2 O2 C3 O3: O1-C1-C2-C3-O3 C2-O2"), glycerol),
    copies_of(sugar_ring(), sugars),
  ])
  add_bond(edit made, 1, 6)
  add_bond(edit made, 5, 17)
  made
}

test "two like branches of a molecule get their namesakes" with scenarios {
  with_tool(() => {
    result = run_match(glycoside("MGL:1", "GAL:2 GLC:3"), glycoside("GOL:1", "GLC:2 GAL:3"))
    expect result == CommandResult {
      stdout: """
        kind  molecule              copies  kept  omitted  interchangeable sets in each
           1  GOL-GLC-GAL (C15O13)       1     1        0                            13
        Kept 28 of 28 atoms.

        """,
    }

    expect saved_residues() == "MGL:1<GOL:1 only_copy, GAL:2<GAL:3 only_copy, GLC:3<GLC:2 only_copy"
    expect saved_pairs(6) == ["1<5", "2<6", "3<3", "4<4", "5<1", "6<2"]

    source = glycoside("GOL1:1", "GLC2:2 GAL3:3")
    expect run_match(glycoside("MGL4:4", "GAL5:5 GLC6:6"), source).exit_code == 0
    expect saved_residues()
      == "MGL4:4<GOL1:1 only_copy, GAL5:5<GAL3:3 only_copy, GLC6:6<GLC2:2 only_copy"
  })
}

test "a free water is kept in place of one that would lose its chloride" with scenarios {
  with_tool(() => {
    var source = joined([
      copies_of(sketch("Zn"), "ZN:1"),
      waters("HOH:2"),
      copies_of(sketch("Cl"), "CL:3"),
      waters("HOH:4"),
    ])
    (source[0].name, source[4].name) = ("ZN", "CL")
    add_bond(edit source, 0, 1)
    add_bond(edit source, 0, 4)

    expect run_match(waters("WAT:1", "O H1 H2"), source, "--omit-element Zn") == CommandResult {
      stdout: """
        kind  molecule   copies  kept  omitted  interchangeable sets in each
           1  HOH (H2O)       2     1        1                             1
           2  CL (Cl)         1     0        1                             -
        Kept 3 of 8 atoms.

        """,
    }

    expect saved_residues() == "WAT:1<HOH:4 order"

    expect run_match(waters("WAT:1 WAT:2", "O H1 H2"), source, "--omit-element Zn") == refused(
      1,
      "the --omit options cut a molecule into pieces, and the match would keep one but lose "
        + "source atom 5 (CL:3 CL), which they don't name",
    )
  })
}

test "a water gets the one with its number, though numbers repeat" with scenarios {
  with_tool(() => {
    source = waters("HOH:1 HOH:2 HOH:3 HOH:4 HOH:1 HOH:2")
    expect run_match(waters("HOH:2 HOH:4"), source).exit_code == 0
    expect saved_residues() == "HOH:2<HOH:2 number_and_order, HOH:4<HOH:4 residue_number"
    expect saved_pairs(6) == ["1<4", "2<5", "3<6", "4<10", "5<11", "6<12"]

    expect run_match(waters("WAT:4 WAT:2 WAT:2"), source).exit_code == 0
    expect saved_residues() == "WAT:4<HOH:4 number_only, WAT:2<HOH:2 number_and_order"
    expect saved_pairs(9) == ["1<10", "2<11", "3<12", "4<4", "5<5", "6<6", "7<16", "8<17", "9<18"]
  })
}

test "a water that's passed over doesn't shift the others" with scenarios {
  with_tool(() => {
    var source = joined([
      waters("HOH:1 HOH:2 HOH:3 HOH:4 HOH:5"),
      copies_of(sketch("Cl"), "CL:6"),
      copies_of(sketch("Zn"), "ZN:7"),
    ])
    add_bond(edit source, 0, 16)
    add_bond(edit source, 15, 16)
    expect run_match(waters("HOH:1 HOH:2 HOH:3"), source, "--omit-element Zn").exit_code == 0
    expect saved_residues()
      == "HOH:1<HOH:4 name_and_order, HOH:2<HOH:2 residue_number, HOH:3<HOH:3 residue_number"
  })
}

test "with --stereo, prochiral hydrogens follow their hands, in the recording too" with scenarios {
  with_tool(() => {
    expect run_sample(samples.ethanol).exit_code == 0
    expect saved_renamings() == "HB3<HB1"

    expect run_sample(samples.ethanol, "--stereo --in in --out out") == CommandResult {
      stdout: """
        kind  molecule     copies  kept  omitted  interchangeable sets in each
           1  EOH (C2H6O)       1     1        0                             2
        Kept 9 of 9 atoms.
        Centers kept: 2. Atoms chosen by stereo: 2.

        """,
    }

    expect saved_by_stereo() == "8:8 9:8"
    expect saved_renamings() == "HB2<HB1 HB3<HB2"
    expect read_file_bytes("out") == Dcd { frames: 3 }.of_atoms([0, 1, 3, 2, 4, 5, 6, 7, 8])
  })
}

test "an atom that's left with three bonds is still a center" with scenarios {
  with_tool(() => {
    expect run_sample(samples.valine, "--omit-element H --stereo") == CommandResult {
      stdout: """
        kind  molecule     copies  kept  omitted  interchangeable sets in each
           1  VAL (C5NO2)       1     1        0                             2
        Kept 8 of 19 atoms.
        Centers kept: 2. Atoms chosen by stereo: 2.

        """,
    }

    expect saved_by_stereo() == "7:7 8:7"
    expect saved_renamings() == "CG2<CG1 CG1<CG2"
  })
}

test "mirror images are different kinds" with scenarios {
  with_tool(() => {
    expect run_sample(samples.enantiomers, "--stereo") == CommandResult {
      stdout: """
        kind  molecule       copies  kept  omitted  interchangeable sets in each
           1  LIG (CHBrClF)       2     1        1                             0
           2  LIG (CHBrClF)       1     1        0                             0
        Kept 10 of 15 atoms.
        Centers kept: 2. Atoms chosen by stereo: 0.

        """,
    }

    expect saved_residues() == "LIG:1<LIG:2 only_copy, LIG:2<LIG:1 name_and_order"
  })
}

test "a molecule is turned end for end if only that keeps its hands" with scenarios {
  with_tool(() => {
    expect run_sample(samples.dichlorobutanes, "--stereo") == CommandResult {
      stdout: """
        kind  molecule     copies  kept  omitted  interchangeable sets in each
           1  DCB (C4Cl2)       1     1        0                             3
           2  DCB (C4Cl2)       1     1        0                             3
        Kept 12 of 12 atoms.
        Centers kept: 4. Atoms chosen by stereo: 6.

        """,
    }

    expect saved_by_stereo() == "1:1 2:1 3:3 4:4 5:4 6:3"
    expect saved_residues() == "DCB:1<DCB:2 only_copy, DCB:2<DCB:1 only_copy"
    expect saved_renamings() == "C2<C3 C3<C2 C4<C1 CL3<CL2 CL2<CL3 C1<C4"
  })
}

test "a refusal for hands or coordinates leaves the earlier outputs as they were" with scenarios {
  with_tool(() => {
    write_file("out", "old recording")
    write_file("table", "old table")
    options = "--stereo --in in --out out"
    expect run_sample(samples.alanines, options) == refused(
      1,
      "only hands prevent a match. When they count, the source has ALA (C3H7NO2) only with other "
        + "hands, and it differs at target atom 1 (ALA:1 CA)",
    )

    // With bromine and chlorine exchanged in one copy, the target has the source's LIG:2 twice.
    twice =
      samples.enantiomers.target.replace("-8.173 Cl", "-8.173 Br").replace("-6.849 Br", "-6.849 Cl")
    expect run_sample(Sample { ..samples.enantiomers, target: twice }, options) == refused(
      1,
      "only hands prevent a match. When they count, the target has 2 copies of LIG (CHBrClF), but "
        + "the source has only 1",
    )

    zeros = "atom 1 (EOH:1 CB) has a bond of length 0.0000 to atom 2 (EOH:1 OG), "
      + "but its hand needs lengths from 0.1 to 3"
    Sample { source: good, target: bad } = samples.ethanol_at_zero
    expect run_sample(Sample { source: good, target: bad }, options)
      == refused(2, "target: {zeros}")
    expect run_sample(Sample { source: bad, target: good }, options)
      == refused(2, "source: {zeros}")

    expect read_file("out") == "old recording" and read_file("table") == "old table"
  })
}

test "without --stereo, hands and coordinates play no part" with scenarios {
  with_tool(() => {
    expect run_sample(samples.ethanol_at_zero).exit_code == 0
    expect run_sample(samples.alanines) == CommandResult {
      stdout: """
        kind  molecule       copies  kept  omitted  interchangeable sets in each
           1  ALA (C3H7NO2)       1     1        0                             3
        Kept 13 of 13 atoms.

        """,
    }
  })
}

test "a source molecule is examined only if the target has its elements and bonds" with scenarios {
  with_tool(() => {
    expect run_sample(samples.broken_methanol, "--stereo") == CommandResult {
      stdout: """
        kind  molecule     copies  kept  omitted  interchangeable sets in each
           1  MOH (CH4O)        1     0        1                             -
           2  EOH (C2H6O)       1     1        0                             2
        Kept 9 of 15 atoms.
        Centers kept: 2. Atoms chosen by stereo: 2.

        """,
    }

    // This copy would be omitted, but its kind depends on its hand.
    broken = samples.enantiomers.source.replace("3.38 -8.212", "43.38 -8.212")
    expect run_sample(Sample { ..samples.enantiomers, source: broken }, "--stereo") == refused(
      2,
      "source: atom 11 (LIG:3 C1) has a bond of length 41.0246 to atom 12 (LIG:3 H1), but its hand "
        + "needs lengths from 0.1 to 3",
    )
  })
}

test "the summary counts centers even if there are none" with scenarios {
  with_tool(() => {
    expect run_command("source target --table table --stereo")
      == CommandResult { stdout: summary + "Centers kept: 0. Atoms chosen by stereo: 0.\n" }
  })
}

test "hands aren't blamed if elements and bonds allow no match" with scenarios {
  with_tool(() => {
    sample = Sample { source: samples.enantiomers.target, target: samples.enantiomers.source }
    expect run_sample(sample, "--stereo")
      == refused(1, "the target has 3 copies of LIG (CHBrClF), but the source has only 2")
  })
}

test "a target that the source can't supply is refused" with scenarios {
  with_tool(() => {
    write_file("ion", as_mol2(sketch("K")))
    expect run_command("source ion --table table")
      == refused(1, "no source molecule has the elements and bonds of K at target atom 1")
    write_file("ions", as_mol2(sketch("K K")))
    expect run_command("ion ions --table table")
      == refused(1, "the target has 2 copies of K, but the source has only 1")
  })
}

test "each mistake has its message and exit code" with scenarios {
  with_tool(() => {
    write_file("pdb", "ATOM 1 N")
    expect run_command("source x --table table") == refused(2, "\"x\": no such file or folder")
    expect run_command("pdb target --table table")
      == refused(2, "pdb: line 1: expected @<TRIPOS>MOLECULE")
    expect run_command("source target --table ./target")
      == refused(2, "writing ./target would overwrite target")
    expect run_command("source target --table no/table")
      == refused(3, "\"no/table\": no such file or folder")
    expect run_command("source target --table table --omit-element h").stderr
      .contains("such as H or Cl")
  })
}

test "a recording is converted" with scenarios {
  with_tool(() => {
    format = Dcd {
      frames: each(0, 1, 3),
      is_big_endian: each(false, true),
      has_cell: each(false, true),
    }

    write_file("in", format.of_atoms(all_atoms))
    expect run_command(converting) == CommandResult { stdout: summary }
    expect read_file_bytes("out") == format.of_atoms([5, 4, 3])
    expect saved_pairs(3) == ["1<6", "2<5", "3<4"]
  })
}

test "a bad recording leaves the earlier outputs as they were" with scenarios {
  with_tool(() => {
    write_file("out", "old recording")
    write_file("table", "old table")
    good = Dcd { frames: 3 }.of_atoms(all_atoms)

    write_file("in", good[..good.size - 1])
    expect run_command(converting) == refused(2, "in: it ends partway through frame 3")
    write_file("in", concat([good[..good.size - 1], "x"]))
    expect run_command(converting) == refused(2, "in: frame 3 is damaged")
    write_file("in", Dcd { frames: 3 }.of_atoms([0, 1]))
    expect run_command(converting) == refused(2, "in: it has 2 atoms, but the source has 9")
    write_file("in", "")
    expect run_command(converting) == refused(2, "in: it isn't a DCD recording")

    expect read_file("out") == "old recording" and read_file("table") == "old table"
    expect all_files().size == 5  // No draft is left.
  })
}

test "no output may be an input or the other output" with scenarios {
  with_tool(() => {
    other = each("source", "target", "in", "table")
    expect run_command("source target --table table --in in --out ./{other}")
      == refused(2, "writing ./{other} would overwrite {other}")
    expect run_command("source target --table in --in in --out out")
      == refused(2, "writing in would overwrite in")
    expect run_command("source target --table table --in in").stderr.contains("go together")
  })
}

test "the outputs may not meet through links, even at a file that doesn't exist yet"
    with scenarios {
  with_tool(() => {
    make_link("link", "new")
    make_link("twin", "./new")
    make_link("chain", "link")
    (table, out) = each(("new", "link"), ("link", "new"), ("link", "twin"), ("chain", "new"))
    expect run_command("source target --table {table} --in in --out {out}")
      == refused(2, "writing {out} would overwrite {table}")
    expect read_file("new") is none
  })
}

test "no input is overwritten through a link" with scenarios {
  with_tool(() => {
    inputs: List<Path> = ["source", "target", "in"]
    input = inputs[each(0..3)]
    contents = read_file_bytes("{input}")
    make_link("link", input)
    outputs = each("--table link --out out", "--table table --out link")
    expect run_command("source target --in in {outputs}")
      == refused(2, "writing link would overwrite {input}")
    expect read_file_bytes("{input}") == contents
  })
}

test "the table doesn't replace the recording on a disk that ignores case" with scenarios {
  with_tool(() => {
    main_host().edit_disk((edit disk) => { disk.ignores_case = true })
    expect_refusal("source target --table OUT --in in --out out", "writing OUT would overwrite out")
  })
}

test "whatever fails, a recording is whole, and a table describes the one beside it"
    with scenarios {
  with_tool(() => {
    make_link("table_link", "table")
    make_link("out_link", "out")
    outputs = "--table {each("table", "table_link")} --out {each("out", "out_link")}"
    command = "source target --in in {outputs}"
    expect run_command(command).exit_code == 0
    expect saved_pairs(3) == ["1<6", "2<5", "3<4"]
    new_table = read_file("table")

    format = Dcd { frames: 3 }
    write_file("water", as_mol2(sketch("O H1 H2: H1-O-H2", "HOH")))
    expect run_command("source water --table table --in in --out out").exit_code == 0
    old_table = read_file("table")

    var exit_code = 0
    simulate(() => { exit_code = run_command(command).exit_code })
    power_loss()

    if read_file_bytes("out") == format.of_atoms([0, 1, 2]) {
      expect exit_code != 0
      expect read_file("table") == old_table or read_file("table") is none
    } else {
      expect read_file_bytes("out") == format.of_atoms([5, 4, 3])
      expect (exit_code != 0 and read_file("table") is none) or read_file("table") == new_table
    }

    // Nor does a draft that's left behind pass for a recording, unless it's whole.
    for file in all_files().values() {
      expect not file.contains("CORD")
        or [all_atoms, [0, 1, 2], [5, 4, 3]].any(atoms => file == format.of_atoms(atoms))
    }
  })
}

const appending = "{converting} --append"
const adding = "--in in --out out --append"

fn added(frames: Size, in_all: Size, first_lines: Str = summary) -> CommandResult {
  CommandResult { stdout: "{first_lines}Frames added: {frames}. Frames in all: {in_all}.\n" }
}

test "each night's frames are added to one recording" with scenarios {
  with_tool(() => {
    write_file("source", samples.wet_methanol.source)
    write_file("target", samples.wet_methanol.target)
    kept: List<Size> = [4, 8, 3, 5, 6, 7]
    kinds = """
      kind  molecule    copies  kept  omitted  interchangeable sets in each
         1  HOH (H2O)        1     0        1                             -
         2  MOH (CH4O)       1     1        0                             1
      Kept 6 of 9 atoms.

      """

    first = Dcd { frames: 3, has_cell: false, title: "first night".pad_end(80) }
    write_file("in", first.of_atoms(all_atoms))
    expect run_command(appending) == added(3, 3, kinds)
    expect read_file_bytes("out") == first.of_atoms(kept)

    second = Dcd { ..first, frames: 2, first_frame: 3, title: "second night".pad_end(80) }
    write_file("in", second.of_atoms(all_atoms))
    expect run_command(appending) == added(2, 5, kinds)
    expect read_file_bytes("out") == Dcd { ..first, frames: 5 }.of_atoms(kept)

    write_file("in", Dcd { frames: 1 }.of_atoms(all_atoms))
    expect_refusal(appending, "can't add frames to out: it has no unit cell, unlike the new frames")

    whole = second.of_atoms(all_atoms)
    write_file("in", whole[..whole.size - 20])
    expect_refusal(appending, "in: it ends partway through frame 2")

    write_file("in", declaring(0, Dcd { ..first, frames: 1, first_frame: 5 }.of_atoms(all_atoms)))
    expect run_command(appending) == added(1, 6, kinds)
    expect read_file_bytes("out") == Dcd { ..first, frames: 6 }.of_atoms(kept)

    write_file("in", whole)
    expect run_command(converting) == CommandResult { stdout: kinds }
    once = second.of_atoms(kept)
    expect read_file_bytes("out") == once

    expect run_command(appending) == added(2, 4, kinds)
    expect read_file_bytes("out") == concat([declaring(4, once), once[header_bytes..]])

    write_file("out", "These are my notes, and not a recording.\n")
    expect_refusal(appending, "can't add frames to out: it isn't a DCD recording")
  })
}

test "frames are added in any format, through a link too, even if either side has none"
    with scenarios {
  with_tool(() => {
    if each(false, true) { make_link("out", "linked") }
    first = Dcd {
      frames: each(0, 2),
      is_big_endian: each(false, true),
      has_cell: each(false, true),
    }

    write_file("in", first.of_atoms(all_atoms))
    expect run_command(appending) == added(first.frames, first.frames)

    second = Dcd { ..first, frames: each(0, 3), first_frame: first.frames, title: "" }
    write_file("in", second.of_atoms(all_atoms))
    in_all = first.frames + second.frames
    expect run_command(appending) == added(second.frames, in_all)
    expect run_command("target target --table same --in out --out copy").exit_code == 0
    expect read_file_bytes("copy") == Dcd { ..first, frames: in_all }.of_atoms([5, 4, 3])
  })
}

test "the frames that were there are counted, whatever their header declares" with scenarios {
  with_tool(() => {
    expect run_command("source target --table table").exit_code == 0
    write_file("out", declaring(each(0, 1), Dcd { frames: 2 }.of_atoms([5, 4, 3])))
    write_file("in", Dcd { frames: 1, first_frame: 2 }.of_atoms(all_atoms))
    expect run_command(appending) == added(1, 3)
    expect read_file_bytes("out") == Dcd { frames: 3 }.of_atoms([5, 4, 3])
  })
}

test "no frames are added to a recording that's damaged, or of another shape" with scenarios {
  with_tool(() => {
    expect run_command("source target --table table").exit_code == 0
    write_file("table", concat([read_file("table") else "", "A remark, which a save would drop\n"]))
    write_file("in", Dcd { frames: each(0, 3) }.of_atoms(all_atoms))
    good = Dcd { frames: 2 }.of_atoms([5, 4, 3])
    var fixed = copy good
    fixed[40] = 1
    refusals: List<(List<u8>, Text)> = [
      ([], "it isn't a DCD recording"),
      (copy good[..190], "its header is damaged"),
      (fixed, "recordings with fixed atoms aren't supported"),
      (copy good[..good.size - 1], "it ends partway through frame 2"),
      (declaring(3, good), "it declares 3 frames, but has only 2"),
      (concat([good[..good.size - 1], "x"]), "frame 2 is damaged"),
      (Dcd { frames: 2 }.of_atoms(all_atoms), "it has 9 atoms, unlike the new frames"),
      (
        Dcd { frames: 0, is_big_endian: true }.of_atoms([5, 4, 3]),
        "it's big-endian, unlike the new frames",
      ),
    ]
    for (file, why) in refusals {
      write_file("out", file)
      expect_refusal(appending, "can't add frames to out: {why}")
    }
  })
}

test "none of a part is added if its last frame is damaged" with scenarios {
  with_tool(() => {
    expect run_command(appending) == added(3, 3)
    good = Dcd { frames: 3 }.of_atoms(all_atoms)
    write_file("in", concat([good[..good.size - 1], "x"]))
    expect_refusal(appending, "in: frame 3 is damaged")
  })
}

test "--append needs a recording to add, and another to add it to" with scenarios {
  with_tool(() => {
    result = run_command("source target --table table --append")
    expect result.exit_code == 2 and result.stderr.contains("--append needs --in and --out")
    expect run_command(
      "source target --table table --append {each("--in in", "--out in")}"
    ).exit_code == 2
    expect read_file("table") is none

    expect_refusal(
      "source source --table table --in in --out in --append",
      "writing in would overwrite in",
    )
  })
}

test "a second --in, --out or --table is refused, and nothing is written" with scenarios {
  with_tool(() => {
    write_file("other", Dcd { frames: 2 }.of_atoms(all_atoms))
    option = each("--in", "--out", "--table")
    result = run_changing_nothing("{each(converting, appending)} {option}{each(" ", "=")}other")
    expect result.exit_code == 2 and result.stderr.contains("{option} was given twice")
  })
}

test "a flag may be repeated, since that drops nothing" with scenarios {
  with_tool(() => {
    expect run_command("{appending} --append --stereo --stereo")
      == added(3, 3, summary + "Centers kept: 0. Atoms chosen by stereo: 0.\n")
  })
}

test "the count of frames comes after that of centers" with scenarios {
  with_tool(() => {
    expect run_command("{appending} --stereo")
      == added(3, 3, summary + "Centers kept: 0. Atoms chosen by stereo: 0.\n")
  })
}

test "a part isn't added if the table shows that the earlier frames had another match"
    with scenarios {
  with_tool(() => {
    expect run_sample(samples.ethanol, "--in in --out out").exit_code == 0
    write_file("in", Dcd { frames: each(0, 3) }.of_atoms(all_atoms))
    expect_refusal(
      "{appending} --stereo",
      "can't add frames to out: table has \"8 EOH:1 HB2 9 EOH:1 HB2 H\" where this run has "
        + "\"8 EOH:1 HB2 8 EOH:1 HB1 H\". {table_advice}",
    )
    expect run_command(appending).exit_code == 0
  })
}

test "the table doesn't stop a part if it shows the same match, or there are no earlier frames"
    with scenarios {
  with_tool(() => {
    expect run_command("{converting} --stereo").exit_code == 0
    table = read_file("table")
    expect run_command(appending) == added(3, 6)

    write_file("table", each("", "old table"))
    expect_refusal(
      appending,
      "can't add frames to out: table has no row for target atom 1. {table_advice}",
    )

    expect run_command("source source --table table").exit_code == 0
    expect run_command(appending).exit_code == 2

    // A run for the table alone is taken at its word.
    expect run_command("source target --table table").exit_code == 0
    expect run_command(appending) == added(3, 9)

    // This match has as many atoms, but no frame was converted with it.
    expect run_command("target target --table table").exit_code == 0
    write_file("out", Dcd { frames: 0 }.of_atoms([0, 1, 2]))
    expect run_command(appending) == added(3, 3)
    expect read_file("table") == table
  })
}

fn halomethane(halogen: Str) -> List<Atom> {
  var made = copies_of(sketch("C H1 H2 {halogen} Cl: H1-C-H2 {halogen}-C-Cl"), "LIG:1")
  made[3].name = "X"
  made
}

test "no atom changes partway through a recording" with scenarios {
  with_tool(() => {
    (fluoride, bromide) = (halomethane("F"), halomethane("Br"))
    write_file("in", Dcd { frames: 2 }.of_atoms([0, 1, 2, 3, 4]))
    write_file("out", Dcd { frames: 0 }.of_atoms([0, 1, 2, 3, 4]))
    expect run_match(fluoride, fluoride, adding).stdout
      .ends_with("Frames added: 2. Frames in all: 2.\n")
    (table, out) = (read_file("table"), read_file_bytes("out"))

    expect run_match(reordered(fluoride, [4, 3, 2, 1, 0]), fluoride, adding, "night2")
      == refused(2, "can't add frames to out: night2 has no row for target atom 1. {table_advice}")
    expect run_match(bromide, bromide, adding) == refused(
      2,
      "can't add frames to out: table has \"4 LIG:1 X 4 LIG:1 X F\" where this run has "
        + "\"4 LIG:1 X 4 LIG:1 X Br\". {table_advice}",
    )

    expect read_file("table") == table and read_file_bytes("out") == out
    expect read_file("night2") is none
  })
}

const table_advice =
  "Use the recording's own table, and the same descriptions and options as before"

// Changes one thing about an atom, or nothing.
fn altered(edit rng: random.Rng, system: [Atom]) -> List<Atom> {
  var made = copy system
  edit atom = made[rng.below(made.size)]
  match rng.below(12) {
    0 => atom.name += "'"
    1 => atom.residue_name += "'"
    2 => atom.residue_number += 1
    3 => return disturbed(edit rng, system)
    else => {}
  }

  made
}

// What might become of a table between two nights. Some of it does no harm.
fn handled(edit rng: random.Rng, table: Str) -> Text {
  var lines = table.lines()
  (first, second) = (rng.below(lines.size), rng.below(lines.size))
  match rng.below(12) {
    0 => lines.swap(first, second)
    1 => lines.sort()
    2 => lines.truncate(first)
    3 => _ = lines.remove(first)
    4 => lines.insert(first, lines[second])
    5 => return table.replace("\n", "\r\n")
    6 => return table.replace("number_and_order", "name_and_order")  // As earlier versions had it
    else => {}
  }

  lines.join("\n") + "\n"
}

test "a part is added exactly when the table shows that the recording has the same atoms" (
  seed: u64,
) with scenarios {
  with_tool(() => {
    var rng = random.new(seed)
    water = waters("HOH:1")
    write_file("in", Dcd { frames: 1 }.of_atoms(List.filled_by(14, atom => atom)))
    source = joined([water, halomethane("F"), water, water])
    order = random_order(edit rng, 11)
    expect run_match(reordered(source, order), source, adding).exit_code == 0
    write_file("table", handled(edit rng, read_file("table") else ""))

    later = joined([water, halomethane(if rng.below(8) == 0 { "Br" } else { "F" }), water, water])
    write_file("source", as_mol2(altered(edit rng, later)))
    write_file("target", as_mol2(altered(edit rng, reordered(later, order))))
    expect run_command("source target --table own").exit_code == 0

    if paired_atoms("table") == paired_atoms("own") {
      result = run_command(appending)
      expect result.exit_code == 0 and result.stdout.ends_with("Frames in all: 2.\n")
      expect read_file("table") == read_file("own")
    } else {
      result = run_changing_nothing(appending)
      expect result.exit_code == 2
      expect result.stderr.starts_with("reorder: can't add frames to out: table ")
    }
  })
}

test "a run doesn't drop the frames that another program saved while it was converting"
    with scenarios {
  with_tool(() => {
    earlier = each(0, 3)
    if earlier > 0 { expect run_command(converting).exit_code == 0 }
    longer = Dcd { frames: earlier + 1 }.of_atoms([5, 4, 3])
    operation = each(1..=last_operation)
    (result, is_saved) = sim.pause_at_file_operation(
      operation,
      1m,
      () => run_command(appending),
      _ => {
        if not is_converting() { return false }
        write_file("longer", longer)
        main_host().run_function(() => io.rename("longer", "out") catch e { panic("{e}") })
        true
      },
    )

    if operation == last_operation { expect is_saved is none }
    if is_saved != true { return }
    expect result == refused(2, "can't add frames to out: it changed during this run")
    expect read_file_bytes("out") == longer
  })
}

const last_operation = 150

// Whether a draft has been begun, and doesn't have its signature yet.
fn is_converting() -> Bool {
  all_files().values().any(file => file.starts_with([u8(0); 8]))
}

test "whatever fails, a part is added whole or not at all, and a run that ends says which"
    with scenarios {
  with_tool(() => {
    make_link("table_link", "table")
    make_link("out_link", "out")
    expect run_command(converting).exit_code == 0
    table = read_file("table")
    write_file("in", Dcd { frames: 2, first_frame: 3 }.of_atoms(all_atoms))

    outputs = each("--table table --out out", "--table table_link --out out_link")
    var result = CommandResult {}
    simulate(() => {
      result = run_command("source target --in in {outputs} --append")
    })

    power_loss()

    expect read_file("table") == table
    if read_file_bytes("out") == Dcd { frames: 3 }.of_atoms([5, 4, 3]) {
      expect result.exit_code != 0
    } else {
      expect read_file_bytes("out") == Dcd { frames: 5 }.of_atoms([5, 4, 3])
      expect result.exit_code != 2
      if result.exit_code == 3 {
        expect result.stderr.ends_with("If it was, the recording has 5 frames\n")
      }
    }
  })
}

// Adds a second target and a second part, and a link to each output.
fn with_rivals(scene: fn()) {
  with_tool(() => {
    write_file("water", as_mol2(sketch("O H1 H2: H1-O-H2", "HOH")))
    write_file("other", Dcd { frames: 1, first_frame: 3 }.of_atoms(all_atoms))
    make_link("table_link", "table")
    make_link("out_link", "out")
    scene()
  })
}

test "runs that share an output end as if they ran one after another" with scenarios {
  set_time_limit(120s)
  with_rivals(() => {
    if each(false, true) { expect run_command(converting).exit_code == 0 }
    check_concurrent(
      each(converting, appending),
      each(
        "source target --table table --in other --out out --append",
        "source target --table table_link --in other --out out_link --append",
        "source water --table table --in other --out out",
        "source water --table own --in other --out out_link",
        "source water --table table_link --in other --out own",
        "source water --table out --in other --out table",
        "source water --table table",
      ),
    )
  })
}

fn drafts_left() -> List<Text> { all_files().keys().filter(name => name.starts_with(".")) }

test "wherever a run is, one with other outputs needn't wait for it" with scenarios {
  with_rivals(() => {
    operation = each(1..=last_operation)
    (slow, quick) = sim.pause_at_file_operation(
      operation,
      1m,
      () => run_command(appending),
      _ => start_command("source water --table own --in in --out copy").wait_for_exit(1s),
    )

    expect slow == added(3, 3)
    expect quick is none or (quick == some(some(0)) and operation < last_operation)
  })
}

test "wherever a run is killed, the next one succeeds and removes its drafts" with scenarios {
  with_rivals(() => {
    if each(false, true) { expect run_command(converting).exit_code == 0 }
    (killed, next) = each(
      (appending, appending),
      (converting, appending),
      (converting, "source target --table table_link --in in --out out_link"),
      (converting, "source target --table table"),
    )
    operation = each(1..=last_operation)
    (_, reached) =
      sim.pause_at_file_operation(operation, 1m, () => run_command(killed), _ => scenarios.kill())

    if operation == last_operation { expect reached is none }
    expect run_command(next).exit_code == 0
    expect drafts_left().all(name => name.starts_with(".out") and not next.contains("--out"))
  })
}
