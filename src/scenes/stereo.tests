// Runs that keep left and right apart, or that don't.
import server/scenarios { CommandResult, read_file, read_file_bytes, run_command, write_file }
import ../helpers/commands { refused, run_sample }
import ../helpers/dcd_files { Dcd }
import ../helpers/samples { Sample }
import ../helpers/saved_tables { saved_by_stereo, saved_renamings, saved_residues }
import ../main { summary, with_tool }

test "with --stereo, prochiral hydrogens follow their hands, in the recording too" with scenarios {
  with_tool(() => {
    expect run_sample(samples.ethanol).exit_code == 0
    expect saved_renamings() == "HB3<HB1"

    expect run_sample(samples.ethanol, "--stereo --in in --out out") == CommandResult {
      stdout: """
        kind  molecule     copies  kept  omitted  interchangeable sets in each
           1  EOH (C2H6O)       1     1        0                             2
        Kept 9 of 9 atoms.
        Centers kept: 2. Atoms chosen by stereo: 2.

        """,
    }

    expect saved_by_stereo() == "8:8 9:8"
    expect saved_renamings() == "HB2<HB1 HB3<HB2"
    expect read_file_bytes("out") == Dcd { frames: 3 }.of_atoms([0, 1, 3, 2, 4, 5, 6, 7, 8])
  })
}

test "an atom that's left with three bonds is still a center" with scenarios {
  with_tool(() => {
    expect run_sample(samples.valine, "--omit-element H --stereo") == CommandResult {
      stdout: """
        kind  molecule     copies  kept  omitted  interchangeable sets in each
           1  VAL (C5NO2)       1     1        0                             2
        Kept 8 of 19 atoms.
        Centers kept: 2. Atoms chosen by stereo: 2.

        """,
    }

    expect saved_by_stereo() == "7:7 8:7"
    expect saved_renamings() == "CG2<CG1 CG1<CG2"
  })
}

test "mirror images are different kinds" with scenarios {
  with_tool(() => {
    expect run_sample(samples.enantiomers, "--stereo") == CommandResult {
      stdout: """
        kind  molecule       copies  kept  omitted  interchangeable sets in each
           1  LIG (CHBrClF)       2     1        1                             0
           2  LIG (CHBrClF)       1     1        0                             0
        Kept 10 of 15 atoms.
        Centers kept: 2. Atoms chosen by stereo: 0.

        """,
    }

    expect saved_residues() == "LIG:1<LIG:2 only_copy, LIG:2<LIG:1 name_and_order"
  })
}

test "a molecule is turned end for end if only that keeps its hands" with scenarios {
  with_tool(() => {
    expect run_sample(samples.dichlorobutanes, "--stereo") == CommandResult {
      stdout: """
        kind  molecule     copies  kept  omitted  interchangeable sets in each
           1  DCB (C4Cl2)       1     1        0                             3
           2  DCB (C4Cl2)       1     1        0                             3
        Kept 12 of 12 atoms.
        Centers kept: 4. Atoms chosen by stereo: 6.

        """,
    }

    expect saved_by_stereo() == "1:1 2:1 3:3 4:4 5:4 6:3"
    expect saved_residues() == "DCB:1<DCB:2 only_copy, DCB:2<DCB:1 only_copy"
    expect saved_renamings() == "C2<C3 C3<C2 C4<C1 CL3<CL2 CL2<CL3 C1<C4"
  })
}

test "a refusal for hands or coordinates leaves the earlier outputs as they were" with scenarios {
  with_tool(() => {
    write_file("out", "old recording")
    write_file("table", "old table")
    options = "--stereo --in in --out out"
    expect run_sample(samples.alanines, options) == refused(
      1,
      "only hands prevent a match. When they count, the source has ALA (C3H7NO2) only with other "
        + "hands, and it differs at target atom 1 (ALA:1 CA)",
    )

    // With bromine and chlorine exchanged in one copy, the target has the source's LIG:2 twice.
    twice =
      samples.enantiomers.target.replace("-8.173 Cl", "-8.173 Br").replace("-6.849 Br", "-6.849 Cl")
    expect run_sample(Sample { ..samples.enantiomers, target: twice }, options) == refused(
      1,
      "only hands prevent a match. When they count, the target has 2 copies of LIG (CHBrClF), but "
        + "the source has only 1",
    )

    zeros = "atom 1 (EOH:1 CB) has a bond of length 0.0000 to atom 2 (EOH:1 OG), "
      + "but its hand needs lengths from 0.1 to 3"
    Sample { source: good, target: bad } = samples.ethanol_at_zero
    expect run_sample(Sample { source: good, target: bad }, options)
      == refused(2, "target: {zeros}")
    expect run_sample(Sample { source: bad, target: good }, options)
      == refused(2, "source: {zeros}")

    expect read_file("out") == "old recording" and read_file("table") == "old table"
  })
}

test "without --stereo, hands and coordinates play no part" with scenarios {
  with_tool(() => {
    expect run_sample(samples.ethanol_at_zero).exit_code == 0
    expect run_sample(samples.alanines) == CommandResult {
      stdout: """
        kind  molecule       copies  kept  omitted  interchangeable sets in each
           1  ALA (C3H7NO2)       1     1        0                             3
        Kept 13 of 13 atoms.

        """,
    }
  })
}

test "a source molecule is examined only if the target has its elements and bonds" with scenarios {
  with_tool(() => {
    expect run_sample(samples.broken_methanol, "--stereo") == CommandResult {
      stdout: """
        kind  molecule     copies  kept  omitted  interchangeable sets in each
           1  MOH (CH4O)        1     0        1                             -
           2  EOH (C2H6O)       1     1        0                             2
        Kept 9 of 15 atoms.
        Centers kept: 2. Atoms chosen by stereo: 2.

        """,
    }

    // This copy would be omitted, but its kind depends on its hand.
    broken = samples.enantiomers.source.replace("3.38 -8.212", "43.38 -8.212")
    expect run_sample(Sample { ..samples.enantiomers, source: broken }, "--stereo") == refused(
      2,
      "source: atom 11 (LIG:3 C1) has a bond of length 41.0246 to atom 12 (LIG:3 H1), but its hand "
        + "needs lengths from 0.1 to 3",
    )
  })
}

test "the summary counts centers even if there are none" with scenarios {
  with_tool(() => {
    expect run_command("source target --table table --stereo")
      == CommandResult { stdout: summary + "Centers kept: 0. Atoms chosen by stereo: 0.\n" }
  })
}

test "hands aren't blamed if elements and bonds allow no match" with scenarios {
  with_tool(() => {
    sample = Sample { source: samples.enantiomers.target, target: samples.enantiomers.source }
    expect run_sample(sample, "--stereo")
      == refused(1, "the target has 3 copies of LIG (CHBrClF), but the source has only 2")
  })
}
