// Runs in which residues' names and numbers choose among copies, or among a molecule's branches.
import server/scenarios { CommandResult }
import ../atoms { Atom }
import ../helpers/commands { run_match }
import ../helpers/saved_tables { saved_pairs, saved_residues }
import ../helpers/sketches { add_bond, copies_of, joined, sketch, waters }
import ../main { with_tool }

// Glucose or galactose, less its hydrogens and the oxygen on C1.
fn sugar_ring() -> List<Atom> {
  sketch("C1 C2 O2 C3 O3 C4 O4 C5 O5 C6 O6: C1-C2-C3-C4-C5-O5-C1 C2-O2 C3-O3 C4-O4 C5-C6-O6")
}

// A glycerol with a sugar on O1, and another on O3.
fn glycoside(glycerol: Str, sugars: Str) -> List<Atom> {
  var made = joined([
    copies_of(sketch("C1 O1 C2 O2 C3 O3: O1-C1-C2-C3-O3 C2-O2"), glycerol),
    copies_of(sugar_ring(), sugars),
  ])
  add_bond(edit made, 1, 6)
  add_bond(edit made, 5, 17)
  made
}

test "copies that are called something else are paired by number, if all of them can be"
    with scenarios {
  with_tool(() => {
    source = waters("HOH:1 HOH:2 HOH:3 HOH:4")
    expect run_match(waters("WAT:3", "O H1 H2"), source) == CommandResult {
      stdout: """
        kind  molecule   copies  kept  omitted  interchangeable sets in each
           1  HOH (H2O)       4     1        3                             1
        Kept 3 of 12 atoms.

        """,
    }

    expect saved_residues() == "WAT:3<HOH:3 number_only"

    expect run_match(copies_of(sketch("O"), "HOH:3"), source, "--omit-element H").exit_code == 0
    expect saved_residues() == "HOH:3<HOH:3 number_only"

    expect run_match(waters("WAT:3 WAT:9", "O H1 H2"), source) == CommandResult {
      stdout: """
        kind  molecule   copies  kept  omitted  interchangeable sets in each
           1  HOH (H2O)       4     2        2                             1
        Kept 6 of 12 atoms.

        """,
    }

    expect saved_residues() == "WAT:3<HOH:1 order, WAT:9<HOH:2 order"
  })
}

test "a water gets the one with its number, though numbers repeat" with scenarios {
  with_tool(() => {
    source = waters("HOH:1 HOH:2 HOH:3 HOH:4 HOH:1 HOH:2")
    expect run_match(waters("HOH:2 HOH:4"), source).exit_code == 0
    expect saved_residues() == "HOH:2<HOH:2 number_and_order, HOH:4<HOH:4 residue_number"
    expect saved_pairs(6) == ["1<4", "2<5", "3<6", "4<10", "5<11", "6<12"]

    expect run_match(waters("WAT:4 WAT:2 WAT:2"), source).exit_code == 0
    expect saved_residues() == "WAT:4<HOH:4 number_only, WAT:2<HOH:2 number_and_order"
    expect saved_pairs(9) == ["1<10", "2<11", "3<12", "4<4", "5<5", "6<6", "7<16", "8<17", "9<18"]
  })
}

test "a sugar gets its namesake, though their names end in different numbers" with scenarios {
  with_tool(() => {
    var sugar = sugar_ring() + sketch("O1")
    add_bond(edit sugar, 0, 11)
    result = run_match(copies_of(sugar, "GAL1:1 GLC2:2"), copies_of(sugar, "GLC1:1 GAL2:2"))
    expect result == CommandResult {
      stdout: """
        kind  molecule     copies  kept  omitted  interchangeable sets in each
           1  GLC1 (C6O6)       2     2        0                             0
        Kept 24 of 24 atoms.

        """,
    }

    expect saved_residues() == "GAL1:1<GAL2:2 name_and_order, GLC2:2<GLC1:1 name_and_order"
  })
}

test "a number stays part of a name only if every copy has a namesake with it" with scenarios {
  with_tool(() => {
    ligand = sketch("C1 O1: C1-O1")
    expect run_match(copies_of(ligand, "LIG2:2 LIG3:3"), copies_of(ligand, "LIG1:1 LIG2:2"))
      == CommandResult {
        stdout: """
          kind  molecule   copies  kept  omitted  interchangeable sets in each
             1  LIG1 (CO)       2     2        0                             0
          Kept 4 of 4 atoms.

          """,
      }

    expect saved_residues() == "LIG2:2<LIG1:1 name_and_order, LIG3:3<LIG2:2 name_and_order"

    expect run_match(copies_of(ligand, "LG2:1 LG1:2"), copies_of(ligand, "LG1:1 LG2:2"))
      == CommandResult {
        stdout: """
          kind  molecule  copies  kept  omitted  interchangeable sets in each
             1  LG1 (CO)       2     2        0                             0
          Kept 4 of 4 atoms.

          """,
      }

    expect saved_residues() == "LG2:1<LG2:2 name_and_order, LG1:2<LG1:1 name_and_order"
  })
}

test "two like branches of a molecule get their namesakes" with scenarios {
  with_tool(() => {
    result = run_match(glycoside("MGL:1", "GAL:2 GLC:3"), glycoside("GOL:1", "GLC:2 GAL:3"))
    expect result == CommandResult {
      stdout: """
        kind  molecule              copies  kept  omitted  interchangeable sets in each
           1  GOL-GLC-GAL (C15O13)       1     1        0                            13
        Kept 28 of 28 atoms.

        """,
    }

    expect saved_residues() == "MGL:1<GOL:1 only_copy, GAL:2<GAL:3 only_copy, GLC:3<GLC:2 only_copy"
    expect saved_pairs(6) == ["1<5", "2<6", "3<3", "4<4", "5<1", "6<2"]

    source = glycoside("GOL1:1", "GLC2:2 GAL3:3")
    expect run_match(glycoside("MGL4:4", "GAL5:5 GLC6:6"), source).exit_code == 0
    expect saved_residues()
      == "MGL4:4<GOL1:1 only_copy, GAL5:5<GAL3:3 only_copy, GLC6:6<GLC2:2 only_copy"
  })
}
