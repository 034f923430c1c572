// Runs that leave out atoms on request, which may cut a molecule into pieces.
import server/scenarios { CommandResult, read_file, run_command, write_file }
import ../atoms { Atom }
import ../helpers/commands { refused, run_match }
import ../helpers/mol2_files { as_mol2 }
import ../helpers/saved_tables { saved_pairs, saved_residues }
import ../helpers/sketches { add_bond, copies_of, joined, sketch, waters }
import ../main { with_tool }

// Waters with a massless site, MW, that's bonded to the oxygen.
fn four_site_waters(labels: Str) -> List<Atom> {
  var water = sketch("O H1 H2 Du: H1-O-H2 O-Du")
  for position, name in "OW HW1 HW2 MW".words().list() { water[position].name = name }
  copies_of(water, labels)
}

test "atoms are omitted from a molecule only on request" with scenarios {
  with_tool(() => {
    write_file("heavy", as_mol2(sketch("O C: O-C", "LIG")))
    expect run_command("source heavy --table table") == refused(
      1,
      "no source molecule has the elements and bonds of LIG (CO) at target atom 1. "
        + "The closest is LIG (CHO)",
    )
    expect read_file("table") is none

    option = each("--omit-element H", "--omit-atom X --omit-atom H")
    expect run_command("source heavy --table table {option}").exit_code == 0
    expect saved_pairs(2) == ["1<5", "2<4"]
  })
}

test "a water's massless site has to be named, and a name that no atom has is harmless"
    with scenarios {
  with_tool(() => {
    expect run_match(waters("HOH:1"), four_site_waters("HOH:1 HOH:2")) == refused(
      1,
      "no source molecule has the elements and bonds of HOH (H2O) at target atom 1. "
        + "The closest is HOH (DuH2O)",
    )

    source = four_site_waters("HOH:1 HOH:2 HOH:3")
    expect run_match(waters("HOH:3 HOH:1"), source, "--omit-atom MW --omit-atom EPW")
      == CommandResult {
        stdout: """
          kind  molecule   copies  kept  omitted  interchangeable sets in each
             1  HOH (H2O)       3     2        1                             1
          Kept 6 of 12 atoms.

          """,
      }

    expect saved_pairs(6) == ["1<9", "2<10", "3<11", "4<1", "5<2", "6<3"]
  })
}

test "omitting an atom doesn't drop the part of its molecule that lies beyond it" with scenarios {
  with_tool(() => {
    write_file("carbon", as_mol2(sketch("C", "LIG")))
    expect run_command("source carbon --table table --omit-atom O") == refused(
      1,
      "the --omit options cut a molecule into pieces, and the match would keep one but lose "
        + "source atom 6 (LIG:0 H), which they don't name",
    )
    expect read_file("table") is none

    expect run_command("source carbon --table table --omit-atom O --omit-atom H").exit_code == 0
    expect saved_pairs(1) == ["1<4"]

    write_file("pieces", as_mol2(sketch("C H", "LIG")))
    expect run_command("source pieces --table table --omit-atom O").exit_code == 0
    expect saved_pairs(2) == ["1<4", "2<6"]
  })
}

test "a free water is kept in place of one that would lose its chloride" with scenarios {
  with_tool(() => {
    var source = joined([
      copies_of(sketch("Zn"), "ZN:1"),
      waters("HOH:2"),
      copies_of(sketch("Cl"), "CL:3"),
      waters("HOH:4"),
    ])
    (source[0].name, source[4].name) = ("ZN", "CL")
    add_bond(edit source, 0, 1)
    add_bond(edit source, 0, 4)

    expect run_match(waters("WAT:1", "O H1 H2"), source, "--omit-element Zn") == CommandResult {
      stdout: """
        kind  molecule   copies  kept  omitted  interchangeable sets in each
           1  HOH (H2O)       2     1        1                             1
           2  CL (Cl)         1     0        1                             -
        Kept 3 of 8 atoms.

        """,
    }

    expect saved_residues() == "WAT:1<HOH:4 order"

    expect run_match(waters("WAT:1 WAT:2", "O H1 H2"), source, "--omit-element Zn") == refused(
      1,
      "the --omit options cut a molecule into pieces, and the match would keep one but lose "
        + "source atom 5 (CL:3 CL), which they don't name",
    )
  })
}

test "a water that's passed over doesn't shift the others" with scenarios {
  with_tool(() => {
    var source = joined([
      waters("HOH:1 HOH:2 HOH:3 HOH:4 HOH:5"),
      copies_of(sketch("Cl"), "CL:6"),
      copies_of(sketch("Zn"), "ZN:7"),
    ])
    add_bond(edit source, 0, 16)
    add_bond(edit source, 15, 16)
    expect run_match(waters("HOH:1 HOH:2 HOH:3"), source, "--omit-element Zn").exit_code == 0
    expect saved_residues()
      == "HOH:1<HOH:4 name_and_order, HOH:2<HOH:2 residue_number, HOH:3<HOH:3 residue_number"
  })
}
