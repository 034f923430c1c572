import random
import ./helpers { element_of, random_atoms, random_order, reordered, sketch }

test "a molecule's atoms needn't be next to each other" {
  inventory = take_inventory(sketch("O1 Na O2 H1 H2: O1-H2 O2-H1"))
  expect inventory.molecules.map(molecule => "{molecule.atoms}") == ["[0, 4]", "[1]", "[2, 3]"]
  expect inventory.templates[0].atoms == sketch("O1 H2: O1-H2")
}

test "copies share a template, whatever their residue numbers" {
  var ions = sketch("Na Cl Na")
  ions[2].residue_number = 9
  expect take_inventory(ions).molecules.map(ion => (ion.template, ion.first_residue))
    == [(0, 0), (1, 0), (0, 9)]
}

test "omitted atoms and their bonds are in no molecule" {
  inventory =
    take_inventory(sketch("H1 C H2 O: H1-C-O-H2"), Omissions { elements: [element_of("H")] })
  expect inventory.molecules == [Molecule { atoms: [1, 3], template: 0, first_residue: 0 }]
  expect inventory.templates == [Template { atoms: sketch("C O: C-O") }]
}

test "a template is described by its formula and residues" {
  expect Template { atoms: sketch("Br H1 Cl C H2") }.formula() == "CH2BrCl"
  expect Template { atoms: sketch("H Br") }.formula() == "BrH"

  var peptide = sketch("N C", "GLY") + sketch("N C", "ALA")
  for edit atom in peptide[..2] { atom.residue_number = 1 }
  expect Template { atoms: peptide }.sequence() == "ALA-GLY"
  expect Template { atoms: peptide }.title() == "ALA-GLY (C2N2)"

  for number, edit atom in peptide { atom.residue_number = number }
  expect Template { atoms: peptide }.title() == "GLY-...-ALA (C2N2)"
}

test "a fingerprint doesn't depend on the order of the atoms" (seed: u64) {
  var rng = random.new(seed)
  listed = random_atoms(edit rng, 12, 14)
  expect Template { atoms: reordered(listed, random_order(edit rng, 12)) }.fingerprint()
    == Template { atoms: listed }.fingerprint()
}

test "isomers have different fingerprints" {
  expect Template { atoms: sketch("C1 C2 O: C1-C2-O") }.fingerprint()
    != Template { atoms: sketch("C1 C2 O: C1-O-C2") }.fingerprint()
}
