import random
import ./helpers { random_atoms, random_order, reordered, sketch }

test "a template is described by its formula and residues" {
  expect Template { atoms: sketch("Br H1 Cl C H2") }.formula() == "CH2BrCl"
  expect Template { atoms: sketch("H Br") }.formula() == "BrH"

  var peptide = sketch("N C", "GLY") + sketch("N C", "ALA")
  for edit atom in peptide[..2] { atom.residue_number = 1 }
  expect Template { atoms: peptide }.sequence() == "ALA-GLY"
  expect Template { atoms: peptide }.title() == "ALA-GLY (C2N2)"

  for number, edit atom in peptide { atom.residue_number = number }
  expect Template { atoms: peptide }.title() == "GLY-...-ALA (C2N2)"
}

test "a fingerprint doesn't depend on the order of the atoms" (seed: u64) {
  var rng = random.new(seed)
  listed = random_atoms(edit rng, 12, 14)
  expect Template { atoms: reordered(listed, random_order(edit rng, 12)) }.fingerprint()
    == Template { atoms: listed }.fingerprint()
}

test "isomers have different fingerprints" {
  expect Template { atoms: sketch("C1 C2 O: C1-C2-O") }.fingerprint()
    != Template { atoms: sketch("C1 C2 O: C1-O-C2") }.fingerprint()
}
