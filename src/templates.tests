import random
import ./atoms { Atom }
import ./helpers/generators { random_atoms, random_molecule, random_order, with_random_hands }
import ./helpers/sketches { add_bond, reordered, sketch }
import ./isomorphism

test "a template is described by its formula and residues" {
  expect Template { atoms: sketch("Br H1 Cl C H2") }.formula() == "CH2BrCl"
  expect Template { atoms: sketch("H Br") }.formula() == "BrH"

  var peptide = sketch("N C", "GLY") + sketch("N C", "ALA")
  for edit atom in peptide[..2] { atom.residue_number = 1 }
  expect Template { atoms: peptide }.sequence() == "ALA-GLY"
  expect Template { atoms: peptide }.title() == "ALA-GLY (C2N2)"

  for number, edit atom in peptide { atom.residue_number = number }
  expect Template { atoms: peptide }.title() == "GLY-...-ALA (C2N2)"
}

test "a fingerprint doesn't depend on the order of the atoms" (seed: u64) {
  var rng = random.new(seed)
  for listed in [
    random_atoms(edit rng, 12, 14),
    random_atoms(edit rng, 60, rng.below(120)),
    random_tree(edit rng, 60),
    with_random_hands(edit rng, random_molecule(edit rng, 6)),
    with_random_hands(edit rng, random_molecule(edit rng, 20)),
  ] {
    expect Template { atoms: reordered(listed, random_order(edit rng, listed.size)) }.fingerprint()
      == Template { atoms: listed }.fingerprint()
  }
}

test "isomers have different fingerprints" {
  expect Template { atoms: sketch("C1 C2 O: C1-C2-O") }.fingerprint()
    != Template { atoms: sketch("C1 C2 O: C1-O-C2") }.fingerprint()
}

// Mostly long chains, with a few branches and other elements.
fn random_tree(edit rng: random.Rng, size: Size) -> List<Atom> {
  var made = List.filled(size, sketch("C")[0])
  for _ in 0..rng.below(3) { made[rng.below(size)] = sketch("O")[0] }
  for atom in 1..size {
    add_bond(edit made, atom, if rng.below(size) == 0 { rng.below(atom) } else { atom - 1 })
  }

  made
}

// Kinds that share a fingerprint are all tried against each other.
test "molecules with no rings share a fingerprint exactly when they match" (seed: u64) {
  var rng = random.new(seed)
  size = 1 + rng.below(60)
  trees = List.filled_by(8, _ => Template { atoms: random_tree(edit rng, size) })
  for n, first in trees {
    for second in trees[..n] {
      expect (first.fingerprint() == second.fingerprint())
        == (isomorphism.find(first.atoms, second.atoms) is not none)
    }
  }
}

test "chains whose side groups have other hands have other fingerprints" {
  var chain = sketch("O"), fingerprints = Set<u64>()
  for unit in 0..8 {
    chain.append(sketch("C F"))
    for other in [max(2 * unit - 1, 0), 2 * unit + 2] { add_bond(edit chain, 2 * unit + 1, other) }
  }

  for pattern in 0..128 {
    for unit in 0..7 {
      chain[2 * unit + 1].hand = if (pattern >> unit) % 2 == 0 { :left } else { :right }
    }

    fingerprints.add(Template { atoms: chain }.fingerprint())
  }

  expect fingerprints.size == 128
}
