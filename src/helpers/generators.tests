// Makes random inputs for tests, in which symmetry and misleading names are common.
import random
import ../atoms { Atom, Hand, Omissions, Point }
import ../conversion { Tuning }
import ../plain_geometry
import ./sketches { add_bond, around_zinc, copies_of, element_of, joined, reordered, sketch }

pub fn random_order(edit rng: random.Rng, size: Size) -> List<Size> {
  var order: List<Size> = List.filled_by(size, atom => atom)
  rng.shuffle(edit order)
  order
}

// Exchanges a few atoms, or none.
pub fn disturbed(edit rng: random.Rng, system: [Atom]) -> List<Atom> {
  var order: List<Size> = List.filled_by(system.size, atom => atom)
  for _ in 0..rng.below(3) * rng.below(4) {
    order.swap(rng.below(system.size), rng.below(system.size))
  }

  reordered(system, order)
}

// Mostly carbons, with few names, so that symmetry and misleading names are common.
pub fn random_atoms(edit rng: random.Rng, size: Size, bonds: Size) -> List<Atom> {
  names = ["C1", "C2", "C3", "C4", "C5", "N1"]
  var made = List<Atom>()
  for _ in 0..size { made.append(sketch(names[rng.below(names.size)])) }
  for _ in 0..bonds {
    (first, second) = (rng.below(size), rng.below(size))
    if first != second { add_bond(edit made, first, second) }
  }

  made
}

// A small molecule with many centers and much symmetry: a ring, a cage or a tree of carbons, whose
// spare bonds go to hydrogens, fluorines or nothing.
pub fn random_molecule(edit rng: random.Rng, most_carbons: Size = 5) -> List<Atom> {
  carbons = 1 + rng.below(most_carbons)
  var made = List.filled(carbons, sketch("C")[0])
  is_chain = rng.below(2) == 0
  for atom in 1..carbons {
    parent = rng.below(atom)
    add_bond(
      edit made,
      atom,
      if is_chain or made[parent].bonded.size == 4 { atom - 1 } else { parent },
    )
  }

  for n in 0..rng.below(3) * rng.below(carbons) {
    (first, second) = if n == 0 {
      (0, carbons - 1)
    } else {
      (rng.below(carbons), rng.below(carbons))
    }

    if first != second and made[first].bonded.size < 4 and made[second].bonded.size < 4 {
      add_bond(edit made, first, second)
    }
  }

  ends = ["H H H H", "H H F H", "H H H F", "F F F", "F F F", "F F"][rng.below(6)].words().list()
  for atom in 0..carbons {
    for end in ends[min(made[atom].bonded.size, ends.size)..] {
      made.append(sketch(if rng.below(12) == 0 { "Cl" } else { end }))
      add_bond(edit made, atom, made.size - 1)
    }
  }

  for edit atom in made { atom.name += "{rng.below(6)}" }
  made
}

// Every carbon with four bonds becomes a center, and so do most with three and no hydrogen.
pub fn with_random_hands(edit rng: random.Rng, system: [Atom]) -> List<Atom> {
  system.map(atom => {
    is_center = atom.element == element_of("C") and match atom.bonded.size {
      3 => rng.below(8) > 0 and atom.bonded.all(other => system[other].element != element_of("H"))
      else => atom.bonded.size == 4
    }

    Atom { ..atom, hand: if is_center { Hand.all[rng.below(2)] } else { none } }
  })
}

// Crowds the atoms into a box, so that no bond is too long. Hands are random, many atoms with three
// bonds are flat, and none with four is.
pub fn random_points(edit rng: random.Rng, system: [Atom]) -> List<Point> {
  var points = List.filled_by(system.size, _ => random_point(edit rng))
  loop {
    {
      for atom in 0..system.size { _ = plain_geometry.hand(system, points, atom) }
      return points
    } catch e {
      bonded = system[e.atom].bonded
      for atom in [e.atom, bonded[rng.below(bonded.size)]] { points[atom] = random_point(edit rng) }
    }
  }
}

fn random_point(edit rng: random.Rng) -> Point {
  Point { x: 1.7 * rng.float(), y: 1.7 * rng.float(), z: 1.7 * rng.float() }
}

// Copies of a few small molecules, mostly numbered in order and with their atoms together.
pub fn random_system(edit rng: random.Rng) -> List<Atom> {
  var kinds = List<List<Atom>>(), molecules = List<List<Atom>>(), residue = 0
  for _ in 0..3 {
    var kind = random_atoms(edit rng, 1 + rng.below(6), rng.below(8))
    for edit atom in kind {
      atom.residue_name = ["A", "A", "B"][rng.below(3)]
      atom.residue_number = rng.below(2)
    }

    kinds.push(kind)
  }

  for _ in 0..1 + rng.below(6) {
    (kind, step) = (kinds[rng.below(kinds.size)], [1, 1, 2][rng.below(3)])
    for _ in 0..1 + rng.below(4) {
      residue = if rng.below(8) == 0 { rng.below(9) - 4 } else { residue + step }
      molecules.push(kind.map(atom => Atom {
        ..atom,
        residue_number: residue + atom.residue_number,
      }))
    }
  }

  disturbed(edit rng, joined(molecules))
}

// A few sorts of ligand, under few names and numbers.
pub fn random_ligands(edit rng: random.Rng, count: Size) -> List<List<Atom>> {
  List.filled_by(count, _ => {
    ligand = sketch(["O H: O-H", "O H: O-H", "Cl", "Cl", "N"][rng.below(5)])
    copies_of(ligand, "{["A", "A", "B"][rng.below(3)]}:{rng.below(8)}")
  })
}

// Copies of a few complexes, among free ligands.
pub fn random_complexes(edit rng: random.Rng) -> List<Atom> {
  var molecules = random_ligands(edit rng, rng.below(4))
  for _ in 0..1 + rng.below(3) {
    complex = around_zinc(random_ligands(edit rng, 1 + rng.below(3)))
    for n in 0..1 + rng.below(2) {
      molecules.push(complex.map(atom => Atom { ..atom, residue_number: atom.residue_number + n }))
    }
  }

  rng.shuffle(edit molecules)
  disturbed(edit rng, joined(molecules))
}

pub fn random_omissions(edit rng: random.Rng) -> Omissions {
  match rng.below(4) {
    0 => Omissions { elements: [element_of("N")] }
    1 => Omissions { names: ["C2", "C3"] }
    else => Omissions {}
  }
}

pub fn random_tuning(edit rng: random.Rng) -> Tuning {
  Tuning {
    tile_bytes: 1 + rng.below(300),
    segment_tiles: 1 + rng.below(3),
    section_atoms: rng.below(20),
    skip_atoms: rng.below(if rng.below(2) == 0 { 10 } else { 60 }),
    block_bytes: 1 + rng.below(2000),
  }
}
