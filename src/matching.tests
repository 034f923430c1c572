import random
import ./atoms { Atom }
import ./helpers/exhaustive { all_matches, preserves_structure }
import ./helpers/generators {
  random_atoms, random_complexes, random_ligands, random_molecule, random_omissions, random_order,
  random_points,
}
import ./helpers/sketches {
  add_bond, around_zinc, copies_of, element_of, joined, numbered, points_of, reordered, sketch,
  topology_of, without_zinc,
}
import ./isomorphism
import ./plain_geometry
import ./plain_molecules

fn find_in(target: [Atom], source: [Atom], omissions: Omissions) -> Match {
  match_systems(topology_of(target), topology_of(source), omissions)
}

fn Match.origins_of_atoms(self) -> List<Size> { @source_of.map(origin => Int(origin)) }

fn water() -> List<Atom> { sketch("O H1 H2: H1-O-H2", "HOH") }
fn methanol() -> List<Atom> { sketch("C O H1 H2 H3 H4: H1-C-H2 H3-C-O-H4", "MOH") }

test "molecules move, and those that the target lacks are omitted" {
  source = joined([water(), methanol(), water(), sketch("Na")])
  target = sketch("Na H9 O C H1 H2 H3: H9-O-C-H1 H2-C-H3")
  found = find_in(target, source, Omissions {})
  expect found.source_of == [12, 8, 4, 3, 5, 6, 7]
  expect found.kinds.all.map(kind => (kind.source_copies, kind.target_copies))
    == [(2, 0), (1, 1), (1, 1)]
}

test "copies that are written differently are one kind" {
  source = joined([water(), sketch("H1 H2 O: H1-O-H2", "WAT")])
  found = find_in(joined([water(), water()]), source, Omissions {})
  expect found.source_of == [0, 1, 2, 5, 3, 4]
  expect found.kinds.all.size == 1
}

test "sites with no bonds keep their names" {
  expect find_in(sketch("LP2 LP1", "LIG"), sketch("LP1 LP2", "LIG"), Omissions {}).source_of
    == [1, 0]
}

test "part of a molecule is omitted only on request" {
  target = sketch("O C: C-O", "MOH")
  expect find_in(target, methanol(), Omissions {}) fails :unknown_molecule(
    0,
    "MOH (CO)",
    some("MOH (CH4O)"),
  )
  expect find_in(target, methanol(), Omissions { elements: [element_of("H")] }).source_of == [1, 0]
  expect find_in(sketch("H4 O C: C-O-H4"), methanol(), Omissions {
    names: ["H1", "H2", "H3"],
  }).source_of == [5, 1, 0]
}

test "a source molecule isn't used twice" {
  expect find_in(joined([water(), water()]), water(), Omissions {}) fails :too_few_copies(
    "HOH (H2O)",
    2,
    1,
  )
}

// Whether no bond leads from a used source atom to an unused one.
fn keeps_molecules_whole(source: [Atom], source_of: [Size]) -> Bool {
  source_of.all(atom => source[atom].bonded.all(other => source_of.has(other)))
}

test "a match is found exactly when trying every assignment finds one" (seed: u64) {
  var rng = random.new(seed)
  source = random_atoms(edit rng, 1 + rng.below(6), rng.below(6))
  target = random_atoms(edit rng, 1 + rng.below(4), rng.below(4))
  possible =
    all_matches(target, source).filter(source_of => keeps_molecules_whole(source, source_of))
  found = find_in(target, source, Omissions {}) catch _ {
    expect possible.is_empty()
    return
  }

  expect possible.has(found.origins_of_atoms())
}

test "whatever is omitted, a molecule that's kept loses nothing else" (seed: u64) {
  var rng = random.new(seed)
  for _ in 0..10 {
    (source, omissions) = (random_atoms(edit rng, 7, rng.below(9)), random_omissions(edit rng))
    pieces = plain_molecules.take_inventory(source, omissions).molecules
    kept = pieces.filter(_ => rng.below(3) > 0).flat_map(piece => piece.atoms)
    found = find_in(reordered(source, kept), source, omissions) catch _ {
      expect kept.size < pieces.sum(piece => piece.atoms.size)
      continue
    }

    retained = found.origins_of_atoms()
    for molecule in plain_molecules.take_inventory(source).molecules {
      needed =
        molecule.atoms.filter(atom => not omissions.cover(source[atom].element, source[atom].name))
      expect needed.count(atom => retained.has(atom)) is 0 or needed.all(atom => retained.has(atom))
    }
  }
}

// Reads molecules such as "O:A:1 O:A:2+Cl:B:3", each a free ligand or several around a zinc.
fn complexes(line: Str) -> List<Atom> {
  joined(line.words().map(word => {
    ligands = word.split('+').map(ligand => {
      (name, label) = ligand.cut(':')
      copies_of(sketch(name), label else panic("no label in {ligand}"))
    })

    if ligands is [free] { free } else { around_zinc(ligands) }
  }))
}

// The residue number of each target ligand's source, and why it was chosen.
fn ligands_chosen(target: Str, source: Str) -> Text {
  offered = complexes(source)
  found = find_in(complexes(target), offered, without_zinc()) catch Mismatch(e) {
    return e.message()
  }

  List
    .filled_by(found.source_of.size, n => {
      "{offered[found.source_of[n]].residue_number} {found.origin_of(n).reason.name}"
    })
    .join(", ")
}

test "names still choose among the free ligands" {
  expect ligands_chosen("O:A:9", "O:A:1+Cl:C:2 O:B:3 O:A:4") == "4 name_and_order"
}

test "a number that a bound ligand has too doesn't single out the free one" {
  expect ligands_chosen("O:A:1", "O:A:1+Cl:C:2 O:A:1") == "1 number_and_order"
  expect ligands_chosen("O:B:1", "O:A:1+Cl:C:2 O:A:1") == "1 number_and_order"
}

test "a molecule that the usual pairing kept whole stays, if others can make up the rest" {
  expect ligands_chosen("O:A:3 Cl:C:4 O:A:5", "O:A:1+Cl:C:2 O:A:3+Cl:C:4 O:A:5+N:D:6 O:A:7")
    == "3 residue_number, 4 residue_number, 7 name_and_order"
  expect ligands_chosen("O:A:1 Cl:C:3", "O:A:1 O:A:2+Cl:C:3") == "2 name_and_order, 3 only_copy"
}

test "kinds that lose nothing keep the usual pairing, whatever others have to do" {
  expect ligands_chosen("O:A:1 Cl:C:3 N:D:6 S:E:7", "O:A:1 O:A:2+Cl:C:3 N:D:4+S:E:5 N:D:6 S:E:7")
    == "2 name_and_order, 3 only_copy, 6 residue_number, 7 residue_number"
}

// What the atoms are, for ligands that their elements tell apart.
fn elements_of(system: [Atom]) -> List<Int> { system.map(atom => atom.element.number).sorted() }

test "a match is found exactly when some choice of whole molecules gives the target" (seed: u64) {
  var rng = random.new(seed)
  source = random_complexes(edit rng)
  var possible = Set<List<Int>>.of([[]])
  for molecule in plain_molecules.take_inventory(source).molecules {
    pieces = reordered(source, molecule.atoms.filter(atom => source[atom].name != "Zn"))
    possible.extend(possible.map(others => (others + elements_of(pieces)).sorted()))
  }

  for _ in 0..10 {
    target = joined(random_ligands(edit rng, 1 + rng.below(5)))
    if possible.has(elements_of(target)) {
      expect find_in(target, source, without_zinc()) succeeds
    } else {
      expect find_in(target, source, without_zinc()) fails _
    }
  }
}

test "a system matches any of its own whole molecules, however they're cut" (seed: u64) {
  var rng = random.new(seed)
  for _ in 0..10 {
    (source, omissions) = (random_atoms(edit rng, 16, rng.below(14)), random_omissions(edit rng))
    var kept = plain_molecules.take_inventory(source).molecules
      .filter(_ => rng.below(2) == 0)
      .flat_map(molecule => molecule.atoms)
      .filter(atom => not omissions.cover(source[atom].element, source[atom].name))
    rng.shuffle(edit kept)
    expect find_in(reordered(source, kept), source, omissions) succeeds
  }
}

test "a system matches some of its own molecules, with their atoms in any order" (seed: u64) {
  var rng = random.new(seed), kept = List<List<Atom>>(), all = List<List<Atom>>()
  for _ in 0..4 {
    molecule = random_atoms(edit rng, 1 + rng.below(8), rng.below(10))
    for _ in 0..3 {
      all.push(molecule)
      if rng.below(3) > 0 { kept.push(molecule) }
    }
  }

  (whole, subset) = (joined(all), joined(kept))
  source = reordered(whole, random_order(edit rng, whole.size))
  target = reordered(subset, random_order(edit rng, subset.size))
  source_of = find_in(target, source, Omissions {}).origins_of_atoms()
  expect source_of.size == target.size
  expect preserves_structure(target, source, source_of) and keeps_molecules_whole(source, source_of)
}

test "copies that keep their numbers are found, whatever the target calls them" (seed: u64) {
  var rng = random.new(seed)
  molecule = [water(), methanol(), sketch("Na")][rng.below(3)]
  source = joined(random_order(edit rng, 12).first_items(2 + rng.below(10)).map(number => {
    molecule.map(atom => Atom { ..atom, residue_name: "ONE", residue_number: number })
  }))

  count = source.size / molecule.size
  kept = random_order(edit rng, count)
    .first_items(1 + rng.below(count))
    .flat_map(one => List.filled_by(molecule.size, atom => Size(one * molecule.size + atom)))
  var target = reordered(source, kept)
  (residue_name, prefix) = (["ONE", "OTHER"][rng.below(2)], ["", "X"][rng.below(2)])
  for edit atom in target {
    (atom.residue_name, atom.name) = (residue_name, prefix + atom.name)
  }

  expect find_in(target, source, Omissions {}).origins_of_atoms() == kept
}

test "two of 12,000 waters are found, though their numbers wrap after 9999" {
  source = copies_of(water(), List.filled_by(12_000, n => "HOH:{(n + 1) % 10_000}").join(" "))
  found = find_in(copies_of(water(), "HOH:500 HOH:7000"), source, Omissions {})
  expect found.source_of == [1497, 1498, 1499, 20_997, 20_998, 20_999]
  expect found.origins.map(choice => choice.reason) == [:number_and_order, :residue_number]
}

test "numbers on the ends of residue names don't change which copy is chosen" (seed: u64) {
  var rng = random.new(seed)
  var molecule = sketch(["C O: C-O", "Na"][rng.below(2)])
  if molecule.size == 2 { molecule[1].residue_number = rng.below(2) }
  var copies = List.filled_by(2 + rng.below(5), _ => {
    molecule.map(atom => Atom { ..atom, residue_name: ["GLC", "GAL"][rng.below(2)] })
  })

  source = numbered_from(rng.below(14) - 4, copies)
  rng.shuffle(edit copies)
  target = numbered_from(rng.below(14) - 4, copies[rng.below(copies.size)..])
  (written_target, written_source) = each(
    (numbered(target), copy source),
    (copy target, numbered(source)),
    (numbered(target), numbered(source)),
  )

  origins = find_in(written_target, written_source, Omissions {}).origins_of_atoms()
  names = written_target.map(atom => atom.residue_name)
  namesakes = written_source.chunks(molecule.size).map(one => one.map(atom => atom.residue_name))
  if names.chunks(molecule.size).all(one => namesakes.has(copy one)) {
    expect origins.map(origin => written_source[origin].residue_name) == names
  } else {
    expect origins == find_in(target, source, Omissions {}).origins_of_atoms()
  }
}

// Lists the molecules as a system, whose residue numbers count up.
fn numbered_from(first: Int, molecules: [List<Atom>]) -> List<Atom> {
  var renumbered = List<List<Atom>>(), next = first
  for molecule in molecules {
    renumbered.push(molecule.map(atom => Atom {
      ..atom,
      residue_number: next + atom.residue_number,
    }))

    next += 1 + molecule[molecule.size - 1].residue_number
  }

  joined(renumbered)
}

// The source copy of each target copy, and why.
fn copies_chosen(target: Str, source: Str) -> Text {
  ligand = sketch("C O: C-O")
  found = find_in(
    copies_of(ligand, target),
    copies_of(ligand, source),
    Omissions {},
  ) catch Mismatch(e) {
    return e.message()
  }

  List
    .filled_by(found.target.molecule_count(), n => {
      "{found.source_of[2 * n] / 2} {found.origin_of(n).reason.name}"
    })
    .join(", ")
}

test copies_chosen {
  "B:2", "A1:1 B2:2"            => "1 residue_number"
  "B-7:-7", "A1:1 B2:2"         => "1 name_and_order"
  // Only the residue's own number comes off, and only once.
  "B22:2", "B:1 B2:5"           => "1 name_and_order"
  "B11:1 B11:11", "B:5 B1:6"    => "1 name_and_order, 0 name_and_order"
  // One name without its number, or with nothing before it, leaves all the others as written.
  "B:7", "A1:1 B2:2 C4:3"       => "0 order"
  "B:7", "A1:1 B2:2 3:3"        => "0 order"
  "B:7", "A1:1 A1:2 B3:3"       => "0 order"
  // A namesake counts even if another copy takes it.
  "B3:3 B3:3", "A1:1 B2:2 B3:3" => "2 name_and_order, 0 order"
}

// Atoms around a hub, each in a residue of its own.
fn random_branches(edit rng: random.Rng) -> List<Atom> {
  var made = random_atoms(edit rng, 3 + rng.below(4), rng.below(4))
  for atom in 1..made.size { add_bond(edit made, 0, atom) }
  for number, edit atom in made {
    (atom.residue_name, atom.residue_number) = (["A", "B", "C"][rng.below(3)], number)
  }

  made
}

test "atoms keep their residue names if any match lets them, by trying every one" (seed: u64) {
  var rng = random.new(seed)
  for _ in 0..10 {
    source = random_branches(edit rng)
    symmetries = all_matches(source, source)
    turned = symmetries[rng.below(symmetries.size)]
    renamed = ["", "A"][rng.below(2)]
    var relabeled = copy source
    for position, edit atom in relabeled {
      name = source[turned[position]].residue_name
      atom.residue_name = if name == renamed or rng.below(12) == 0 { "X" } else { name }
    }

    target = reordered(relabeled, random_order(edit rng, source.size))
    shared_name = name_if_shared(_, target, source)
    best = all_matches(target, source).filter(order => {
      order.map(origin => shared_name(source[origin])) == target.map(atom => shared_name(atom))
    })

    written_target = if rng.below(2) == 0 { numbered(target) } else { copy target }
    found = find_in(written_target, source, Omissions {}).origins_of_atoms()
    usual = isomorphism.find(target, source) else panic("they match")
    expect if best.is_empty() or best.has(usual) { found == usual } else { best.has(found) }
  }
}

fn name_if_shared(atom: Atom, target: [Atom], source: [Atom]) -> Text? {
  name = atom.residue_name
  is_shared =
    target.any(one => one.residue_name == name) and source.any(one => one.residue_name == name)
  if is_shared { name } else { none }
}

test "atoms' own names choose among the matches that keep residue names" {
  var source = sketch("O C1 H1 H2 C2 H3 H4: H1-C1-H2 H3-C2-H4 C1-O-C2", "A")
  var target = sketch("O C1 H4 H3 C2 H8 H1: H4-C1-H3 H8-C2-H1 C1-O-C2", "A")
  for edit atom in source[4..] { atom.residue_name = "B" }
  for edit atom in target[1..4] { atom.residue_name = "B" }
  expect find_in(target, source, Omissions {}).source_of == [0, 4, 6, 5, 1, 3, 2]
}

// This goes by the coordinates alone, and knows nothing of how the program writes a hand down.
test "a system matches its own molecules in any order, and no center is mirrored" (seed: u64) {
  var rng = random.new(seed)
  molecule = random_molecule(edit rng, 5)
  source = joined(List.filled(4, molecule))
  source_points = List.filled_by(4, _ => random_points(edit rng, molecule)).join([])
  var kept: List<Size> = random_order(edit rng, 4)
    .first_items(1 + rng.below(4))
    .flat_map(one => List.filled_by(molecule.size, atom => Size(one * molecule.size + atom)))
  rng.shuffle(edit kept)
  var target = reordered(source, kept)
  for edit atom in target { atom.name = "{atom.element}{rng.below(6)}" }
  target_points = kept.map(atom => source_points[atom])

  points = Coordinates { target: target_points, source: source_points }
  source_of =
    match_systems(topology_of(target), topology_of(source), Omissions {}, points).origins_of_atoms()
  for atom, origin in source_of {
    if plain_geometry.hand(target, target_points, atom) is none {
      expect plain_geometry.hand(source, source_points, origin) is none
    } else {
      neighbors = target[atom].bonded
      expect plain_geometry.volume(target_points, atom, neighbors)
          * plain_geometry.volume(source_points, origin, neighbors.map(other => source_of[other]))
        > 0.0
    }
  }
}

test "a center that differs is named by its place in the system, and its own residue's number" {
  ligand = sketch("F C Cl Br: F-C-Cl C-Br")
  source = topology_of(copies_of(ligand, "LIG:1 LIG:2"))
  target = topology_of(reordered(copies_of(ligand, "LIG:7 LIG:8"), [0, 4, 1, 5, 2, 6, 3, 7]))
  source_points = points_of("1 0 0, 0 0 0, 0 1 0, 0 0 1, 1 0 0, 0 0 0, 0 1 0, 0 0 1")
  target_points = points_of("1 0 0, 1 0 0, 0 0 0, 0 0 0, 0 1 0, 0 1 0, 0 0 1, 0 0 -1")
  expect match_systems(
    target,
    source,
    Omissions {},
    Coordinates { target: target_points, source: source_points },
  ) fails Mismatch.only_hands(:other_hands(3, "LIG:8 C", "LIG (CBrClF)"))
}
