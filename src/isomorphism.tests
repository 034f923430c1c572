import random
import ./helpers/exhaustive {
  all_matches, all_matches_with_hands, keeps_hands, preserves_structure,
}
import ./helpers/generators { random_atoms, random_molecule, random_order, with_random_hands }
import ./helpers/sketches { add_bond, handed, joined, reordered, sketch }

// The name of each target atom's source atom.
fn matched_names(target: Str, source: Str) -> Text? {
  source_atoms = sketch(source)
  (try find(sketch(target), source_atoms)).map(atom => source_atoms[atom].name).join(" ")
}

test matched_names {
  // Bonds overrule names.
  "C1 C2 O: C1-C2-O", "C1 C2 O: C2-C1-O"                                     => "C2 C1 O"
  // Interchangeable atoms keep their names if they can, and otherwise their order.
  "O H1 H2: H1-O-H2", "H2 H1 O: H1-O-H2"                                     => "O H1 H2"
  "O H1 H2: H1-O-H2", "H9 O H8: H8-O-H9"                                     => "O H9 H8"
  "C H1 H2: H1-C-H2", "C H2 H3: H2-C-H3"                                     => "C H3 H2"
  // A hydrogen with a new name doesn't turn the ring over.
  "H1 H2 N C1 C2: H1-C1-N-C2-H2 C1-C2", "H8 H9 N C1 C2: H9-C1-N-C2-H8 C1-C2" => "H9 H8 N C1 C2"
  // Ethanol isn't dimethyl ether.
  "C1 C2 O: C1-C2-O", "C1 C2 O: C1-O-C2"                                     => none
}

test "a match is found exactly when trying every order finds one" (seed: u64) {
  var rng = random.new(seed)
  (size, bonds) = (1 + rng.below(5), rng.below(7))
  target = random_atoms(edit rng, size, bonds)
  for _ in 0..20 {
    source = random_atoms(edit rng, size, bonds)
    possible = all_matches(target, source)
    expect if find(target, source) is some(found) {
      possible.has(found)
    } else {
      possible.is_empty()
    }
  }
}

// A hub that's bonded to every carbon of some rings. Refining can't tell the rings' sizes apart.
fn wheel(ring_sizes: [Int]) -> List<Atom> {
  var made = sketch("Fe")
  for size in ring_sizes {
    first = made.size
    for _ in 0..size { made.append(sketch("C")) }
    for i in 0..size {
      add_bond(edit made, first + i, first + (i + 1) % size)
      add_bond(edit made, first + i, 0)
    }
  }

  made
}

test "a molecule matches itself in any order" (seed: u64) {
  var rng = random.new(seed)
  for source in [random_atoms(edit rng, 30, rng.below(50)), wheel([3, 6, 3, 4, 5, 4])] {
    target = reordered(source, random_order(edit rng, source.size))
    expect find(target, source) is some(found)
      and found.size == target.size
      and preserves_structure(target, source, found)
  }
}

test "wheels match exactly when they have the same rings, with or without namesakes" (seed: u64) {
  var rng = random.new(seed)
  ways: List<List<Int>> = [
    [12],
    [3, 9],
    [4, 8],
    [6, 6],
    [3, 3, 6],
    [3, 4, 5],
    [4, 4, 4],
    [3, 3, 3, 3],
  ]
  (target_rings, source_rings) = (ways[rng.below(ways.size)], ways[rng.below(ways.size)])
  var target = reordered(wheel(target_rings), random_order(edit rng, 13))
  namesakes = rng.below(3)
  for edit atom in target[namesakes..] { atom.name = "X" }
  expect (find(target, wheel(source_rings)) is not none) == (target_rings == source_rings)
}

// Bonds a chain of CH2 groups to a wheel's hub, and lists the chain first.
fn with_tail(body: [Atom], length: Size) -> List<Atom> {
  var made = copy body, last = 0
  for _ in 0..length {
    carbon = made.size
    made.append(sketch("C H1 H2"))
    for other in [last, carbon + 1, carbon + 2] { add_bond(edit made, carbon, other) }
    last = carbon
  }

  reordered(made, List.filled_by(made.size, atom => made.size - 1 - atom))
}

test "a late mismatch isn't tried again for each of 2^200 earlier choices" {
  expect find(with_tail(wheel([6]), 200), with_tail(wheel([3, 3]), 200)) is none
  expect find(with_tail(wheel([6, 3]), 200), with_tail(wheel([3, 6]), 200)) is not none
}

fn interchangeable_names(line: Str) -> Text {
  molecule = sketch(line)
  interchangeable_sets(molecule)
    .map(set => set.map(atom => molecule[atom].name).join("="))
    .join(" ")
}

test interchangeable_names {
  "Na"                                 => ""
  "C O H1 H2 H3 H4: H1-C-H2 H3-C-O-H4" => "H1=H2=H3"
  "O C1 C2 C3 C4 C5 C6: O-C1-C2-C3-C4-C5-C6-C1" => "C2=C6 C3=C5"
}

test "atoms are interchangeable exactly when some match exchanges them" (seed: u64) {
  var rng = random.new(seed)
  molecule = random_atoms(edit rng, 1 + rng.below(6), rng.below(9))
  sets = interchangeable_sets(molecule)
  matches = all_matches(molecule, molecule)
  for a in 0..molecule.size {
    for b in 0..molecule.size {
      expect (a == b or sets.any(set => set.has(a) and set.has(b)))
        == matches.any(found => found[a] == b)
    }
  }
}

test "atoms that only look alike aren't interchangeable" {
  expect interchangeable_sets(wheel([3, 4, 3])) == [[1, 2, 3, 8, 9, 10], [4, 5, 6, 7]]
}

// The name of each target atom's source atom, where both molecules have the same sketch.
fn names_by_hands(line: Str, target_hands: Str, source_hands: Str) -> Text? {
  molecule = sketch(line)
  order = try find(handed(molecule, target_hands), handed(molecule, source_hands))
  order.map(atom => molecule[atom].name).join(" ")
}

test names_by_hands {
  "C H F Cl Br: H-C-F Cl-C-Br", "C", "C"                           => "C H F Cl Br"
  "C H F Cl Br: H-C-F Cl-C-Br", "C", "-C"                          => none
  // Hands overrule names, which still choose among the ways to turn a methyl group.
  "C H1 H2 F Cl: H1-C-H2 F-C-Cl", "C", "-C"                        => "C H2 H1 F Cl"
  "C H1 H2 H3 F: H1-C-H2 H3-C-F", "C", "-C"                        => "C H1 H3 H2 F"
  // A center isn't paired with a flat atom.
  "C F1 F2 F3: F1-C-F2 C-F3", "C", ""                              => none
  "C F1 F2 F3: F1-C-F2 C-F3", "", "C"                              => none
  // One side of this ring is the other's mirror image, so only cis and trans differ.
  "C1 C2 O1 O2 F1 F2: F1-C1-O1-C2-O2-C1 C2-F2", "C1 C2", "-C1 -C2" => "C1 C2 O2 O1 F1 F2"
  "C1 C2 O1 O2 F1 F2: F1-C1-O1-C2-O2-C1 C2-F2", "C1 C2", "C1 -C2"  => none
}

test "with hands, a match is found exactly when trying every order finds one" (seed: u64) {
  var rng = random.new(seed)
  for _ in 0..5 {
    molecule = random_molecule(edit rng)
    target = with_random_hands(edit rng, molecule)
    source = reordered(with_random_hands(edit rng, molecule), random_order(edit rng, molecule.size))
    possible = all_matches_with_hands(target, source)
    expect if find(target, source) is some(found) {
      possible.has(found)
    } else {
      possible.is_empty()
    }
  }
}

test "a molecule with hands matches itself in any order" (seed: u64) {
  var rng = random.new(seed)
  for _ in 0..5 {
    source = with_random_hands(edit rng, random_molecule(edit rng, 24))
    target = reordered(source, random_order(edit rng, source.size))
    expect find(target, source) is some(found)
      and preserves_structure(target, source, found)
      and keeps_hands(target, source, found)
  }
}

test "the match that ignores hands stands if it keeps them" (seed: u64) {
  var rng = random.new(seed)
  for _ in 0..10 {
    molecule = random_molecule(edit rng, 8)
    var target = reordered(molecule, random_order(edit rng, molecule.size))
    for edit atom in target { atom.name = "{atom.element}{rng.below(6)}" }
    usual = find(target, molecule) else panic("they match")
    source = with_random_hands(edit rng, molecule)
    for atom, moved in reordered(source, usual) { target[atom].hand = moved.hand }
    expect find(target, source) == usual
  }
}

// The carbon's hand ties its two pairs of branches together. Refining can't tell one wheel from the
// other, so the hydrogens' names suggest a choice that fails only later, among the wheels.
test "a choice on one side of a center is taken back if the other side then has no match" {
  var molecule = joined([sketch("C9 H1 H2: H1-C9-H2"), wheel([6]), wheel([3, 3])])
  for hub in [3, 10] { add_bond(edit molecule, 0, hub) }
  found = find(handed(molecule, "C9"), handed(molecule, "-C9"))
  expect found?.first_items(4) == [0, 2, 1, 3]
}

test "with hands, atoms are interchangeable exactly when some match exchanges them" (seed: u64) {
  var rng = random.new(seed)
  for _ in 0..3 {
    molecule = with_random_hands(edit rng, random_molecule(edit rng))
    sets = interchangeable_sets(molecule)
    matches = all_matches_with_hands(molecule, molecule)
    for atom in 0..molecule.size {
      others = Set.of(matches.map(found => found[atom])).keys().sorted()
      expect if others.size > 1 { sets.has(others) } else { not sets.any(set => set.has(atom)) }
    }
  }
}
