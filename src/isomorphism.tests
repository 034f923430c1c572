import random
import ./helpers {
  add_bond, all_matches, preserves_structure, random_atoms, random_order, reordered, sketch,
}

// The name of each target atom's source atom.
fn matched_names(target: Str, source: Str) -> Text? {
  source_atoms = sketch(source)
  (try find(sketch(target), source_atoms)).map(atom => source_atoms[atom].name).join(" ")
}

test matched_names {
  // Bonds overrule names.
  "C1 C2 O: C1-C2-O", "C1 C2 O: C2-C1-O"                                     => "C2 C1 O"
  // Interchangeable atoms keep their names if they can, and otherwise their order.
  "O H1 H2: H1-O-H2", "H2 H1 O: H1-O-H2"                                     => "O H1 H2"
  "O H1 H2: H1-O-H2", "H9 O H8: H8-O-H9"                                     => "O H9 H8"
  "C H1 H2: H1-C-H2", "C H2 H3: H2-C-H3"                                     => "C H3 H2"
  // A hydrogen with a new name doesn't turn the ring over.
  "H1 H2 N C1 C2: H1-C1-N-C2-H2 C1-C2", "H8 H9 N C1 C2: H9-C1-N-C2-H8 C1-C2" => "H9 H8 N C1 C2"
  // Ethanol isn't dimethyl ether.
  "C1 C2 O: C1-C2-O", "C1 C2 O: C1-O-C2"                                     => none
}

test "a match is found exactly when trying every order finds one" (seed: u64) {
  var rng = random.new(seed)
  (size, bonds) = (1 + rng.below(5), rng.below(7))
  target = random_atoms(edit rng, size, bonds)
  for _ in 0..20 {
    source = random_atoms(edit rng, size, bonds)
    possible = all_matches(target, source)
    expect if find(target, source) is some(found) {
      possible.has(found)
    } else {
      possible.is_empty()
    }
  }
}

// A hub that's bonded to every carbon of some rings. Refining can't tell the rings' sizes apart.
fn wheel(ring_sizes: [Int]) -> List<Atom> {
  var made = sketch("Fe")
  for size in ring_sizes {
    first = made.size
    for _ in 0..size { made.append(sketch("C")) }
    for i in 0..size {
      add_bond(edit made, first + i, first + (i + 1) % size)
      add_bond(edit made, first + i, 0)
    }
  }

  made
}

test "a molecule matches itself in any order" (seed: u64) {
  var rng = random.new(seed)
  for source in [random_atoms(edit rng, 30, rng.below(50)), wheel([3, 6, 3, 4, 5, 4])] {
    target = reordered(source, random_order(edit rng, source.size))
    expect find(target, source) is some(found)
      and found.size == target.size
      and preserves_structure(target, source, found)
  }
}

test "wheels match exactly when they have the same rings, with or without namesakes" (seed: u64) {
  var rng = random.new(seed)
  ways: List<List<Int>> = [
    [12],
    [3, 9],
    [4, 8],
    [6, 6],
    [3, 3, 6],
    [3, 4, 5],
    [4, 4, 4],
    [3, 3, 3, 3],
  ]
  (target_rings, source_rings) = (ways[rng.below(ways.size)], ways[rng.below(ways.size)])
  var target = reordered(wheel(target_rings), random_order(edit rng, 13))
  namesakes = rng.below(3)
  for edit atom in target[namesakes..] { atom.name = "X" }
  expect (find(target, wheel(source_rings)) is not none) == (target_rings == source_rings)
}

// Bonds a chain of CH2 groups to a wheel's hub, and lists the chain first.
fn with_tail(body: [Atom], length: Size) -> List<Atom> {
  var made = copy body, last = 0
  for _ in 0..length {
    carbon = made.size
    made.append(sketch("C H1 H2"))
    for other in [last, carbon + 1, carbon + 2] { add_bond(edit made, carbon, other) }
    last = carbon
  }

  reordered(made, List.filled_by(made.size, atom => made.size - 1 - atom))
}

test "a late mismatch isn't tried again for each of 2^200 earlier choices" {
  expect find(with_tail(wheel([6]), 200), with_tail(wheel([3, 3]), 200)) is none
  expect find(with_tail(wheel([6, 3]), 200), with_tail(wheel([3, 6]), 200)) is not none
}

fn interchangeable_names(line: Str) -> Text {
  molecule = sketch(line)
  interchangeable_sets(molecule)
    .map(set => set.map(atom => molecule[atom].name).join("="))
    .join(" ")
}

test interchangeable_names {
  "Na"                                 => ""
  "C O H1 H2 H3 H4: H1-C-H2 H3-C-O-H4" => "H1=H2=H3"
  "O C1 C2 C3 C4 C5 C6: O-C1-C2-C3-C4-C5-C6-C1" => "C2=C6 C3=C5"
}

test "atoms are interchangeable exactly when some match exchanges them" (seed: u64) {
  var rng = random.new(seed)
  molecule = random_atoms(edit rng, 1 + rng.below(6), rng.below(9))
  sets = interchangeable_sets(molecule)
  matches = all_matches(molecule, molecule)
  for a in 0..molecule.size {
    for b in 0..molecule.size {
      expect (a == b or sets.any(set => set.has(a) and set.has(b)))
        == matches.any(found => found[a] == b)
    }
  }
}

test "atoms that only look alike aren't interchangeable" {
  expect interchangeable_sets(wheel([3, 4, 3])) == [[1, 2, 3, 8, 9, 10], [4, 5, 6, 7]]
}
