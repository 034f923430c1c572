import random
import ./helpers/exhaustive { all_matches_with_hands, mirrored_atoms }
import ./helpers/generators { random_molecule, random_order, with_random_hands }
import ./helpers/sketches { add_bond, handed, reordered, sketch }

fn named(line: Str, target_hands: Str, source_hands: [Str]) -> Text? {
  molecule = sketch(line)
  sources = source_hands.map(hands => handed(molecule, hands))
  molecule[try find(handed(molecule, target_hands), sources.map(source => source[..]))].name
}

// C1 has two hydrogens, so its hand is never to blame.
const chain = "C1 C2 C3 H1 H2 F1 F2 O N: O-C1-C2-C3-N H1-C1-H2 C2-F1 C3-F2"

test named {
  chain, "C1 C2 C3", ["-C1 C2 -C3"]              => "C3"
  chain, "C1 C2 C3", ["-C1 -C2 -C3"]             => "C2"
  // The closest of the source's molecules is the one that's compared.
  chain, "C1 C2 C3", ["C1 -C2 -C3", "C1 C2 -C3"] => "C3"
  // An atom that's flat in the target is named only if no center differs.
  chain, "C1 C3", ["C1 C2 C3"]                   => "C2"
  chain, "C1 C3", ["C1 C2 -C3"]                  => "C3"
  chain, "C1 C2 C3", ["C1 C3"]                   => "C2"
}

test "a center between two mirrored halves is named, though turning the molecule round would mend it" {
  ribitol = "C3 C2 C4 O1 O5 F2 F3 F4: O1-C2-C3-C4-O5 C2-F2 C3-F3 C4-F4"
  expect named(ribitol, "C3 C2 -C4", ["-C3 C2 -C4"]) == "C3"
}

test "no atom is named for a molecule with other bonds, even if refining can't see that" {
  (hexagon, triangles) = ("C1-C2-C3-C4-C5-C6-C1", "C1-C2-C3-C1 C4-C5-C6-C4")
  names = "C1 C2 C3 C4 C5 C6 Fe: C1-Fe-C2 C3-Fe-C4 C5-Fe-C6"
  source = sketch(each("{names} {triangles}", "{names} C1-C2", "C1"))
  expect find(handed(sketch("{names} {hexagon}"), "C1"), [source[..]]) is none
}

test "in a ring of like units, the one that's named is the one whose mirror image would match" {
  var source = List<Atom>()
  for _ in 0..6 { source.append(sketch("N C O F")) }
  for unit in 0..6 {
    first = 4 * unit
    for other in [first, first + 2, first + 3] { add_bond(edit source, first + 1, other) }
    add_bond(edit source, first + 2, (first + 4) % 24)
    source[first + 1].hand = Hand.all[unit % 2]
  }

  var target = copy source
  mirrored = 4 * each(0..6) + 1
  target[mirrored].hand = target[mirrored].hand?.mirrored()
  expect find(target, [source[..]]) == mirrored
}

test "an atom that differs is named, and one that differs alone if there's one" (seed: u64) {
  var rng = random.new(seed)
  for _ in 0..10 {
    molecule = random_molecule(edit rng, 6)
    if molecule.size > 12 { continue }
    target = with_random_hands(edit rng, molecule)
    source = reordered(with_random_hands(edit rng, molecule), random_order(edit rng, molecule.size))
    if isomorphism.find(target, source) is not none { continue }

    differences = all_matches_with_hands(without_hands(target), without_hands(source))
      .map(order => mirrored_atoms(target, source, order))
    atom = find(target, [source[..]]) else panic("they have the same bonds")
    expect differences.any(atoms => atoms.has(atom))
    expect differences.has([atom]) or differences.all(atoms => atoms.size > 1)
  }
}
