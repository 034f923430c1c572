import random
import ./atoms { Atom }
import ./helpers/generators { random_atoms, random_points }
import ./helpers/sketches { element_of, points_of, sketch, topology_of }
import ./plain_geometry

// The first atom's hand, or why it can't be told. It's bonded to all the others.
fn first_hand(names: Str, points: Str, omissions: Omissions = Omissions {}) -> Text {
  listed = names.words().list()
  system =
    topology_of(sketch("{names}: {listed[1..].map(name => "{listed[0]}-{name}").join(" ")}", "LIG"))
  placed = points_of(points)
  hand = Shape { system, points: placed, omissions }.hand(0) catch flaw {
    return flaw.message(system)
  }

  hand?.name else "none"
}

const pyramid = "0 0 0, 1 0 0, 0 1 0, 0 0 1"
const tetrahedron = "0 0 0, 1 0 0, 0 1 0, 0 0 1, -1 -1 -1"

test first_hand {
  "C H F Cl Br", tetrahedron                            => "right"
  "C H F Cl Br", "0 0 0, 0 1 0, 1 0 0, 0 0 1, -1 -1 -1" => "left"
  "N H1 H2 H3 LP", tetrahedron                          => "right"
  "Si H F Cl Br", tetrahedron                           => "none"
  "P F1 F2 F3 F4 F5", "{tetrahedron}, 1 1 1"            => "none"
  "S C1 C2 O", pyramid                                  => "right"
  "N C1 C2 O", pyramid                                  => "none"
  "C C1 H O", pyramid                                   => "none"
  // The volumes are 0.0603 and 0.0598, whatever the bonds' lengths.
  "P C1 C2 O", "0 0 0, 2 0 0, 0 0.2 0, -1 -1 -0.549"    => "left"
  "P C1 C2 O", "0 0 0, 2 0 0, 0 0.2 0, -1 -1 -0.544"    => "none"
}

test "bonds are counted without the omitted atoms" {
  no_hydrogen = Omissions { elements: [element_of("H")] }
  expect first_hand("C F Cl Br H", "{pyramid}, 50 0 0", no_hydrogen) == "right"
  expect first_hand("N F Cl Br H", tetrahedron, no_hydrogen) == "none"
  expect first_hand("C F Cl H1 H2", tetrahedron, Omissions { names: ["H2"] }) == "none"
}

test "a flat atom is refused only if it has four bonds" {
  expect first_hand("C F1 F2 F3", "0 0 0, 1 0 0, 0 1 0, -1 0 0") == "none"
  expect first_hand("C F1 F2 F3 F4", "0 0 0, 1 0 0, 0 1 0, -1 0 0, 0 -1 0")
    == "atom 1 (LIG:0 C) has four bonds but is flat, so it has no hand"
}

test "a bond's length matters only to an atom whose volume is needed" {
  (far, shown) = each(("0.099", "0.0990"), ("3.001", "3.0010"), ("0", "0.0000"))
  flat = "0 0 0, 1 0 0, 0 {far} 0, -1 0 0"
  expect first_hand("C F1 F2 F3", flat)
    == "atom 1 (LIG:0 C) has a bond of length {shown} to atom 3 (LIG:0 F2), "
      + "but its hand needs lengths from 0.1 to 3"
  expect first_hand(each("N F1 F2 F3", "C F1 F2 H"), flat) == "none"
}

test "a bond may be exactly as long or as short as the limits, wherever it is" {
  expect first_hand("C F1 F2 F3", "1.4 0.2 0, 4.4 0.2 0, 1.4 0.3 0, 1.4 0.2 1") == "right"
}

test "a bond whose length overflows is refused" {
  expect first_hand("C F1 F2 F3", "1e308 0 0, -1e308 0 0, 1e308 1 0, 1e308 0 1").contains("length")
}

fn hands_of(system: [Atom], points: [Point]) -> List<Hand?> {
  topology = topology_of(system)
  List.filled_by(system.size, atom => Shape { system: topology, points }.hand(atom))
}

test "hands are the plain version's, don't change as a molecule moves, and do in a mirror" (
  seed: u64,
) {
  var rng = random.new(seed)
  system = random_atoms(edit rng, 8, 14)
  points = random_points(edit rng, system)
  hands = hands_of(system, points)
  expect hands == List.filled_by(system.size, atom => plain_geometry.hand(system, points, atom))
  expect hands_of(system, points.map(p => Point { x: p.y + 40.0, y: p.z, z: p.x })) == hands
  expect hands_of(system, points.map(p => Point { ..p, x: -p.x }))
    == hands.map(hand => hand?.mirrored())
}
