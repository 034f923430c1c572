import ./helpers/sketches { element_of, points_of, sketch, topology_of }

fn accepts(target: Str, source_of: [u32], omitted: [Element] = []) -> Bool {
  source = topology_of(sketch("C1 C2 O Na: C1-C2-O"))
  check(topology_of(sketch(target)), source, source_of, Omissions { elements: omitted })
}

test "a right match passes" {
  expect accepts("O C1 C2: O-C1-C2", [2, 1, 0])
  expect accepts("C1 C2: C1-C2", [1, 0], [element_of("O")])
}

test "each way to be wrong is caught" {
  expect not accepts("K", [3])
  expect not accepts("Na", [])
  expect not accepts("Na", [4])
  expect not accepts("Na1 Na2", [3, 3])
  expect not accepts("C1 C2 O: C1-C2-O-C1", [0, 1, 2])
  expect not accepts("C1 C2 O: C1-C2", [0, 1, 2])
  expect not accepts("C1 C2: C1-C2", [0, 1])
}

test "a wrong atom is caught wherever it is in a large system" {
  size = 2 * atoms_for_one_core + 2
  var listed = List.filled(size, sketch("Na")[0])
  wrong = each(0, atoms_for_one_core, atoms_for_one_core + 1, size - 1)
  source = topology_of(listed)
  listed[wrong].element = element_of("K")
  same_order = List.filled_by(size, atom => u32(atom))
  expect not check(topology_of(listed), source, same_order, Omissions {})
}

// Both molecules are a carbon with three like neighbors, and the target's is a pyramid.
fn accepts_hands(source_points: Str, source_of: [u32]) -> Bool {
  system = topology_of(sketch("C F1 F2 F3: F1-C-F2 C-F3"))
  (wanted, offered) = (points_of("0 0 0, 1 0 0, 0 1 0, 0 0 1"), points_of(source_points))
  check_hands(Shape { system, points: wanted }, Shape { system, points: offered }, source_of)
}

test accepts_hands {
  "5 0 0, 6 0 0, 5 2 0, 5 0 1", [0, 1, 2, 3]    => true
  "5 0 0, 6 0 0, 5 2 0, 5 0 1", [0, 2, 3, 1]    => true
  "5 0 0, 6 0 0, 5 2 0, 5 0 1", [0, 2, 1, 3]    => false
  "5 0 0, 6 0 0, 5 2 0, 5 0 -1", [0, 1, 2, 3]   => false
  "5 0 0, 6 0 0, 5 2 0, 5 0 -1", [0, 2, 1, 3]   => true
  // This one leans the right way, but it's flat.
  "5 0 0, 6 0 0, 5 2 0, 4 -1 0.1", [0, 1, 2, 3] => false
}
