import random
import ./helpers/generators { random_atoms }
import ./helpers/sketches { atoms_of, joined, sketch, topology_of }

test "a topology gives back the atoms that it was built from" (seed: u64) {
  var rng = random.new(seed)
  var listed = random_atoms(edit rng, 1 + rng.below(150), rng.below(160))
  numbers: List<Int> = [0, 1, 2, -1, i32.min_value(), i32.max_value()]
  for edit atom in listed { atom.residue_number = numbers[rng.below(numbers.size)] }
  expect atoms_of(topology_of(listed)) == listed
}

fn Topology.all_roles(self) -> List<u32> { List.filled_by(@size, atom => @role_of(atom)) }

test "a box of water takes three blocks, and one for its end" {
  var box = joined(List.filled(500, sketch("O H1 H2: H1-O-H2", "HOH")))
  for position, edit atom in box { atom.residue_number = 1 + position / 3 }
  built = topology_of(box)
  expect built.blocks.size == 4 and atoms_of(built) == box
}

test "copies share their roles" {
  water = sketch("O H1 H2: H1-O-H2", "HOH")
  expect topology_of(joined([water, water, water])).all_roles() == [0, 1, 2, 0, 1, 2, 0, 1, 2]
}

test "a role doesn't depend on the order of the bonds, or on how often they're listed" {
  var builder = Builder()
  for _ in 0..2 {
    for atom in sketch("O H1 H2") {
      builder.add_atom(Naming { name: atom.name, element: atom.element, residue_name: "" }, 0)
    }
  }

  for (first, second) in [(0, 1), (0, 2), (5, 3), (3, 4), (3, 5)] {
    builder.add_bond(first, second)
  }

  expect builder.finish().all_roles() == [0, 1, 2, 0, 1, 2]
}
