import random
import ./helpers/generators { random_omissions, random_system }
import ./helpers/sketches { element_of, sketch, topology_of }
import ./plain_molecules

fn Inventory.members(self, molecule: Size) -> List<Size> {
  run = @run_of(molecule)
  @forms[run.form].offsets.map(offset => run.first_atom_of(molecule) + offset)
}

fn Inventory.plainly(self) -> List<plain_molecules.Molecule> {
  List.filled_by(@molecule_count(), molecule => {
    run = @run_of(molecule)
    plain_molecules.Molecule {
      atoms: @members(molecule),
      template: @forms[run.form].template,
      first_residue: run.first_residue + (molecule - run.first_molecule),
    }
  })
}

test "copies that are numbered in order make one run" {
  var ions = sketch("Na Na Na Na Na Cl")
  for position, number in [4, 5, 6, 8, 9, 10] { ions[position].residue_number = number }
  expect take_inventory(topology_of(ions)).runs.map(run => run.copies) == [3, 2, 1]
}

test "a molecule's atoms needn't be next to each other" {
  inventory = take_inventory(topology_of(sketch("O1 Na O2 H1 H2: O1-H2 O2-H1")))
  expect inventory.plainly().map(molecule => "{molecule.atoms}") == ["[0, 4]", "[1]", "[2, 3]"]
  expect inventory.templates[0].atoms == sketch("O1 H2: O1-H2")
}

test "copies share a template, whatever their residue numbers" {
  var ions = sketch("Na Cl Na")
  ions[2].residue_number = 9
  expect take_inventory(topology_of(ions)).plainly().map(ion => (ion.template, ion.first_residue))
    == [(0, 0), (1, 0), (0, 9)]
}

test "omitted atoms and their bonds are in no molecule" {
  system = topology_of(sketch("H1 C H2 O: H1-C-O-H2"))
  inventory = take_inventory(system, Omissions { elements: [element_of("H")] })
  expect inventory.plainly()
    == [plain_molecules.Molecule { atoms: [1, 3], template: 0, first_residue: 0 }]
  expect inventory.templates == [Template { atoms: sketch("C O: C-O") }]
}

test "a molecule isn't taken for a copy of one whose last atom was omitted" {
  var system = sketch("C1 H C2 O: C1-H C2-O")
  system[2].name = "C1"
  inventory = take_inventory(topology_of(system), Omissions { names: ["H"] })
  expect inventory.plainly().map(molecule => "{molecule.atoms}") == ["[0]", "[2, 3]"]
}

test "the inventory is the plain version's, and its stretches list its atoms in order" (seed: u64) {
  var rng = random.new(seed)
  (system, omissions) = (random_system(edit rng), random_omissions(edit rng))
  inventory = take_inventory(topology_of(system), omissions)
  plain = plain_molecules.take_inventory(system, omissions)
  expect inventory.plainly() == plain.molecules and inventory.templates == plain.templates

  var visited = List<Size>()
  inventory.each_stretch(stretch => {
    for n in 0..stretch.size {
      expect inventory.members(stretch.molecule)[stretch.position + n] == stretch.first_atom + n
      visited.push(stretch.first_atom + n)
    }
  })

  expect visited == plain.molecules.flat_map(molecule => molecule.atoms).sorted()
}
