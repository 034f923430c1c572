// Builds small systems for tests, as lists of atoms, and rearranges them.
import ../atoms { Atom, Element, Hand, Omissions, Point }
import ../topology { Builder, Naming, Topology }

// Builds atoms from a line such as "O H1 H2: O-H1 O-H2". A name is its element and then digits, and
// "C1-C2-C3" is a chain of bonds.
pub fn sketch(line: Str, residue_name: Str = "") -> List<Atom> {
  (listed, chains) = line.cut(':')
  names = listed.words().list()
  var made = names.map(name => Atom { name, element: element_of(name), residue_name })
  for chain in (chains else "").words() {
    ends = chain.split('-').map(name => names.find(name) else panic("no atom is named {name}"))
    for i in 1..ends.size { add_bond(edit made, ends[i - 1], ends[i]) }
  }

  made
}

pub fn element_of(name: Str) -> Element {
  Element.from_symbol(name.trim_chars(ascii_set("0123456789"))) else panic("no element in {name}")
}

pub fn add_bond(edit system: [Atom], first: Size, second: Size) {
  for (atom, other) in [(first, second), (second, first)] {
    system[atom].bonded.push_unique(other)
    system[atom].bonded.sort()
  }
}

// Makes right-handed centers of the atoms that are named in a line such as "C1 -C2", or left-handed
// ones of those with a minus sign.
pub fn handed(molecule: [Atom], line: Str) -> List<Atom> {
  words = line.words().list()
  molecule.map(atom => Atom {
    ..atom,
    hand: if words.has(atom.name) {
      :right
    } else if words.has("-{atom.name}") {
      :left
    } else {
      none
    },
  })
}

// Reads points such as "0 0 0, 1.5 0 0".
pub fn points_of(line: Str) -> List<Point> {
  line.split(',').map(point => {
    [x, y, z] =
      point.words().filter_map(word => word.to_float()) else panic("{point} isn't a point")
    Point { x, y, z }
  })
}

// A copy of the molecule for each label in a line such as "HOH:1 HOH:2", as a system.
pub fn copies_of(molecule: [Atom], labels: Str) -> List<Atom> {
  joined(labels.words().map(label => {
    (residue_name, number) = label.cut(':')
    residue_number = number?.to_int() else panic("no number in {label}")
    molecule.map(atom => Atom { ..atom, residue_name, residue_number })
  }))
}

// Lists molecules one after another, as a system.
pub fn joined(molecules: [List<Atom>]) -> List<Atom> {
  var system = List<Atom>()
  for molecule in molecules {
    first = system.size
    system.append(molecule.map(atom => Atom {
      ..atom,
      bonded: atom.bonded.map(other => first + other),
    }))
  }

  system
}

// A zinc that's bonded to the first atom of each ligand. Omitting it cuts them apart.
pub fn around_zinc(ligands: [List<Atom>]) -> List<Atom> {
  var made = joined([sketch("Zn")] + ligands), first = 1
  for ligand in ligands {
    add_bond(edit made, 0, first)
    first += ligand.size
  }

  made
}

pub fn without_zinc() -> Omissions { Omissions { elements: [element_of("Zn")] } }

// Ends each residue's name with its number, as many MOL2 writers do.
pub fn numbered(system: [Atom]) -> List<Atom> {
  system.map(atom => Atom { ..atom, residue_name: "{atom.residue_name}{atom.residue_number}" })
}

// Lists the same atoms in another order: the result's atom i is `system[order[i]]`. Atoms that
// `order` leaves out are dropped, with their bonds. A center stays the same shape.
pub fn reordered(system: [Atom], order: [Size]) -> List<Atom> {
  var new_position = Map<Size, Size>()
  for position, atom in order { new_position[atom] = position }
  order.map(atom => {
    bonded = system[atom].bonded.filter_map(other => new_position.get(other))
    Atom { ..system[atom], bonded: bonded.sorted(), hand: once_sorted(system[atom].hand, bonded) }
  })
}

// Sorts a center's neighbors by exchanging two at a time, each of which mirrors its hand.
pub fn once_sorted(hand: Hand?, neighbors: [Size]) -> Hand? {
  var sorted = copy neighbors, turned = try hand
  for n in 0..sorted.size {
    least = n + (sorted[n..].find_min_by(atom => atom) else 0)
    if least == n { continue }
    sorted.swap(n, least)
    turned = turned.mirrored()
  }

  turned
}

pub fn topology_of(system: [Atom]) -> Topology {
  var builder = Builder()
  for atom in system {
    naming = Naming { name: atom.name, element: atom.element, residue_name: atom.residue_name }
    builder.add_atom(naming, i32(atom.residue_number))
  }

  for index, atom in system {
    for other in atom.bonded.filter(other => other > index) { builder.add_bond(index, other) }
  }

  builder.finish()
}

pub fn atoms_of(system: Topology) -> List<Atom> {
  List.filled_by(system.size, atom => system.atom(atom))
}

// The sizes of a system's stretches, given each atom's molecule.
pub fn stretch_sizes(molecule_of: [Size]) -> List<u32> {
  molecule_of.chunks_by(molecule => molecule).map(stretch => u32(stretch.size))
}

// A water for each label in a line such as "HOH:1 HOH:2".
pub fn waters(labels: Str, names: Str = "OW HW1 HW2") -> List<Atom> {
  var water = sketch("O H1 H2: H1-O-H2")
  for position, name in names.words().list() { water[position].name = name }
  copies_of(water, labels)
}
