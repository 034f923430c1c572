import random
import ./atoms { Atom, Element, Hand, Omissions, Point }
import ./conversion { Tuning }
import ./plain_geometry
import ./topology { Builder, Naming, Topology }

// Builds atoms from a line such as "O H1 H2: O-H1 O-H2". A name is its element and then digits, and
// "C1-C2-C3" is a chain of bonds.
pub fn sketch(line: Str, residue_name: Str = "") -> List<Atom> {
  (listed, chains) = line.cut(':')
  names = listed.words().list()
  var made = names.map(name => Atom { name, element: element_of(name), residue_name })
  for chain in (chains else "").words() {
    ends = chain.split('-').map(name => names.find(name) else panic("no atom is named {name}"))
    for i in 1..ends.size { add_bond(edit made, ends[i - 1], ends[i]) }
  }

  made
}

// A copy of the molecule for each label in a line such as "HOH:1 HOH:2", as a system.
pub fn copies_of(molecule: [Atom], labels: Str) -> List<Atom> {
  joined(labels.words().map(label => {
    (residue_name, number) = label.cut(':')
    residue_number = number?.to_int() else panic("no number in {label}")
    molecule.map(atom => Atom { ..atom, residue_name, residue_number })
  }))
}

pub fn element_of(name: Str) -> Element {
  Element.from_symbol(name.trim_chars(ascii_set("0123456789"))) else panic("no element in {name}")
}

pub fn add_bond(edit system: [Atom], first: Size, second: Size) {
  for (atom, other) in [(first, second), (second, first)] {
    system[atom].bonded.push_unique(other)
    system[atom].bonded.sort()
  }
}

// Lists the same atoms in another order: the result's atom i is `system[order[i]]`. Atoms that
// `order` leaves out are dropped, with their bonds. A center stays the same shape.
pub fn reordered(system: [Atom], order: [Size]) -> List<Atom> {
  var new_position = Map<Size, Size>()
  for position, atom in order { new_position[atom] = position }
  order.map(atom => {
    bonded = system[atom].bonded.filter_map(other => new_position.get(other))
    Atom { ..system[atom], bonded: bonded.sorted(), hand: once_sorted(system[atom].hand, bonded) }
  })
}

// Sorts a center's neighbors by exchanging two at a time, each of which mirrors its hand.
fn once_sorted(hand: Hand?, neighbors: [Size]) -> Hand? {
  var sorted = copy neighbors, turned = try hand
  for n in 0..sorted.size {
    least = n + (sorted[n..].find_min_by(atom => atom) else 0)
    if least == n { continue }
    sorted.swap(n, least)
    turned = turned.mirrored()
  }

  turned
}

// Every carbon with four bonds becomes a center, and so do most with three and no hydrogen.
pub fn with_random_hands(edit rng: random.Rng, system: [Atom]) -> List<Atom> {
  system.map(atom => {
    is_center = atom.element == element_of("C") and match atom.bonded.size {
      3 => rng.below(8) > 0 and atom.bonded.all(other => system[other].element != element_of("H"))
      else => atom.bonded.size == 4
    }

    Atom { ..atom, hand: if is_center { Hand.all[rng.below(2)] } else { none } }
  })
}

// Makes right-handed centers of the atoms that are named in a line such as "C1 -C2", or left-handed
// ones of those with a minus sign.
pub fn handed(molecule: [Atom], line: Str) -> List<Atom> {
  words = line.words().list()
  molecule.map(atom => Atom {
    ..atom,
    hand: if words.has(atom.name) {
      :right
    } else if words.has("-{atom.name}") {
      :left
    } else {
      none
    },
  })
}

// The ticket's rule for hands, for a match that preserves elements and bonds.
pub fn keeps_hands(target: [Atom], source: [Atom], source_of: [Size]) -> Bool {
  mirrored_atoms(target, source, source_of).is_empty()
}

// The target atoms whose hands a match doesn't keep. `source_of` may cover just the first of them.
pub fn mirrored_atoms(target: [Atom], source: [Atom], source_of: [Size]) -> List<Size> {
  List.filled_by(source_of.size, atom => Size(atom)).filter(atom => {
    if target[atom].bonded.any(other => other >= source_of.size) { return false }
    paired = target[atom].bonded.map(other => source_of[other])
    once_sorted(target[atom].hand, paired) != source[source_of[atom]].hand
  })
}

// A small molecule with many centers and much symmetry: a ring, a cage or a tree of carbons, whose
// spare bonds go to hydrogens, fluorines or nothing.
pub fn random_molecule(edit rng: random.Rng, most_carbons: Size = 5) -> List<Atom> {
  carbons = 1 + rng.below(most_carbons)
  var made = List.filled(carbons, sketch("C")[0])
  is_chain = rng.below(2) == 0
  for atom in 1..carbons {
    parent = rng.below(atom)
    add_bond(
      edit made,
      atom,
      if is_chain or made[parent].bonded.size == 4 { atom - 1 } else { parent },
    )
  }

  for n in 0..rng.below(3) * rng.below(carbons) {
    (first, second) = if n == 0 {
      (0, carbons - 1)
    } else {
      (rng.below(carbons), rng.below(carbons))
    }

    if first != second and made[first].bonded.size < 4 and made[second].bonded.size < 4 {
      add_bond(edit made, first, second)
    }
  }

  ends = ["H H H H", "H H F H", "H H H F", "F F F", "F F F", "F F"][rng.below(6)].words().list()
  for atom in 0..carbons {
    for end in ends[min(made[atom].bonded.size, ends.size)..] {
      made.append(sketch(if rng.below(12) == 0 { "Cl" } else { end }))
      add_bond(edit made, atom, made.size - 1)
    }
  }

  for edit atom in made { atom.name += "{rng.below(6)}" }
  made
}

pub fn random_order(edit rng: random.Rng, size: Size) -> List<Size> {
  var order: List<Size> = List.filled_by(size, atom => atom)
  rng.shuffle(edit order)
  order
}

// Mostly carbons, with few names, so that symmetry and misleading names are common.
pub fn random_atoms(edit rng: random.Rng, size: Size, bonds: Size) -> List<Atom> {
  names = ["C1", "C2", "C3", "C4", "C5", "N1"]
  var made = List<Atom>()
  for _ in 0..size { made.append(sketch(names[rng.below(names.size)])) }
  for _ in 0..bonds {
    (first, second) = (rng.below(size), rng.below(size))
    if first != second { add_bond(edit made, first, second) }
  }

  made
}

// Reads points such as "0 0 0, 1.5 0 0".
pub fn points_of(line: Str) -> List<Point> {
  line.split(',').map(point => {
    [x, y, z] =
      point.words().filter_map(word => word.to_float()) else panic("{point} isn't a point")
    Point { x, y, z }
  })
}

// Crowds the atoms into a box, so that no bond is too long. Hands are random, many atoms with three
// bonds are flat, and none with four is.
pub fn random_points(edit rng: random.Rng, system: [Atom]) -> List<Point> {
  var points = List.filled_by(system.size, _ => random_point(edit rng))
  loop {
    {
      for atom in 0..system.size { _ = plain_geometry.hand(system, points, atom) }
      return points
    } catch e {
      bonded = system[e.atom].bonded
      for atom in [e.atom, bonded[rng.below(bonded.size)]] { points[atom] = random_point(edit rng) }
    }
  }
}

fn random_point(edit rng: random.Rng) -> Point {
  Point { x: 1.7 * rng.float(), y: 1.7 * rng.float(), z: 1.7 * rng.float() }
}

// The spec's rule for a match, put plainly. `source_of` may cover just the first target atoms.
pub fn preserves_structure(target: [Atom], source: [Atom], source_of: [Size]) -> Bool {
  for a, from_a in source_of {
    if target[a].element != source[from_a].element { return false }
    for b, from_b in source_of[..a] {
      if from_a == from_b { return false }
      if target[a].bonded.has(b) != source[from_a].bonded.has(from_b) { return false }
    }
  }

  true
}

// Every way to give the target's atoms source atoms, found by trying them all.
pub fn all_matches(target: [Atom], source: [Atom]) -> List<List<Size>> {
  var matches: List<List<Size>> = [[]]
  for _ in target {
    var longer = List<List<Size>>()
    for start in matches {
      for next in 0..source.size {
        var extended = copy start
        extended.push(next)
        if preserves_structure(target, source, extended) { longer.push(extended) }
      }
    }

    matches = longer
  }

  matches
}

// Every match of two whole molecules that keeps hands. This gets to larger ones than `all_matches`
// does, by giving up early on an atom with the wrong number of bonds, or a center that's mirrored.
pub fn all_matches_with_hands(target: [Atom], source: [Atom]) -> List<List<Size>> {
  if target.size != source.size { return [] }
  var matches: List<List<Size>> = [[]]
  for atom in target {
    var longer = List<List<Size>>()
    for start in matches {
      for next, origin in source {
        if origin.element != atom.element or origin.bonded.size != atom.bonded.size { continue }
        if start.has(next) { continue }
        if atom.bonded.any(other => other < start.size and not origin.bonded.has(start[other])) {
          continue
        }

        extended = start + [next]
        if keeps_hands(target, source, extended) { longer.push(extended) }
      }
    }

    matches = longer
  }

  matches
}

// Lists molecules one after another, as a system.
pub fn joined(parts: [List<Atom>]) -> List<Atom> {
  var system = List<Atom>()
  for part in parts {
    first = system.size
    system.append(part.map(atom => Atom {
      ..atom,
      bonded: atom.bonded.map(other => first + other),
    }))
  }

  system
}

// Copies of a few small molecules, mostly numbered in order and with their atoms together.
pub fn random_system(edit rng: random.Rng) -> List<Atom> {
  var kinds = List<List<Atom>>(), parts = List<List<Atom>>(), residue = 0
  for _ in 0..3 {
    var kind = random_atoms(edit rng, 1 + rng.below(6), rng.below(8))
    for edit atom in kind {
      atom.residue_name = ["A", "A", "B"][rng.below(3)]
      atom.residue_number = rng.below(2)
    }

    kinds.push(kind)
  }

  for _ in 0..1 + rng.below(6) {
    (kind, step) = (kinds[rng.below(kinds.size)], [1, 1, 2][rng.below(3)])
    for _ in 0..1 + rng.below(4) {
      residue = if rng.below(8) == 0 { rng.below(9) - 4 } else { residue + step }
      parts.push(kind.map(atom => Atom { ..atom, residue_number: residue + atom.residue_number }))
    }
  }

  disturbed(edit rng, joined(parts))
}

// A zinc that's bonded to the first atom of each ligand. Omitting it cuts them apart.
pub fn around_zinc(ligands: [List<Atom>]) -> List<Atom> {
  var made = joined([sketch("Zn")] + ligands), first = 1
  for ligand in ligands {
    add_bond(edit made, 0, first)
    first += ligand.size
  }

  made
}

pub fn without_zinc() -> Omissions { Omissions { elements: [element_of("Zn")] } }

// A few sorts of ligand, under few names and numbers.
pub fn random_ligands(edit rng: random.Rng, count: Size) -> List<List<Atom>> {
  List.filled_by(count, _ => {
    ligand = sketch(["O H: O-H", "O H: O-H", "Cl", "Cl", "N"][rng.below(5)])
    copies_of(ligand, "{["A", "A", "B"][rng.below(3)]}:{rng.below(8)}")
  })
}

// Copies of a few complexes, among free ligands.
pub fn random_complexes(edit rng: random.Rng) -> List<Atom> {
  var parts = random_ligands(edit rng, rng.below(4))
  for _ in 0..1 + rng.below(3) {
    complex = around_zinc(random_ligands(edit rng, 1 + rng.below(3)))
    for n in 0..1 + rng.below(2) {
      parts.push(complex.map(atom => Atom { ..atom, residue_number: atom.residue_number + n }))
    }
  }

  rng.shuffle(edit parts)
  disturbed(edit rng, joined(parts))
}

// Exchanges a few atoms, or none.
pub fn disturbed(edit rng: random.Rng, system: [Atom]) -> List<Atom> {
  var order: List<Size> = List.filled_by(system.size, atom => atom)
  for _ in 0..rng.below(3) * rng.below(4) {
    order.swap(rng.below(system.size), rng.below(system.size))
  }

  reordered(system, order)
}

// Ends each residue's name with its number, as many MOL2 writers do.
pub fn numbered(system: [Atom]) -> List<Atom> {
  system.map(atom => Atom { ..atom, residue_name: "{atom.residue_name}{atom.residue_number}" })
}

pub fn random_omissions(edit rng: random.Rng) -> Omissions {
  match rng.below(4) {
    0 => Omissions { elements: [element_of("N")] }
    1 => Omissions { names: ["C2", "C3"] }
    else => Omissions {}
  }
}

pub fn topology_of(system: [Atom]) -> Topology {
  var builder = Builder()
  for atom in system {
    naming = Naming { name: atom.name, element: atom.element, residue_name: atom.residue_name }
    builder.add_atom(naming, i32(atom.residue_number))
  }

  for index, atom in system {
    for other in atom.bonded.filter(other => other > index) { builder.add_bond(index, other) }
  }

  builder.finish()
}

pub fn atoms_of(system: Topology) -> List<Atom> {
  List.filled_by(system.size, atom => system.atom(atom))
}

pub fn as_mol2(system: [Atom]) -> Text {
  var atom_lines = "", bond_lines = "", bonds = 0
  for index, atom in system {
    atom_lines.add(
      "{index + 1} {atom.name} 0 0 0 {atom.element} {atom.residue_number} {atom.residue_name}\n"
    )
    for other in atom.bonded.filter(other => other > index) {
      bonds += 1
      bond_lines.add("{bonds} {index + 1} {other + 1} 1\n")
    }
  }

  opening = "@<TRIPOS>MOLECULE\ntest\n{system.size} {bonds}\n"
  "{opening}@<TRIPOS>ATOM\n{atom_lines}@<TRIPOS>BOND\n{bond_lines}"
}

// A description in one of several styles. Some have a few odd or damaged words.
pub fn random_mol2(edit rng: random.Rng) -> List<u8> {
  odd_words = [
    "", "\n", "#", "-", ".", "5.", ".5", "1.2.3", "1-2", "--1", "1e3", "+4", "-4", "007", "nc", "é",
    "12345678", "123456789", "ABCDEFGH", "ABCDEFGHI", "C.", "Xx", "\n@<TRIPOS>ATOM\n",
    "\n@<TRIPOS>BOND\n", "\n@<TRIPOS>SET\n", "\n\n", "\n# a remark\n",
  ]
  system = random_system(edit rng)
  (first_id, id_step) = ([0, 1, 1, 95, 99_999_990][rng.below(5)], [1, 1, 1, 2][rng.below(4)])
  var atoms = List<List<Text>>(), bonds = List<List<Text>>()
  for index, atom in system {
    id = "{first_id + index * id_step}"
    place = List.filled_by(3, _ => (F64(rng.below(200_000) - 100_000) / 1000.0).to_fixed(index % 5))
    residue = ["{atom.residue_number}", atom.residue_name]
    atoms.push([id, atom.name] + place + ["{atom.element}.3"] + residue + ["-0.25"])
    for other in atom.bonded.filter(other => other > index) {
      bonds.push(["{bonds.size + 1}", id, "{first_id + other * id_step}", "1"])
    }
  }

  if rng.below(3) == 0 { rng.shuffle(edit bonds) }
  var lines: List<List<Text>> = [
    ["@<TRIPOS>MOLECULE"],
    ["test"],
    ["{atoms.size}", "{bonds.size}"],
    ["@<TRIPOS>ATOM"],
  ]
  lines += atoms + [["@<TRIPOS>BOND"]] + bonds
  for _ in 0..rng.below(3) {
    edit words = lines[rng.below(lines.size)]
    words[rng.below(words.size)] = odd_words[rng.below(odd_words.size)]
  }

  (gap, ending) = ([" ", "\t", "    ", "       "][rng.below(4)], ["\n", "\r\n"][rng.below(2)])
  lines.map(words => words.join(gap)).join(ending).into_bytes()
}

pub fn piece_sizes(molecule_of: [Size]) -> List<u32> {
  molecule_of.chunks_by(molecule => molecule).map(piece => u32(piece.size))
}

pub fn random_tuning(edit rng: random.Rng) -> Tuning {
  Tuning {
    tile_bytes: 1 + rng.below(300),
    part_tiles: 1 + rng.below(3),
    section_atoms: rng.below(20),
    skip_atoms: rng.below(if rng.below(2) == 0 { 10 } else { 60 }),
    block_bytes: 1 + rng.below(2000),
  }
}

// A plain DCD writer, whose coordinates are arbitrary bits that depend on the frame, the axis and
// the atom's id. So the right conversion of a recording is the recording of the retained ids.
pub data Dcd {
  frames: Size,
  is_big_endian: Bool = false,
  has_cell: Bool = true,
  first_frame: Size = 0,  // A later part of a simulation goes on from an earlier one.
  title: Text = "A test".pad_end(80),
}

pub fn Dcd.of_atoms(self, ids: [Size]) -> List<u8> {
  var settings = [u32(0); 20]
  (settings[0], settings[2], settings[10], settings[19]) =
    (u32(@frames), 500, u32(Int(@has_cell)), 24)

  var file = @record(concat(["CORD", @words(settings)]))
  file.append(@record(concat([@words([1]), @title])))
  file.append(@record(@words([u32(ids.size)])))
  for frame in @first_frame..@first_frame + @frames {
    if @has_cell { file.append(@record(@words([u32(frame + 7); 12]))) }
    for axis in 0..3 {
      file.append(@record(@words(ids.map(id => coordinate(frame, axis, id)))))
    }
  }

  file
}

// In frame 0, atom 3 is at a signaling NaN, a negative zero and a subnormal number.
fn coordinate(frame: Int, axis: Int, id: Int) -> u32 {
  odd_floats: [u32; 3] = [0x7fa0_0001, 0x8000_0000, 1]
  odd_floats[axis] +% u32.wrap(frame * 1_000_003 + (id - 3) * 2_654_435_761)
}

fn Dcd.words(self, numbers: [u32]) -> List<u8> {
  var bytes = List<u8>()
  for number in numbers {
    if @is_big_endian { bytes.put_be32(number) } else { bytes.put_le32(number) }
  }

  bytes
}

fn Dcd.record(self, body: [u8]) -> List<u8> {
  marker = @words([u32(body.size)])
  concat([marker, body, marker])
}
