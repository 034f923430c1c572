// The plain version of mol2.stet, which reads a line at a time into a list of atoms.
import ./atoms { Atom, Element, Point }
import ./mol2 { Error, Problem }

// What the next line holds.
type Section = start | title | counts | atoms | bonds | ignored

type Reader {
  section: Section = :start,
  atoms: List<Atom> = [],
  points: List<Point> = [],
  position_of_id: Map<Int, Size> = Map(),
  bond_count: Int = 0,
  declared_atoms: Int = 0,
  declared_bonds: Int? = none,
}

// Returns the atoms in the order of their lines, which is their order in a recording.
pub fn parse(contents: [u8]) -> List<Atom> { parse_with_points(contents).0 }

pub fn parse_with_points(contents: [u8]) -> (List<Atom>, List<Point>) {
  var reader = Reader {}, number = 0
  for line in contents.split('\n') {
    number += 1
    reader.add_line(line.trim()) catch problem { fail Error.bad_line(number, problem) }
  }

  points = copy reader.points
  (reader.finish(), points)
}

fn Reader.add_line(edit self, line: [u8]) {
  if line.starts_with("#") { return }
  if line.strip_prefix("@<TRIPOS>") is some(record) { return @begin_record(record) }
  if line.is_empty() and @section is not :title { return }

  match @section {
    :start => fail Problem.no_molecule
    :title => @section = :counts
    :counts => @read_counts(fields(line))
    :atoms => @read_atom(fields(line))
    :bonds => @read_bond(fields(line))
    :ignored => {}
  }
}

fn fields(line: [u8]) -> List<Str> {
  text = line.utf8() else fail Problem.not_utf8
  text.words().list()
}

fn Reader.begin_record(edit self, record: [u8]) {
  @section = match (@section, record.utf8_lossy()) {
    (:start, "MOLECULE") => :title
    (:start, _) => fail Problem.no_molecule
    (:title | :counts, _) => fail Problem.bad_counts
    (_, "MOLECULE") => fail Problem.second_molecule
    (_, "ATOM") => :atoms
    (_, "BOND") => :bonds
    else => :ignored
  }
}

fn Reader.read_counts(edit self, counts: [Str]) {
  @declared_atoms = counts.first()?.to_int() else fail Problem.bad_counts
  if counts.get(1) is some(bonds) {
    @declared_bonds = bonds.to_int() else fail Problem.bad_counts
  }

  @section = :ignored
}

fn Reader.read_atom(edit self, columns: [Str]) {
  [id_text, name, x, y, z, atom_type, ..] = columns else fail Problem.bad_atom
  id = id_text.to_int() else fail Problem.bad_atom

  coordinates = [x, y, z].filter_map(coordinate => coordinate.to_float())
  if coordinates.size < 3 { fail Problem.bad_atom }
  @points.push(Point { x: coordinates[0], y: coordinates[1], z: coordinates[2] })

  element = Element.from_symbol(atom_type.cut('.').0) else fail Problem.unknown_element
  var atom = Atom { name, element }
  if columns.get(6) is some(number) {
    atom.residue_number = parse_residue_number(number) else fail Problem.bad_atom
  }

  if columns.get(7) is some(residue_name) { atom.residue_name = residue_name }

  if @position_of_id.has(id) { fail Problem.repeated_id }
  @position_of_id[id] = @atoms.size
  @atoms.push(atom)
}

// The range leaves room to subtract one number from another.
fn parse_residue_number(text: Str) -> i32? { i32.of(try text.to_int()) }

fn Reader.read_bond(edit self, columns: [Str]) {
  [_, first_id, second_id, bond_type, ..] = columns else fail Problem.bad_bond
  first = @position_of(first_id)
  second = @position_of(second_id)
  if first == second { fail Problem.self_bond }

  @bond_count += 1
  if bond_type == "nc" { return }  // MOL2's "not connected"
  @atoms[first].bonded.push(second)
  @atoms[second].bonded.push(first)
}

fn Reader.position_of(self, id_text: Str) -> Size {
  id = id_text.to_int() else fail Problem.bad_bond
  @position_of_id.get(id) else fail Problem.unknown_atom
}

// The declared counts are what shows that a file was cut short.
fn Reader.finish(take self) -> List<Atom> {
  if @atoms.size != @declared_atoms {
    fail Error.wrong_count("atoms", @declared_atoms, @atoms.size)
  }

  if @atoms.is_empty() { fail Error.no_atoms }
  if @declared_bonds is some(declared) and declared != @bond_count {
    fail Error.wrong_count("bonds", declared, @bond_count)
  }

  var listed = take @atoms
  for edit atom in listed {
    atom.bonded.sort()
    atom.bonded.dedup()
  }

  listed
}
