// Reads a system's atoms and bonds from a Tripos MOL2 file.
import ./atoms { Element }
import ./topology { Builder, Naming, Topology }

pub type Error =
  | bad_line(number: Int, Problem)
  | no_atoms
  | wrong_count(what: Text, declared: Int, found: Int)

pub table Problem | message: Str {
  not_utf8        | "the line isn't UTF-8"
  no_molecule     | "expected @<TRIPOS>MOLECULE"
  second_molecule | "a second MOLECULE record, but the whole system has to be in one"
  bad_counts      | "expected the numbers of atoms and bonds"
  bad_atom        | "expected an atom: id, name, x, y, z, type, residue number and residue name"
  unknown_element | "the atom's type doesn't begin with an element, as C.3 and Cl do"
  repeated_id     | "an earlier atom has this id"
  bad_bond        | "expected a bond: id, two atom ids and a type"
  unknown_atom    | "the bond names an atom that isn't listed above"
  self_bond       | "the bond joins an atom to itself"
}

pub fn Error.message(self) -> Text {
  match self {
    :bad_line(number, problem) => "line {number}: {problem.message}"
    :no_atoms => "it lists no atoms"
    :wrong_count(what, declared, found) => "it declares {declared} {what}, but lists {found}"
  }
}

// What the next line holds.
type Section = start | title | counts | atoms | bonds | ignored

type Reader {
  section: Section = :start,
  atoms: Builder = Builder(),
  ids: Ids = Ids {},
  bond_count: Int = 0,
  declared_atoms: Int = 0,
  declared_bonds: Int? = none,
}

// Finds an atom by its id. Most files count up from their first atom, which takes no memory.
type Ids { first: Int = 0, in_step: Size = 0, others: Map<Int, Size> = Map() }

fn Ids.position(self, id: Int) -> Size? {
  if id.checked_sub(@first) is some(position) and 0 <= position < @in_step { return position }
  @others.get(id)
}

fn Ids.add(edit self, id: Int) {
  if @in_step == 0 { @first = id }
  if @others.is_empty() and id.checked_sub(@first) == @in_step {
    @in_step += 1
  } else {
    @others[id] = @in_step + @others.size
  }
}

// The atoms are in the order of their lines, which is their order in a recording.
pub fn parse(contents: [u8]) -> Topology {
  var reader = Reader {}, number = 0
  for line in contents.split('\n') {
    number += 1
    reader.add_line(line.trim()) catch problem { fail Error.bad_line(number, problem) }
  }

  reader.finish()
}

fn Reader.add_line(edit self, line: [u8]) {
  if line.starts_with("#") { return }
  if line.strip_prefix("@<TRIPOS>") is some(record) { return @begin_record(record) }
  if line.is_empty() and @section is not :title { return }

  match @section {
    :start => fail Problem.no_molecule
    :title => @section = :counts
    :counts => @read_counts(fields(line))
    :atoms => @read_atom(fields(line))
    :bonds => @read_bond(fields(line))
    :ignored => {}
  }
}

fn fields(line: [u8]) -> List<Str> {
  text = line.utf8() else fail Problem.not_utf8
  text.words().list()
}

fn Reader.begin_record(edit self, record: [u8]) {
  @section = match (@section, record.utf8_lossy()) {
    (:start, "MOLECULE") => :title
    (:start, _) => fail Problem.no_molecule
    (:title | :counts, _) => fail Problem.bad_counts
    (_, "MOLECULE") => fail Problem.second_molecule
    (_, "ATOM") => :atoms
    (_, "BOND") => :bonds
    else => :ignored
  }
}

fn Reader.read_counts(edit self, counts: [Str]) {
  @declared_atoms = counts.first()?.to_int() else fail Problem.bad_counts
  if counts.get(1) is some(bonds) {
    @declared_bonds = bonds.to_int() else fail Problem.bad_counts
  }

  @section = :ignored
}

fn Reader.read_atom(edit self, columns: [Str]) {
  [id_text, name, x, y, z, atom_type, ..] = columns else fail Problem.bad_atom
  id = id_text.to_int() else fail Problem.bad_atom

  // The coordinates aren't used, but a missing one would shift the other columns.
  if [x, y, z].any(coordinate => coordinate.to_float() is none) { fail Problem.bad_atom }

  element = Element.from_symbol(atom_type.cut('.').0) else fail Problem.unknown_element
  residue_number = parse_residue_number(columns.get(6) else "0") else fail Problem.bad_atom
  if @ids.position(id) is not none { fail Problem.repeated_id }
  @ids.add(id)
  @atoms.add_atom(Naming { name, element, residue_name: columns.get(7) else "" }, residue_number)
}

// The range leaves room to subtract one number from another.
fn parse_residue_number(text: Str) -> i32? { i32.of(try text.to_int()) }

fn Reader.read_bond(edit self, columns: [Str]) {
  [_, first_id, second_id, bond_type, ..] = columns else fail Problem.bad_bond
  first = @position_of(first_id)
  second = @position_of(second_id)
  if first == second { fail Problem.self_bond }

  @bond_count += 1
  if bond_type == "nc" { return }  // MOL2's "not connected"
  @atoms.add_bond(first, second)
}

fn Reader.position_of(self, id_text: Str) -> Size {
  id = id_text.to_int() else fail Problem.bad_bond
  @ids.position(id) else fail Problem.unknown_atom
}

// The declared counts are what shows that a file was cut short.
fn Reader.finish(take self) -> Topology {
  if @atoms.size() != @declared_atoms {
    fail Error.wrong_count("atoms", @declared_atoms, @atoms.size())
  }

  if @atoms.size() == 0 { fail Error.no_atoms }
  if @declared_bonds is some(declared) and declared != @bond_count {
    fail Error.wrong_count("bonds", declared, @bond_count)
  }

  (take @atoms).finish()
}
