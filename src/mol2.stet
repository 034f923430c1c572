// Reads a system's atoms and bonds from a Tripos MOL2 file.
import ./atoms { Element, Point }
import ./mol2_scan { Scan, Spelling }
import ./topology { Builder, Naming, Topology }

// `points` has one for each atom if they were asked for, and is otherwise empty.
pub data Description { topology: Topology, points: List<Point> }

pub type Error =
  | bad_line(number: Int, Problem)
  | no_atoms
  | wrong_count(what: Text, declared: Int, found: Int)

pub table Problem | message: Str {
  not_utf8        | "the line isn't UTF-8"
  no_molecule     | "expected @<TRIPOS>MOLECULE"
  second_molecule | "a second MOLECULE record, but the whole system has to be in one"
  bad_counts      | "expected the numbers of atoms and bonds"
  bad_atom        | "expected an atom: id, name, x, y, z, type, residue number and residue name"
  unknown_element | "the atom's type doesn't begin with an element, as C.3 and Cl do"
  repeated_id     | "an earlier atom has this id"
  bad_bond        | "expected a bond: id, two atom ids and a type"
  unknown_atom    | "the bond names an atom that isn't listed above"
  self_bond       | "the bond joins an atom to itself"
}

pub fn Error.message(self) -> Text {
  match self {
    :bad_line(number, problem) => "line {number}: {problem.message}"
    :no_atoms => "it lists no atoms"
    :wrong_count(what, declared, found) => "it declares {declared} {what}, but lists {found}"
  }
}

// What the next line holds.
type Section = start | title | counts | atoms | bonds | ignored

// Takes a file a chunk at a time, in order.
pub type Reader {
  with_points: Bool,
  points: List<Point> = [],
  lines_read: Size = 0,
  section: Section = :start,
  atoms: Builder = Builder(),
  ids: Ids = Ids {},
  outlines: Map<Spelling, u32> = Map(),  // Saves building a Naming again for each chunk
  bond_count: Int = 0,
  declared_atoms: Int = 0,
  declared_bonds: Int? = none,
}
  claim every _, outline in @outlines { @atoms.is_unbonded(outline) }
  claim every method { topology.keeps_outlines(old @atoms, @atoms) }

// Finds an atom by its id. Most files count up from their first atom, which takes no memory.
type Ids { first: Int = 0, in_step: Size = 0, others: Map<Int, Size> = Map() }

inline fn Ids.position(self, id: Int) -> Size? {
  if id.checked_sub(@first) is some(position) and 0 <= position < @in_step { return position }
  @others.get(id)
}

fn Ids.add(edit self, id: Int) {
  if @in_step == 0 { @first = id }
  if @others.is_empty() and id.checked_sub(@first) == @in_step {
    @in_step += 1
  } else {
    @others[id] = @in_step + @others.size
  }
}

// A chunk and its scan stay in a core's cache.
pub const usual_chunk_bytes = 128 << 10

// The atoms are in the order of their lines, which is their order in a recording.
pub fn parse(
  contents: [u8],
  chunk_bytes: Size = usual_chunk_bytes,
  with_points: Bool = false,
) -> Description {
  var reader = Reader(with_points), rest = contents
  while not rest.is_empty() {
    size = min(chunk_bytes, rest.size)
    chunk = rest.first_items(size + rest[size..].find_or_end('\n') + 1)
    reader.add(chunk, mol2_scan.scan(chunk))
    rest = rest[chunk.size..]
  }

  reader.finish()
}

pub fn Reader.new(with_points: Bool) -> Reader { Reader { with_points } }

// `text` is whole lines. What the scan found is used only where that sort of line is expected.
pub fn Reader.add(edit self, text: [u8], scan: Scan) {
  outlines = @outlines_of(scan)
  var atoms = scan.atoms[..], bonds = scan.bonds[..]
  for batch in scan.batches {
    match (batch.sort, @section) {
      (:atoms, :atoms) if @ids.others.is_empty() => {
        @atoms.add_atoms(outlines, atoms[..batch.lines], batch.last_residue)
        @ids.in_step += batch.lines
        if @with_points {
          add_scanned_points(edit @points, text[batch.start..batch.end])
        }
      }
      (:bonds, :bonds) => @add_bonds(bonds[..batch.lines])
      else => @add_lines(text[batch.start..batch.end])
    }

    @lines_read += batch.lines
    match batch.sort {
      :atoms => atoms = atoms[batch.lines..]
      :bonds => bonds = bonds[batch.lines..]
      :other => {}
    }
  }
}

// The scan only sees that coordinates are decimals, since most runs have no use for them.
fn add_scanned_points(edit points: List<Point>, lines: [u8]) {
  for line in lines.trim_end().split('\n') {
    var words = line.words()
    for _ in 0..2 { _ = words.next() }
    (some(x), some(y), some(z)) =
      (words.next(), words.next(), words.next()) else panic("the line was scanned")
    points.push(parse_point(x, y, z) else panic("the line was scanned"))
  }
}

fn parse_point(x: [u8], y: [u8], z: [u8]) -> Point? {
  Point { x: try x.to_float(), y: try y.to_float(), z: try z.to_float() }
}

// Far more than a system has, unless its atoms all have names of their own.
const spellings_remembered = 1 << 14

fn Reader.outlines_of(edit self, scan: Scan) -> List<u32> {
  claim every outline in result { @atoms.is_unbonded(outline) }

  if @outlines.size > spellings_remembered { @outlines.clear() }

  var outlines = List<u32>()
  for (spelling, element) in scan.spellings {
    outlines.push(@outlines.get(spelling) else {
      outline = @atoms.unbonded_outline(spelling.naming(element), spelling.residue_step)
      @outlines[spelling] = outline
      outline
    })
  }

  outlines
}

fn Reader.add_bonds(edit self, bonds: [(u32, u32)]) {
  for index, (first_id, second_id) in bonds {
    first = @ids.position(first_id) else fail @error_ahead(index, :unknown_atom)
    second = @ids.position(second_id) else fail @error_ahead(index, :unknown_atom)
    @atoms.add_bond(first, second)
  }

  @bond_count += bonds.size
}

fn Reader.add_lines(edit self, text: [u8]) {
  var index = 0
  for line in (text.strip_suffix("\n") else text).split('\n') {
    @add_line(line.trim()) catch problem { fail @error_ahead(index, problem) }
    index += 1
  }
}

fn Reader.error_ahead(self, lines: Size, problem: Problem) -> Error {
  :bad_line(@lines_read + lines + 1, problem)
}

fn Reader.add_line(edit self, line: [u8]) {
  if line.starts_with("#") { return }
  if line.strip_prefix("@<TRIPOS>") is some(record) { return @begin_record(record) }
  if line.is_empty() and @section is not :title { return }

  match @section {
    :start => fail Problem.no_molecule
    :title => @section = :counts
    :counts => @read_counts(fields(line))
    :atoms => @read_atom(fields(line))
    :bonds => @read_bond(fields(line))
    :ignored => {}
  }
}

fn fields(line: [u8]) -> List<Str> {
  text = line.utf8() else fail Problem.not_utf8
  text.words().list()
}

fn Reader.begin_record(edit self, record: [u8]) {
  @section = match (@section, record.utf8_lossy()) {
    (:start, "MOLECULE") => :title
    (:start, _) => fail Problem.no_molecule
    (:title | :counts, _) => fail Problem.bad_counts
    (_, "MOLECULE") => fail Problem.second_molecule
    (_, "ATOM") => :atoms
    (_, "BOND") => :bonds
    else => :ignored
  }
}

fn Reader.read_counts(edit self, counts: [Str]) {
  @declared_atoms = counts.first()?.to_int() else fail Problem.bad_counts
  if counts.get(1) is some(bonds) {
    @declared_bonds = bonds.to_int() else fail Problem.bad_counts
  }

  @section = :ignored
}

fn Reader.read_atom(edit self, columns: [Str]) {
  [id_text, name, x, y, z, atom_type, ..] = columns else fail Problem.bad_atom
  id = id_text.to_int() else fail Problem.bad_atom

  // Even if the coordinates aren't used, a missing one would shift the other columns.
  point = parse_point(x, y, z) else fail Problem.bad_atom

  element = Element.from_symbol(atom_type.cut('.').0) else fail Problem.unknown_element
  residue_number = parse_residue_number(columns.get(6) else "0") else fail Problem.bad_atom
  if @ids.position(id) is not none { fail Problem.repeated_id }
  @ids.add(id)
  if @with_points { @points.push(point) }
  @atoms.add_atom(Naming { name, element, residue_name: columns.get(7) else "" }, residue_number)
}

// The range leaves room to subtract one number from another.
fn parse_residue_number(text: Str) -> i32? { i32.of(try text.to_int()) }

fn Reader.read_bond(edit self, columns: [Str]) {
  [_, first_id, second_id, bond_type, ..] = columns else fail Problem.bad_bond
  first = @position_of(first_id)
  second = @position_of(second_id)
  if first == second { fail Problem.self_bond }

  @bond_count += 1
  if bond_type == "nc" { return }  // MOL2's "not connected"
  @atoms.add_bond(first, second)
}

fn Reader.position_of(self, id_text: Str) -> Size {
  id = id_text.to_int() else fail Problem.bad_bond
  @ids.position(id) else fail Problem.unknown_atom
}

// The declared counts are what shows that a file was cut short.
pub fn Reader.finish(take self) -> Description {
  if @atoms.size() != @declared_atoms {
    fail Error.wrong_count("atoms", @declared_atoms, @atoms.size())
  }

  if @atoms.size() == 0 { fail Error.no_atoms }
  if @declared_bonds is some(declared) and declared != @bond_count {
    fail Error.wrong_count("bonds", declared, @bond_count)
  }

  Description { topology: (take @atoms).finish(), points: take @points }
}
