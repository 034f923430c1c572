import random
import ./helpers/mol2_files { random_mol2 }
import ./helpers/sketches { atoms_of }
import ./plain_mol2

const sample = """
  # Ids needn't count from 1, and a bond may be listed twice.
  @<TRIPOS>MOLECULE

   4 4 2
  SMALL
  USER_CHARGES

  @<TRIPOS>ATOM
   30 OW   0.0  0.0 0.0 O.3   7 HOH -0.8
   10 HW1  0.9  0.0 0.0 H.spc 7 HOH  0.4
   20 HW2 -0.3  0.9 0.0 H     7 HOH  0.4
   40 CL   5    5   5   Cl
  @<TRIPOS>BOND
   1 30 20 1
   2 10 30 1
   3 30 10 1
   4 40 30 nc
  @<TRIPOS>SUBSTRUCTURE
   7 HOH 30
  """

test "atoms are read in the order of their lines" {
  parsed = atoms_of(parse(sample.replace("\n", each("\n", "\r\n"))).topology)
  expect parsed.map(
    atom => "{atom.name} {atom.element.symbol()} {atom.residue_name} {atom.residue_number}"
  ) == ["OW O HOH 7", "HW1 H HOH 7", "HW2 H HOH 7", "CL Cl  0"]
  expect parsed.map(atom => "{atom.bonded}") == ["[1, 2]", "[0]", "[0]", "[]"]
}

fn parse_edited(before: Str, after: Str) -> Description { parse(sample.replace(before, after)) }

test "a mistake is reported with its line" {
  expect parse("ATOM 1 N") fails :bad_line(1, :no_molecule)
  expect parse_edited(" 4 4 2", "four") fails :bad_line(4, :bad_counts)
  expect parse_edited("0.9  0.0 0.0", "0.9 0.0") fails :bad_line(10, :bad_atom)
  expect parse_edited("O.3   7", "O.3 -9223372036854775808") fails :bad_line(9, :bad_atom)
  expect parse_edited("O.3", "ow") fails :bad_line(9, :unknown_element)
  expect parse_edited("40 CL", "10 CL") fails :bad_line(12, :repeated_id)
  expect parse_edited("1 30 20 1", "1 30 20") fails :bad_line(14, :bad_bond)
  expect parse_edited("1 30 20", "1 30 21") fails :bad_line(14, :unknown_atom)
  expect parse_edited("1 30 20", "1 30 30") fails :bad_line(14, :self_bond)
  expect parse_edited("SUBSTRUCTURE", "MOLECULE") fails :bad_line(18, :second_molecule)
}

test "a file that was cut short is refused" {
  expect parse("") fails :no_atoms
  expect parse(sample.cut_text(" 40 CL").0) fails :wrong_count("atoms", 4, 3)
  expect parse(sample.cut_text(" 4 40 30").0) fails :wrong_count("bonds", 4, 3)
}

test "coordinates are kept only on request" {
  expect parse(sample).points.is_empty()
  expect parse(sample, with_points: true).points.map(point => "{point.x} {point.y} {point.z}")
    == ["0 0 0", "0.9 0 0", "-0.3 0.9 0", "5 5 5"]
}

// What was read, or why nothing was. Keeping the coordinates mustn't change the rest.
fn outcome(contents: [u8], chunk_bytes: Size = usual_chunk_bytes) -> Text {
  {
    atoms = atoms_of(parse(contents, chunk_bytes).topology)
    Description { topology, points } = parse(contents, chunk_bytes, with_points: true) catch e {
      panic("{e}")
    }

    if atoms_of(topology) != atoms { panic("the atoms differ") }
    "{(atoms, points)}"
  } catch e {
    e.message()
  }
}

fn plain_outcome(contents: [u8]) -> Text {
  "{plain_mol2.parse_with_points(contents)}" catch e { e.message() }
}

test "ids are found whether or not they count up" {
  ids = ["7", "8", "9", "10", "-9223372036854775808", "9223372036854775807"]
  (a, b, c) = (ids[each(0..6)], ids[each(0..6)], ids[each(0..6)])
  text = "@<TRIPOS>MOLECULE\n\n3\n@<TRIPOS>ATOM\n{a} A 0 0 0 C\n{b} B 0 0 0 C\n{c} C 0 0 0 C\n"
    + "@<TRIPOS>BOND\n1 {c} 8 1"
  expect outcome(text) == plain_outcome(text)
}

test "a file is read or refused as the plain version does, wherever it's cut" (seed: u64) {
  var rng = random.new(seed)
  contents = random_mol2(edit rng)
  expect outcome(contents) == plain_outcome(contents)
  expect outcome(contents, rng.below(600)) == plain_outcome(contents)
}

// The comment keeps the lines away from the end of the file, where they wouldn't be scanned.
fn around(atom: [u8], bond: [u8]) -> List<u8> {
  concat([
    "@<TRIPOS>MOLECULE\n\n3 2\n@<TRIPOS>ATOM\n11 O 0 0 0 O 7 A\n",
    atom,
    "\n13 N 0 0 0 N 9 B\n",
    "@<TRIPOS>BOND\n",
    bond,
    "\n2 11 13 1\n",
    "#".repeat(140),
  ])
}

const atom_line = "12 C1 -1.25 10 3.5 C.3 8 ALA 0.1"
const bond_line = "1 12 13 nd x"

test "a line with any one byte changed is read or refused as the plain version does" {
  odd_bytes = concat([" \t\r\n/019:.-+e#@cn", [0, 11, 12, 31, 127, 128, 255]])
  for byte in odd_bytes {
    for at in 0..atom_line.size + bond_line.size {
      var line = concat([atom_line, bond_line])
      line[at] = byte
      contents = around(line[..atom_line.size], line[atom_line.size..])
      expect outcome(contents) == plain_outcome(contents)
    }
  }
}

test "a line whose columns cross a window's edge is read as the plain version does" {
  for blanks in 30..70 {
    gap = " ".repeat(blanks)
    for at in [0, 5, 18, 22, atom_line.size] {
      atom = atom_line.bytes
      contents = around(concat([atom[..at], gap, atom[at..]]), "1 12{gap}13 1")
      expect outcome(contents) == plain_outcome(contents)
    }
  }
}

const example_source: [u8] = embed "../example/source.mol2"
const example_target: [u8] = embed "../example/target.mol2"

test "the examples are read as the plain version does" {
  for contents in [example_source, example_target] {
    expect atoms_of(parse(contents).topology) == plain_mol2.parse(contents)
  }
}

test "atoms are still read right once there are too many spellings to remember" {
  set_time_limit(120s)
  size = spellings_remembered + 3000
  var contents = "@<TRIPOS>MOLECULE\n\n{size}\n@<TRIPOS>ATOM\n"
  for n in 0..size { contents.add("{n + 1} C{n % (size - 500)} 0 0 0 C 1 LIG\n") }
  expect atoms_of(parse(contents, 20_000).topology) == plain_mol2.parse(contents)
}
