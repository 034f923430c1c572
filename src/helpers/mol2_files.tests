// Writes descriptions for tests to read.
import random
import ../atoms { Atom }
import ./generators { random_system }

pub fn as_mol2(system: [Atom]) -> Text {
  var atom_lines = "", bond_lines = "", bonds = 0
  for index, atom in system {
    atom_lines.add(
      "{index + 1} {atom.name} 0 0 0 {atom.element} {atom.residue_number} {atom.residue_name}\n"
    )
    for other in atom.bonded.filter(other => other > index) {
      bonds += 1
      bond_lines.add("{bonds} {index + 1} {other + 1} 1\n")
    }
  }

  opening = "@<TRIPOS>MOLECULE\ntest\n{system.size} {bonds}\n"
  "{opening}@<TRIPOS>ATOM\n{atom_lines}@<TRIPOS>BOND\n{bond_lines}"
}

// A description in one of several styles. Some have a few odd or damaged words.
pub fn random_mol2(edit rng: random.Rng) -> List<u8> {
  odd_words = [
    "", "\n", "#", "-", ".", "5.", ".5", "1.2.3", "1-2", "--1", "1e3", "+4", "-4", "007", "nc", "é",
    "12345678", "123456789", "ABCDEFGH", "ABCDEFGHI", "C.", "Xx", "\n@<TRIPOS>ATOM\n",
    "\n@<TRIPOS>BOND\n", "\n@<TRIPOS>SET\n", "\n\n", "\n# a remark\n",
  ]
  system = random_system(edit rng)
  (first_id, id_step) = ([0, 1, 1, 95, 99_999_990][rng.below(5)], [1, 1, 1, 2][rng.below(4)])
  var atoms = List<List<Text>>(), bonds = List<List<Text>>()
  for index, atom in system {
    id = "{first_id + index * id_step}"
    place = List.filled_by(3, _ => (F64(rng.below(200_000) - 100_000) / 1000.0).to_fixed(index % 5))
    residue = ["{atom.residue_number}", atom.residue_name]
    atoms.push([id, atom.name] + place + ["{atom.element}.3"] + residue + ["-0.25"])
    for other in atom.bonded.filter(other => other > index) {
      bonds.push(["{bonds.size + 1}", id, "{first_id + other * id_step}", "1"])
    }
  }

  if rng.below(3) == 0 { rng.shuffle(edit bonds) }
  var lines: List<List<Text>> = [
    ["@<TRIPOS>MOLECULE"],
    ["test"],
    ["{atoms.size}", "{bonds.size}"],
    ["@<TRIPOS>ATOM"],
  ]
  lines += atoms + [["@<TRIPOS>BOND"]] + bonds
  for _ in 0..rng.below(3) {
    edit words = lines[rng.below(lines.size)]
    words[rng.below(words.size)] = odd_words[rng.below(odd_words.size)]
  }

  (gap, ending) = ([" ", "\t", "    ", "       "][rng.below(4)], ["\n", "\r\n"][rng.below(2)])
  lines.map(words => words.join(gap)).join(ending).into_bytes()
}
