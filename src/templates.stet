// What can be said of one molecule, wherever its copies are.
import ./atoms { Atom, Hand }
import ./partition { Partition }

// A molecule on its own, with its atoms and residues counted from 0.
pub data Template { atoms: List<Atom> }

// The residues' names in the order of their numbers, such as "ALA-GLY".
pub fn Template.sequence(self) -> Text {
  var residues = @atoms.map(atom => (atom.residue_number, atom.residue_name[..]))
  residues.sort()
  residues.dedup()
  residues.map(residue => residue.1).join("-")
}

// Takes each residue's number off the end of its name, for a copy whose lowest is `first_residue`.
// Returns none unless every name ends in its number, and has something before it.
pub fn Template.without_numbers(self, first_residue: Int) -> Template? {
  var atoms = List<Atom>()
  for atom in @atoms {
    residue_name = try atom.residue_name.strip_suffix("{first_residue + atom.residue_number}")
    if residue_name.is_empty() { return none }
    atoms.push(Atom { ..atom, residue_name })
  }

  Template { atoms }
}

pub fn Template.with_hands(self, hands: [Hand?]) -> Template {
  Template { atoms: List.filled_by(@atoms.size, n => Atom { ..@atoms[n], hand: hands[n] }) }
}

// Names a molecule for a reader, as in "HOH (H2O)". A polymer is named by its two ends.
pub fn Template.title(self) -> Text {
  names = @sequence()
  residues = names.split('-').list()
  if names.is_empty() { return @formula() }
  if residues.size <= 3 { return "{names} ({@formula()})" }
  "{residues[0]}-...-{residues[residues.size - 1]} ({@formula()})"
}

// The formula in Hill order: carbon and then hydrogen if there's carbon, and the rest by alphabet.
pub fn Template.formula(self) -> Text {
  var counts = Map<Text, Int>()
  for atom in @atoms { counts.increment(atom.element.symbol()) }

  has_carbon = counts.has("C")
  counts.entry_list()
    .sorted_by(entry => (not (has_carbon and entry.key is "C" | "H"), entry.key[..]))
    .map(entry => if entry.value == 1 { entry.key } else { "{entry.key}{entry.value}" })
    .join("")
}

// A number that doesn't depend on the atoms' names or order. Templates that match have the same
// one, and others seldom do, which saves trying each against all the rest.
//
// It's made from the refined cells, which show a difference however many bonds away it is.
pub fn Template.fingerprint(self) -> u64 {
  cells = Partition.of(@atoms, @atoms) else panic("a molecule matches itself")
  var total: u64 = 0
  for position, atom in @atoms {
    var color = scramble(scramble(u64(atom.element.number)) +% u64(cells.cell_of(position)))
    for neighbor in atom.bonded { color = color +% scramble(u64(cells.cell_of(neighbor))) }
    total = total +% scramble(color +% u64(Int(cells.is_right_handed(position))))
  }

  total
}

fn scramble(value: u64) -> u64 {
  product = (value +% 1) *% 0x9e37_79b9_7f4a_7c15
  product ^ (product >> 29)
}
