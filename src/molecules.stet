// Divides a system into molecules. Copies that are written alike share a template, so that the
// work of matching is done once for all of them.
import ./atoms { Atom, Omissions }

pub data Inventory { molecules: List<Molecule>, templates: List<Template> }

// Atoms that bonds connect. They needn't be next to each other in the system.
pub data Molecule {
  atoms: List<Size>,  // Positions in the system, in rising order
  template: Size,
  first_residue: Int,
}

// A molecule on its own, with its atoms and residues counted from 0.
pub data Template { atoms: List<Atom> }

// Lists the molecules in the order of their first atoms, as if the omitted atoms weren't there.
pub fn take_inventory(system: [Atom], omissions: Omissions = Omissions {}) -> Inventory {
  var molecules = List<Molecule>(), templates = Map<Template, Size>()
  var is_taken = system.map(atom => omissions.cover(atom))
  for first in 0..system.size {
    if is_taken[first] { continue }
    members = take_connected(system, first, edit is_taken)
    first_residue =
      members.map(atom => system[atom].residue_number).min() else panic("it has an atom")
    next_template = templates.size
    template = templates.get_or_insert(template_of(system, members, first_residue), next_template)
    molecules.push(Molecule { atoms: members, template, first_residue })
  }

  Inventory { molecules, templates: templates.keys() }
}

fn take_connected(system: [Atom], first: Size, edit is_taken: [Bool]) -> List<Size> {
  var members: List<Size> = [first], next = 0
  is_taken[first] = true
  while next < members.size {
    for neighbor in system[members[next]].bonded {
      if not replace(edit is_taken[neighbor], true) { members.push(neighbor) }
    }

    next += 1
  }

  members.sort()
  members
}

fn template_of(system: [Atom], members: [Size], first_residue: Int) -> Template {
  Template {
    atoms: members.map(member => Atom {
      ..system[member],
      residue_number: system[member].residue_number - first_residue,
      bonded: system[member].bonded.filter_map(neighbor => find_sorted(members, neighbor)),
    }),
  }
}

fn find_sorted(members: [Size], atom: Size) -> Size? {
  position = members.partition_point(member => member < atom)
  if members.get(position) == atom { position } else { none }
}

// The residues' names in the order of their numbers, such as "ALA-GLY".
pub fn Template.sequence(self) -> Text {
  var residues = @atoms.map(atom => (atom.residue_number, atom.residue_name[..]))
  residues.sort()
  residues.dedup()
  residues.map(residue => residue.1).join("-")
}

// Names a molecule for a reader, as in "HOH (H2O)". A polymer is named by its two ends.
pub fn Template.title(self) -> Text {
  names = @sequence()
  residues = names.split('-').list()
  if names.is_empty() { return @formula() }
  if residues.size <= 3 { return "{names} ({@formula()})" }
  "{residues[0]}-...-{residues[residues.size - 1]} ({@formula()})"
}

// The formula in Hill order: carbon and then hydrogen if there's carbon, and the rest by alphabet.
pub fn Template.formula(self) -> Text {
  var counts = Map<Text, Int>()
  for atom in @atoms { counts.increment(atom.element.symbol()) }

  has_carbon = counts.has("C")
  counts.entry_list()
    .sorted_by(entry => (not (has_carbon and entry.key is "C" | "H"), entry.key[..]))
    .map(entry => if entry.value == 1 { entry.key } else { "{entry.key}{entry.value}" })
    .join("")
}

// A number that doesn't depend on the atoms' names or order. Templates that match have the same
// one, and others seldom do, which saves trying each against all the rest.
pub fn Template.fingerprint(self) -> u64 {
  var colors = @atoms.map(atom => u64(atom.element.number))
  for _ in 0..fingerprint_radius {
    var next = List<u64>()
    for position, atom in @atoms {
      var color = colors[position]
      for neighbor in atom.bonded { color = color +% scramble(colors[neighbor]) }
      next.push(scramble(color))
    }

    colors = next
  }

  var total: u64 = 0
  for color in colors { total = total +% color }
  total
}

const fingerprint_radius = 6  // In bonds

fn scramble(value: u64) -> u64 {
  product = (value +% 1) *% 0x9e37_79b9_7f4a_7c15
  product ^ (product >> 29)
}
