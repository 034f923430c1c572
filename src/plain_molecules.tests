// The plain version of molecules.stet, which lists every molecule's atoms and builds its template.
import ./atoms { Atom, Omissions }
import ./templates { Template }

pub data Inventory { molecules: List<Molecule>, templates: List<Template> }

// Atoms that bonds connect. They needn't be next to each other in the system.
pub data Molecule {
  atoms: List<Size>,  // Positions in the system, in rising order
  template: Size,
  first_residue: Int,
}

// Lists the molecules in the order of their first atoms, as if the omitted atoms weren't there.
pub fn take_inventory(system: [Atom], omissions: Omissions = Omissions {}) -> Inventory {
  var molecules = List<Molecule>(), templates = Map<Template, Size>()
  var is_taken = system.map(atom => omissions.cover(atom.element, atom.name))
  for first in 0..system.size {
    if is_taken[first] { continue }
    members = take_connected(system, first, edit is_taken)
    first_residue =
      members.map(atom => system[atom].residue_number).min() else panic("it has an atom")
    next_template = templates.size
    template = templates.get_or_insert(template_of(system, members, first_residue), next_template)
    molecules.push(Molecule { atoms: members, template, first_residue })
  }

  Inventory { molecules, templates: templates.keys() }
}

fn take_connected(system: [Atom], first: Size, edit is_taken: [Bool]) -> List<Size> {
  var members: List<Size> = [first], next = 0
  is_taken[first] = true
  while next < members.size {
    for neighbor in system[members[next]].bonded {
      if not replace(edit is_taken[neighbor], true) { members.push(neighbor) }
    }

    next += 1
  }

  members.sort()
  members
}

fn template_of(system: [Atom], members: [Size], first_residue: Int) -> Template {
  Template {
    atoms: members.map(member => Atom {
      ..system[member],
      residue_number: system[member].residue_number - first_residue,
      bonded: system[member].bonded.filter_map(neighbor => find_sorted(members, neighbor)),
    }),
  }
}

fn find_sorted(members: [Size], atom: Size) -> Size? {
  position = members.partition_point(member => member < atom)
  if members.get(position) == atom { position } else { none }
}
