// Divides a system into molecules. Copies that are written alike share a template, so that the
// work of matching is done once for all of them.
import ./atoms { Atom, Omissions }
import ./templates { Template }
import ./topology { Topology }

pub type Inventory {
  pub readonly molecules: List<Molecule>,  // In the order of their first atoms
  pub readonly forms: List<Form>,
  pub readonly templates: List<Template>,
  later_stretches: List<Stretch>,  // All but each molecule's first, in the order of their atoms
}

// Atoms that bonds connect. They needn't be next to each other in the system.
pub data Molecule { first_atom: u32, form: u32, first_residue: i32 }

// How a template is laid out in the system.
pub data Form {
  template: Size,
  offsets: List<u32>,        // Each atom's distance from the first, in rising order
  stretch_sizes: List<u32>,  // The numbers of atoms between the gaps in `offsets`
}

// Atoms of one molecule that are next to each other. `position` is the first one's in the template.
pub data Stretch { first_atom: u32, size: u32, molecule: u32, position: u32 }

pub inline fn Inventory.form(self, molecule: Size) -> read Form {
  @forms[@molecules[molecule].form]
}

// Visits all the molecules' atoms, in the system's order.
pub inline fn Inventory.each_stretch<E>(self, visit: fn(Stretch) fails E) fails E {
  var molecule = 0, later = 0
  while molecule < @molecules.size or later < @later_stretches.size {
    is_later = later < @later_stretches.size
      and (molecule == @molecules.size
        or @later_stretches[later].first_atom < @molecules[molecule].first_atom)
    visit(if is_later { @later_stretches[later] } else { @first_stretch(molecule) })
    if is_later { later += 1 } else { molecule += 1 }
  }
}

inline fn Inventory.first_stretch(self, molecule: Size) -> Stretch {
  Stretch {
    first_atom: @molecules[molecule].first_atom,
    size: @form(molecule).stretch_sizes[0],
    molecule: u32(molecule),
    position: 0,
  }
}

// Lists the molecules as if the omitted atoms weren't there.
pub fn take_inventory(system: Topology, omissions: Omissions = Omissions {}) -> Inventory {
  var survey = Survey.new(system, omissions), molecules = List<Molecule>(), residue_number = 0
  for atom, role in system.role_of {
    residue_number += system.roles[role].residue_step
    if survey.is_taken[atom] { continue }
    (form, residues_before) = survey.take_copy(atom) else survey.take_new(atom)
    molecules.push(Molecule {
      first_atom: u32(atom),
      form,
      first_residue: i32(residue_number - residues_before),
    })
  }

  forms = survey.forms.keys()
  later_stretches = list_later_stretches(molecules, forms)
  Inventory { molecules, forms, templates: survey.templates.keys(), later_stretches }
}

type Survey {
  system: read Topology,
  is_taken: List<Bool>,
  templates: Map<Template, Size> = Map(),
  forms: Map<Form, u32> = Map(),
  precedents: List<List<Precedent>>,  // By the role of the first atom
}

// A molecule whose bonds have been followed. Wherever the same roles come in the same order,
// there's a copy of it. `start..end` covers its atoms, and the omitted ones that they're bonded to.
type Precedent {
  first_atom: Size,
  start: Size,
  end: Size,
  form: u32,
  residues_before: Int,  // Its first atom's residue number, less its lowest
}

// These keep comparing with precedents cheaper than following the bonds again would be.
const precedents_tried = 4
const max_spread = 8  // Atoms compared, for each of the molecule's

fn Survey.new(system: Topology, omissions: Omissions) -> Survey {
  is_omitted = system.roles.map(role => {
    naming = system.namings[role.naming]
    omissions.cover(naming.element, naming.name)
  })

  Survey {
    system,
    is_taken: if is_omitted.has(true) {
      system.role_of.map(role => is_omitted[role])
    } else {
      List.filled(system.size(), false)
    },
    precedents: List.filled(system.roles.size, []),
  }
}

// Takes the molecule that begins at `first`, if it's a copy of a recent one.
inline fn Survey.take_copy(edit self, first: Size) -> (u32, Int)? {
  role_of = @system.role_of[..]
  for known in reverse @precedents[role_of[first]].last_items(precedents_tried) {
    shift = first - known.first_atom
    if known.end + shift <= role_of.size
        and role_of[known.start + shift..known.end + shift] == role_of[known.start..known.end] {
      for offset in @forms.key_at(known.form).offsets { @is_taken[first + offset] = true }
      return (known.form, known.residues_before)
    }
  }

  none
}

fn Survey.take_new(edit self, first: Size) -> (u32, Int) {
  members = take_connected(@system, first, edit @is_taken)
  var atoms = members.map(member => @system.atom(member))
  first_residue = atoms.map(atom => atom.residue_number).min() else panic("it has an atom")

  var start = first, end = first + 1
  for edit atom in atoms {
    for neighbor in atom.bonded {
      (start, end) = (min(start, neighbor), max(end, neighbor + 1))
    }

    atom.residue_number -= first_residue
    atom.bonded = atom.bonded.filter_map(neighbor => find_sorted(members, neighbor))
  }

  residues_before = atoms[0].residue_number
  template = @templates.get_or_insert(Template { atoms }, @templates.size)
  form = @forms.get_or_insert(Form.of(template, members), u32(@forms.size))
  if end - start <= max_spread * members.size {
    @precedents[@system.role_of[first]].push(Precedent {
      first_atom: first,
      start,
      end,
      form,
      residues_before,
    })
  }

  (form, residues_before)
}

fn take_connected(system: Topology, first: Size, edit is_taken: [Bool]) -> List<Size> {
  var members: List<Size> = [first], next = 0
  is_taken[first] = true
  while next < members.size {
    member = members[next]
    for offset in system.role(member).bond_offsets {
      if not replace(edit is_taken[member + offset], true) { members.push(member + offset) }
    }

    next += 1
  }

  members.sort()
  members
}

fn find_sorted(members: [Size], atom: Size) -> Size? {
  if members.get(atom - members[0]) == atom { return atom - members[0] }
  position = members.partition_point(member => member < atom)
  if members.get(position) == atom { position } else { none }
}

fn Form.of(template: Size, members: [Size]) -> Form {
  var stretch_sizes: List<u32> = [1]
  for position in 1..members.size {
    if members[position] > members[position - 1] + 1 { stretch_sizes.push(0) }
    stretch_sizes[stretch_sizes.size - 1] += 1
  }

  Form { template, offsets: members.map(member => u32(member - members[0])), stretch_sizes }
}

fn list_later_stretches(molecules: [Molecule], forms: [Form]) -> List<Stretch> {
  var stretches = List<Stretch>()
  for index, molecule in molecules {
    form = forms[molecule.form]
    var position = form.stretch_sizes[0]
    for size in form.stretch_sizes[1..] {
      first_atom = molecule.first_atom + form.offsets[position]
      stretches.push(Stretch { first_atom, size, molecule: u32(index), position })
      position += size
    }
  }

  stretches.sort_by_int(stretch => stretch.first_atom)
  stretches
}
