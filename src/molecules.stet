// Divides a system into molecules. Copies that are written alike share a template, so that the
// work of matching is done once for all of them.
import parallel
import ./atoms { Atom, Hand, Omissions }
import ./templates { Template }
import ./topology { Topology, intern }

pub type Inventory {
  pub readonly runs: List<Run>,  // Molecules are numbered in the order of their first atoms.
  pub readonly forms: List<Form>,
  pub readonly templates: List<Template>,
  later_stretches: List<Stretch>,  // All but each molecule's first, in the order of their atoms
}

// Copies of a molecule that are evenly spaced, and whose residue numbers count up by one. A
// molecule is atoms that bonds connect, which needn't be next to each other in the system.
pub data Run {
  first_molecule: u32,
  copies: u32,
  form: u32,
  first_atom: u32,
  stride: u32,  // In atoms
  first_residue: i32,
}

pub inline fn Run.first_atom_of(self, molecule: Size) -> Size {
  @first_atom + (molecule - @first_molecule) * @stride
}

// How a template is laid out in the system.
pub data Form {
  template: Size,
  offsets: List<u32>,        // Each atom's distance from the first, in rising order
  stretch_sizes: List<u32>,  // The numbers of atoms between the gaps in `offsets`
}

// Atoms of one molecule that are next to each other. `position` is the first one's in the template.
pub data Stretch { first_atom: u32, size: u32, molecule: u32, form: u32, position: u32 }

pub fn Inventory.molecule_count(self) -> Size { @runs.sum(run => Int(run.copies)) }

pub fn Inventory.run_of(self, molecule: Size) -> Run {
  @runs[@runs.partition_point(run => run.first_molecule <= molecule) - 1]
}

// Visits all the molecules' atoms, in the system's order.
pub inline fn Inventory.each_stretch<E>(self, visit: fn(Stretch) fails E) fails E {
  var later = @later_stretches[..]
  for run in @runs {
    size = @forms[run.form].stretch_sizes[0]
    for molecule in run.first_molecule..run.first_molecule + run.copies {
      first_atom = u32(run.first_atom_of(molecule))
      while later.first() is some(stretch) and stretch.first_atom < first_atom {
        visit(stretch)
        later = later[1..]
      }

      visit(Stretch { first_atom, size, molecule: u32(molecule), form: run.form, position: 0 })
    }
  }

  for stretch in later { visit(stretch) }
}

// Lists the molecules as if the omitted atoms weren't there.
pub fn take_inventory(system: Topology, omissions: Omissions = Omissions {}) -> Inventory {
  var survey = Survey.new(system, omissions), runs = List<Run>(), atom = 0
  while atom < system.size {
    if survey.is_taken[atom] {
      atom += 1
      continue
    }

    known = survey.find_precedent(atom) else survey.follow_bonds(atom)
    add_molecule(edit runs, known.form, atom, system.residue_number(atom) - known.residues_before)

    // Atoms that are passed over needn't be marked, so most of `is_taken` is never touched.
    form = survey.forms.key_at(known.form)
    if form.stretch_sizes.size > 1 {
      for offset in form.offsets { survey.is_taken[atom + offset] = true }
    }

    atom += form.stretch_sizes[0]
  }

  forms = (take survey.forms).into_list()
  later_stretches = list_later_stretches(runs, forms)
  Inventory { runs, forms, templates: (take survey.templates).into_list(), later_stretches }
}

// Gives the templates hands, from a list with one for each of the system's atoms. Copies then share
// a template only if they have the same hands too. Molecules keep their numbers.
pub fn Inventory.with_hands(self, hands: [Hand?]) -> Inventory {
  var variants = Set<(Size, List<Hand?>)>(), forms = Set<Form>(), runs = List<Run>()
  for run in @runs {
    form = @forms[run.form]
    for n in 0..run.copies {
      first_atom = run.first_atom_of(run.first_molecule + n)
      variant = (form.template, form.offsets.map(offset => hands[first_atom + offset]))
      laid_out = intern(edit forms, Form { ..form, template: intern(edit variants, variant) })
      add_molecule(edit runs, laid_out, first_atom, Int(run.first_residue) + n)
    }
  }

  templates =
    parallel.map(variants.into_list(), ((template, own)) => @templates[template].with_hands(own))
  listed = forms.into_list()
  later_stretches = list_later_stretches(runs, listed)
  Inventory { runs, forms: listed, templates, later_stretches }
}

inline fn add_molecule(edit runs: List<Run>, form: u32, first_atom: Size, first_residue: Int) {
  var molecule: u32 = 0
  if edit runs.last() is some(run) {
    molecule = run.first_molecule + run.copies
    if run.copies == 1 { run.stride = u32(first_atom - run.first_atom) }
    if run.form == form
        and run.first_atom_of(molecule) == first_atom
        and Int(run.first_residue) + run.copies == first_residue {
      run.copies += 1
      return
    }
  }

  runs.push(Run {
    first_molecule: molecule,
    copies: 1,
    form,
    first_atom: u32(first_atom),
    stride: 0,
    first_residue: i32(first_residue),
  })
}

type Survey {
  system: read Topology,
  is_taken: List<Bool>,
  templates: Set<Template> = Set(),
  forms: Set<Form> = Set(),
  precedents: List<List<Precedent>>,  // By the role of the first atom
}

// A molecule whose bonds have been followed. Wherever the same roles come in the same order,
// there's a copy of it. `start..end` covers its atoms, and the omitted ones that they're bonded to.
type Precedent {
  first_atom: Size,
  start: Size,
  end: Size,
  form: u32,
  residues_before: Int,  // Its first atom's residue number, less its lowest
}

// These keep comparing with precedents cheaper than following the bonds again would be.
const precedents_tried = 4
const max_spread = 8  // Atoms compared, for each of the molecule's

fn Survey.new(system: Topology, omissions: Omissions) -> Survey {
  is_omitted = system.roles.map(role => {
    naming = system.namings[role.naming]
    omissions.cover(naming.element, naming.name)
  })

  Survey {
    system,
    is_taken: if is_omitted.has(true) {
      List.filled_by(system.size, atom => is_omitted[system.role_of(atom)])
    } else {
      List.filled(system.size, false)
    },
    precedents: List.filled(system.roles.size, []),
  }
}

// Looks for a recent molecule that the one beginning at `first` is a copy of.
inline fn Survey.find_precedent(self, first: Size) -> Precedent? {
  for known in reverse @precedents[@system.role_of(first)].last_items(precedents_tried) {
    if is_repeated(@system, known, first - known.first_atom) { return known }
  }

  none
}

inline fn is_repeated(system: Topology, known: Precedent, shift: Size) -> Bool {
  if known.end + shift > system.size { return false }
  for atom in known.start..known.end {
    if system.role_of(atom + shift) != system.role_of(atom) { return false }
  }

  true
}

fn Survey.follow_bonds(edit self, first: Size) -> Precedent {
  members = take_connected(@system, first, edit @is_taken)
  var atoms = members.map(member => @system.atom(member))
  first_residue = atoms.map(atom => atom.residue_number).min() else panic("it has an atom")

  var start = first, end = first + 1
  for edit atom in atoms {
    for neighbor in atom.bonded {
      (start, end) = (min(start, neighbor), max(end, neighbor + 1))
    }

    atom.residue_number -= first_residue
    atom.bonded = atom.bonded.filter_map(neighbor => find_sorted(members, neighbor))
  }

  residues_before = atoms[0].residue_number
  template = intern(edit @templates, Template { atoms })
  form = intern(edit @forms, Form.of(template, members))
  known = Precedent { first_atom: first, start, end, form, residues_before }
  if end - start <= max_spread * members.size { @precedents[@system.role_of(first)].push(known) }
  known
}

fn take_connected(system: Topology, first: Size, edit is_taken: [Bool]) -> List<Size> {
  var members: List<Size> = [first], next = 0
  is_taken[first] = true
  while next < members.size {
    member = members[next]
    for offset in system.role(member).bond_offsets {
      if not replace(edit is_taken[member + offset], true) { members.push(member + offset) }
    }

    next += 1
  }

  members.sort()
  members
}

fn find_sorted(members: [Size], atom: Size) -> Size? {
  if members.get(atom - members[0]) == atom { return atom - members[0] }
  position = members.partition_point(member => member < atom)
  if members.get(position) == atom { position } else { none }
}

fn Form.of(template: Size, members: [Size]) -> Form {
  var stretch_sizes: List<u32> = [1]
  for position in 1..members.size {
    if members[position] > members[position - 1] + 1 { stretch_sizes.push(0) }
    stretch_sizes[stretch_sizes.size - 1] += 1
  }

  Form { template, offsets: members.map(member => u32(member - members[0])), stretch_sizes }
}

fn list_later_stretches(runs: [Run], forms: [Form]) -> List<Stretch> {
  var stretches = List<Stretch>()
  for run in runs {
    Form { offsets, stretch_sizes, .. } = forms[run.form]
    var position = stretch_sizes[0]
    for size in stretch_sizes[1..] {
      for molecule in run.first_molecule..run.first_molecule + run.copies {
        first_atom = u32(run.first_atom_of(molecule) + offsets[position])
        stretches.push(Stretch {
          first_atom,
          size,
          molecule: u32(molecule),
          form: run.form,
          position,
        })
      }

      position += size
    }
  }

  stretches.sort_by_int(stretch => stretch.first_atom)
  stretches
}
