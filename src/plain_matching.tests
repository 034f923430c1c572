// The plain version of matching.stet and the modules that it calls, which works on lists of atoms.
import ./atoms { Atom, Element, Omissions, Point }
import ./helpers/exhaustive { preserves_structure }
import ./helpers/sketches { element_of, reordered }
import ./isomorphism
import ./mismatch { Mismatch }
import ./plain_geometry
import ./plain_molecules as molecules { Inventory }
import ./plain_pairing as pairing { Choice, Label }
import ./templates { Template }
import ./topology { intern }

pub data Match {
  source_of: List<Size>,  // The source atom of each target atom
  source: Inventory,
  target: Inventory,
  kinds: List<Kind>,
  origins: List<Choice>,  // The source molecule of each target molecule
}

pub fn Match.molecule_of_target_atoms(self) -> List<Size> {
  var molecule_of = List<Size>.filled(@source_of.size, 0)
  for index, molecule in @target.molecules {
    for atom in molecule.atoms { molecule_of[atom] = index }
  }

  molecule_of
}

// The molecules of both systems that have the same elements and bonds.
pub data Kind {
  template: Size,  // That of the first copy in the source
  sources: List<Size> = [],
  targets: List<Size> = [],
}

// If the usual pairing loses an atom, any choice of molecules that loses none will do. So this is
// told which source atoms the program kept, and only works out whether it had to find such a
// choice, and how those molecules are paired.
pub fn find(target: [Atom], source: [Atom], omissions: Omissions, kept: [u32]) -> Match {
  var found = Match {
    source_of: [],
    source: molecules.take_inventory(source, omissions),
    target: molecules.take_inventory(target),
    kinds: [],
    origins: [],
  }

  found.kinds = sort_into_kinds(found.target, found.source)
  found.pair_up([])
  origin = lost_atoms(source, found.source_of, omissions).min() else return found
  if not has_whole_choice(source, found) {
    lost = source[origin]
    fail Mismatch.lost_piece(origin, "{lost.residue_name}:{lost.residue_number} {lost.name}")
  }

  expect kept.size == target.size
  found.pair_up(
    found.source.molecules.map(piece => piece.atoms[0]).filter(atom => not kept.has(u32(atom)))
  )
  expect lost_atoms(source, found.source_of, omissions).is_empty()
  found
}

// Gives hands to the atoms of the molecules that have the elements and bonds of a target molecule.
// `find` then goes by those.
pub fn examined(
  system: [Atom],
  points: [Point],
  omissions: Omissions,
  target: [Atom],
) -> List<Atom> {
  wanted = molecules.take_inventory(target).templates
  var made = copy system
  for molecule in molecules.take_inventory(system, omissions).molecules {
    alone = reordered(system, molecule.atoms)
    if wanted.all(template => isomorphism.find(alone, template.atoms) is none) { continue }
    for position, atom in molecule.atoms {
      made[atom].hand =
        plain_geometry.hand(alone, molecule.atoms.map(member => points[member]), position)
    }
  }

  made
}

// `passed_over` has the first atoms of the source molecules that mayn't be chosen.
fn Match.pair_up(edit self, passed_over: [Size]) {
  @origins = choose_origins(@target, @source, @kinds, passed_over)
  @source_of = assign_atoms(@target, @source, @kinds, @origins)
}

// Whether some whole source molecules have just the pieces that the target wants. It tries every
// choice of those that are cut, and sees if the others can make up the rest.
fn has_whole_choice(source: [Atom], found: Match) -> Bool {
  var still_wanted = Set.of([found.kinds.map(kind => Int(kind.targets.size))])
  var uncut = List.filled(found.kinds.size, 0)
  for whole in molecules.take_inventory(source).molecules {
    counts = found.kinds.map(kind => {
      kind.sources.count(piece => whole.atoms.has(found.source.molecules[piece].atoms[0]))
    })

    if counts.sum() == 1 {
      for kind, count in counts { uncut[kind] += count }
    } else {
      less = still_wanted.map(wanted => List.filled_by(counts.size, n => wanted[n] - counts[n]))
      still_wanted.extend(less.filter(wanted => wanted.all(count => count >= 0)))
    }
  }

  still_wanted.any(
    wanted => List.filled_by(uncut.size, n => wanted[n] <= uncut[n]).all(is_met => is_met)
  )
}

// The atoms that kept molecules lose, though they weren't to be omitted.
fn lost_atoms(source: [Atom], source_of: [Size], omissions: Omissions) -> List<Size> {
  molecules.take_inventory(source).molecules
    .filter(molecule => molecule.atoms.any(atom => source_of.has(atom)))
    .flat_map(molecule => molecule.atoms)
    .filter(atom => not source_of.has(atom))
    .filter(atom => not omissions.cover(source[atom].element, source[atom].name))
}

// The kinds that have been seen so far, in the order of their first copies in the source.
type Catalog {
  templates: [Template],
  kinds: List<Kind> = [],
  by_fingerprint: Map<u64, List<Size>> = Map(),
}

fn Catalog.look_up(self, template: Template) -> Size? {
  (try @by_fingerprint.get(template.fingerprint())).first_where(kind => {
    isomorphism.find(template.atoms, @templates[@kinds[kind].template].atoms) is not none
  })
}

fn Catalog.add(edit self, template: Size) -> Size {
  if @look_up(@templates[template]) is some(kind) { return kind }
  @by_fingerprint.get_or_insert(@templates[template].fingerprint(), []).push(@kinds.size)
  @kinds.push(Kind { template })
  @kinds.size - 1
}

fn sort_into_kinds(target: Inventory, source: Inventory) -> List<Kind> {
  var catalog = Catalog { templates: source.templates }, source_kinds = List<Size>()
  for template in 0..source.templates.size { source_kinds.push(catalog.add(template)) }
  target_kinds = target.templates.map(template => catalog.look_up(template))

  var kinds = take catalog.kinds
  for index, molecule in source.molecules {
    kinds[source_kinds[molecule.template]].sources.push(index)
  }

  for index, molecule in target.molecules {
    kind = target_kinds[molecule.template] else {
      template = target.templates[molecule.template]
      fail Mismatch.unknown_molecule(
        molecule.atoms[0],
        template.title(),
        lookalike(template, source),
      )
    }

    kinds[kind].targets.push(index)
  }

  kinds
}

// The source molecule that was probably meant. Its formula shows the user what there is to omit.
fn lookalike(wanted: Template, source: Inventory) -> Text? {
  (sequence, formula) = (wanted.sequence(), wanted.formula())
  source.templates
    .first_where(offered => offered.sequence() == sequence or offered.formula() == formula)
    ?.title()
}

fn choose_origins(
  target: Inventory,
  source: Inventory,
  kinds: [Kind],
  passed_over: [Size],
) -> List<Choice> {
  var origins = List<Choice?>.filled(target.molecules.size, none)
  for kind in kinds {
    if kind.targets.is_empty() { continue }
    if kind.targets.size > kind.sources.size {
      title = source.templates[kind.template].title()
      fail Mismatch.too_few_copies(title, kind.targets.size, kind.sources.size)
    }

    (wanted, offered) = as_compared(target, source, kind)
    (target_names, source_names) = (wanted.map(label_names), offered.map(label_names))
    choices = pairing.pair_copies(
      labels(target, target_names, kind.targets, []),
      labels(source, source_names, kind.sources, passed_over),
    )

    for position, choice in choices {
      origins[kind.targets[position]] = Choice { ..choice, source: kind.sources[choice.source] }
    }
  }

  origins.map(origin => origin else panic("every target molecule has a kind"))
}

// A residue can have several sites with no bonds, such as lone pairs, and only their own names tell
// them apart.
fn label_names(template: Template) -> Text {
  if template.atoms is [only] { "{only.residue_name} {only.name}" } else { template.sequence() }
}

fn labels(inventory: Inventory, names: [Text], copies: [Size], passed_over: [Size]) -> List<Label> {
  List.filled_by(copies.size, n => Label {
    names: names[n],
    first_residue: inventory.molecules[copies[n]].first_residue,
    is_passed_over: passed_over.has(inventory.molecules[copies[n]].atoms[0]),
  })
}

// A kind's target copies and its source copies, with the residue names that they're compared by.
fn as_compared(
  target: Inventory,
  source: Inventory,
  kind: Kind,
) -> (List<Template>, List<Template>) {
  wanted = kind.targets.map(index => target.templates[target.molecules[index].template])
  offered = kind.sources.map(index => source.templates[source.molecules[index].template])
  if wanted.all(one => offered.any(other => label_names(one) == label_names(other))) {
    return (wanted, offered)
  }

  (
    without_numbers(target, kind.targets) else wanted,
    without_numbers(source, kind.sources) else offered,
  )
}

fn without_numbers(inventory: Inventory, copies: [Size]) -> List<Template>? {
  var shortened = List<Template>()
  for index in copies {
    molecule = inventory.molecules[index]
    var template = inventory.templates[molecule.template]
    for edit atom in template.atoms {
      number = "{molecule.first_residue + atom.residue_number}"
      if atom.residue_name == number or not atom.residue_name.ends_with(number) { return none }
      atom.residue_name.truncate(atom.residue_name.size - number.size)
    }

    shortened.push(template)
  }

  shortened
}

fn assign_atoms(
  target: Inventory,
  source: Inventory,
  kinds: [Kind],
  origins: [Choice],
) -> List<Size> {
  var source_of = List<Size>.filled(target.molecules.sum(molecule => molecule.atoms.size), 0)
  for kind in kinds {
    (wanted, offered) = as_compared(target, source, kind)
    for n, index in kind.targets {
      origin = origins[index].source
      chosen = kind.sources.find(origin) else panic("it's of this kind")
      order = match_atoms(wanted[n].atoms, offered[chosen].atoms)
      for position, atom in target.molecules[index].atoms {
        source_of[atom] = source.molecules[origin].atoms[order[position]]
      }
    }
  }

  source_of
}

// To keep residue names, it pretends that atoms with different ones are of different elements.
fn match_atoms(target: [Atom], source: [Atom]) -> List<Size> {
  usual = isomorphism.find(target, source) else panic("molecules of one kind match")
  in_both = Set.of(target.map(atom => atom.residue_name))
    .intersection(Set.of(source.map(atom => atom.residue_name)))
  var sorts = Set<(Element, Int?)>()
  wanted = disguised(target, in_both, edit sorts)
  offered = disguised(source, in_both, edit sorts)
  if preserves_structure(wanted, offered, usual) { return usual }
  isomorphism.find(wanted, offered) else usual
}

fn disguised(molecule: [Atom], in_both: Set<Text>, edit sorts: Set<(Element, Int?)>) -> List<Atom> {
  symbols = "H He Li Be B C N O F Ne Na Mg Al Si P S Cl Ar K Ca".words().list()
  molecule.map(atom => {
    sort = intern(edit sorts, (atom.element, in_both.position(atom.residue_name)))
    Atom { ..atom, element: element_of(symbols[sort]) }
  })
}
