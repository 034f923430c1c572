// Matches a whole target system to a source system.
import parallel
import ./atoms { Hand, Omissions, Point }
import ./culprits
import ./faithful
import ./geometry { Shape }
import ./isomorphism
import ./labels { Labels }
import ./molecules { Inventory }
import ./pairing { Choice }
import ./templates { Template }
import ./topology { Topology }
import ./wholes

pub data Match {
  source_of: List<u32>,  // The source atom of each target atom
  source: Inventory,
  target: Inventory,
  kinds: Kinds,
  origins: List<Choice>,   // The source of each target molecule, in order
  by_hands: Bool = false,  // Whether hands counted
}

pub fn Match.origin_of(self, target_molecule: Size) -> Choice {
  @origins[@origins.partition_point(choice => choice.targets.first <= target_molecule) - 1]
}

// The sizes of the target's molecules, or of their stretches where they're interleaved.
pub fn Match.stretch_sizes(self) -> List<u32> {
  var sizes = List<u32>()
  @target.each_stretch(stretch => sizes.push(stretch.size))
  sizes
}

pub data Kinds {
  all: List<Kind>,  // In the order of their first copies in the source
  of_source_template: List<Size>,
  of_target_template: List<Size>,
  orders: List<List<Size>>,  // Each target template's match with its kind's template
}

fn Kinds.known_order(self, target_template: Size, source_template: Size) -> List<Size>? {
  if @all[@of_target_template[target_template]].template != source_template { return none }
  @orders[target_template]
}

// The molecules of both systems that have the same elements and bonds, and hands if they count.
pub data Kind {
  template: Size,  // That of the first copy in the source
  source_copies: Size = 0,
  target_copies: Size = 0,
}

// `atom` is the first atom of a target molecule that has no source, and `center` is a target atom
// too. `origin` is a source atom. `only_hands` holds what went wrong once hands counted.
pub type Mismatch =
  | unknown_molecule(atom: Size, title: Text, lookalike: Text?)
  | too_few_copies(title: Text, wanted: Size, found: Size)
  | lost_piece(origin: Size, label: Text)
  | other_hands(center: Size, label: Text, title: Text)
  | only_hands(Mismatch)

pub fn Mismatch.message(self) -> Text {
  match self {
    :unknown_molecule(atom, title, lookalike) => {
      hint = if lookalike is some(other) { ". The closest is {other}" } else { "" }
      "no source molecule has the elements and bonds of {title} at target atom {atom + 1}{hint}"
    }
    :too_few_copies(title, wanted, found) =>
      "the target has {wanted} copies of {title}, but the source has only {found}"
    :lost_piece(origin, label) =>
      "the --omit options cut a molecule into pieces, and the match would keep one but lose "
        + "source atom {origin + 1} ({label}), which they don't name"
    :other_hands(center, label, title) =>
      "the source has {title} only with other hands, and it differs at "
        + "target atom {center + 1} ({label})"
    :only_hands(cause) => "only hands prevent a match. When they count, {cause.message()}"
  }
}

// A point for each atom of both systems.
pub data Coordinates { target: [Point], source: [Point] }

// An atom's hand can't be told. Each case holds the message for the user.
pub type BadCoordinates = in_target(Text) | in_source(Text)

// Source molecules that the target doesn't need are omitted whole. With coordinates, only matches
// that keep hands count.
pub fn find(
  target: Topology,
  source: Topology,
  omissions: Omissions,
  coordinates: Coordinates? = none,
) -> Match {
  claim if succeeds {
    faithful.preserves_elements(target, source, result.source_of)
  }

  claim if succeeds { faithful.uses_no_atom_twice(result.source_of) }
  claim if succeeds { faithful.preserves_bonds(target, source, result.source_of) }
  claim if succeeds {
    faithful.keeps_molecules_whole(source, result.source_of, omissions)
  }

  claim if succeeds and coordinates is some(points) {
    faithful.keeps_hands(
      Shape { system: target, points: points.target },
      Shape { system: source, points: points.source, omissions },
      result.source_of,
    )
  }

  // Each piece that the omissions leave is taken for a molecule of its own.
  (offered, wanted) = parallel.both_complete(
    () => molecules.take_inventory(source, omissions),
    () => molecules.take_inventory(target),
  )

  // This also says which source molecules to examine, and that only hands can fail from here on.
  by_bonds = match_whole(target, source, omissions, wanted, offered)
  points = coordinates else return by_bonds

  target_shape = Shape { system: target, points: points.target }
  source_shape = Shape { system: source, points: points.source, omissions }
  (target_molecules, source_molecules) = examine(target_shape, source_shape, by_bonds)
  found = match_whole(target, source, omissions, target_molecules, source_molecules) catch cause {
    fail Mismatch.only_hands(cause)
  }

  if not faithful.check_hands(target_shape, source_shape, found.source_of) {
    panic("the search returned a match that doesn't keep hands")
  }

  Match { ..found, by_hands: true }
}

// Returns the target's molecules and the source's, with hands for the kinds that the target has.
fn examine(target: Shape, source: Shape, by_bonds: Match) -> (Inventory, Inventory) {
  kinds = by_bonds.kinds
  is_wanted = kinds.of_source_template.map(kind => kinds.all[kind].target_copies > 0)
  source_hands = list_hands(source, by_bonds.source, template => is_wanted[template]) catch flaw {
    fail BadCoordinates.in_source(flaw.message(source.system))
  }

  target_hands = list_hands(target, by_bonds.target, _ => true) catch flaw {
    fail BadCoordinates.in_target(flaw.message(target.system))
  }

  (by_bonds.target.with_hands(target_hands), by_bonds.source.with_hands(source_hands))
}

fn list_hands(shape: Shape, inventory: Inventory, is_examined: fn(Size) -> Bool) -> List<Hand?> {
  var hands = List<Hand?>.filled(shape.system.size, none)
  inventory.each_stretch(stretch => {
    if not is_examined(inventory.forms[stretch.form].template) { return }
    for atom in stretch.first_atom..stretch.first_atom + stretch.size {
      hands[atom] = shape.hand(atom)
    }
  })

  hands
}

// If the usual pairing would keep only some pieces of a molecule, the pairing is done again among
// molecules that can be kept whole.
fn match_whole(
  target: Topology,
  source: Topology,
  omissions: Omissions,
  take wanted: Inventory,
  take offered: Inventory,
) -> Match {
  claim if succeeds {
    faithful.preserves_elements(target, source, result.source_of)
      and faithful.uses_no_atom_twice(result.source_of)
      and faithful.preserves_bonds(target, source, result.source_of)
      and faithful.keeps_molecules_whole(source, result.source_of, omissions)
  }

  usual = search(wanted, offered)
  check(target, source, usual.source_of, omissions)
  origin = faithful.first_lost(source, usual.source_of, omissions) else return usual

  is_passed_over =
    wholes.choose(source, usual) else fail Mismatch.lost_piece(origin, source.atom(origin).label())

  found = pair_up(take usual.target, take usual.source, take usual.kinds, is_passed_over)
  check(target, source, found.source_of, omissions)
  if faithful.first_lost(source, found.source_of, omissions) is not none {
    panic("the molecules that were chosen aren't whole")
  }

  found
}

fn check(target: Topology, source: Topology, source_of: [u32], omissions: Omissions) {
  if not faithful.check(target, source, source_of, omissions) {
    panic("the search returned a match that doesn't preserve elements and bonds")
  }
}

fn search(take target: Inventory, take source: Inventory) -> Match {
  kinds = sort_into_kinds(target, source)
  if kinds.all.first_where(kind => kind.target_copies > kind.source_copies) is some(kind) {
    title = source.templates[kind.template].title()
    fail Mismatch.too_few_copies(title, kind.target_copies, kind.source_copies)
  }

  pair_up(target, source, kinds, none)
}

fn pair_up(
  take target: Inventory,
  take source: Inventory,
  take kinds: Kinds,
  is_passed_over: [Bool]?,
) -> Match {
  (targets, sources) = labels.compare(target, source, kinds)
  origins = choose_origins(targets, sources, is_passed_over)
  source_of = assign_atoms(targets, sources, kinds, origins)
  Match { source_of, source, target, kinds, origins }
}

// The kinds that have been seen so far, in the order of their first copies in the source.
type Catalog {
  templates: [Template],
  kinds: List<Kind> = [],
  by_fingerprint: Map<u64, List<Size>> = Map(),
}

// Returns the template's kind, and its match with that kind's template.
fn Catalog.look_up(self, template: Template, fingerprint: u64) -> (Size, List<Size>)? {
  for kind in try @by_fingerprint.get(fingerprint) {
    if isomorphism.find(template.atoms, @templates[@kinds[kind].template].atoms) is some(order) {
      return (kind, order)
    }
  }

  none
}

fn Catalog.add(edit self, template: Size, fingerprint: u64) -> Size {
  if @look_up(@templates[template], fingerprint) is some((kind, _)) { return kind }
  @by_fingerprint.get_or_insert(fingerprint, []).push(@kinds.size)
  @kinds.push(Kind { template })
  @kinds.size - 1
}

fn sort_into_kinds(target: Inventory, source: Inventory) -> Kinds {
  var catalog = Catalog { templates: source.templates }, of_source_template = List<Size>()
  for template, fingerprint in parallel.map(source.templates, template => template.fingerprint()) {
    of_source_template.push(catalog.add(template, fingerprint))
  }

  looked_up =
    parallel.map(target.templates, template => catalog.look_up(template, template.fingerprint()))
  var all = take catalog.kinds, of_target_template = List<Size>(), orders = List<List<Size>>()
  for template, found in take looked_up {
    (kind, order) = found else fail unknown_molecule(target, template, source, all)
    orders.push(order)
    of_target_template.push(kind)
  }

  for run in source.runs {
    all[of_source_template[source.forms[run.form].template]].source_copies += run.copies
  }

  for run in target.runs {
    all[of_target_template[target.forms[run.form].template]].target_copies += run.copies
  }

  Kinds { all, of_source_template, of_target_template, orders }
}

fn unknown_molecule(
  target: Inventory,
  template: Size,
  source: Inventory,
  kinds: [Kind],
) -> Mismatch {
  first_copy = target.runs.first_where(run => target.forms[run.form].template == template)
    else panic("a template has a copy")
  wanted = target.templates[template]
  offered = kinds.map(kind => source.templates[kind.template].atoms[..])
  if culprits.find(wanted.atoms, offered) is some(position) {
    var center = copy wanted.atoms[position]
    center.residue_number += first_copy.first_residue
    atom = first_copy.first_atom + target.forms[first_copy.form].offsets[position]
    return :other_hands(atom, center.label(), wanted.title())
  }

  :unknown_molecule(first_copy.first_atom, wanted.title(), lookalike(wanted, source))
}

// The source molecule that was probably meant. Its formula shows the user what there is to omit.
fn lookalike(wanted: Template, source: Inventory) -> Text? {
  (sequence, formula) = (wanted.sequence(), wanted.formula())
  source.templates
    .first_where(offered => offered.sequence() == sequence or offered.formula() == formula)
    ?.title()
}

fn choose_origins(targets: Labels, sources: Labels, is_passed_over: [Bool]?) -> List<Choice> {
  var origins = List<Choice>()
  for kind, wanted in targets.groups {
    if wanted.is_empty() { continue }
    origins.append(match is_passed_over {
      none => pairing.pair_copies(wanted, sources.groups[kind])
      some(marks) => pairing.pair_copies(wanted, pairing.pass_over(sources.groups[kind], marks))
    })
  }

  origins.sort_by_int(choice => choice.targets.first)
  origins
}

fn assign_atoms(targets: Labels, sources: Labels, kinds: Kinds, origins: [Choice]) -> List<u32> {
  (target, source) = (targets.inventory, sources.inventory)
  atom_count = target.runs.sum(run => target.forms[run.form].offsets.size * run.copies)
  var source_of = List.filled(atom_count, u32(0))

  // Each pair of templates is matched once, so copies that are written alike get the same choices.
  var orders = Map<(Size, Size), List<Size>>()
  for choice in origins {
    (to, from) = (target.run_of(choice.targets.first), source.run_of(choice.first_source))
    wanted = target.forms[to.form]
    offered = source.forms[from.form]
    compared = (targets.template_of(to), sources.template_of(from))
    order = orders.get_or_insert_by(compared, () => {
      target_atoms = targets.template(compared.0).atoms[..]
      source_atoms = sources.template(compared.1).atoms[..]
      usual = kinds.known_order(wanted.template, offered.template)
        else isomorphism.find(target_atoms, source_atoms)
        else panic("molecules of one kind match")
      isomorphism.keep_residue_names(target_atoms, source_atoms, usual)
    })

    for n in 0..choice.targets.count {
      first_target = to.first_atom_of(choice.targets.first + n)
      first_source = from.first_atom_of(choice.first_source + n)
      for position, offset in wanted.offsets {
        source_of[first_target + offset] = u32(first_source + offered.offsets[order[position]])
      }
    }
  }

  source_of
}
