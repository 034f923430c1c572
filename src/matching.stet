// Matches a whole target system to a source system.
import parallel
import ./atoms { Hand, Omissions, Point }
import ./faithful
import ./geometry { Shape }
import ./isomorphism
import ./kinds { Kinds, sort_into_kinds }
import ./labels { Labels }
import ./mismatch { Mismatch }
import ./molecules { Inventory }
import ./pairing { Choice }
import ./topology { Topology }
import ./wholes

pub data Match {
  source_of: List<u32>,  // The source atom of each target atom
  source: Inventory,
  target: Inventory,
  kinds: Kinds,
  origins: List<Choice>,   // The source of each target molecule, in order
  by_hands: Bool = false,  // Whether hands counted
}

pub fn Match.origin_of(self, target_molecule: Size) -> Choice {
  @origins[@origins.partition_point(choice => choice.targets.first <= target_molecule) - 1]
}

// The sizes of the target's molecules, or of their stretches where they're interleaved.
pub fn Match.stretch_sizes(self) -> List<u32> {
  var sizes = List<u32>()
  @target.each_stretch(stretch => sizes.push(stretch.size))
  sizes
}

// A point for each atom of both systems.
pub data Coordinates { target: [Point], source: [Point] }

// An atom's hand can't be told. Each case holds the message for the user.
pub type BadCoordinates = in_target(Text) | in_source(Text)

// Source molecules that the target doesn't need are omitted whole. With coordinates, only matches
// that keep hands count.
pub fn find(
  target: Topology,
  source: Topology,
  omissions: Omissions,
  coordinates: Coordinates? = none,
) -> Match {
  claim if succeeds {
    faithful.preserves_elements(target, source, result.source_of)
  }

  claim if succeeds { faithful.uses_no_atom_twice(result.source_of) }
  claim if succeeds { faithful.preserves_bonds(target, source, result.source_of) }
  claim if succeeds {
    faithful.keeps_molecules_whole(source, result.source_of, omissions)
  }

  claim if succeeds and coordinates is some(points) {
    faithful.keeps_hands(
      Shape { system: target, points: points.target },
      Shape { system: source, points: points.source, omissions },
      result.source_of,
    )
  }

  // Each piece that the omissions leave is taken for a molecule of its own.
  (offered, wanted) = parallel.both_complete(
    () => molecules.take_inventory(source, omissions),
    () => molecules.take_inventory(target),
  )

  // This also says which source molecules to examine, and that only hands can fail from here on.
  by_bonds = match_whole(target, source, omissions, wanted, offered)
  points = coordinates else return by_bonds

  target_shape = Shape { system: target, points: points.target }
  source_shape = Shape { system: source, points: points.source, omissions }
  (target_molecules, source_molecules) = examine(target_shape, source_shape, by_bonds)
  found = match_whole(target, source, omissions, target_molecules, source_molecules) catch cause {
    fail Mismatch.only_hands(cause)
  }

  if not faithful.check_hands(target_shape, source_shape, found.source_of) {
    panic("the search returned a match that doesn't keep hands")
  }

  Match { ..found, by_hands: true }
}

// Returns the target's molecules and the source's, with hands for the kinds that the target has.
fn examine(target: Shape, source: Shape, by_bonds: Match) -> (Inventory, Inventory) {
  kinds = by_bonds.kinds
  is_wanted = kinds.of_source_template.map(kind => kinds.all[kind].target_copies > 0)
  source_hands = list_hands(source, by_bonds.source, template => is_wanted[template]) catch flaw {
    fail BadCoordinates.in_source(flaw.message(source.system))
  }

  target_hands = list_hands(target, by_bonds.target, _ => true) catch flaw {
    fail BadCoordinates.in_target(flaw.message(target.system))
  }

  (by_bonds.target.with_hands(target_hands), by_bonds.source.with_hands(source_hands))
}

fn list_hands(shape: Shape, inventory: Inventory, is_examined: fn(Size) -> Bool) -> List<Hand?> {
  var hands = List<Hand?>.filled(shape.system.size, none)
  inventory.each_stretch(stretch => {
    if not is_examined(inventory.forms[stretch.form].template) { return }
    for atom in stretch.first_atom..stretch.first_atom + stretch.size {
      hands[atom] = shape.hand(atom)
    }
  })

  hands
}

// If the usual pairing would keep only some pieces of a molecule, the pairing is done again among
// molecules that can be kept whole.
fn match_whole(
  target: Topology,
  source: Topology,
  omissions: Omissions,
  take wanted: Inventory,
  take offered: Inventory,
) -> Match {
  claim if succeeds {
    faithful.preserves_elements(target, source, result.source_of)
      and faithful.uses_no_atom_twice(result.source_of)
      and faithful.preserves_bonds(target, source, result.source_of)
      and faithful.keeps_molecules_whole(source, result.source_of, omissions)
  }

  kinds = sort_into_kinds(wanted, offered)
  usual = pair_up(wanted, offered, kinds, none)
  check(target, source, usual.source_of, omissions)
  origin = faithful.first_lost(source, usual.source_of, omissions) else return usual

  is_passed_over =
    wholes.choose(source, usual) else fail Mismatch.lost_piece(origin, source.atom(origin).label())

  found = pair_up(take usual.target, take usual.source, take usual.kinds, is_passed_over)
  check(target, source, found.source_of, omissions)
  if faithful.first_lost(source, found.source_of, omissions) is not none {
    panic("the molecules that were chosen aren't whole")
  }

  found
}

fn check(target: Topology, source: Topology, source_of: [u32], omissions: Omissions) {
  if not faithful.check(target, source, source_of, omissions) {
    panic("the search returned a match that doesn't preserve elements and bonds")
  }
}

fn pair_up(
  take target: Inventory,
  take source: Inventory,
  take kinds: Kinds,
  is_passed_over: [Bool]?,
) -> Match {
  (targets, sources) = labels.compare(target, source, kinds)
  origins = choose_origins(targets, sources, is_passed_over)
  source_of = assign_atoms(targets, sources, kinds, origins)
  Match { source_of, source, target, kinds, origins }
}

fn choose_origins(targets: Labels, sources: Labels, is_passed_over: [Bool]?) -> List<Choice> {
  var origins = List<Choice>()
  for kind, wanted in targets.groups {
    if wanted.is_empty() { continue }
    origins.append(match is_passed_over {
      none => pairing.pair_copies(wanted, sources.groups[kind])
      some(marks) => pairing.pair_copies(wanted, pairing.pass_over(sources.groups[kind], marks))
    })
  }

  origins.sort_by_int(choice => choice.targets.first)
  origins
}

fn assign_atoms(targets: Labels, sources: Labels, kinds: Kinds, origins: [Choice]) -> List<u32> {
  (target, source) = (targets.inventory, sources.inventory)
  atom_count = target.runs.sum(run => target.forms[run.form].offsets.size * run.copies)
  var source_of = List.filled(atom_count, u32(0))

  // Each pair of templates is matched once, so copies that are written alike get the same choices.
  var orders = Map<(Size, Size), List<Size>>()
  for choice in origins {
    (to, from) = (target.run_of(choice.targets.first), source.run_of(choice.first_source))
    wanted = target.forms[to.form]
    offered = source.forms[from.form]
    compared = (targets.template_of(to), sources.template_of(from))
    order = orders.get_or_insert_by(compared, () => {
      target_atoms = targets.template(compared.0).atoms[..]
      source_atoms = sources.template(compared.1).atoms[..]
      usual = kinds.known_order(wanted.template, offered.template)
        else isomorphism.find(target_atoms, source_atoms)
        else panic("molecules of one kind match")
      isomorphism.keep_residue_names(target_atoms, source_atoms, usual)
    })

    for n in 0..choice.targets.count {
      first_target = to.first_atom_of(choice.targets.first + n)
      first_source = from.first_atom_of(choice.first_source + n)
      for position, offset in wanted.offsets {
        source_of[first_target + offset] = u32(first_source + offered.offsets[order[position]])
      }
    }
  }

  source_of
}
