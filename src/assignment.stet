// Gives each target molecule a source molecule of its kind, and then each of its atoms a source
// atom.
import ./isomorphism
import ./kinds { Kinds }
import ./labels { Labels }
import ./molecules { Inventory }
import ./pairing { Choice }

pub data Match {
  source_of: List<u32>,  // The source atom of each target atom
  source: Inventory,
  target: Inventory,
  kinds: Kinds,
  origins: List<Choice>,   // The source of each target molecule, in order
  by_hands: Bool = false,  // Whether hands counted
}

pub fn Match.origin_of(self, target_molecule: Size) -> Choice {
  @origins[@origins.partition_point(choice => choice.targets.first <= target_molecule) - 1]
}

// The sizes of the target's molecules, or of their stretches where they're interleaved.
pub fn Match.stretch_sizes(self) -> List<u32> {
  var sizes = List<u32>()
  @target.each_stretch(stretch => sizes.push(stretch.size))
  sizes
}

// `is_passed_over` marks the source molecules that may not be chosen, if there are any.
pub fn assign_by_labels(
  take target: Inventory,
  take source: Inventory,
  take kinds: Kinds,
  is_passed_over: [Bool]? = none,
) -> Match {
  (targets, sources) = labels.compare(target, source, kinds)
  origins = choose_origins(targets, sources, is_passed_over)
  source_of = assign_atoms(targets, sources, kinds, origins)
  Match { source_of, source, target, kinds, origins }
}

fn choose_origins(targets: Labels, sources: Labels, is_passed_over: [Bool]?) -> List<Choice> {
  var origins = List<Choice>()
  for kind, wanted in targets.groups {
    if wanted.is_empty() { continue }
    origins.append(match is_passed_over {
      none => pairing.pair_copies(wanted, sources.groups[kind])
      some(marks) => pairing.pair_copies(wanted, pairing.pass_over(sources.groups[kind], marks))
    })
  }

  origins.sort_by_int(choice => choice.targets.first)
  origins
}

fn assign_atoms(targets: Labels, sources: Labels, kinds: Kinds, origins: [Choice]) -> List<u32> {
  (target, source) = (targets.inventory, sources.inventory)
  atom_count = target.runs.sum(run => target.forms[run.form].offsets.size * run.copies)
  var source_of = List.filled(atom_count, u32(0))

  // Each pair of templates is matched once, so copies that are written alike get the same choices.
  var orders = Map<(Size, Size), List<Size>>()
  for choice in origins {
    (to, from) = (target.run_of(choice.targets.first), source.run_of(choice.first_source))
    wanted = target.forms[to.form]
    offered = source.forms[from.form]
    compared = (targets.template_of(to), sources.template_of(from))
    order = orders.get_or_insert_by(compared, () => {
      target_atoms = targets.template(compared.0).atoms[..]
      source_atoms = sources.template(compared.1).atoms[..]
      usual = kinds.known_order(wanted.template, offered.template)
        else isomorphism.find(target_atoms, source_atoms)
        else panic("molecules of one kind match")
      isomorphism.keep_residue_names(target_atoms, source_atoms, usual)
    })

    for n in 0..choice.targets.count {
      first_target = to.first_atom_of(choice.targets.first + n)
      first_source = from.first_atom_of(choice.first_source + n)
      for position, offset in wanted.offsets {
        source_of[first_target + offset] = u32(first_source + offered.offsets[order[position]])
      }
    }
  }

  source_of
}
