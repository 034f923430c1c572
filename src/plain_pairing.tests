// The plain version of pairing.stet, which pairs one molecule at a time.

// `names` is what a molecule is called, such as its residues' names. A source that's passed over is
// never chosen, but it still counts wherever a reason says that there's no other.
pub data Label { names: Str, first_residue: Int, is_passed_over: Bool = false }

pub data Choice { source: Size, reason: Reason }

pub type Reason =
  | only_copy         // The source has no other.
  | residue_number    // No other has the same names and residue number.
  | name_and_order    // It's the next one that was left with the same names.
  | number_only       // No other that was left has the same residue number.
  | number_and_order  // It's the next of several that `residue_number` or `number_only` would fit.
  | order             // It's the next one that was left.

// Returns a choice for each target, and never the same source twice.
pub fn pair_copies(targets: [Label], sources: [Label]) -> List<Choice> {
  require targets.size <= sources.count(label => not label.is_passed_over)

  if sources.size == 1 {
    return targets.map(_ => Choice { source: 0, reason: :only_copy })
  }

  var choices = List<Choice?>.filled(targets.size, none)
  pair_by_number(targets, sources, edit choices, :residue_number, (target, source) => {
    target.names == source.names and target.first_residue == source.first_residue
  })

  pair_with_next(targets, sources, edit choices, :name_and_order, (target, source) => {
    target.names == source.names
  })

  pair_by_number(targets, sources, edit choices, :number_only, (target, source) => {
    target.first_residue == source.first_residue
  })

  pair_with_next(targets, sources, edit choices, :order, (_, _) => true)
  choices.map(choice => choice else panic("there are enough sources"))
}

// This is used only if each target that's left could have a different source that fits it, counting
// those that are passed over.
fn pair_by_number(
  targets: [Label],
  sources: [Label],
  edit choices: [Choice?],
  if_only: Reason,
  fits: fn(Label, Label) -> Bool,
) {
  unpaired = positions(targets).filter(target => choices[target] is none)
  left = sources_left(sources, choices)
  counts = targets.map(target => left.count(source => fits(target, sources[source])))
  for target in unpaired {
    if unpaired.count(other => fits(targets[target], targets[other])) > counts[target] { return }
  }

  pair_with_next(targets, sources, edit choices, if_only, fits)
  for target in unpaired {
    if counts[target] > 1 and edit choices[target] is some(choice) {
      choice.reason = :number_and_order
    }
  }
}

// Each target that's left takes the first free source that fits it, if there is one.
fn pair_with_next(
  targets: [Label],
  sources: [Label],
  edit choices: [Choice?],
  reason: Reason,
  fits: fn(Label, Label) -> Bool,
) {
  for target, label in targets {
    if choices[target] is not none { continue }
    choices[target] = sources_left(sources, choices)
      .first_where(source => not sources[source].is_passed_over and fits(label, sources[source]))
      .map(source => Choice { source, reason })
  }
}

fn sources_left(sources: [Label], choices: [Choice?]) -> List<Size> {
  taken = Set.of(choices.filter_map(choice => choice?.source))
  positions(sources).filter(source => not taken.has(source))
}

fn positions(labels: [Label]) -> List<Size> { List.filled_by(labels.size, n => Size(n)) }
