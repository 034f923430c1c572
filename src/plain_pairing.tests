// The plain version of pairing.stet, which looks labels up in maps.

// `names` is what a molecule is called, such as its residues' names. A source that's passed over is
// never chosen, but it still counts wherever a reason says that there's no other.
pub data Label { names: Str, first_residue: Int, is_passed_over: Bool = false }

pub data Choice { source: Size, reason: Reason }

pub type Reason =
  | only_copy       // The source has no other.
  | residue_number  // No other has the same names and residue number.
  | name_and_order  // It's the next one with the same names.
  | number_only     // No other that was left has the same residue number.
  | order           // It's the next one that was left.

// Returns a choice for each target, and never the same source twice.
pub fn pair_copies(targets: [Label], sources: [Label]) -> List<Choice> {
  require targets.size <= sources.count(label => not label.is_passed_over)

  if sources.size == 1 {
    return targets.map(_ => Choice { source: 0, reason: :only_copy })
  }

  pair_by_number(targets, sources) else pair_in_order(targets, sources)
}

// Numbers are used for all the copies or for none, because two programs' numbers may overlap by
// chance.
fn pair_by_number(targets: [Label], sources: [Label]) -> List<Choice>? {
  var unclaimed = Map<Label, Size>(), repeated = Set<Label>()
  for source, listed in sources {
    label = Label { ..listed, is_passed_over: false }
    if unclaimed.has(label) { repeated.add(label) } else { unclaimed[label] = source }
  }

  var choices = List<Choice>()
  for label in targets {
    if repeated.has(label) { return none }
    source = try unclaimed.swap_remove(label)
    if sources[source].is_passed_over { return none }
    choices.push(Choice { source, reason: :residue_number })
  }

  choices
}

fn pair_in_order(targets: [Label], sources: [Label]) -> List<Choice> {
  var waiting = Map<Text, Deque<Size>>()
  for source, label in sources {
    if label.is_passed_over { continue }
    waiting.get_or_insert(label.names, Deque()).push_back(source)
  }

  // Every target takes its namesake before any takes what's left.
  var namesakes = List<Size?>()
  for label in targets {
    namesakes.push(waiting.get_or_insert(label.names, Deque()).pop_front())
  }

  var left = List<Size>()
  for _, queue in waiting {
    for source in queue { left.push(source) }
  }

  left.sort()
  numbers = List
    .filled_by(targets.size, target => target)
    .filter(target => namesakes[target] is none)
    .map(target => targets[target].first_residue)
  is_by_number = Set.of(numbers).size == numbers.size
    and numbers.all(number => left.count(source => sources[source].first_residue == number) == 1)
    and not sources.any(label => label.is_passed_over and numbers.has(label.first_residue))

  var choices = List<Choice>(), next = 0
  for target, namesake in namesakes {
    if namesake is some(source) {
      choices.push(Choice { source, reason: :name_and_order })
    } else if is_by_number {
      source = left.first_where(one => sources[one].first_residue == targets[target].first_residue)
        else panic("it was counted")
      choices.push(Choice { source, reason: :number_only })
    } else {
      choices.push(Choice { source: left[next], reason: :order })
      next += 1
    }
  }

  choices
}
