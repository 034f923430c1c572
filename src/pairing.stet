// Chooses among interchangeable molecules: which of a kind's copies in the source becomes each of
// its copies in the target. Any choice preserves elements and bonds, so labels decide.

// `names` stands for what a molecule is called, such as its residues' names.
pub data Label { names: u32, first_residue: i32 }

pub data Choice { source: u32, reason: Reason }

pub type Reason =
  | only_copy       // The source has no other.
  | residue_number  // No other has the same names and residue number.
  | name_and_order  // It's the next one with the same names.
  | order           // It's the next one that was left.

// Returns a choice for each target, and never the same source twice.
pub fn pair_copies(targets: [Label], sources: [Label]) -> List<Choice> {
  require targets.size <= sources.size

  if sources.size == 1 {
    return targets.map(_ => Choice { source: 0, reason: :only_copy })
  }

  pair_by_number(targets, sources) else pair_in_order(targets, sources)
}

// Numbers are used for all the copies or for none, because two programs' numbers may overlap by
// chance.
fn pair_by_number(targets: [Label], sources: [Label]) -> List<Choice>? {
  var unclaimed = Map<Label, u32>(), repeated = Set<Label>()
  for source, label in sources {
    if unclaimed.has(label) { repeated.add(label) } else { unclaimed[label] = u32(source) }
  }

  var choices = List<Choice>()
  for label in targets {
    if repeated.has(label) { return none }
    choices.push(Choice { source: try unclaimed.swap_remove(label), reason: :residue_number })
  }

  choices
}

fn pair_in_order(targets: [Label], sources: [Label]) -> List<Choice> {
  var waiting = Map<u32, Deque<u32>>()
  for source, label in sources {
    waiting.get_or_insert(label.names, Deque()).push_back(u32(source))
  }

  // Every target takes its namesake before any takes what's left.
  var namesakes = List<u32?>()
  for label in targets {
    namesakes.push(waiting.get_or_insert(label.names, Deque()).pop_front())
  }

  var left = List<u32>()
  for _, queue in waiting {
    for source in queue { left.push(source) }
  }

  left.sort()
  var choices = List<Choice>(), next = 0
  for namesake in namesakes {
    if namesake is some(source) {
      choices.push(Choice { source, reason: :name_and_order })
    } else {
      choices.push(Choice { source: left[next], reason: :order })
      next += 1
    }
  }

  choices
}
