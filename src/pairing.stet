// Chooses among interchangeable molecules: which of a kind's copies in the source becomes each of
// its copies in the target. Any choice preserves elements and bonds, so labels decide.

// Molecules that are next to each other, and whose residue numbers count up by one. `names` stands
// for what each is called, such as its residues' names.
pub data Group { molecules: Range, names: u32, first_residue: i32 }

pub data Range { first: u32, count: u32 }

// Some targets of one group, and as many sources of one group, which are paired in order.
pub data Choice { targets: Range, first_source: u32, reason: Reason }

pub type Reason =
  | only_copy       // The source has no other.
  | residue_number  // No other has the same names and residue number.
  | name_and_order  // It's the next one with the same names.
  | order           // It's the next one that was left.

pub fn count_copies(groups: [Group]) -> Size { groups.sum(group => Int(group.molecules.count)) }

// Returns choices that cover each target once, and never use the same source twice.
pub fn pair_copies(targets: [Group], sources: [Group]) -> List<Choice> {
  require count_copies(targets) <= count_copies(sources)

  if count_copies(sources) == 1 {
    first_source = sources[0].molecules.first
    return targets.map(group => Choice {
      targets: group.molecules,
      first_source,
      reason: :only_copy,
    })
  }

  pair_by_number(targets, sources) else pair_in_order(targets, sources)
}

fn Group.residue_end(self) -> Int { Int(@first_residue) + @molecules.count }

fn Group.molecule_numbered(self, residue: Int) -> u32 {
  u32(@molecules.first + (residue - @first_residue))
}

// Whether all its labels come before all the other's, by names and then by number.
fn Group.precedes(self, other: Group) -> Bool {
  (@names, @residue_end()) <= (other.names, Int(other.first_residue))
}

// Numbers are used for all the copies or for none, because two programs' numbers may overlap by
// chance. So every target needs a label of its own, which exactly one source has.
fn pair_by_number(targets: [Group], sources: [Group]) -> List<Choice>? {
  sorted = targets.sorted_by(group => (group.names, group.first_residue))
  for n in 1..sorted.size {
    if not sorted[n - 1].precedes(sorted[n]) { return none }
  }

  var choices = List<Choice>(), unpaired: Int = count_copies(targets)
  for source in sources {
    for target in sorted[sorted.partition_point(group => group.precedes(source))..] {
      if source.precedes(target) { break }
      start = Int(max(target.first_residue, source.first_residue))
      count = min(target.residue_end(), source.residue_end()) - start
      unpaired -= count
      if unpaired < 0 { return none }
      choices.push(Choice {
        targets: Range { first: target.molecule_numbered(start), count: u32(count) },
        first_source: source.molecule_numbered(start),
        reason: :residue_number,
      })
    }
  }

  if unpaired > 0 { return none }
  choices.sort_by_int(choice => choice.targets.first)
  for n in 1..choices.size {
    Range { first, count } = choices[n - 1].targets
    if first + count > choices[n].targets.first { return none }
  }

  choices
}

fn pair_in_order(targets: [Group], sources: [Group]) -> List<Choice> {
  var waiting = Map<u32, Deque<Range>>()
  for group in sources {
    waiting.get_or_insert(group.names, Deque()).push_back(group.molecules)
  }

  // Every target takes its namesake before any takes what's left.
  var choices = List<Choice>(), unpaired = List<Range>()
  for group in targets {
    edit namesakes = waiting.get_or_insert(group.names, Deque())
    rest = pair_with_next(group.molecules, edit namesakes, :name_and_order, edit choices)
    if rest.count > 0 { unpaired.push(rest) }
  }

  var unclaimed = List<Range>(), left = Deque<Range>()
  for _, queue in waiting {
    for range in queue { unclaimed.push(range) }
  }

  unclaimed.sort_by_int(range => range.first)
  for range in unclaimed { left.push_back(range) }
  for range in unpaired { _ = pair_with_next(range, edit left, :order, edit choices) }
  choices
}

// Pairs the targets with the first sources in the queue. Returns those that there were none for.
fn pair_with_next(
  targets: Range,
  edit queue: Deque<Range>,
  reason: Reason,
  edit choices: List<Choice>,
) -> Range {
  var rest = targets
  while rest.count > 0 and queue.pop_front() is some(sources) {
    count = min(rest.count, sources.count)
    choices.push(Choice { targets: Range { ..rest, count }, first_source: sources.first, reason })
    rest = rest.after(count)
    if count < sources.count { queue.push_front(sources.after(count)) }
  }

  rest
}

fn Range.after(self, count: u32) -> Range { Range { first: @first + count, count: @count - count } }
