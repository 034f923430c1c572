// Chooses among interchangeable molecules: which of a kind's copies in the source becomes each of
// its copies in the target. Any choice preserves elements and bonds, so labels decide.

// Molecules that are next to each other, and whose residue numbers count up by one. `names` stands
// for what each is called, such as its residues' names. Sources that are passed over are never
// chosen, but they still count wherever a reason says that there's no other.
pub data Group { molecules: Range, names: u32, first_residue: i32, is_passed_over: Bool = false }

pub data Range { first: u32, count: u32 }

// Some targets of one group, and as many sources of one group, which are paired in order.
pub data Choice { targets: Range, first_source: u32, reason: Reason }

pub type Reason =
  | only_copy       // The source has no other.
  | residue_number  // No other has the same names and residue number.
  | name_and_order  // It's the next one with the same names.
  | number_only     // No other that was left has the same residue number.
  | order           // It's the next one that was left.

pub fn count_copies(groups: [Group]) -> Size { groups.sum(group => Int(group.molecules.count)) }

// Divides the groups, so that just these molecules are passed over.
pub fn pass_over(groups: [Group], is_passed_over: [Bool]) -> List<Group> {
  var divided = List<Group>()
  for group in groups {
    Range { first, count } = group.molecules
    var done: u32 = 0
    for alike in is_passed_over[first..][..count].chunks_by(is_passed => is_passed) {
      divided.push(Group { ..group.part(done, u32(alike.size)), is_passed_over: alike[0] })
      done += u32(alike.size)
    }
  }

  divided
}

// Returns choices that cover each target once, and never use the same source twice.
pub fn pair_copies(targets: [Group], sources: [Group]) -> List<Choice> {
  require count_copies(targets) <= count_copies(sources.filter(group => not group.is_passed_over))

  if count_copies(sources) == 1 {
    first_source = sources[0].molecules.first
    return targets.map(group => Choice {
      targets: group.molecules,
      first_source,
      reason: :only_copy,
    })
  }

  pair_by_number(targets, sources, :residue_number) else pair_by_name(targets, sources)
}

fn Group.residue_end(self) -> Int { Int(@first_residue) + @molecules.count }

fn Group.molecule_numbered(self, residue: Int) -> u32 {
  u32(@molecules.first + (residue - @first_residue))
}

// Whether all its labels come before all the other's, by names and then by number.
fn Group.precedes(self, other: Group) -> Bool {
  (@names, @residue_end()) <= (other.names, Int(other.first_residue))
}

// Numbers are used for all the copies or for none, because two programs' numbers may overlap by
// chance. So every target needs a label of its own, which exactly one source has.
fn pair_by_number(targets: [Group], sources: [Group], reason: Reason) -> List<Choice>? {
  sorted = targets.sorted_by(group => (group.names, group.first_residue))
  for n in 1..sorted.size {
    if not sorted[n - 1].precedes(sorted[n]) { return none }
  }

  var choices = List<Choice>(), unpaired: Int = count_copies(targets)
  for source in sources {
    for target in sorted[sorted.partition_point(group => group.precedes(source))..] {
      if source.precedes(target) { break }
      if source.is_passed_over { return none }
      start = Int(max(target.first_residue, source.first_residue))
      count = min(target.residue_end(), source.residue_end()) - start
      unpaired -= count
      if unpaired < 0 { return none }
      choices.push(Choice {
        targets: Range { first: target.molecule_numbered(start), count: u32(count) },
        first_source: source.molecule_numbered(start),
        reason,
      })
    }
  }

  if unpaired > 0 { return none }
  choices.sort_by_int(choice => choice.targets.first)
  for n in 1..choices.size {
    Range { first, count } = choices[n - 1].targets
    if first + count > choices[n].targets.first { return none }
  }

  choices
}

// Every target takes its namesake before any takes what's left.
fn pair_by_name(targets: [Group], sources: [Group]) -> List<Choice> {
  var waiting = Map<u32, Deque<Group>>()
  for group in sources {
    if not group.is_passed_over { waiting.get_or_insert(group.names, Deque()).push_back(group) }
  }

  var choices = List<Choice>(), unpaired = List<Group>()
  for group in targets {
    edit namesakes = waiting.get_or_insert(group.names, Deque())
    rest = pair_with_next(group, edit namesakes, :name_and_order, edit choices) else continue
    unpaired.push(rest.without_names())
  }

  if unpaired.is_empty() { return choices }
  var left = sources.filter(group => group.is_passed_over).map(group => group.without_names())
  for _, queue in waiting {
    for group in queue { left.push(group.without_names()) }
  }

  left.sort_by_int(group => group.molecules.first)
  choices.append(pair_by_number(unpaired, left, :number_only) else pair_in_order(unpaired, left))
  choices
}

fn pair_in_order(targets: [Group], sources: [Group]) -> List<Choice> {
  var choices = List<Choice>(), queue = Deque<Group>()
  for group in sources {
    if not group.is_passed_over { queue.push_back(group) }
  }

  for group in targets { _ = pair_with_next(group, edit queue, :order, edit choices) }
  choices
}

// Pairs the targets with the first sources in the queue. Returns those that there were none for.
fn pair_with_next(
  targets: Group,
  edit queue: Deque<Group>,
  reason: Reason,
  edit choices: List<Choice>,
) -> Group? {
  var rest = targets
  while queue.pop_front() is some(sources) {
    count = min(rest.molecules.count, sources.molecules.count)
    first_source = sources.molecules.first
    choices.push(Choice { targets: Range { ..rest.molecules, count }, first_source, reason })
    if sources.after(count) is some(others) { queue.push_front(others) }
    rest = try rest.after(count)
  }

  rest
}

fn Group.without_names(self) -> Group { Group { ..self, names: 0 } }

// All but its first molecules, or none if that leaves nothing.
fn Group.after(self, count: u32) -> Group? {
  if count == @molecules.count { none } else { @part(count, @molecules.count - count) }
}

fn Group.part(self, skipped: u32, count: u32) -> Group {
  Group {
    ..self,
    molecules: Range { first: @molecules.first + skipped, count },
    first_residue: i32(Int(@first_residue) + skipped),
  }
}
