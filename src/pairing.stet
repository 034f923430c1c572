// Chooses among interchangeable molecules: which of a kind's copies in the source becomes each of
// its copies in the target. Any choice preserves elements and bonds, so labels decide.

// Molecules that are next to each other, and whose residue numbers count up by one. `names` stands
// for what each is called, such as its residues' names. Sources that are passed over are never
// chosen, but they still count wherever a reason says that there's no other.
pub data Group { molecules: Range, names: u32, first_residue: i32, is_passed_over: Bool = false }

pub data Range { first: u32, count: u32 }

// Some targets of one group, and as many sources of one group, which are paired in order.
pub data Choice { targets: Range, first_source: u32, reason: Reason }

pub type Reason =
  | only_copy         // The source has no other.
  | residue_number    // No other has the same names and residue number.
  | name_and_order    // It's the next one that was left with the same names.
  | number_only       // No other that was left has the same residue number.
  | number_and_order  // It's the next of several that `residue_number` or `number_only` would fit.
  | order             // It's the next one that was left.

pub fn count_copies(groups: [Group]) -> Size { groups.sum(group => Int(group.molecules.count)) }

// Divides the groups, so that just these molecules are passed over.
pub fn pass_over(groups: [Group], is_passed_over: [Bool]) -> List<Group> {
  var divided = List<Group>()
  for group in groups {
    Range { first, count } = group.molecules
    var done: u32 = 0
    for alike in is_passed_over[first..][..count].chunks_by(is_passed => is_passed) {
      divided.push(Group { ..group.subgroup(done, u32(alike.size)), is_passed_over: alike[0] })
      done += u32(alike.size)
    }
  }

  divided
}

// Returns choices that cover each target once, and never use the same source twice.
pub fn pair_copies(targets: [Group], sources: [Group]) -> List<Choice> {
  require count_copies(targets) <= count_copies(sources.filter(group => not group.is_passed_over))

  if count_copies(sources) == 1 {
    first_source = sources[0].molecules.first
    return targets.map(group => Choice {
      targets: group.molecules,
      first_source,
      reason: :only_copy,
    })
  }

  var pairing = Pairing { targets, sources }
  pairing.by_number(:residue_number)
  pairing.by_name()
  pairing.forget_names()
  pairing.by_number(:number_only)
  pairing.in_order()
  take pairing.choices
}

// The choices so far, and the groups that they leave for the next rule, in the systems' orders.
type Pairing { targets: List<Group>, sources: List<Group>, choices: List<Choice> = [] }

// Two programs' numbers may overlap by chance. So this does nothing unless each target could have a
// different source with its label. `if_only` is the reason where just one source has that label.
fn Pairing.by_number(edit self, if_only: Reason) {
  if @targets.is_empty() { return }
  cuts = list_cuts(@targets, @sources)
  (targets, sources) = (cut_and_sort(@targets, cuts), cut_and_sort(@sources, cuts))
  var next = Pairing { targets: [], sources: [] }, later = targets[..]
  for offered in sources.chunks_by(group => group.label()) {
    count = later.find_where(group => group.label() != offered[0].label()) else later.size
    if count > offered.size { return }
    next.add_alike(
      later[..count],
      offered,
      if offered.size == 1 { if_only } else { :number_and_order },
    )
    later = later[count..]
  }

  if not later.is_empty() { return }
  @choices.append(take next.choices)
  (@targets, @sources) = (in_system_order(take next.targets), in_system_order(take next.sources))
}

// Takes in groups that all have the same labels, and gives each target the next source that's free.
fn Pairing.add_alike(edit self, targets: [Group], sources: [Group], reason: Reason) {
  var unpaired = targets
  for source in sources {
    if unpaired.first() is some(target) and not source.is_passed_over {
      first_source = source.molecules.first
      @choices.push(Choice { targets: target.molecules, first_source, reason })
      unpaired = unpaired[1..]
    } else {
      @sources.push(source)
    }
  }

  @targets.extend(unpaired)
}

// The first molecule's names and residue number, as one number. The others' count up from it.
fn Group.label(self) -> Int { (Int(@names) << 32) + @first_residue }

// The labels where a group begins or ends, in order.
fn list_cuts(targets: [Group], sources: [Group]) -> List<Int> {
  var cuts = List<Int>()
  for groups in [targets, sources] {
    for group in groups {
      cuts.extend([group.label(), group.label() + group.molecules.count])
    }
  }

  cuts.sort_by_int(label => label)
  cuts.dedup()
  cuts
}

// Divides the groups at the cuts, so that any two have the same labels or none in common.
fn cut_and_sort(groups: [Group], cuts: [Int]) -> List<Group> {
  var divided = List<Group>()
  for group in groups {
    var done: u32 = 0
    for cut in cuts[cuts.partition_point(label => label <= group.label())..] {
      end = u32(cut - group.label())
      divided.push(group.subgroup(done, end - done))
      if end == group.molecules.count { break }
      done = end
    }
  }

  divided.sort_by_int(group => group.label())
  divided
}

fn in_system_order(take groups: List<Group>) -> List<Group> {
  var sorted = groups
  sorted.sort_by_int(group => group.molecules.first)
  sorted
}

// Every target takes its namesake before any takes what's left.
fn Pairing.by_name(edit self) {
  if @targets.is_empty() { return }
  var waiting = Map<u32, Deque<Group>>()
  for group in @sources {
    if not group.is_passed_over { waiting.get_or_insert(group.names, Deque()).push_back(group) }
  }

  for group in replace(edit @targets, []) {
    edit namesakes = waiting.get_or_insert(group.names, Deque())
    rest = pair_with_next(group, edit namesakes, :name_and_order, edit @choices) else continue
    @targets.push(rest)
  }

  var left = @sources.filter(group => group.is_passed_over)
  for _, queue in waiting {
    for group in queue { left.push(group) }
  }

  @sources = in_system_order(left)
}

fn Pairing.forget_names(edit self) {
  for edit group in @targets { group.names = 0 }
  for edit group in @sources { group.names = 0 }
}

fn Pairing.in_order(edit self) {
  var queue = Deque<Group>()
  for group in @sources {
    if not group.is_passed_over { queue.push_back(group) }
  }

  for group in @targets { _ = pair_with_next(group, edit queue, :order, edit @choices) }
}

// Pairs the targets with the first sources in the queue. Returns those that there were none for.
fn pair_with_next(
  targets: Group,
  edit queue: Deque<Group>,
  reason: Reason,
  edit choices: List<Choice>,
) -> Group? {
  var rest = targets
  while queue.pop_front() is some(sources) {
    count = min(rest.molecules.count, sources.molecules.count)
    first_source = sources.molecules.first
    choices.push(Choice { targets: Range { ..rest.molecules, count }, first_source, reason })
    if sources.after(count) is some(others) { queue.push_front(others) }
    rest = try rest.after(count)
  }

  rest
}

// All but its first molecules, or none if that leaves nothing.
fn Group.after(self, count: u32) -> Group? {
  if count == @molecules.count { none } else { @subgroup(count, @molecules.count - count) }
}

fn Group.subgroup(self, skipped: u32, count: u32) -> Group {
  Group {
    ..self,
    molecules: Range { first: @molecules.first + skipped, count },
    first_residue: i32(Int(@first_residue) + skipped),
  }
}
