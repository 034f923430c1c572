// Chooses among interchangeable molecules: which of a kind's copies in the source becomes each of
// its copies in the target. Any choice preserves elements and bonds, so labels decide.

// `names` stands for what a molecule is called, such as its residues' names.
pub data Label { names: u32, first_residue: i32 }

pub data Choice { source: u32, reason: Reason }

pub type Reason =
  | only_copy       // The source has no other.
  | residue_number  // No other has the same names and residue number.
  | name_and_order  // It's the next one with the same names.
  | order           // It's the next one that was left.

// Returns a choice for each target, and never the same source twice.
pub fn pair_copies(targets: [Label], sources: [Label]) -> List<Choice> {
  require targets.size <= sources.size

  if sources.size == 1 {
    return targets.map(_ => Choice { source: 0, reason: :only_copy })
  }

  pair_by_number(targets, sources) else pair_in_order(targets, sources)
}

// Numbers are used for all the copies or for none, because two programs' numbers may overlap by
// chance.
fn pair_by_number(targets: [Label], sources: [Label]) -> List<Choice>? {
  sorted = positions_sorted_by(sources, label => label.rank())
  var is_claimed = List.filled(sources.size, false), choices = List<Choice>(), next = 0
  for label in targets {
    // Both systems usually count upward, so the source to try is the one after the last.
    at = if next < sorted.size and sources[sorted[next]] == label {
      next
    } else {
      sorted.partition_point(source => sources[source].rank() < label.rank())
    }

    source = try sorted.get(at)
    next = at + 1
    is_repeated = next < sorted.size and sources[sorted[next]] == label
    if sources[source] != label or is_repeated or is_claimed[source] { return none }
    is_claimed[source] = true
    choices.push(Choice { source, reason: :residue_number })
  }

  choices
}

// A number that differs for every label.
inline fn Label.rank(self) -> Int { (Int(@first_residue) << 32) + @names }

// Labels with the same key stay in order.
fn positions_sorted_by(labels: [Label], key: fn(Label) -> Int) -> List<u32> {
  var positions = List.filled_by(labels.size, position => u32(position))
  if not labels.is_sorted_by(label => key(label)) {
    positions.sort_by_int(position => key(labels[position]))
  }

  positions
}

fn pair_in_order(targets: [Label], sources: [Label]) -> List<Choice> {
  // For each name, the range of `sorted` that's still waiting.
  sorted = positions_sorted_by(sources, label => label.names)
  var waiting = Map<u32, (Size, Size)>(), start = 0
  for namesakes in sorted.chunks_by(source => sources[source].names) {
    waiting[sources[namesakes[0]].names] = (start, start + namesakes.size)
    start += namesakes.size
  }

  // Every target takes its namesake before any takes what's left.
  var choices = List.filled(targets.size, Choice { source: 0, reason: :order })
  var is_claimed = List.filled(sources.size, false), target = 0
  for alike in targets.chunks_by(label => label.names) {
    if edit waiting.get(alike[0].names) is some(range) {
      for n, source in sorted[range.0..range.1].first_items(alike.size) {
        choices[target + n] = Choice { source, reason: :name_and_order }
        is_claimed[source] = true
      }

      range.0 = min(range.0 + alike.size, range.1)
    }

    target += alike.size
  }

  var next = 0
  for edit choice in choices {
    if choice.reason is not :order { continue }
    while is_claimed[next] { next += 1 }
    choice.source = u32(next)
    next += 1
  }

  choices
}
