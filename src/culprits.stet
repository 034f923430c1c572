// Finds the center to name when a molecule is in the source only with other hands.
import parallel
import ./atoms { Atom, Hand, has_centers, without_hands }
import ./isomorphism
import ./partition { Partition }

// `is_alone` says that the molecules would match if just this atom's hand were different.
type Culprit { atom: Size, is_alone: Bool }

// Returns a target atom whose hand differs from that in one of the source molecules, or none if
// they all have other elements or bonds. None of them may match the target as it is.
pub fn find(target: [Atom], sources: [[Atom]]) -> Size? {
  culprits = parallel.map(sources, source => compare(target, source)).filter_map(found => found)
  (culprits.first_where(culprit => culprit.is_alone) else culprits.first())?.atom
}

// Any one match can mirror many centers that another would keep, such as every CH2. So this looks
// for a few groups of look-alike atoms whose hands no match keeps. If one atom alone is at fault,
// it has to be among them.
fn compare(target: [Atom], source: [Atom]) -> Culprit? {
  if target.size != source.size or not (has_centers(target) or has_centers(source)) { return none }
  groups = try list_groups(target, source)
  last = try find_clash(target, source, [], groups)

  var clashing: List<Group> = [groups[last]], earlier = groups[..last]
  while find_clash(target, source, clashing, earlier) is some(next) {
    clashing.push(earlier[next])
    earlier = earlier[..next]
  }

  suspects = clashing.flat_map(group => group.targets)
  if suspects.first_where(atom => is_alone(target, source, atom)) is some(atom) {
    return Culprit { atom, is_alone: true }
  }

  order = find_keeping(target, source, groups[..last]) else panic("these groups don't clash")
  atom = groups[last].targets.first_where(atom => not keeps_hand(target, source, order, atom))
    else panic("no match keeps this group's hands too")
  Culprit { atom, is_alone: false }
}

// No match keeps the hands in all of these groups. Returns the first of `others` that can't be kept
// along with those before it and `required`, or none if `required` can't be kept even on their own.
fn find_clash(target: [Atom], source: [Atom], required: [Group], others: [Group]) -> Size? {
  if find_keeping(target, source, required) is none { return none }
  List.filled_by(others.size, n => n).partition_point(n => {
    find_keeping(target, source, required + others[..=n]) is not none
  })
}

// Atoms that refining by elements and bonds doesn't tell apart. Every match pairs them together.
type Group { targets: List<Size>, sources: List<Size> }

// The target's centers come first, both among the groups and within each.
fn list_groups(target: [Atom], source: [Atom]) -> List<Group>? {
  (bare_target, bare_source) = (without_hands(target), without_hands(source))
  cells = try Partition.of(bare_target, bare_source)
  atoms: List<Size> = List.filled_by(target.size, atom => atom)
  var by_cell = Map<Size, List<Size>>()
  for atom in atoms.sorted_by(atom => target[atom].hand is none) {
    by_cell.get_or_insert(cells.cell_of(atom), []).push(atom)
  }

  by_cell.values().map(targets => Group { targets, sources: cells.candidates(targets[0]) })
}

// Returns a match that keeps the hands in these groups.
fn find_keeping(target: [Atom], source: [Atom], groups: [Group]) -> List<Size>? {
  var wanted = without_hands(target), offered = without_hands(source)
  for group in groups {
    for atom in group.targets { wanted[atom].hand = target[atom].hand }
    for atom in group.sources { offered[atom].hand = source[atom].hand }
  }

  isomorphism.find(wanted, offered)
}

// An atom with three bonds can also differ by being flat in one molecule.
fn is_alone(target: [Atom], source: [Atom], atom: Size) -> Bool {
  var changed = copy target
  hands: [Hand?; 3] = [:left, :right, none]
  hands.any(hand => {
    changed[atom].hand = hand
    hand != target[atom].hand and isomorphism.find(changed, source) is not none
  })
}

fn keeps_hand(target: [Atom], source: [Atom], order: [Size], atom: Size) -> Bool {
  var hand = target[atom].hand
  neighbors = target[atom].bonded[..]
  for n, later in neighbors {
    for earlier in neighbors[..n] {
      if order[earlier] > order[later] { hand = hand?.mirrored() }
    }
  }

  hand == source[order[atom]].hand
}
