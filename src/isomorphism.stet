// Matches the atoms of two molecules, by refining, choosing where that leaves a choice, and going
// back on a choice that leads nowhere.
import graph
import ./atoms { Atom }
import ./partition { Partition }

// Returns the source atom for each target atom, or none if no match preserves elements, bonds and
// the hands that the atoms have. Names never decide whether there's a match. They only choose among
// interchangeable atoms.
pub fn find(target: [Atom], source: [Atom]) -> List<Size>? {
  complete(try Partition.of(target, source))
}

// Returns a match in which every atom keeps its residue name, if there is one. That's `usual`, the
// one that `find` gave, if it does so or none does. Names that only one molecule has count as one.
pub fn keep_residue_names(target: [Atom], source: [Atom], take usual: List<Size>) -> List<Size> {
  if all_agree(target, source, usual, (one, other) => one.residue_name == other.residue_name) {
    return usual
  }

  shared = residue_names(target).intersection(residue_names(source))
  if all_agree(
    target,
    source,
    usual,
    (one, other) => name_key(one, shared) == name_key(other, shared),
  ) {
    return usual
  }

  var cells = Partition.of(target, source) else panic("`usual` is a match")
  if not cells.separate(atom => name_key(atom, shared)) { return usual }
  complete(cells) else usual
}

fn all_agree(target: [Atom], source: [Atom], order: [Size], agree: fn(Atom, Atom) -> Bool) -> Bool {
  for atom, origin in order {
    if not agree(target[atom], source[origin]) { return false }
  }

  true
}

fn residue_names(molecule: [Atom]) -> Set<Text> {
  var names = Set<Text>()
  for atom in molecule { names.add(atom.residue_name) }
  names
}

fn name_key(atom: Atom, shared: Set<Text>) -> u32 {
  u32(shared.position(atom.residue_name) else shared.size)
}

fn complete(take cells: Partition) -> List<Size>? {
  everything: List<Size> = List.filled_by(cells.target.size, atom => atom)
  if not settle(edit cells, everything) { return none }
  everything.map(atom => cells.candidates(atom)[0])
}

// Returns the sets of two or more atoms that could take each other's places in a match. Each set is
// in rising order, and so are the sets. Sharing a cell isn't enough, since refining can't tell
// some rings apart, so each exchange is shown by a match of the molecule with itself.
pub fn interchangeable_sets(molecule: [Atom]) -> List<List<Size>> {
  var cells = Partition.of(molecule, molecule) else panic("a molecule matches itself")

  // Pin atoms to themselves until all are settled, and then release them in reverse. Most of the
  // molecule is pinned during each search, which keeps the search to a few atoms.
  var pinned = List<(Size, Size)>()
  for atom in 0..molecule.size {
    if cells.is_settled(atom) { continue }
    pinned.push((atom, cells.checkpoint()))
    if not cells.pair(atom, atom) { panic("an atom matches itself") }
  }

  var sets = graph.UnionFind.new()
  for (atom, checkpoint) in reverse pinned {
    cells.undo(checkpoint)
    region = region_around(cells, atom)
    for candidate in cells.candidates(atom).sorted() {
      if sets.find(candidate) == sets.find(atom) { continue }
      if cells.pair(atom, candidate) and settle(edit cells, region) {
        for moved in region { _ = sets.union(moved, cells.candidates(moved)[0]) }
      }

      cells.undo(checkpoint)
    }
  }

  var members = Map<Size, List<Size>>()
  for atom in 0..molecule.size { members.get_or_insert(sets.find(atom), []).push(atom) }
  members.values().filter(set => set.size > 1)
}

// Leaves each of these target atoms with one candidate, or returns false if that can't be done.
//
// It never goes back into a region that it has finished. Regions share no bonds or centers, so if
// one fits in two places, those places are alike, and what's left is the same either way. Without
// that, a mismatch would be found again for every way to turn a protein's methyl groups.
fn settle(edit cells: Partition, target_atoms: [Size]) -> Bool {
  // Atoms that can keep their names choose first, so that no other atom takes their namesakes. In a
  // periodic sheet one cell holds every atom, so a cell's names are listed once between choices.
  var names_in_cell = Map<Size, Set<Text>>()
  for atom in target_atoms {
    if cells.is_settled(atom) { continue }
    names = names_in_cell.get_or_insert_by(cells.cell_of(atom), () => candidate_names(cells, atom))
    if not names.has(cells.target[atom].name) { continue }
    if not settle_region(edit cells, atom) { return false }
    names_in_cell = Map()
  }

  for atom in target_atoms {
    if not cells.is_settled(atom) and not settle_region(edit cells, atom) { return false }
  }

  true
}

fn settle_region(edit cells: Partition, atom: Size) -> Bool {
  region = region_around(cells, atom)
  checkpoint = cells.checkpoint()
  for candidate in preferred_candidates(cells, atom) {
    if cells.pair(atom, candidate) and settle(edit cells, region) { return true }
    cells.undo(checkpoint)
  }

  false
}

// The unsettled target atoms that bonds lead to from `start` without passing a settled one. A
// settled center may be passed, since its hand ties its neighbors' choices together.
fn region_around(cells: Partition, start: Size) -> List<Size> {
  var region: List<Size> = [start], seen = Set.of([start]), next = 0
  while next < region.size {
    for neighbor in cells.target[region[next]].bonded {
      if not cells.is_settled(neighbor) {
        if seen.add(neighbor) { region.push(neighbor) }
      } else if cells.target[neighbor].hand is not none {
        for other in cells.target[neighbor].bonded {
          if not cells.is_settled(other) and seen.add(other) { region.push(other) }
        }
      }
    }

    next += 1
  }

  region.sort()
  region
}

fn candidate_names(cells: Partition, atom: Size) -> Set<Text> {
  Set.of(cells.candidates(atom).map(candidate => cells.source[candidate].name))
}

// Orders the candidates: those of the same name first, then of the same residue, then as listed.
fn preferred_candidates(cells: Partition, atom: Size) -> List<Size> {
  wanted = cells.target[atom]
  cells.candidates(atom).sorted_by(candidate => {
    offered = cells.source[candidate]
    (offered.name != wanted.name, offered.residue_number != wanted.residue_number, candidate)
  })
}
