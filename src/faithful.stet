// What makes a match right, and a check of it that shares nothing with the search.
import parallel
import ./atoms { Element, Omissions }
import ./geometry { Shape }
import ./topology { Topology }

inline fn element(system: Topology, atom: Size) -> Element {
  require atom < system.size
  claim never panics
  claim result == system.naming(atom).element

  system.naming(atom).element
}

fn is_omitted(system: Topology, atom: Size, omissions: Omissions) -> Bool {
  require atom < system.size
  spec naming = system.naming(atom)
  claim never panics
  claim result == (omissions.elements.has(naming.element) or omissions.names.has(naming.name))

  omissions.cover(system.naming(atom).element, system.naming(atom).name)
}

pub spec fn preserves_elements(target: Topology, source: Topology, source_of: [u32]) -> Bool {
  source_of.size == target.size and every atom in 0..target.size {
    source_of[atom] < source.size and element(source, source_of[atom]) == element(target, atom)
  }
}

pub spec fn uses_no_atom_twice(source_of: [u32]) -> Bool {
  every a in 0..source_of.size {
    every b in 0..source_of.size { a == b or source_of[a] != source_of[b] }
  }
}

pub spec fn preserves_bonds(target: Topology, source: Topology, source_of: [u32]) -> Bool {
  every a in 0..source_of.size {
    every b in 0..source_of.size {
      target.has_bond(a, b) == source.has_bond(source_of[a], source_of[b])
    }
  }
}

pub spec fn is_retained(source_of: [u32], atom: Int) -> Bool {
  source_of.any(origin => origin == atom)
}

// Whatever a retained atom is bonded to is retained too, unless the user asked to omit it.
spec fn cuts_only_as_asked(source: Topology, source_of: [u32], omissions: Omissions) -> Bool {
  every atom in source_of {
    atom < source.size and every offset in source.role(atom).bond_offsets {
      is_retained(source_of, atom + offset)
        or (0 <= atom + offset < source.size and is_omitted(source, atom + offset, omissions))
    }
  }
}

// The retained atoms are some whole molecules, less only atoms that the user asked to omit.
pub spec fn keeps_molecules_whole(
  source: Topology,
  source_of: [u32],
  omissions: Omissions,
) -> Bool {
  any is_kept: List<Bool> {
    encloses(source, is_kept, source_of) and every atom in 0..source.size {
      if is_kept[atom] {
        is_retained(source_of, atom) or is_omitted(source, atom, omissions)
      }
    }
  }
}

// The marked atoms include the retained ones, and no bond leads away from them.
spec fn encloses(source: Topology, is_marked: [Bool], source_of: [u32]) -> Bool {
  is_marked.size == source.size
    and (every origin in source_of { is_marked.get(origin) == true })
    and every atom, marked in is_marked {
      if marked { is_surrounded(source, is_marked, atom) }
    }
}

// Returns the first atom that a kept molecule loses though the user didn't ask to omit it.
pub fn first_lost(source: Topology, source_of: [u32], omissions: Omissions) -> Size? {
  claim (result is none) == keeps_molecules_whole(source, source_of, omissions)

  is_used = mark_used(source_of, source.size) else panic("the match was checked")
  is_kept = mark_molecules(source, source_of)
  for atom, kept in is_kept {
    if kept and not is_used[atom] and not is_omitted(source, atom, omissions) { return atom }
  }

  none
}

// Returns whether each source atom is in a molecule that has a retained atom.
fn mark_molecules(source: Topology, source_of: [u32]) -> List<Bool> {
  claim encloses(source, result, source_of)
  claim every other: List<Bool> {
    if encloses(source, other, source_of) { is_within(result, other) }
  }

  var is_marked = List.filled(source.size, false), waiting = List<Size>()
  for done, origin in source_of {
    invariant is_marked.size == source.size and waiting.is_empty()
    invariant every earlier in source_of[..done] { is_marked.get(earlier) == true }
    invariant every atom, marked in is_marked {
      if marked { is_surrounded(source, is_marked, atom) }
    }

    if is_marked[origin] { continue }
    is_marked[origin] = true
    waiting.push(origin)
    while not waiting.is_empty() {
      invariant is_marked.size == source.size
      invariant every atom in waiting { is_marked.get(atom) == true }
      invariant every atom, marked in is_marked {
        if marked { waiting.has(atom) or is_surrounded(source, is_marked, atom) }
      }

      next = waiting.pop() else panic("it isn't empty")
      mark_neighbors(source, next, edit is_marked, edit waiting)
    }
  }

  is_marked
}

// Marks the atoms that are bonded to `atom`, and adds those that weren't marked to `waiting`.
inline fn mark_neighbors(
  source: Topology,
  atom: Size,
  edit is_marked: [Bool],
  edit waiting: List<Size>,
) {
  require atom < source.size and is_marked.size == source.size
  claim every other, marked in is_marked {
    marked == ((old is_marked)[other] or source.has_bond(atom, other))
  }

  claim every other: Size {
    waiting.has(other)
      == ((old waiting).has(other)
        or (source.has_bond(atom, other) and (old is_marked).get(other) == false))
  }

  for offset in source.role(atom).bond_offsets {
    if not replace(edit is_marked[atom + offset], true) { waiting.push(atom + offset) }
  }
}

spec fn is_surrounded(source: Topology, is_marked: [Bool], atom: Int) -> Bool {
  0 <= atom < source.size
    and every offset in source.role(atom).bond_offsets { is_marked.get(atom + offset) == true }
}

spec fn is_within(inner: [Bool], outer: [Bool]) -> Bool {
  every atom, marked in inner {
    if marked { outer.get(atom) == true }
  }
}

pub fn check(target: Topology, source: Topology, source_of: [u32], omissions: Omissions) -> Bool {
  claim if result { preserves_elements(target, source, source_of) }
  claim if result { uses_no_atom_twice(source_of) }
  claim if result { preserves_bonds(target, source, source_of) }
  claim if result { cuts_only_as_asked(source, source_of, omissions) }

  // It refuses nothing else.
  claim if preserves_elements(target, source, source_of)
      and uses_no_atom_twice(source_of)
      and preserves_bonds(target, source, source_of)
      and cuts_only_as_asked(source, source_of, omissions) {
    result
  }

  claim never panics except ["deep recursion"]
  claim terminates

  if source_of.size != target.size { return false }
  is_used = mark_used(source_of, source.size) else return false
  check_atoms(target, source, source_of, omissions, is_used, 0, target.size)
}

const atoms_for_one_core = 1 << 14

fn check_atoms(
  target: Topology,
  source: Topology,
  source_of: [u32],
  omissions: Omissions,
  is_used: [Bool],
  start: Size,
  end: Size,
) -> Bool {
  require is_used.size == source.size
  decreases max(end - start, 0)
  proved require end <= target.size and source_of.size == target.size
  proved require every origin in source_of { origin < source.size }
  claim result == every atom in start..end {
    is_right(target, source, source_of, omissions, is_used, atom)
  }

  if end - start > atoms_for_one_core {
    middle = (start + end) / 2
    (front, back) = parallel.both_complete(
      () => check_atoms(target, source, source_of, omissions, is_used, start, middle),
      () => check_atoms(target, source, source_of, omissions, is_used, middle, end),
    )

    return front and back
  }

  for atom in start..end {
    if not check_atom(target, source, source_of, omissions, is_used, atom) { return false }
  }

  true
}

// The atom has its origin's element, and each bond of either is one of the other's, or leads to an
// unused atom that the user asked to omit.
spec fn is_right(
  target: Topology,
  source: Topology,
  source_of: [u32],
  omissions: Omissions,
  is_used: [Bool],
  atom: Int,
) -> Bool {
  require is_used.size == source.size

  if not (0 <= atom < min(source_of.size, target.size) and source_of[atom] < source.size) {
    return false
  }

  origin = Int(source_of[atom])
  element(source, origin) == element(target, atom)
    and (every offset in target.role(atom).bond_offsets {
      0 <= atom + offset < source_of.size and source.has_bond(origin, source_of[atom + offset])
    })
    and every offset in source.role(origin).bond_offsets {
      0 <= origin + offset < source.size
        and if is_used[origin + offset] {
          target.role(atom).bond_offsets.any(other => {
            0 <= atom + other < source_of.size and source_of[atom + other] == origin + offset
          })
        } else {
          is_omitted(source, origin + offset, omissions)
        }
    }
}

inline fn check_atom(
  target: Topology,
  source: Topology,
  source_of: [u32],
  omissions: Omissions,
  is_used: [Bool],
  atom: Size,
) -> Bool {
  require is_used.size == source.size
  claim result == is_right(target, source, source_of, omissions, is_used, atom)

  origin = Int(source_of[atom])
  in_target = target.role(atom).bond_offsets[..]
  in_source = source.role(origin).bond_offsets[..]
  element(source, origin) == element(target, atom)
    and in_target.all(offset => in_source.has(source_of[atom + offset] - origin))
    and in_source.all(offset => if is_used[origin + offset] {
      in_target.any(other => source_of[atom + other] == origin + offset)
    } else {
      is_omitted(source, origin + offset, omissions)
    })
}

// Returns whether each source atom is used, or none if one is out of range or used twice.
pub fn mark_used(source_of: [u32], source_size: Size) -> List<Bool>? {
  claim (result is not none)
    == (uses_no_atom_twice(source_of) and every origin in source_of { origin < source_size })
  claim if result is some(is_used) {
    is_used.size == source_size
      and every atom, used in is_used { used == is_retained(source_of, atom) }
  }

  var is_used = List.filled(source_size, false)
  for origin in source_of {
    if origin >= source_size or is_used[origin] { return none }
    is_used[origin] = true
  }

  is_used
}

// Centers are paired only with centers, and each pair has the same hand when paired neighbors are
// taken in the same order.
pub spec fn keeps_hands(target: Shape, source: Shape, source_of: [u32]) -> Bool {
  every atom, origin in source_of {
    is_center(target, atom) == is_center(source, origin)
      and if is_center(target, atom) {
        target.corners(atom) is some(neighbors)
          and is_right_handed(target, atom, neighbors)
            == is_right_handed(source, origin, paired_with(neighbors, source_of))
      }
  }
}

fn is_center(shape: Shape, atom: Size) -> Bool {
  shape.corners(atom) is some(neighbors) and not geometry.is_flat(shape.volume(atom, neighbors))
}

fn is_right_handed(shape: Shape, atom: Size, neighbors: [Size]) -> Bool {
  shape.volume(atom, neighbors) > 0.0
}

fn paired_with(atoms: [Size], source_of: [u32]) -> List<Size> {
  atoms.map(atom => Size(source_of[atom]))
}

// This goes back to the coordinates. It shares only geometry.stet's centers and volumes with the
// search, and not the hands that were worked out from them.
pub fn check_hands(target: Shape, source: Shape, source_of: [u32]) -> Bool {
  claim result == keeps_hands(target, source, source_of)

  for atom, origin in source_of {
    has_hand = is_center(target, atom)
    if has_hand != is_center(source, origin) { return false }
    if not has_hand { continue }
    neighbors = target.corners(atom) else panic("a center has them")
    paired = paired_with(neighbors, source_of)
    if is_right_handed(target, atom, neighbors) != is_right_handed(source, origin, paired) {
      return false
    }
  }

  true
}
