// What makes a match right, and a check of it that shares nothing with the search.
import ./atoms { Atom, Omissions }

pub spec fn preserves_elements(target: [Atom], source: [Atom], source_of: [Size]) -> Bool {
  source_of.size == target.size and every atom in 0..target.size {
    source_of[atom] < source.size and source[source_of[atom]].element == target[atom].element
  }
}

pub spec fn uses_no_atom_twice(source_of: [Size]) -> Bool {
  every a in 0..source_of.size {
    every b in 0..source_of.size { a == b or source_of[a] != source_of[b] }
  }
}

spec fn has_bond(system: [Atom], a: Int, b: Size) -> Bool {
  0 <= a < system.size and system[a].bonded.has(b)
}

pub spec fn preserves_bonds(target: [Atom], source: [Atom], source_of: [Size]) -> Bool {
  every a in 0..source_of.size {
    every b in 0..source_of.size {
      has_bond(target, a, b) == has_bond(source, source_of[a], source_of[b])
    }
  }
}

// Whatever a retained atom is bonded to is retained too, unless the user asked to omit it.
pub spec fn keeps_molecules_whole(source: [Atom], source_of: [Size], omissions: Omissions) -> Bool {
  every atom in source_of {
    atom < source.size and every other in source[atom].bonded {
      source_of.has(other) or (other < source.size and omissions.cover(source[other]))
    }
  }
}

pub fn check(target: [Atom], source: [Atom], source_of: [Size], omissions: Omissions) -> Bool {
  claim if result { preserves_elements(target, source, source_of) }
  claim if result { uses_no_atom_twice(source_of) }
  claim if result { preserves_bonds(target, source, source_of) }
  claim if result { keeps_molecules_whole(source, source_of, omissions) }

  if source_of.size != target.size { return false }
  target_of = invert(source_of, source.size) else return false

  for atom, origin in source_of {
    if source[origin].element != target[atom].element { return false }
    if not target[atom].bonded.all(other => source[origin].bonded.has(source_of[other])) {
      return false
    }

    if not source[origin].bonded.all(other => match target_of[other] {
      some(retained) => target[atom].bonded.has(retained)
      none => omissions.cover(source[other])
    }) {
      return false
    }
  }

  true
}

// Returns the target atom of each source atom, or none if one is out of range or used twice.
fn invert(source_of: [Size], source_size: Size) -> List<Size?>? {
  claim if result is some(target_of) {
    target_of.size == source_size and is_inverse(target_of, source_of)
  }

  var target_of = List<Size?>.filled(source_size, none)
  for atom, origin in source_of {
    if origin >= source_size or target_of[origin] is not none { return none }
    target_of[origin] = atom
  }

  target_of
}

spec fn is_inverse(target_of: [Size?], source_of: [Size]) -> Bool {
  (every atom, origin in source_of { origin < target_of.size and target_of[origin] == atom })
    and every origin, retained in target_of {
      if retained is some(atom) { atom < source_of.size and source_of[atom] == origin }
    }
}
