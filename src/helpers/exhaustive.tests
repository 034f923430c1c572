// States the rules for a match plainly, and finds every match that keeps them by trying them all.
import ../atoms { Atom }
import ./sketches { once_sorted }

// The spec's rule for a match, put plainly. `source_of` may cover just the first target atoms.
pub fn preserves_structure(target: [Atom], source: [Atom], source_of: [Size]) -> Bool {
  for a, from_a in source_of {
    if target[a].element != source[from_a].element { return false }
    for b, from_b in source_of[..a] {
      if from_a == from_b { return false }
      if target[a].bonded.has(b) != source[from_a].bonded.has(from_b) { return false }
    }
  }

  true
}

// Whether a match that preserves elements and bonds pairs each center with one of the same hand.
pub fn keeps_hands(target: [Atom], source: [Atom], source_of: [Size]) -> Bool {
  mirrored_atoms(target, source, source_of).is_empty()
}

// The target atoms whose hands a match doesn't keep. `source_of` may cover just the first of them.
pub fn mirrored_atoms(target: [Atom], source: [Atom], source_of: [Size]) -> List<Size> {
  List.filled_by(source_of.size, atom => Size(atom)).filter(atom => {
    if target[atom].bonded.any(other => other >= source_of.size) { return false }
    paired = target[atom].bonded.map(other => source_of[other])
    once_sorted(target[atom].hand, paired) != source[source_of[atom]].hand
  })
}

// Every way to give the target's atoms source atoms, found by trying them all.
pub fn all_matches(target: [Atom], source: [Atom]) -> List<List<Size>> {
  var matches: List<List<Size>> = [[]]
  for _ in target {
    var longer = List<List<Size>>()
    for start in matches {
      for next in 0..source.size {
        var extended = copy start
        extended.push(next)
        if preserves_structure(target, source, extended) { longer.push(extended) }
      }
    }

    matches = longer
  }

  matches
}

// Every match of two whole molecules that keeps hands. This gets to larger ones than `all_matches`
// does, by giving up early on an atom with the wrong number of bonds, or a center that's mirrored.
pub fn all_matches_with_hands(target: [Atom], source: [Atom]) -> List<List<Size>> {
  if target.size != source.size { return [] }
  var matches: List<List<Size>> = [[]]
  for atom in target {
    var longer = List<List<Size>>()
    for start in matches {
      for next, origin in source {
        if origin.element != atom.element or origin.bonded.size != atom.bonded.size { continue }
        if start.has(next) { continue }
        if atom.bonded.any(other => other < start.size and not origin.bonded.has(start[other])) {
          continue
        }

        extended = start + [next]
        if keeps_hands(target, source, extended) { longer.push(extended) }
      }
    }

    matches = longer
  }

  matches
}
