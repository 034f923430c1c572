// Matches a whole target system to a source system. Other modules propose the match, and this one
// has faithful.stet check it.
import parallel
import ./assignment { Match, assign_by_labels }
import ./atoms { Omissions }
import ./faithful
import ./geometry { Shape }
import ./kinds { sort_into_kinds }
import ./mismatch { Mismatch }
import ./molecules { Inventory }
import ./stereo { Coordinates }
import ./topology { Topology }
import ./wholes

// Source molecules that the target doesn't need are omitted whole. With coordinates, only matches
// that keep hands count.
pub fn match_systems(
  target: Topology,
  source: Topology,
  omissions: Omissions,
  coordinates: Coordinates? = none,
) -> Match {
  claim if succeeds {
    faithful.preserves_elements(target, source, result.source_of)
  }

  claim if succeeds { faithful.uses_no_atom_twice(result.source_of) }
  claim if succeeds { faithful.preserves_bonds(target, source, result.source_of) }
  claim if succeeds {
    faithful.keeps_molecules_whole(source, result.source_of, omissions)
  }

  claim if succeeds and coordinates is some(points) {
    faithful.keeps_hands(
      Shape { system: target, points: points.target },
      Shape { system: source, points: points.source, omissions },
      result.source_of,
    )
  }

  // Each piece that the omissions leave is taken for a molecule of its own.
  (offered, wanted) = parallel.both_complete(
    () => molecules.take_inventory(source, omissions),
    () => molecules.take_inventory(target),
  )

  // This also says which source molecules to examine, and that only hands can fail from here on.
  by_bonds = match_keeping_molecules_whole(target, source, omissions, wanted, offered)
  points = coordinates else return by_bonds

  target_shape = Shape { system: target, points: points.target }
  source_shape = Shape { system: source, points: points.source, omissions }
  (target_molecules, source_molecules) = stereo.examine(target_shape, source_shape, by_bonds)
  found = match_keeping_molecules_whole(
    target, source, omissions, target_molecules, source_molecules,
  ) catch cause {
    fail Mismatch.only_hands(cause)
  }

  if not faithful.check_hands(target_shape, source_shape, found.source_of) {
    panic("the search returned a match that doesn't keep hands")
  }

  Match { ..found, by_hands: true }
}

// If the usual pairing would keep only some pieces of a molecule, the pairing is done again among
// molecules that can be kept whole.
fn match_keeping_molecules_whole(
  target: Topology,
  source: Topology,
  omissions: Omissions,
  take wanted: Inventory,
  take offered: Inventory,
) -> Match {
  claim if succeeds {
    faithful.preserves_elements(target, source, result.source_of)
      and faithful.uses_no_atom_twice(result.source_of)
      and faithful.preserves_bonds(target, source, result.source_of)
      and faithful.keeps_molecules_whole(source, result.source_of, omissions)
  }

  kinds = sort_into_kinds(wanted, offered)
  usual = assign_by_labels(wanted, offered, kinds)
  check_elements_and_bonds(target, source, usual.source_of, omissions)
  origin = faithful.first_lost(source, usual.source_of, omissions) else return usual

  is_passed_over =
    wholes.choose(source, usual) else fail Mismatch.lost_piece(origin, source.atom(origin).label())

  found = assign_by_labels(take usual.target, take usual.source, take usual.kinds, is_passed_over)
  check_elements_and_bonds(target, source, found.source_of, omissions)
  if faithful.first_lost(source, found.source_of, omissions) is not none {
    panic("the molecules that were chosen aren't whole")
  }

  found
}

fn check_elements_and_bonds(
  target: Topology,
  source: Topology,
  source_of: [u32],
  omissions: Omissions,
) {
  if not faithful.check(target, source, source_of, omissions) {
    panic("the search returned a match that doesn't preserve elements and bonds")
  }
}
