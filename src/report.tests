import random
import ./atoms { Atom, Omissions, Point }
import ./helpers/exhaustive { all_matches }
import ./helpers/generators {
  disturbed, random_complexes, random_ligands, random_molecule, random_omissions, random_order,
  random_points, random_system,
}
import ./helpers/sketches {
  around_zinc, copies_of, element_of, joined, numbered, reordered, sketch, topology_of,
  without_zinc,
}
import ./matching
import ./mismatch { Mismatch }
import ./plain_matching
import ./plain_molecules
import ./plain_report
import ./stereo { Coordinates }
import ./rows { chunk_bytes }

test "the table and the summary tell of every choice and every omitted atom" {
  water = sketch("O H1 H2 Du: H1-O-H2 O-Du", "HOH")
  source = topology_of(joined([water, sketch("Na", "NA"), water, sketch("Cl", "CL")]))
  target = topology_of(joined([sketch("Cl", "CLA"), sketch("H3 H1 O: H1-O-H3", "HOH")]))
  found = matching.match_systems(target, source, Omissions { names: ["Du"] })
  report = Report(target, source, found)

  var written = List<u8>()
  report.write_table(chunk => written.extend(chunk))
  expect written.utf8_lossy().replace("\t", " ") == """
    target_atom target_residue target_name source_atom source_residue source_name element kind status interchangeable_set molecule_chosen_by
    1 CLA:0 Cl 10 CL:0 Cl Cl 3 unique - only_copy
    2 HOH:0 H3 3 HOH:0 H2 H 1 chosen_other_name 2 number_and_order
    3 HOH:0 H1 2 HOH:0 H1 H 1 chosen_same_name 2 number_and_order
    4 HOH:0 O 1 HOH:0 O O 1 unique - number_and_order
    - - - 4 HOH:0 Du Du - omitted_on_request - -
    - - - 5 NA:0 Na Na 2 omitted_molecule - -
    - - - 6 HOH:0 O O 1 omitted_molecule - -
    - - - 7 HOH:0 H1 H 1 omitted_molecule - -
    - - - 8 HOH:0 H2 H 1 omitted_molecule - -
    - - - 9 HOH:0 Du Du - omitted_on_request - -

    """

  expect report.summary() == """
    kind  molecule   copies  kept  omitted  interchangeable sets in each
       1  HOH (H2O)       2     1        1                             1
       2  NA (Na)         1     0        1                             -
       3  CL (Cl)         1     1        0                             0
    Kept 4 of 10 atoms.

    """
}

// The table and the summary, or why there's no match.
fn outcome(
  target_atoms: [Atom],
  source_atoms: [Atom],
  omissions: Omissions,
  coordinates: Coordinates? = none,
) -> Text {
  (target, source) = (topology_of(target_atoms), topology_of(source_atoms))
  found = matching.match_systems(target, source, omissions, coordinates) catch Mismatch(e) {
    return e.message()
  }

  report = Report(target, source, found)
  var written = List<u8>()
  report.write_table(chunk => written.extend(chunk))
  written.utf8_lossy() + report.summary()
}

fn plain_match(target: [Atom], source: [Atom], omissions: Omissions) -> plain_matching.Match {
  kept = matching.match_systems(
    topology_of(target),
    topology_of(source),
    omissions,
  ).source_of catch _ {
    []
  }

  plain_matching.find(target, source, omissions, kept)
}

fn plain_outcome(target: [Atom], source: [Atom], omissions: Omissions) -> Text {
  found = plain_match(target, source, omissions) catch e { return e.message() }
  report = plain_report.Report(target, source, found)
  var written = List<u8>()
  report.write_table(chunk => written.extend(chunk))
  written.utf8_lossy() + report.summary()
}

test "every choice and every refusal is the plain version's" (seed: u64) {
  var rng = random.new(seed)
  var source = random_system(edit rng)
  omissions = random_omissions(edit rng)

  var offered = plain_molecules.take_inventory(source, omissions).molecules
  if rng.below(2) == 0 { rng.shuffle(edit offered) }
  var molecules =
    offered[rng.below(offered.size + 1) / 2..].map(molecule => reordered(source, molecule.atoms))
  if rng.below(6) == 0 and molecules.first() is some(first) { molecules.push(first) }
  if rng.below(8) == 0 or molecules.is_empty() { molecules.push(random_system(edit rng)) }

  var target = disturbed(edit rng, joined(molecules))
  if rng.below(3) == 0 { source = numbered(source) }
  if rng.below(3) == 0 { target = numbered(target) }
  for _ in 0..rng.below(3) {
    edit atom = target[rng.below(target.size)]
    match rng.below(3) {
      0 => atom.name = "X"
      1 => atom.residue_number += 1
      else => atom.residue_name = ["A", "B", "X"][rng.below(3)]
    }
  }

  expect outcome(target, source, omissions) == plain_outcome(target, source, omissions)
}

test "choices among the pieces of cut molecules have the plain version's reasons" (seed: u64) {
  var rng = random.new(seed)
  source = random_complexes(edit rng)
  for _ in 0..5 {
    target = joined(random_ligands(edit rng, 1 + rng.below(4)))
    expect outcome(target, source, without_zinc()) == plain_outcome(target, source, without_zinc())
  }
}

// As `outcome`. The plain version doesn't say which center differs, so that's left off a refusal.
fn plain_outcome_by_hands(
  target: [Atom],
  source: [Atom],
  omissions: Omissions,
  points: Coordinates,
) -> Text {
  _ = plain_match(target, source, omissions) catch e { return e.message() }
  wanted = plain_matching.examined(target, points.target, Omissions {}, target)
  offered = plain_matching.examined(source, points.source, omissions, target)
  kept = matching.match_systems(
    topology_of(target),
    topology_of(source),
    omissions,
    points,
  ).source_of catch _ {
    []
  }

  found = plain_matching.find(wanted, offered, omissions, kept) catch e {
    :unknown_molecule(_, title, _) = e else return Mismatch.only_hands(e).message()
    return "only hands prevent a match. When they count, the source has {title} only with other hands"
  }

  report = plain_report.Report(wanted, offered, found)
  var written = List<u8>()
  report.write_table(chunk => written.extend(chunk))
  written.utf8_lossy() + report.summary() + report.stereo_line()
}

// Copies of two small molecules, some of them bound to zincs.
fn random_mixture(edit rng: random.Rng) -> List<Atom> {
  kinds = List.filled_by(2, _ => random_molecule(edit rng, 3))
  joined(List.filled_by(2 + rng.below(4), _ => {
    ligands = List.filled_by([1, 1, 2][rng.below(3)], _ => {
      copies_of(kinds[rng.below(2)], "{["A", "A", "B"][rng.below(3)]}:{rng.below(8)}")
    })

    if ligands is [free] { free } else { around_zinc(ligands) }
  }))
}

test "with hands, every choice and every refusal is the plain version's" (seed: u64) {
  var rng = random.new(seed)
  source = random_mixture(edit rng)
  omissions = Omissions { elements: ["Zn", "H"][..1 + rng.below(2)].map(element_of) }
  var pieces = plain_molecules.take_inventory(source, omissions).molecules.map(piece => piece.atoms)
  var source_points = List.filled(source.size, Point.zero())
  for piece in pieces {
    for n, point in random_points(edit rng, reordered(source, piece)) {
      source_points[piece[n]] = point
    }
  }

  // The target has some of the pieces. A few are mirrored, and a few are listed in another order.
  rng.shuffle(edit pieces)
  var kept = List<Size>(), target_points = List<Point>()
  for piece in pieces[rng.below(pieces.size)..] {
    atoms = if rng.below(2) == 0 {
      copy piece
    } else {
      random_order(edit rng, piece.size).map(n => piece[n])
    }

    side = if rng.below(4) == 0 { -1.0 } else { 1.0 }
    kept.extend(atoms)
    target_points.append(atoms.map(atom => source_points[atom].scale(side)))
  }

  var target = reordered(source, kept)
  if rng.below(3) == 0 { target = numbered(target) }
  points = Coordinates { target: target_points, source: source_points }
  expect outcome(target, source, omissions, points).cut_text(", and it differs").0
    == plain_outcome_by_hands(target, source, omissions, points)
}

test "a table of several chunks is the plain version's" {
  var ions = sketch("Na Na Na Na")
  for edit ion in ions { ion.name = "N".repeat(chunk_bytes / 3) }
  expect outcome(ions[..3], ions, Omissions {}) == plain_outcome(ions[..3], ions, Omissions {})
}

// This shares neither the search for interchangeable atoms nor the table's code with the program.
test "the table's reasons are true, by trying every assignment" (seed: u64) {
  var rng = random.new(seed)
  (source, omissions) = (random_system(edit rng), random_omissions(edit rng))
  var offered = plain_molecules.take_inventory(source, omissions).molecules
    .map(molecule => reordered(source, molecule.atoms))
  if offered.is_empty() { return }
  rng.shuffle(edit offered)
  var target = disturbed(edit rng, joined(offered[rng.below(offered.size)..]))
  expect outcome(target, source, omissions) == plain_outcome(target, source, omissions)

  // A target that would lose a piece of a molecule gets no table, so that one is given every piece.
  _ = plain_match(target, source, omissions) catch :lost_piece(_, _) {
    target = disturbed(edit rng, joined(offered))
  }

  cells = outcome(target, source, omissions)
    .lines()[1..=source.size]
    .map(line => line.split('\t').map(cell => copy cell))

  for molecule in plain_molecules.take_inventory(target, Omissions {}).molecules {
    alone = reordered(target, molecule.atoms)
    symmetries = all_matches(alone, alone)
    copies = offered.count(other => other.size == alone.size and all_matches(alone, other).size > 0)
    for position, atom in molecule.atoms {
      [_, _, name, _, _, source_name, _, _, status, set, chosen_by] =
        cells[atom] else panic("11 cells")
      others = symmetries.map(order => molecule.atoms[order[position]])
      if others.all(other => other == atom) {
        expect status == "unique" and set == "-"
      } else {
        expect status == if name == source_name { "chosen_same_name" } else { "chosen_other_name" }
        expect set == "{(others.min() else atom) + 1}"
      }

      expect (chosen_by == "only_copy") == (copies == 1)
    }
  }

  for n, row in cells {
    origin = source[(row[3].to_int() else panic("a source atom")) - 1]
    is_named = omissions.elements.has(origin.element) or omissions.names.has(origin.name)
    expect (row[8] == "omitted_on_request") == is_named
    expect (row[8] == "omitted_molecule") == (n >= target.size and not is_named)
  }
}
