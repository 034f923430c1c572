// The plain version of report.stet, which makes a list for each column of the table.
import unicode
import ./atoms { Atom, without_hands }
import ./helpers/exhaustive { all_matches_with_hands }
import ./isomorphism
import ./plain_matching { Match }

pub type Report {
  target: [Atom],
  source: [Atom],
  found: read Match,
  interchangeable: List<List<List<Size>>>,  // The sets of each target template
}

pub fn Report.new(target: [Atom], source: [Atom], found: Match) -> Report {
  interchangeable = found.target.templates.map(
    template => isomorphism.interchangeable_sets(without_hands(template.atoms))
  )
  Report { target, source, found, interchangeable }
}

const columns = [
  "target_atom", "target_residue", "target_name", "source_atom", "source_residue", "source_name",
  "element", "kind", "status", "interchangeable_set", "molecule_chosen_by",
]

// Passes `add` each line of the table, whose cells are separated by tabs. The target's atoms come
// first, and then the source's omitted ones.
pub fn Report.write_table<E>(self, add: fn([u8]) fails E) fails E {
  add("{columns.join("\t")}\n")

  kind_of = @kind_of_source_atoms()
  set_of = @set_of_target_atoms()
  by_stereo = @chosen_by_stereo()
  molecule_of = @found.molecule_of_target_atoms()
  var is_retained = List.filled(@source.size, false)
  for atom, origin in @found.source_of {
    is_retained[origin] = true
    status = match set_of[atom] {
      none => "unique"
      some(_) if by_stereo.has(atom) => "chosen_by_stereo"
      some(_) if @target[atom].name == @source[origin].name => "chosen_same_name"
      some(_) => "chosen_other_name"
    }

    add("{atom_cells(@target, atom)}\t{atom_cells(@source, origin)}\t")
    add("{@source[origin].element.symbol()}\t{number_cell(kind_of[origin])}\t{status}\t")
    add("{number_cell(set_of[atom])}\t{@found.origins[molecule_of[atom]].reason.name}\n")
  }

  for atom, listed in @source {
    if is_retained[atom] { continue }
    status = if kind_of[atom] is none { "omitted_on_request" } else { "omitted_molecule" }
    add("-\t-\t-\t{atom_cells(@source, atom)}\t")
    add("{listed.element.symbol()}\t{number_cell(kind_of[atom])}\t{status}\t-\t-\n")
  }
}

fn atom_cells(system: [Atom], atom: Size) -> Text {
  listed = system[atom]
  "{atom + 1}\t{listed.residue_name}:{listed.residue_number}\t{listed.name}"
}

fn number_cell(position: Size?) -> Text {
  if position is some(index) { "{index + 1}" } else { "-" }
}

// An atom that was omitted on request is of no kind.
fn Report.kind_of_source_atoms(self) -> List<Size?> {
  var kind_of = List<Size?>.filled(@source.size, none)
  for index, kind in @found.kinds {
    for molecule in kind.sources {
      for atom in @found.source.molecules[molecule].atoms { kind_of[atom] = index }
    }
  }

  kind_of
}

// A set of interchangeable atoms is known by its first atom.
fn Report.set_of_target_atoms(self) -> List<Size?> {
  var set_of = List<Size?>.filled(@target.size, none)
  for molecule in @found.target.molecules {
    for set in @interchangeable[molecule.template] {
      for member in set { set_of[molecule.atoms[member]] = molecule.atoms[set[0]] }
    }
  }

  set_of
}

// The atoms in sets that get the same source atom from every match of the two molecules.
fn Report.chosen_by_stereo(self) -> Set<Size> {
  set_of = @set_of_target_atoms()
  var chosen = Set<Size>()
  for index, molecule in @found.target.molecules {
    if molecule.atoms.all(atom => @target[atom].hand is none) { continue }
    origin = @found.source.molecules[@found.origins[index].source]
    matches = all_matches_with_hands(
      @found.target.templates[molecule.template].atoms,
      @found.source.templates[origin.template].atoms,
    )
    for position, atom in molecule.atoms {
      if set_of[atom] is not none
          and matches.all(order => order[position] == matches[0][position]) {
        chosen.add(atom)
      }
    }
  }

  chosen
}

pub fn Report.stereo_line(self) -> Text {
  centers = @target.count(atom => atom.hand is not none)
  "Centers kept: {centers}. Atoms chosen by stereo: {@chosen_by_stereo().size}.\n"
}

pub fn Report.summary(self) -> Text {
  var rows: List<List<Text>> = [
    ["kind", "molecule", "copies", "kept", "omitted", "interchangeable sets in each"],
  ]
  for index, kind in @found.kinds {
    sets = kind.targets.first()
      .map(molecule => @interchangeable[@found.target.molecules[molecule].template].size)
    rows.push([
      "{index + 1}",
      @found.source.templates[kind.template].title(),
      "{kind.sources.size}",
      "{kind.targets.size}",
      "{kind.sources.size - kind.targets.size}",
      if sets is some(count) { "{count}" } else { "-" },
    ])
  }

  kinds = unicode.format_table(rows, [:right, :left, :right, :right, :right, :right])
  "{kinds}Kept {@target.size} of {@source.size.with_noun("atom", "atoms")}.\n"
}
