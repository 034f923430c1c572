// Explains a match: in a table with a row for each atom, and in a summary with one for each kind of
// molecule. Atoms and kinds are numbered from 1.
import parallel
import unicode
import ./isomorphism
import ./matching { Match }
import ./molecules { Stretch }
import ./topology { Topology }

pub type Report {
  target: read Topology,
  source: read Topology,
  found: read Match,
  symmetries: List<Symmetry>,  // One for each target template
}

// A set of interchangeable atoms is known by its first atom.
type Symmetry { set_count: Size, set_of: List<Size?> }

pub fn Report.new(target: Topology, source: Topology, found: Match) -> Report {
  symmetries = parallel.map(found.target.templates, template => {
    sets = isomorphism.interchangeable_sets(template.atoms)
    var set_of = List<Size?>.filled(template.atoms.size, none)
    for set in sets {
      for member in set { set_of[member] = set[0] }
    }

    Symmetry { set_count: sets.size, set_of }
  })

  Report { target, source, found, symmetries }
}

const columns = [
  "target_atom", "target_residue", "target_name", "source_atom", "source_residue", "source_name",
  "element", "kind", "status", "interchangeable_set", "molecule_chosen_by",
]

// The table is passed on in pieces of exactly this size, which the system writes fastest.
const piece_bytes = 256 << 10

// Passes `add` the table, whose cells are separated by tabs. The target's atoms come first, and
// then the source's omitted ones.
pub fn Report.write_table<E>(self, add: fn([u8]) fails E) fails E {
  var rows = concat([columns.join("\t"), "\n"])
  @found.target.each_stretch(stretch => @add_retained(stretch, edit rows, add))

  var is_retained = List.filled(@found.source.molecule_count(), false)
  for choice in @found.origins {
    is_retained[choice.first_source..][..choice.targets.count].fill(true)
  }

  // The atoms between the source's stretches are those that were omitted on request.
  var next = 0
  @found.source.each_stretch(stretch => {
    @add_omitted(next, stretch.first_atom, none, edit rows, add)
    next = stretch.first_atom + stretch.size
    if not is_retained[stretch.molecule] {
      kind = @found.kinds.of_source_template[@found.source.forms[stretch.form].template]
      @add_omitted(stretch.first_atom, next, kind, edit rows, add)
    }
  })

  @add_omitted(next, @source.size, none, edit rows, add)
  add(rows)
}

fn Report.add_retained<E>(self, stretch: Stretch, edit rows: List<u8>, add: fn([u8]) fails E)
    fails E {
  form = @found.target.forms[stretch.form]
  first_atom = stretch.first_atom - form.offsets[stretch.position]
  kind = @found.kinds.of_target_template[form.template]
  reason = @found.origin_of(stretch.molecule).reason
  for n, set in @symmetries[form.template].set_of[stretch.position..][..stretch.size] {
    atom = stretch.first_atom + n
    origin = @found.source_of[atom]
    add_atom_cells(edit rows, @target, atom)
    add_atom_cells(edit rows, @source, origin)
    add_cell(edit rows, @source.naming(origin).element.symbol())
    add_number_cell(edit rows, kind)
    if set is some(position) {
      is_namesake = @target.naming(atom).name == @source.naming(origin).name
      if is_namesake {
        rows.extend("chosen_same_name\t")
      } else {
        rows.extend("chosen_other_name\t")
      }

      add_number_cell(edit rows, first_atom + form.offsets[position])
    } else {
      rows.extend("unique\t-\t")
    }

    rows.extend(reason.name)
    end_row(edit rows, add)
  }
}

// An atom that was omitted on request is of no kind.
inline fn Report.add_omitted<E>(
  self,
  start: Size,
  end: Size,
  kind: Size?,
  edit rows: List<u8>,
  add: fn([u8]) fails E,
) fails E {
  for atom in start..end {
    rows.extend("-\t-\t-\t")
    add_atom_cells(edit rows, @source, atom)
    add_cell(edit rows, @source.naming(atom).element.symbol())
    if kind is some(index) {
      add_number_cell(edit rows, index)
      rows.extend("omitted_molecule\t-\t-")
    } else {
      rows.extend("-\tomitted_on_request\t-\t-")
    }

    end_row(edit rows, add)
  }
}

inline fn add_atom_cells(edit rows: List<u8>, system: Topology, atom: Size) {
  naming = system.naming(atom)
  add_number_cell(edit rows, atom)
  rows.extend(naming.residue_name)
  rows.push(':')
  rows.extend_number(system.residue_number(atom), 10)
  rows.push('\t')
  add_cell(edit rows, naming.name)
}

inline fn add_cell(edit rows: List<u8>, text: Str) {
  rows.extend(text)
  rows.push('\t')
}

inline fn add_number_cell(edit rows: List<u8>, position: Size) {
  rows.extend_number(position + 1, 10)
  rows.push('\t')
}

inline fn end_row<E>(edit rows: List<u8>, add: fn([u8]) fails E) fails E {
  rows.push('\n')
  if rows.size >= piece_bytes {
    size = rows.size - rows.size % piece_bytes
    add(rows[..size])
    rows.remove_range(0, size)
  }
}

pub fn Report.summary(self) -> Text {
  var rows: List<List<Text>> = [
    ["kind", "molecule", "copies", "kept", "omitted", "interchangeable sets in each"],
  ]
  var set_counts = List<Size?>.filled(@found.kinds.all.size, none)
  for template, kind in @found.kinds.of_target_template {
    set_counts[kind] = @symmetries[template].set_count
  }

  for index, kind in @found.kinds.all {
    rows.push([
      "{index + 1}",
      @found.source.templates[kind.template].title(),
      "{kind.source_copies}",
      "{kind.target_copies}",
      "{kind.source_copies - kind.target_copies}",
      if set_counts[index] is some(count) { "{count}" } else { "-" },
    ])
  }

  kinds = unicode.format_table(rows, [:right, :left, :right, :right, :right, :right])
  "{kinds}Kept {@target.size} of {@source.size.with_noun("atom", "atoms")}.\n"
}
