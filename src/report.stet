// Explains a match: in a table with a row for each atom, and in a summary with one for each kind of
// molecule. Atoms and kinds are numbered from 1.
import parallel
import unicode
import ./isomorphism
import ./matching { Match }
import ./molecules { Stretch }
import ./rows { Table }
import ./topology { Topology }

pub type Report {
  target: read Topology,
  source: read Topology,
  found: read Match,
  symmetries: List<Symmetry>,  // One for each target template
}

// A set of interchangeable atoms is known by its first atom.
type Symmetry { set_count: Size, set_of: List<Size?> }

pub fn Report.new(target: Topology, source: Topology, found: Match) -> Report {
  symmetries = parallel.map(found.target.templates, template => {
    sets = isomorphism.interchangeable_sets(template.atoms)
    var set_of = List<Size?>.filled(template.atoms.size, none)
    for set in sets {
      for member in set { set_of[member] = set[0] }
    }

    Symmetry { set_count: sets.size, set_of }
  })

  Report { target, source, found, symmetries }
}

// Passes `add` the table. The target's atoms come first, and then the source's omitted ones.
pub fn Report.write_table<E>(self, add: fn([u8]) fails E) fails E {
  var table = Table(@target, @source)
  @found.target.each_stretch(stretch => @add_retained(stretch, edit table, add))

  var is_retained = List.filled(@found.source.molecule_count(), false)
  for choice in @found.origins {
    is_retained[choice.first_source..][..choice.targets.count].fill(true)
  }

  // The atoms between the source's stretches are those that were omitted on request.
  var next = 0
  @found.source.each_stretch(stretch => {
    add_omitted(next, stretch.first_atom, none, edit table, add)
    next = stretch.first_atom + stretch.size
    if not is_retained[stretch.molecule] {
      kind = @found.kinds.of_source_template[@found.source.forms[stretch.form].template]
      add_omitted(stretch.first_atom, next, kind, edit table, add)
    }
  })

  add_omitted(next, @source.size, none, edit table, add)
  table.finish(add)
}

fn Report.add_retained<E>(self, stretch: Stretch, edit table: Table, add: fn([u8]) fails E)
    fails E {
  form = @found.target.forms[stretch.form]
  first_atom = stretch.first_atom - form.offsets[stretch.position]
  kind = @found.kinds.of_target_template[form.template]
  reason = @found.origin_of(stretch.molecule).reason
  for n, position in @symmetries[form.template].set_of[stretch.position..][..stretch.size] {
    atom = stretch.first_atom + n
    set = position.map(first => Size(first_atom + form.offsets[first]))
    table.add(:retained(atom, @found.source_of[atom], kind, set, reason), add)
  }
}

inline fn add_omitted<E>(
  start: Size,
  end: Size,
  kind: Size?,
  edit table: Table,
  add: fn([u8]) fails E,
) fails E {
  for origin in start..end { table.add(:omitted(origin, kind), add) }
}

pub fn Report.summary(self) -> Text {
  var lines: List<List<Text>> = [
    ["kind", "molecule", "copies", "kept", "omitted", "interchangeable sets in each"],
  ]
  var set_counts = List<Size?>.filled(@found.kinds.all.size, none)
  for template, kind in @found.kinds.of_target_template {
    set_counts[kind] = @symmetries[template].set_count
  }

  for index, kind in @found.kinds.all {
    lines.push([
      "{index + 1}",
      @found.source.templates[kind.template].title(),
      "{kind.source_copies}",
      "{kind.target_copies}",
      "{kind.source_copies - kind.target_copies}",
      if set_counts[index] is some(count) { "{count}" } else { "-" },
    ])
  }

  kinds = unicode.format_table(lines, [:right, :left, :right, :right, :right, :right])
  "{kinds}Kept {@target.size} of {@source.size.with_noun("atom", "atoms")}.\n"
}
