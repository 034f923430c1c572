// Explains a match: in a table with a row for each atom, and in a summary with one for each kind of
// molecule. Atoms and kinds are numbered from 1.
import parallel
import unicode
import ./assignment { Match }
import ./atoms { Atom, has_centers, without_hands }
import ./faithful
import ./isomorphism
import ./molecules { Stretch }
import ./rows { Row, Table, table_text }
import ./topology { Topology }

pub type Report {
  pub readonly target: read Topology,
  pub readonly source: read Topology,
  pub readonly found: read Match,
  symmetries: List<Symmetry>,  // One for each target template
}

// A set of interchangeable atoms goes by elements and bonds alone, and is known by its first atom.
// `by_stereo` marks the atoms in sets that no match that keeps hands can exchange.
type Symmetry { set_count: Size, set_of: List<Size?>, by_stereo: List<Bool> }

fn Symmetry.of(molecule: [Atom]) -> Symmetry {
  if not has_centers(molecule) { return Symmetry.by_bonds(molecule) }

  var symmetry = Symmetry.by_bonds(without_hands(molecule))
  symmetry.by_stereo = symmetry.set_of.map(set => set is not none)
  for set in isomorphism.interchangeable_sets(molecule) {
    for member in set { symmetry.by_stereo[member] = false }
  }

  symmetry
}

fn Symmetry.by_bonds(molecule: [Atom]) -> Symmetry {
  sets = isomorphism.interchangeable_sets(molecule)
  var set_of = List<Size?>.filled(molecule.size, none)
  for set in sets {
    for member in set { set_of[member] = set[0] }
  }

  Symmetry { set_count: sets.size, set_of, by_stereo: List.filled(molecule.size, false) }
}

pub fn Report.new(target: Topology, source: Topology, found: Match) -> Report {
  claim identical(result.target, target) and identical(result.source, source)
  claim identical(result.found, found)

  symmetries = parallel.map(found.target.templates, template => Symmetry.of(template.atoms))
  Report { target, source, found, symmetries }
}

// A row for each target atom in order, with the source atom that the match gave it. Then a row for
// each of the source's other atoms, in order.
pub spec fn lists_match(listed: [Row], source_of: [u32], source_size: Int) -> Bool {
  source_of.size <= listed.size
    and lists_retained(listed[..source_of.size], source_of)
    and lists_omitted(listed[source_of.size..], source_of, source_size)
}

spec fn lists_retained(listed: [Row], source_of: [u32]) -> Bool {
  listed.size <= source_of.size and every n, row in listed {
    row is :retained(atom, origin, _, _, _, _) and atom == n and origin == source_of[n]
  }
}

spec fn lists_omitted(listed: [Row], source_of: [u32], end: Int) -> Bool {
  omitted_atoms(listed)
    == range_list(0, end).filter(origin => not faithful.is_retained(source_of, origin))
}

// Passes `add` the table.
pub fn Report.write_table<E>(self, add: fn([u8]) fails E) fails E {
  claim if succeeds {
    any Table.finish(table, _) returned _ {
      table.passed_on == table_text(@target, @source, table.rows)
        and lists_match(table.rows, @found.source_of, @source.size)
    }
  }

  var table = Table(@target, @source)
  @add_retained(edit table, add)
  @add_omitted(edit table, add)
  table.finish(add)
}

fn Report.add_retained<E>(self, edit table: Table, add: fn([u8]) fails E) fails E {
  proved require table.rows.is_empty()
  claim identical(table.target, old table.target) and identical(table.source, old table.source)
  claim if succeeds {
    table.rows.size == @found.source_of.size and lists_retained(table.rows, @found.source_of)
  }

  var next = 0
  @found.target.each_stretch(stretch => {
    invariant table.rows.size == next and lists_retained(table.rows, @found.source_of)

    if stretch.first_atom != next { panic("the target's molecules skip or repeat an atom") }
    @add_stretch(stretch, edit table, add)
    next += stretch.size
  })

  if next != @found.source_of.size { panic("the target's molecules leave out its last atoms") }
}

fn Report.add_stretch<E>(self, stretch: Stretch, edit table: Table, add: fn([u8]) fails E) fails E {
  proved require table.rows.size == stretch.first_atom
    and lists_retained(table.rows, @found.source_of)
  claim identical(table.target, old table.target) and identical(table.source, old table.source)
  claim if succeeds {
    table.rows.size == stretch.first_atom + stretch.size
      and lists_retained(table.rows, @found.source_of)
  }

  form = @found.target.forms[stretch.form]
  first_atom = stretch.first_atom - form.offsets[stretch.position]
  kind = @found.kinds.of_target_template[form.template]
  reason = @found.origin_of(stretch.molecule).reason
  symmetry = @symmetries[form.template]
  for n, position in symmetry.set_of[stretch.position..][..stretch.size] {
    invariant table.rows.size == stretch.first_atom + n
      and lists_retained(table.rows, @found.source_of)

    atom = stretch.first_atom + n
    set = position.map(first => Size(first_atom + form.offsets[first]))
    by_stereo = symmetry.by_stereo[stretch.position + n]
    table.add(:retained(atom, @found.source_of[atom], kind, set, by_stereo, reason), add)
  }
}

// The match alone says which atoms are listed, and the molecules only say why.
fn Report.add_omitted<E>(self, edit table: Table, add: fn([u8]) fails E) fails E {
  spec before = old table.rows
  claim identical(table.target, old table.target) and identical(table.source, old table.source)
  claim if succeeds {
    before.is_prefix_of(table.rows)
      and lists_omitted(table.rows[before.size..], @found.source_of, @source.size)
  }

  is_used = faithful.mark_used(@found.source_of, @source.size) else panic("the match was checked")

  // The atoms between the source's stretches are those that were omitted on request.
  var next: Size = 0
  @found.source.each_stretch(stretch => {
    invariant before.is_prefix_of(table.rows)
      and omitted_atoms(table.rows) == omitted_atoms(before) + unused(is_used, 0, next)

    kind = @found.kinds.of_source_template[@found.source.forms[stretch.form].template]
    add_unused(is_used, next, stretch.first_atom, none, edit table, add)
    proof unused_in_two(is_used, next, stretch.first_atom)
    next = stretch.first_atom + stretch.size
    add_unused(is_used, stretch.first_atom, next, kind, edit table, add)
    proof unused_in_two(is_used, stretch.first_atom, next)
  })

  add_unused(is_used, next, @source.size, none, edit table, add)
  proof unused_in_two(is_used, next, @source.size)
  prove omitted_atoms(table.rows[before.size..]) == omitted_atoms(table.rows)[before.size..]
}

spec fn omitted_atoms(listed: [Row]) -> [Int] {
  listed.map(row => if row is :omitted(origin, _) { Int(origin) } else { -1 })
}

spec fn unused(is_used: [Bool], start: Int, end: Int) -> [Int] {
  range_list(start, end).filter(origin => is_used.get(origin) == false)
}

proof fn unused_in_two(is_used: [Bool], middle: Int, end: Int) {
  require 0 <= middle <= end
  claim unused(is_used, 0, end) == unused(is_used, 0, middle) + unused(is_used, middle, end)
}

inline fn add_unused<E>(
  is_used: [Bool],
  start: Size,
  end: Size,
  kind: Size?,
  edit table: Table,
  add: fn([u8]) fails E,
) fails E {
  require start <= end
  spec before = old table.rows
  claim identical(table.target, old table.target) and identical(table.source, old table.source)
  claim if succeeds {
    before.is_prefix_of(table.rows)
      and omitted_atoms(table.rows) == omitted_atoms(before) + unused(is_used, start, end)
  }

  for origin in start..end {
    invariant before.is_prefix_of(table.rows)
      and omitted_atoms(table.rows) == omitted_atoms(before) + unused(is_used, start, origin)

    if not is_used[origin] { table.add(:omitted(origin, kind), add) }
  }
}

pub fn Report.summary(self) -> Text {
  var lines: List<List<Text>> = [
    ["kind", "molecule", "copies", "kept", "omitted", "interchangeable sets in each"],
  ]
  var set_counts = List<Size?>.filled(@found.kinds.all.size, none)
  for template, kind in @found.kinds.of_target_template {
    set_counts[kind] = @symmetries[template].set_count
  }

  for index, kind in @found.kinds.all {
    lines.push([
      "{index + 1}",
      @found.source.templates[kind.template].title(),
      "{kind.source_copies}",
      "{kind.target_copies}",
      "{kind.source_copies - kind.target_copies}",
      if set_counts[index] is some(count) { "{count}" } else { "-" },
    ])
  }

  kinds = unicode.format_table(lines, [:right, :left, :right, :right, :right, :right])
  stereo = if @found.by_hands { @stereo_line() } else { "" }
  "{kinds}Kept {@target.size} of {@source.size.with_noun("atom", "atoms")}.\n{stereo}"
}

fn Report.stereo_line(self) -> Text {
  var centers = 0, chosen = 0
  for run in @found.target.runs {
    template = @found.target.forms[run.form].template
    centers += run.copies
      * @found.target.templates[template].atoms.count(atom => atom.hand is not none)
    chosen += run.copies * @symmetries[template].by_stereo.count(is_chosen => is_chosen)
  }

  "Centers kept: {centers}. Atoms chosen by stereo: {chosen}.\n"
}
