// Writes the table's rows as text, with tabs between their cells. Atoms and kinds are numbered
// from 1.
import ./pairing { Reason }
import ./topology { Topology }

// `set` is the first target atom of those that `atom` is interchangeable with, and `by_stereo` says
// that hands left it no choice among them. An atom that was omitted on request is of no kind.
pub type Row =
  | retained(atom: Size, origin: Size, kind: Size, set: Size?, by_stereo: Bool, reason: Reason)
  | omitted(origin: Size, kind: Size?)

const columns = [
  "target_atom", "target_residue", "target_name", "source_atom", "source_residue", "source_name",
  "element", "kind", "status", "interchangeable_set", "molecule_chosen_by",
]

const heading: List<u8> = concat([columns.join("\t"), "\n"])

pub spec fn table_text(target: Topology, source: Topology, rows: [Row]) -> [u8] {
  heading + rows.flat_map(row => row_text(target, source, row))
}

spec fn row_text(target: Topology, source: Topology, row: Row) -> [u8] {
  match row {
    :retained(atom, origin, kind, set, by_stereo, reason) => {
      if atom >= target.size or origin >= source.size { return [] }
      is_namesake = target.naming(atom).name == source.naming(origin).name
      status = if by_stereo {
        "chosen_by_stereo\t"
      } else if is_namesake {
        "chosen_same_name\t"
      } else {
        "chosen_other_name\t"
      }

      choice = if set is some(first) {
        status.bytes + number_text(first)
      } else {
        "unique\t-\t".bytes
      }

      atom_text(target, atom)
        + origin_text(source, origin)
        + number_text(kind)
        + choice
        + reason.name.bytes
        + ['\n']
    }
    :omitted(origin, kind) => {
      if origin >= source.size { return [] }
      why = if kind is some(index) {
        number_text(index) + "omitted_molecule".bytes
      } else {
        "-\tomitted_on_request".bytes
      }

      "-\t-\t-\t".bytes + origin_text(source, origin) + why + "\t-\t-\n".bytes
    }
  }
}

spec fn origin_text(source: Topology, origin: Size) -> [u8] {
  require origin < source.size

  atom_text(source, origin) + source.naming(origin).element.symbol().bytes + ['\t']
}

spec fn atom_text(system: Topology, atom: Size) -> [u8] {
  require atom < system.size

  naming = system.naming(atom)
  residue = naming.residue_name.bytes + [':'] + signed_decimal(system.residue_of(atom))
  number_text(atom) + residue + ['\t'] + naming.name.bytes + ['\t']
}

spec fn number_text(position: Int) -> [u8] { signed_decimal(position + 1) + ['\t'] }

// The text is passed on in chunks of exactly this size, which the system writes fastest.
pub const chunk_bytes = 256 << 10

pub type Table {
  pub readonly target: read Topology,
  pub readonly source: read Topology,
  pending: List<u8>,
  pub readonly rows: ProofOnly<List<Row>> = proof_only([]),
  pub readonly passed_on: ProofOnly<List<u8>> = proof_only([]),
}
  claim @passed_on + @pending == table_text(@target, @source, @rows)
  claim every method {
    identical(@target, old @target) and identical(@source, old @source)
  }

pub fn Table.new(target: Topology, source: Topology) -> Table {
  claim result.rows.is_empty()
    and identical(result.target, target)
    and identical(result.source, source)

  Table { target, source, pending: heading }
}

pub inline fn Table.add<E>(edit self, row: Row, write: fn([u8]) fails E) fails E {
  claim @rows == old @rows + [row]

  add_row(edit @pending, @target, @source, row)
  @rows = proof_only(@rows + [row])
  if @pending.size >= chunk_bytes { @pass_on(@pending.size - @pending.size % chunk_bytes, write) }
}

pub fn Table.finish<E>(edit self, write: fn([u8]) fails E) fails E {
  claim @rows == old @rows
  claim if succeeds { @passed_on == table_text(@target, @source, @rows) }

  @pass_on(@pending.size, write)
}

// This is the only call of `write`, and `passed_on` records what it was given.
fn Table.pass_on<E>(edit self, size: Size, write: fn([u8]) fails E) fails E {
  write(@pending[..size])
  @passed_on = proof_only(@passed_on + @pending[..size])
  @pending.remove_range(0, size)
}

inline fn add_row(edit text: List<u8>, target: Topology, source: Topology, row: Row) {
  claim text == old text + row_text(target, source, row)

  match row {
    :retained(atom, origin, kind, set, by_stereo, reason) => {
      add_pair_cells(edit text, target, source, atom, origin)
      add_number_cell(edit text, kind)
      if set is some(first) {
        if by_stereo {
          text.extend("chosen_by_stereo\t")
        } else if target.naming(atom).name == source.naming(origin).name {
          text.extend("chosen_same_name\t")
        } else {
          text.extend("chosen_other_name\t")
        }

        add_number_cell(edit text, first)
      } else {
        text.extend("unique\t-\t")
      }

      text.extend(reason.name)
    }
    :omitted(origin, kind) => {
      text.extend("-\t-\t-\t")
      add_origin_cells(edit text, source, origin)
      if kind is some(index) {
        add_number_cell(edit text, index)
        text.extend("omitted_molecule\t-\t-")
      } else {
        text.extend("-\tomitted_on_request\t-\t-")
      }
    }
  }

  text.push('\n')
}

pub const pair_cells = 7

// The cells that begin a target atom's row: both atoms' numbers, residues and names, and the
// element.
pub inline fn add_pair_cells(
  edit text: List<u8>,
  target: Topology,
  source: Topology,
  atom: Size,
  origin: Size,
) {
  add_atom_cells(edit text, target, atom)
  add_origin_cells(edit text, source, origin)
}

inline fn add_origin_cells(edit text: List<u8>, source: Topology, origin: Size) {
  claim origin < source.size and text == old text + origin_text(source, origin)

  add_atom_cells(edit text, source, origin)
  add_cell(edit text, source.naming(origin).element.symbol())
}

inline fn add_atom_cells(edit text: List<u8>, system: Topology, atom: Size) {
  claim atom < system.size and text == old text + atom_text(system, atom)

  naming = system.naming(atom)
  add_number_cell(edit text, atom)
  text.extend(naming.residue_name)
  text.push(':')
  text.extend_number(system.residue_number(atom), 10)
  text.push('\t')
  add_cell(edit text, naming.name)
}

inline fn add_cell(edit text: List<u8>, cell: Str) {
  text.extend(cell)
  text.push('\t')
}

inline fn add_number_cell(edit text: List<u8>, position: Size) {
  text.extend_number(position + 1, 10)
  text.push('\t')
}
