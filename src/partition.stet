// Sorts the atoms of a target molecule and a source molecule into cells of atoms that could still
// correspond. This is color refinement, run on both molecules at once: atoms share a cell only
// while they have the same element, and the same number of bonds into every other cell.
//
// Where atoms have hands, those split cells too. Centers whose neighbors are all in different cells
// are told apart by their hands, and a center with just two neighbors in one cell tells those
// apart.
//
// A cell always has as many target atoms as source atoms. Once each has one of both, the cells are
// a match that preserves elements, bonds and hands.
import ./atoms { Atom, has_centers }

pub type Partition {
  pub readonly target: [Atom],
  pub readonly source: [Atom],
  has_centers: Bool,
  sides: [Side; 2],
  cells: List<Cell>,
  marks: List<Mark> = [],  // Scratch space for `refine`
}

const target_side = 0
const source_side = 1

// `order` lists one molecule's atoms cell by cell, and `position` is its inverse. While a splitter
// is applied, `touched` lists the atoms that it gives a score, such as their number of bonds to it.
type Side {
  order: List<Size>,
  position: List<Size>,
  cell_of: List<Size>,
  scores: List<u32>,
  touched: List<Size> = [],
}

// A range of both sides' `order`. It was split off one end of `parent`.
type Cell { start: Size, end: Size, parent: Size }

// An atom that's to be separated from those in its cell that have no mark, or another key.
type Mark { cell: u32, key: u32, side: u32, atom: u32 }

// Marks with the same rank stay together.
inline fn Mark.rank(self) -> Int { ((Int(@cell) - (1 << 31)) << 32) + @key }

// Returns none if refining shows that the molecules differ.
pub fn Partition.of(target: [Atom], source: [Atom]) -> Partition? {
  if target.size != source.size { return none }

  var partition = Partition {
    target,
    source,
    has_centers: has_centers(target),
    sides: [Side.new(target.size), Side.new(source.size)],
    cells: [Cell { start: 0, end: target.size, parent: 0 }],
  }

  if partition.split_by_key(atom => u32(2 * atom.element.number + Int(atom.hand is not none)))
      and partition.refine(0) {
    partition
  } else {
    none
  }
}

fn Side.new(size: Size) -> Side {
  Side {
    order: List.filled_by(size, atom => atom),
    position: List.filled_by(size, atom => atom),
    cell_of: List.filled(size, 0),
    scores: List.filled(size, 0),
  }
}

// Cells are numbered alike whatever order the atoms are listed in, which fingerprints rely on.
pub fn Partition.cell_of(self, target_atom: Size) -> Size {
  @sides[target_side].cell_of[target_atom]
}

// The source atoms that a target atom could still correspond to, in no particular order.
pub fn Partition.candidates(self, target_atom: Size) -> [Size] {
  @members(source_side, @cell_of(target_atom))
}

pub fn Partition.is_settled(self, target_atom: Size) -> Bool { @candidates(target_atom).size == 1 }

// Whether it's a center whose neighbors are all in different cells, and right-handed in their
// order.
pub fn Partition.is_right_handed(self, target_atom: Size) -> Bool {
  @sides[target_side].singled_out(@target, target_atom) == target_atom
}

// Assumes that an unsettled atom corresponds to one of its candidates, and works out what follows.
// Returns false on a contradiction, after which the partition is only fit for `undo`.
pub fn Partition.pair(edit self, target_atom: Size, source_atom: Size) -> Bool {
  first_new = @cells.size
  cell = u32(@cell_of(target_atom))
  @split_off([
    Mark { cell, key: 0, side: target_side, atom: u32(target_atom) },
    Mark { cell, key: 0, side: source_side, atom: u32(source_atom) },
  ])
  @refine(first_new)
}

// Assumes that atoms correspond only if they have the same key, and works out what follows. Returns
// false on a contradiction, as `pair` does.
pub fn Partition.separate(edit self, key_of: fn(Atom) -> u32) -> Bool {
  first_new = @cells.size
  @split_by_key(key_of) and @refine(first_new)
}

pub fn Partition.checkpoint(self) -> Size { @cells.size }

// Takes back every `pair` since the checkpoint.
pub fn Partition.undo(edit self, checkpoint: Size) {
  while @cells.size > checkpoint and @cells.pop() is some(cell) {
    edit parent = @cells[cell.parent]
    parent.start = min(parent.start, cell.start)
    parent.end = max(parent.end, cell.end)
    @relabel(cell, cell.parent)
  }
}

fn Partition.molecule(self, side: Int) -> [Atom] {
  if side == target_side { @target } else { @source }
}

fn Partition.members(self, side: Int, cell: Size) -> [Size] {
  @sides[side].order[@cells[cell].start..@cells[cell].end]
}

// Splits cells by their atoms' numbers of bonds into `first_cell` and each later cell, including
// those that this makes. Returns false if the two molecules split differently.
//
// A center's hand is looked at whenever a neighbor's cell is the splitter. The last time, they all
// have the cells that they end in, so no wrong hand is missed.
fn Partition.refine(edit self, first_cell: Size) -> Bool {
  var splitter = first_cell, marks = replace(edit @marks, [])
  while splitter < @cells.size {
    @score_bonds(splitter)
    if not @split_by_scores(edit marks) { return false }
    if @has_centers {
      @score_hands(splitter)
      if not @split_by_scores(edit marks) { return false }
    }

    splitter += 1
  }

  @marks = marks
  true
}

fn Partition.score_bonds(edit self, splitter: Size) {
  Cell { start, end, .. } = @cells[splitter]
  @sides[target_side].count_bonds(@target, start, end)
  @sides[source_side].count_bonds(@source, start, end)
}

fn Partition.score_hands(edit self, splitter: Size) {
  Cell { start, end, .. } = @cells[splitter]
  @sides[target_side].count_hands(@target, start, end)
  @sides[source_side].count_hands(@source, start, end)
}

// Splits the unsettled atoms by their scores, and clears those. Most atoms are settled already, so
// they're only compared with their partners. Returns false if the two molecules differ.
fn Partition.split_by_scores(edit self, edit marks: List<Mark>) -> Bool {
  marks.clear()
  var agree = true
  for side in 0..2 {
    other = 1 - side
    for atom in @sides[side].touched {
      (cell, key) = (@sides[side].cell_of[atom], @sides[side].scores[atom])
      if @cells[cell].end - @cells[cell].start > 1 {
        marks.push(Mark { cell: u32(cell), key, side: u32(side), atom: u32(atom) })
      } else if @sides[other].scores[@sides[other].order[@cells[cell].start]] != key {
        agree = false
      }
    }
  }

  for edit side in @sides {
    for atom in side.touched { side.scores[atom] = 0 }
    side.touched.clear()
  }

  agree and @split_by(edit marks)
}

inline fn Side.count_bonds(edit self, molecule: [Atom], start: Size, end: Size) {
  for atom in @order[start..end] {
    for neighbor in molecule[atom].bonded {
      if @scores[neighbor] == 0 { @touched.push(neighbor) }
      @scores[neighbor] += 1
    }
  }
}

// A center scores 1 for each of its bonds to the splitter, so this is more than its own hand gives.
const neighbor_score = 5

// Scores the atoms that are singled out by the centers that are bonded to the splitter.
fn Side.count_hands(edit self, molecule: [Atom], start: Size, end: Size) {
  for position in start..end {
    for center in molecule[@order[position]].bonded {
      atom = @singled_out(molecule, center) else continue
      if @scores[atom] == 0 { @touched.push(atom) }
      @scores[atom] += if atom == center { 1 } else { neighbor_score }
    }
  }
}

// Takes a center's neighbors in the order of their cells. If no two share one, it returns the
// center if that's right-handed. If just two do, it returns the one that has to come first for
// that.
fn Side.singled_out(self, molecule: [Atom], center: Size) -> Size? {
  var hand = try molecule[center].hand, alike: (Size, Size)? = none
  neighbors = molecule[center].bonded[..]
  for n, later in neighbors {
    for earlier in neighbors[..n] {
      if @cell_of[earlier] > @cell_of[later] { hand = hand.mirrored() }
      if @cell_of[earlier] != @cell_of[later] { continue }
      if alike is not none { return none }
      alike = (earlier, later)
    }
  }

  match (alike, hand) {
    (none, :right) => center
    (none, :left) => none
    (some((earlier, _)), :right) => earlier
    (some((_, later)), :left) => later
  }
}

inline fn Partition.split_by_key(edit self, key_of: fn(Atom) -> u32) -> Bool {
  var marks = List<Mark>()
  for side in 0..2 {
    for atom, listed in @molecule(side) {
      cell = u32(@sides[side].cell_of[atom])
      marks.push(Mark { cell, key: key_of(listed), side: u32(side), atom: u32(atom) })
    }
  }

  @split_by(edit marks)
}

fn Partition.split_by(edit self, edit marks: [Mark]) -> Bool {
  marks.sort_by_int(mark => mark.rank())
  for group in marks.chunks_by(mark => mark.rank()) {
    if 2 * group.count(mark => mark.side == target_side) != group.size { return false }
    @split_off(group)
  }

  true
}

// Separates some atoms, as many from each side, from the rest of their cell.
fn Partition.split_off(edit self, group: [Mark]) {
  // An earlier group may have split the cell since these were marked.
  parent = @sides[group[0].side].cell_of[group[0].atom]
  Cell { start, end, .. } = @cells[parent]
  middle = start + group.size / 2
  if middle == end { return }

  var next = [start, start]
  for mark in group {
    @sides[mark.side].move_to(next[mark.side], mark.atom)
    next[mark.side] += 1
  }

  // `refine` only visits new cells, so making the smaller part the new one means that an atom is
  // visited at most log n times. The other way, a long chain would take quadratic time.
  is_front_smaller = middle - start <= end - middle
  if is_front_smaller { @cells[parent].start = middle } else { @cells[parent].end = middle }
  cell = if is_front_smaller {
    Cell { start, end: middle, parent }
  } else {
    Cell { start: middle, end, parent }
  }

  @relabel(cell, @cells.size)
  @cells.push(cell)
}

fn Side.move_to(edit self, position: Size, atom: Size) {
  displaced = @order[position]
  @order.swap(position, @position[atom])
  @position.swap(atom, displaced)
}

fn Partition.relabel(edit self, range: Cell, label: Size) {
  for edit side in @sides {
    for atom in side.order[range.start..range.end] { side.cell_of[atom] = label }
  }
}
