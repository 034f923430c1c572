// A whole system's atoms and bonds, in little more space than one copy of each kind of molecule.
//
// An atom is described by its role, which says nothing about where in the system it is. So every
// water's oxygen has the same role, and a million atoms may need only a few thousand. The
// atoms are then taken in blocks, and blocks with the same roles are stored once.
import ./atoms { Atom, Element }

pub data Naming { name: Text, element: Element, residue_name: Text }

pub data Role {
  naming: u32,
  residue_step: Int,        // Its residue number, less that of the atom before it
  bond_offsets: List<Int>,  // How far after it each bonded atom is, in rising order
}

pub type Topology {
  pub readonly namings: List<Naming>,
  pub readonly roles: List<Role>,
  pub readonly size: Size,
  blocks: List<Block>,
  places: List<Place>,  // One for every `block_atoms` atoms
}
  where size <= places.size * block_atoms
    and places.all(place => place.block < blocks.size)
    and blocks.all(block => block.roles.all(role => role < roles.size))
    and roles.all(role => role.naming < namings.size)

const block_atoms = 64

// `residues_ahead` has each atom's residue number, less that of the atom before the block.
type Block { roles: [u32; block_atoms], residues_ahead: [Int; block_atoms] }

type Place { block: u32, residue_before: i32 }

// A position in `roles`.
pub inline fn Topology.role_of(self, atom: Size) -> u32 {
  require atom < @size

  @blocks[@places[atom / block_atoms].block].roles[atom % block_atoms]
}

pub inline fn Topology.role(self, atom: Size) -> read Role { @roles[@role_of(atom)] }

pub inline fn Topology.naming(self, atom: Size) -> read Naming { @namings[@role(atom).naming] }

pub inline fn Topology.residue_number(self, atom: Size) -> Int {
  Place { block, residue_before } = @places[atom / block_atoms]
  residue_before + @blocks[block].residues_ahead[atom % block_atoms]
}

pub fn Topology.atom(self, atom: Size) -> Atom {
  Naming { name, element, residue_name } = @naming(atom)
  Atom {
    name,
    element,
    residue_name,
    residue_number: @residue_number(atom),
    bonded: @role(atom).bond_offsets.map(offset => atom + offset),
  }
}

// Collects atoms and then their bonds, in any order. Until it finishes, an atom has a draft of its
// role, and each bond moves it on to a longer draft. Atoms that are written alike share their
// drafts.
pub type Builder {
  namings: Set<Naming> = Set(),
  drafts: Set<Draft> = Set(),
  shortcuts: List<Shortcut> = [],  // One for each draft
  draft_of: List<u32> = [],
  residue_number: Int = 0,  // That of the last atom
}

type Draft = unbonded(naming: u32, residue_step: Int) | bonded(earlier: u32, offset: Int)

// Where the latest bond led from a draft, which is nearly always where the next one leads. No bond
// has an offset of 0.
type Shortcut { offset: Int = 0, next: u32 = 0 }

pub fn Builder.new() -> Builder { Builder {} }

pub fn Builder.size(self) -> Size { @draft_of.size }

pub fn Builder.add_atom(edit self, take naming: Naming, residue_number: i32) {
  @draft_of.push(@unbonded_draft(naming, residue_number - @residue_number))
  @residue_number = residue_number
}

// Adds an atom for each of `picks`, which are positions in a list of what `unbonded_draft`
// returned.
pub fn Builder.add_atoms(edit self, drafts: [u32], picks: [u16], last_residue_number: i32) {
  for pick in picks { @draft_of.push(drafts[pick]) }
  @residue_number = last_residue_number
}

pub fn Builder.unbonded_draft(edit self, take naming: Naming, residue_step: Int) -> u32 {
  @number_of(:unbonded(intern(edit @namings, naming), residue_step))
}

// A bond that's added twice counts once.
pub inline fn Builder.add_bond(edit self, first: Size, second: Size) {
  require first != second

  @add_offset(first, second - first)
  @add_offset(second, first - second)
}

inline fn Builder.add_offset(edit self, atom: Size, offset: Int) {
  earlier = @draft_of[atom]
  if @shortcuts[earlier].offset != offset { @aim_shortcut(earlier, offset) }
  @draft_of[atom] = @shortcuts[earlier].next
}

fn Builder.aim_shortcut(edit self, earlier: u32, offset: Int) {
  next = @number_of(:bonded(earlier, offset))
  @shortcuts[earlier] = Shortcut { offset, next }
}

fn Builder.number_of(edit self, draft: Draft) -> u32 {
  number = intern(edit @drafts, draft)
  if number == @shortcuts.size { @shortcuts.push(Shortcut {}) }
  number
}

pub fn Builder.finish(take self) -> Topology {
  var roles = Roles { drafts: @drafts, of_draft: List.filled(@drafts.size, none) }
  var blocks = List<Block>(), block_of = Map<List<u32>, u32>(), places = List<Place>()
  var residue_number = 0
  for drafts in @draft_of.chunks(block_atoms) {
    block = block_of.get_or_insert(drafts, u32(blocks.size))
    if block == blocks.size { blocks.push(roles.make_block(drafts)) }
    places.push(Place { block, residue_before: i32(residue_number) })
    residue_number += blocks[block].residues_ahead[drafts.size - 1]
  }

  Topology {
    namings: (take @namings).into_list(),
    roles: (take roles.distinct).into_list(),
    size: @draft_of.size,
    blocks,
    places,
  }
}

// Only the drafts that atoms ended with become roles.
type Roles { drafts: read Set<Draft>, of_draft: List<u32?>, distinct: Set<Role> = Set() }

fn Roles.make_block(edit self, drafts: [u32]) -> Block {
  var block = Block { roles: [0; block_atoms], residues_ahead: [0; block_atoms] }, ahead = 0
  for position, draft in drafts {
    role = @of_draft[draft] else @add(draft)
    ahead += @distinct.key_at(role).residue_step
    (block.roles[position], block.residues_ahead[position]) = (role, ahead)
  }

  block
}

fn Roles.add(edit self, draft: u32) -> u32 {
  number = intern(edit @distinct, complete(@drafts, draft))
  @of_draft[draft] = number
  number
}

fn complete(drafts: Set<Draft>, last: u32) -> Role {
  var bond_offsets = List<Int>(), number = last
  loop {
    match drafts.key_at(number) {
      :bonded(earlier, offset) => {
        bond_offsets.push(offset)
        number = earlier
      }
      :unbonded(naming, residue_step) => {
        bond_offsets.sort()
        bond_offsets.dedup()
        return Role { naming, residue_step, bond_offsets }
      }
    }
  }
}

// Returns the item's position in the set, after adding it if it's new.
pub fn intern<T: Key>(edit set: Set<T>, take item: T) -> u32 {
  if set.position(item) is some(position) { return u32(position) }
  set.put(item)
  u32(set.size - 1)
}
