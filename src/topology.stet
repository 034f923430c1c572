// A whole system's atoms and bonds, in little more space than one copy of each kind of molecule.
//
// An atom is described by its role, which says nothing about where in the system it is. So every
// water's oxygen has the same role, and a million atoms may need only a few thousand. The
// atoms are then taken in blocks, and blocks with the same roles are stored once.
import ./atoms { Atom, Element }

pub data Naming { name: Text, element: Element, residue_name: Text }

pub data Role {
  naming: u32,
  residue_step: Int,        // Its residue number, less that of the atom before it
  bond_offsets: List<Int>,  // How far after it each bonded atom is, in rising order
}

pub type Topology {
  pub readonly namings: List<Naming>,
  pub readonly roles: List<Role>,
  pub readonly size: Size,
  blocks: List<Block>,
  places: List<Place>,  // One for every `block_atoms` atoms
}
  where size <= places.size * block_atoms
    and places.all(place => place.block < blocks.size)
    and blocks.all(block => block.roles.all(role => role < roles.size))
    and roles.all(role => role.naming < namings.size)
  // No bond leads out of the system.
  claim every atom in 0..@size {
    every offset in @roles[role_at(@blocks, @places, atom)].bond_offsets {
      0 <= atom + offset < @size
    }
  }

spec fn role_at(blocks: [Block], places: [Place], atom: Int) -> u32 {
  require 0 <= atom < places.size * block_atoms and places[atom / block_atoms].block < blocks.size

  blocks[places[atom / block_atoms].block].roles[atom % block_atoms]
}

const block_atoms = 64

// `residues_ahead` has each atom's residue number, less that of the atom before the block.
type Block { roles: [u32; block_atoms], residues_ahead: [Int; block_atoms] }

type Place { block: u32, residue_before: i32 }

// A position in `roles`.
pub inline fn Topology.role_of(self, atom: Size) -> u32 {
  require atom < @size

  @blocks[@places[atom / block_atoms].block].roles[atom % block_atoms]
}

pub inline fn Topology.role(self, atom: Size) -> read Role {
  require atom < @size
  claim never panics

  @roles[@role_of(atom)]
}

pub inline fn Topology.naming(self, atom: Size) -> read Naming {
  require atom < @size
  claim never panics

  @namings[@role(atom).naming]
}

pub inline fn Topology.residue_number(self, atom: Size) -> Int {
  require atom < @size
  claim result == @residue_of(atom)

  Place { block, residue_before } = @places[atom / block_atoms]
  residue_before + @blocks[block].residues_ahead[atom % block_atoms]
}

pub spec fn Topology.residue_of(self, atom: Int) -> Int {
  require 0 <= atom < @size

  place = @places[atom / block_atoms]
  place.residue_before + @blocks[place.block].residues_ahead[atom % block_atoms]
}

pub fn Topology.atom(self, atom: Size) -> Atom {
  Naming { name, element, residue_name } = @naming(atom)
  Atom {
    name,
    element,
    residue_name,
    residue_number: @residue_number(atom),
    bonded: @role(atom).bond_offsets.map(offset => atom + offset),
  }
}

pub spec fn Topology.has_bond(self, a: Int, b: Int) -> Bool {
  0 <= a < @size and @role(a).bond_offsets.has(b - a)
}

// What a builder was told about an atom.
pub spec data Added { naming: Naming, residue_step: Int }

pub spec fn lists_bond(bonds: [(Size, Size)], a: Int, b: Int) -> Bool {
  bonds.any(((first, second)) => (first == a and second == b) or (first == b and second == a))
}

// Collects atoms and then their bonds, in any order. Until it finishes, an atom has a draft of its
// role, and each bond moves it on to a longer draft. Atoms that are written alike share their
// drafts.
pub type Builder {
  namings: Set<Naming> = Set(),
  drafts: Drafts = Drafts {},
  draft_of: List<u32> = [],
  pub readonly residue_number: Int = 0,  // That of the last atom
  pub readonly atoms: ProofOnly<List<Added>> = proof_only([]),
  pub readonly bonds: ProofOnly<List<(Size, Size)>> = proof_only([]),
}
  claim every meaning in @drafts.meanings { meaning.naming < @namings.size }
  claim @atoms.size == @draft_of.size
  claim every draft in @draft_of { draft < @drafts.meanings.size }
  claim every (first, second) in @bonds { first < @atoms.size and second < @atoms.size }
  // Each atom's draft means what was added: that atom, all of its bonds, and no others.
  claim every atom, draft in @draft_of { @atoms[atom] == @drafts.meanings[draft].added(@namings) }
  claim every atom, draft in @draft_of {
    every offset: Int {
      @drafts.meanings[draft].bond_offsets.has(offset) == lists_bond(@bonds, atom, atom + offset)
    }
  }
  // A draft that was handed out stays good.
  claim every method { keeps_drafts(old self, self) }

pub spec fn keeps_drafts(earlier: Builder, later: Builder) -> Bool {
  every draft: u32 {
    if earlier.is_unbonded(draft) { later.is_unbonded(draft) }
  }
}

pub fn Builder.new() -> Builder {
  claim result.atoms.is_empty() and result.bonds.is_empty() and result.residue_number == 0

  Builder {}
}

pub fn Builder.size(self) -> Size { @draft_of.size }

pub spec fn Builder.is_unbonded(self, draft: u32) -> Bool {
  draft < @drafts.meanings.size and @drafts.meanings[draft].bond_offsets.is_empty()
}

// The atom that a draft describes.
pub spec fn Builder.drafted(self, draft: u32) -> Added? {
  (try @drafts.meanings.get(draft)).added(@namings)
}

pub fn Builder.add_atom(edit self, take naming: Naming, residue_number: i32) {
  claim @atoms
    == old @atoms + [Added { naming, residue_step: residue_number - old @residue_number }]
  claim @bonds == old @bonds and @residue_number == residue_number

  residue_step = residue_number - @residue_number
  spec added = Added { naming, residue_step }
  draft = @unbonded_draft(naming, residue_step)
  @draft_of.push(draft)
  @atoms = proof_only(@atoms + [added])
  @residue_number = residue_number
}

// Adds an atom for each of `picks`, which are positions in a list of what `unbonded_draft`
// returned.
pub fn Builder.add_atoms(edit self, drafts: [u32], picks: [u16], last_residue_number: i32) {
  proved require every draft in drafts { @is_unbonded(draft) }
  claim @atoms.size == old @atoms.size + picks.size and (old @atoms).is_prefix_of(@atoms)
  claim every n, pick in picks {
    pick < drafts.size and @drafted(drafts[pick]) == @atoms[old @atoms.size + n]
  }

  claim @bonds == old @bonds and @residue_number == last_residue_number

  for pick in picks { @draft_of.push(drafts[pick]) }

  @atoms = proof_only(@draft_of.map(draft => @drafts.meanings[draft].added(@namings)))
  @residue_number = last_residue_number
}

pub fn Builder.unbonded_draft(edit self, take naming: Naming, residue_step: Int) -> u32 {
  claim @is_unbonded(result) and @drafted(result) == Added { naming, residue_step }
  claim @atoms == old @atoms and @bonds == old @bonds and @residue_number == old @residue_number

  @drafts.unbonded(intern(edit @namings, naming), residue_step)
}

// A bond that's added twice counts once.
pub inline fn Builder.add_bond(edit self, first: Size, second: Size) {
  require first != second
  claim @bonds == old @bonds + [(first, second)]
  claim @atoms == old @atoms and @residue_number == old @residue_number

  @draft_of[first] = @drafts.bonded(@draft_of[first], second - first)
  @draft_of[second] = @drafts.bonded(@draft_of[second], first - second)
  @bonds = proof_only(@bonds + [(first, second)])
}

// Drafts are known by their numbers, and each of these lists has an item for each.
type Drafts {
  all: Set<Draft> = Set(),
  shortcuts: List<Shortcut> = [],
  meanings: ProofOnly<List<Meaning>> = proof_only([]),
}
  claim @shortcuts.size == @all.size and @meanings.size == @all.size
  claim every number in 0..@all.size { means(@meanings, number, @all.key_at(number)) }
  claim every number, shortcut in @shortcuts {
    shortcut.offset == 0
      or (shortcut.next < @meanings.size
        and @meanings[shortcut.next] == @meanings[number].with_bond(shortcut.offset))
  }

type Draft = unbonded(naming: u32, residue_step: Int) | bonded(earlier: u32, offset: Int)

// Where the latest bond led from a draft, which is nearly always where the next one leads. No bond
// has an offset of 0.
type Shortcut { offset: Int = 0, next: u32 = 0 }

// A role whose bonds are in the order that they were added.
spec data Meaning { naming: u32, residue_step: Int, bond_offsets: List<Int> = [] }

spec fn Meaning.with_bond(self, offset: Int) -> Meaning {
  Meaning { ..self, bond_offsets: @bond_offsets + [offset] }
}

spec fn Meaning.added(self, namings: Set<Naming>) -> Added {
  require @naming < namings.size

  Added { naming: namings.key_at(@naming), residue_step: @residue_step }
}

spec fn means(meanings: [Meaning], number: Int, draft: Draft) -> Bool {
  0 <= number < meanings.size and match draft {
    :unbonded(naming, residue_step) => meanings[number] == Meaning { naming, residue_step }
    :bonded(earlier, offset) =>
      earlier < number and meanings[number] == meanings[earlier].with_bond(offset)
  }
}

fn Drafts.unbonded(edit self, naming: u32, residue_step: Int) -> u32 {
  spec meaning = Meaning { naming, residue_step }
  claim @meanings == old @meanings or @meanings == old @meanings + [meaning]
  claim @meanings.get(result) == meaning

  number = intern(edit @all, Draft.unbonded(naming, residue_step))
  if number == @shortcuts.size {
    @shortcuts.push(Shortcut {})
    @meanings = proof_only(@meanings + [meaning])
  }

  number
}

inline fn Drafts.bonded(edit self, earlier: u32, offset: Int) -> u32 {
  proved require offset != 0 and earlier < @meanings.size
  spec meaning = (old @meanings)[earlier].with_bond(offset)
  claim @meanings == old @meanings or @meanings == old @meanings + [meaning]
  claim @meanings.get(result) == meaning

  if @shortcuts[earlier].offset != offset { @aim_shortcut(earlier, offset) }
  @shortcuts[earlier].next
}

fn Drafts.aim_shortcut(edit self, earlier: u32, offset: Int) {
  proved require earlier < @meanings.size
  spec meaning = (old @meanings)[earlier].with_bond(offset)
  claim @meanings == old @meanings or @meanings == old @meanings + [meaning]
  claim @shortcuts[earlier].offset == offset

  next = intern(edit @all, Draft.bonded(earlier, offset))
  if next == @shortcuts.size {
    @shortcuts.push(Shortcut {})
    @meanings = proof_only(@meanings + [meaning])
  }

  @shortcuts[earlier] = Shortcut { offset, next }
}

pub fn Builder.finish(take self) -> Topology {
  // It has the atoms that were added, in order, and just the bonds that were added.
  claim result.size == @atoms.size
  claim every atom, added in @atoms { result.naming(atom) == added.naming }
  claim every atom, added in @atoms {
    result.residue_of(atom)
      == added.residue_step + if atom == 0 { 0 } else { result.residue_of(atom - 1) }
  }

  claim every a in 0..result.size {
    every b in 0..result.size { result.has_bond(a, b) == lists_bond(@bonds, a, b) }
  }

  var roles = Roles { drafts: @drafts, of_draft: List.filled(@drafts.all.size, none) }
  var blocks = List<Block>(), block_of = Map<List<u32>, u32>(), places = List<Place>()
  var residue_number = 0
  for index in 0..@draft_of.size.ceil_div(block_atoms) {
    invariant identical(roles.drafts, @drafts) and places.size == index
    invariant every drafts, block in block_of {
      block < blocks.size and roles.is_block_of(blocks[block], drafts)
    }

    invariant every n, place in places {
      place.block < blocks.size and roles.is_block_of(blocks[place.block], chunk(@draft_of, n))
    }

    invariant every n, place in places { place.residue_before == last_residue(blocks, places, n) }
    invariant index * block_atoms > @draft_of.size
      or residue_number == last_residue(blocks, places, index)

    drafts = @draft_of[index * block_atoms..].first_items(block_atoms)
    prove drafts == chunk(@draft_of, index)
    block = block_of.get_or_insert(drafts, u32(blocks.size))
    if block == blocks.size { blocks.push(roles.make_block(drafts)) }
    places.push(Place { block, residue_before: i32(residue_number) })
    residue_number += blocks[block].residues_ahead[drafts.size - 1]
  }

  prove every atom, draft in @draft_of {
    atom / block_atoms < places.size
      and chunk(@draft_of, atom / block_atoms)[atom % block_atoms] == draft
  }

  prove every atom, draft in @draft_of { roles.of_draft[draft] == role_at(blocks, places, atom) }
  prove every atom, draft in @draft_of {
    @drafts.meanings[draft].is_role(roles.distinct.key_at(role_at(blocks, places, atom)))
  }

  Topology {
    namings: (take @namings).into_list(),
    roles: (take roles.distinct).into_list(),
    size: @draft_of.size,
    blocks,
    places,
  }
}

spec fn chunk(draft_of: [u32], index: Int) -> [u32] {
  start = index * block_atoms
  if 0 <= start <= draft_of.size {
    draft_of[start..min(start + block_atoms, draft_of.size)]
  } else {
    []
  }
}

spec fn last_residue(blocks: [Block], places: [Place], index: Int) -> Int {
  place = places.get(index - 1) else return 0
  block = blocks.get(place.block) else return 0
  place.residue_before + block.residues_ahead[block_atoms - 1]
}

// Only the drafts that atoms ended with become roles.
type Roles { drafts: read Drafts, of_draft: List<u32?>, distinct: Set<Role> = Set() }
  claim @of_draft.size == @drafts.meanings.size
  claim every draft, known in @of_draft {
    if known is some(role) {
      role < @distinct.size and @drafts.meanings[draft].is_role(@distinct.key_at(role))
    }
  }
  claim every method {
    identical(@drafts, old @drafts)
      and every draft, known in old @of_draft { known is none or @of_draft[draft] == known }
  }

spec fn Meaning.is_role(self, role: Role) -> Bool {
  role.naming == @naming
    and role.residue_step == @residue_step
    and (every offset in role.bond_offsets { @bond_offsets.has(offset) })
    and every offset in @bond_offsets { role.bond_offsets.has(offset) }
}

spec fn Roles.is_block_of(self, block: Block, drafts: [u32]) -> Bool {
  drafts.size <= block_atoms and every position, draft in drafts {
    draft < @of_draft.size
      and @of_draft[draft] == block.roles[position]
      and block.residues_ahead[position]
        == @drafts.meanings[draft].residue_step
          + if position == 0 { 0 } else { block.residues_ahead[position - 1] }
  }
}

fn Roles.make_block(edit self, drafts: [u32]) -> Block {
  claim @is_block_of(result, drafts)

  var block = Block { roles: [0; block_atoms], residues_ahead: [0; block_atoms] }, ahead = 0
  for position, draft in drafts {
    invariant ahead == if position == 0 { 0 } else { block.residues_ahead[position - 1] }

    role = @of_draft[draft] else @add(draft)
    ahead += @distinct.key_at(role).residue_step
    (block.roles[position], block.residues_ahead[position]) = (role, ahead)
  }

  block
}

fn Roles.add(edit self, draft: u32) -> u32 {
  proved require @of_draft.get(draft) is some(none)
  claim @of_draft[draft] == result

  number = intern(edit @distinct, @drafts.complete(draft))
  @of_draft[draft] = number
  number
}

fn Drafts.complete(self, last: u32) -> Role {
  claim last < @meanings.size and @meanings[last].is_role(result)

  var bond_offsets = List<Int>(), number = last
  loop {
    invariant last < @meanings.size or number == last
    invariant if last < @meanings.size {
      number < @meanings.size
        and @meanings[last] == Meaning {
          ..@meanings[number],
          bond_offsets: @meanings[number].bond_offsets + bond_offsets.reversed(),
        }
    }

    match @all.key_at(number) {
      :bonded(earlier, offset) => {
        bond_offsets.push(offset)
        number = earlier
      }
      :unbonded(naming, residue_step) => {
        bond_offsets.sort()
        bond_offsets.dedup()
        return Role { naming, residue_step, bond_offsets }
      }
    }
  }
}

// Returns the item's position in the set, after adding it if it's new.
pub fn intern<T: Key>(edit set: Set<T>, take item: T) -> u32 {
  claim result < set.size and set.key_at(result) == item
  claim set.size == max(old set.size, result + 1) and result <= old set.size
  claim every position in 0..old set.size {
    identical(set.key_at(position), (old set).key_at(position))
  }

  if set.position(item) is some(position) { return u32(position) }
  set.put(item)
  u32(set.size - 1)
}
