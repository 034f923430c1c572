// A whole system's atoms and bonds, in little more space than one copy of each kind of molecule.
//
// An atom is described by its role, which says nothing about where in the system it is. So every
// water's oxygen has the same role, and a million atoms may need only a few thousand. The
// atoms are then taken in blocks, and blocks with the same roles are stored once.
import ./atoms { Atom, Element }

pub data Naming { name: Text, element: Element, residue_name: Text }

pub data Role {
  naming: u32,
  residue_step: Int,        // Its residue number, less that of the atom before it
  bond_offsets: List<Int>,  // How far after it each bonded atom is, in rising order
}

pub type Topology {
  pub readonly namings: List<Naming>,
  pub readonly roles: List<Role>,
  pub readonly size: Size,
  blocks: List<Block>,
  places: List<Place>,  // One for every `block_atoms` atoms
}
  where size <= places.size * block_atoms
    and places.all(place => place.block < blocks.size)
    and blocks.all(block => block.roles.all(role => role < roles.size))
    and roles.all(role => role.naming < namings.size)
  // No bond leads out of the system.
  claim every atom in 0..@size {
    every offset in @roles[role_at(@blocks, @places, atom)].bond_offsets {
      0 <= atom + offset < @size
    }
  }

spec fn role_at(blocks: [Block], places: [Place], atom: Int) -> u32 {
  require 0 <= atom < places.size * block_atoms and places[atom / block_atoms].block < blocks.size

  blocks[places[atom / block_atoms].block].roles[atom % block_atoms]
}

const block_atoms = 64

// `residues_ahead` has each atom's residue number, less that of the atom before the block.
type Block { roles: [u32; block_atoms], residues_ahead: [Int; block_atoms] }

type Place { block: u32, residue_before: i32 }

// A position in `roles`.
pub inline fn Topology.role_of(self, atom: Size) -> u32 {
  require atom < @size

  @blocks[@places[atom / block_atoms].block].roles[atom % block_atoms]
}

pub inline fn Topology.role(self, atom: Size) -> read Role {
  require atom < @size
  claim never panics

  @roles[@role_of(atom)]
}

pub inline fn Topology.naming(self, atom: Size) -> read Naming {
  require atom < @size
  claim never panics

  @namings[@role(atom).naming]
}

pub inline fn Topology.residue_number(self, atom: Size) -> Int {
  require atom < @size
  claim result == @residue_of(atom)

  Place { block, residue_before } = @places[atom / block_atoms]
  residue_before + @blocks[block].residues_ahead[atom % block_atoms]
}

pub spec fn Topology.residue_of(self, atom: Int) -> Int {
  require 0 <= atom < @size

  place = @places[atom / block_atoms]
  place.residue_before + @blocks[place.block].residues_ahead[atom % block_atoms]
}

pub fn Topology.atom(self, atom: Size) -> Atom {
  Naming { name, element, residue_name } = @naming(atom)
  Atom {
    name,
    element,
    residue_name,
    residue_number: @residue_number(atom),
    bonded: @role(atom).bond_offsets.map(offset => atom + offset),
  }
}

pub spec fn Topology.has_bond(self, a: Int, b: Int) -> Bool {
  0 <= a < @size and @role(a).bond_offsets.has(b - a)
}

// What a builder was told about an atom.
pub spec data Added { naming: Naming, residue_step: Int }

pub spec fn lists_bond(bonds: [(Size, Size)], a: Int, b: Int) -> Bool {
  bonds.any(((first, second)) => (first == a and second == b) or (first == b and second == a))
}

// Collects atoms and then their bonds, in any order. Until it finishes, an atom has an outline of
// its role, and each bond moves it on to a longer outline. Atoms that are written alike share their
// outlines.
pub type Builder {
  namings: Set<Naming> = Set(),
  outlines: Outlines = Outlines {},
  outline_of: List<u32> = [],
  pub readonly residue_number: Int = 0,  // That of the last atom
  pub readonly atoms: ProofOnly<List<Added>> = proof_only([]),
  pub readonly bonds: ProofOnly<List<(Size, Size)>> = proof_only([]),
}
  claim every meaning in @outlines.meanings { meaning.naming < @namings.size }
  claim @atoms.size == @outline_of.size
  claim every outline in @outline_of { outline < @outlines.meanings.size }
  claim every (first, second) in @bonds { first < @atoms.size and second < @atoms.size }
  // Each atom's outline means what was added: that atom, all of its bonds, and no others.
  claim every atom, outline in @outline_of {
    @atoms[atom] == @outlines.meanings[outline].added(@namings)
  }
  claim every atom, outline in @outline_of {
    every offset: Int {
      @outlines.meanings[outline].bond_offsets.has(offset)
        == lists_bond(@bonds, atom, atom + offset)
    }
  }
  // An outline that was handed out stays good.
  claim every method { keeps_outlines(old self, self) }

pub spec fn keeps_outlines(earlier: Builder, later: Builder) -> Bool {
  every outline: u32 {
    if earlier.is_unbonded(outline) { later.is_unbonded(outline) }
  }
}

pub fn Builder.new() -> Builder {
  claim result.atoms.is_empty() and result.bonds.is_empty() and result.residue_number == 0

  Builder {}
}

pub fn Builder.size(self) -> Size { @outline_of.size }

pub spec fn Builder.is_unbonded(self, outline: u32) -> Bool {
  outline < @outlines.meanings.size and @outlines.meanings[outline].bond_offsets.is_empty()
}

// The atom that an outline describes.
pub spec fn Builder.outlined(self, outline: u32) -> Added? {
  (try @outlines.meanings.get(outline)).added(@namings)
}

pub fn Builder.add_atom(edit self, take naming: Naming, residue_number: i32) {
  claim @atoms
    == old @atoms + [Added { naming, residue_step: residue_number - old @residue_number }]
  claim @bonds == old @bonds and @residue_number == residue_number

  residue_step = residue_number - @residue_number
  spec added = Added { naming, residue_step }
  outline = @unbonded_outline(naming, residue_step)
  @outline_of.push(outline)
  @atoms = proof_only(@atoms + [added])
  @residue_number = residue_number
}

// Adds an atom for each of `picks`, which are positions in a list of what `unbonded_outline`
// returned.
pub fn Builder.add_atoms(edit self, outlines: [u32], picks: [u16], last_residue_number: i32) {
  proved require every outline in outlines { @is_unbonded(outline) }
  claim @atoms.size == old @atoms.size + picks.size and (old @atoms).is_prefix_of(@atoms)
  claim every n, pick in picks {
    pick < outlines.size and @outlined(outlines[pick]) == @atoms[old @atoms.size + n]
  }

  claim @bonds == old @bonds and @residue_number == last_residue_number

  for pick in picks { @outline_of.push(outlines[pick]) }

  @atoms = proof_only(@outline_of.map(outline => @outlines.meanings[outline].added(@namings)))
  @residue_number = last_residue_number
}

pub fn Builder.unbonded_outline(edit self, take naming: Naming, residue_step: Int) -> u32 {
  claim @is_unbonded(result) and @outlined(result) == Added { naming, residue_step }
  claim @atoms == old @atoms and @bonds == old @bonds and @residue_number == old @residue_number

  @outlines.unbonded(intern(edit @namings, naming), residue_step)
}

// A bond that's added twice counts once.
pub inline fn Builder.add_bond(edit self, first: Size, second: Size) {
  require first != second
  claim @bonds == old @bonds + [(first, second)]
  claim @atoms == old @atoms and @residue_number == old @residue_number

  @outline_of[first] = @outlines.bonded(@outline_of[first], second - first)
  @outline_of[second] = @outlines.bonded(@outline_of[second], first - second)
  @bonds = proof_only(@bonds + [(first, second)])
}

// Outlines are known by their numbers, and each of these lists has an item for each.
type Outlines {
  all: Set<Outline> = Set(),
  shortcuts: List<Shortcut> = [],
  meanings: ProofOnly<List<Meaning>> = proof_only([]),
}
  claim @shortcuts.size == @all.size and @meanings.size == @all.size
  claim every number in 0..@all.size { means(@meanings, number, @all.key_at(number)) }
  claim every number, shortcut in @shortcuts {
    shortcut.offset == 0
      or (shortcut.next < @meanings.size
        and @meanings[shortcut.next] == @meanings[number].with_bond(shortcut.offset))
  }

type Outline = unbonded(naming: u32, residue_step: Int) | bonded(earlier: u32, offset: Int)

// Where the latest bond led from an outline, which is nearly always where the next one leads. No
// bond has an offset of 0.
type Shortcut { offset: Int = 0, next: u32 = 0 }

// A role whose bonds are in the order that they were added.
spec data Meaning { naming: u32, residue_step: Int, bond_offsets: List<Int> = [] }

spec fn Meaning.with_bond(self, offset: Int) -> Meaning {
  Meaning { ..self, bond_offsets: @bond_offsets + [offset] }
}

spec fn Meaning.added(self, namings: Set<Naming>) -> Added {
  require @naming < namings.size

  Added { naming: namings.key_at(@naming), residue_step: @residue_step }
}

spec fn means(meanings: [Meaning], number: Int, outline: Outline) -> Bool {
  0 <= number < meanings.size and match outline {
    :unbonded(naming, residue_step) => meanings[number] == Meaning { naming, residue_step }
    :bonded(earlier, offset) =>
      earlier < number and meanings[number] == meanings[earlier].with_bond(offset)
  }
}

fn Outlines.unbonded(edit self, naming: u32, residue_step: Int) -> u32 {
  spec meaning = Meaning { naming, residue_step }
  claim @meanings == old @meanings or @meanings == old @meanings + [meaning]
  claim @meanings.get(result) == meaning

  number = intern(edit @all, Outline.unbonded(naming, residue_step))
  if number == @shortcuts.size {
    @shortcuts.push(Shortcut {})
    @meanings = proof_only(@meanings + [meaning])
  }

  number
}

inline fn Outlines.bonded(edit self, earlier: u32, offset: Int) -> u32 {
  proved require offset != 0 and earlier < @meanings.size
  spec meaning = (old @meanings)[earlier].with_bond(offset)
  claim @meanings == old @meanings or @meanings == old @meanings + [meaning]
  claim @meanings.get(result) == meaning

  if @shortcuts[earlier].offset != offset { @aim_shortcut(earlier, offset) }
  @shortcuts[earlier].next
}

fn Outlines.aim_shortcut(edit self, earlier: u32, offset: Int) {
  proved require earlier < @meanings.size
  spec meaning = (old @meanings)[earlier].with_bond(offset)
  claim @meanings == old @meanings or @meanings == old @meanings + [meaning]
  claim @shortcuts[earlier].offset == offset

  next = intern(edit @all, Outline.bonded(earlier, offset))
  if next == @shortcuts.size {
    @shortcuts.push(Shortcut {})
    @meanings = proof_only(@meanings + [meaning])
  }

  @shortcuts[earlier] = Shortcut { offset, next }
}

pub fn Builder.finish(take self) -> Topology {
  // It has the atoms that were added, in order, and just the bonds that were added.
  claim result.size == @atoms.size
  claim every atom, added in @atoms { result.naming(atom) == added.naming }
  claim every atom, added in @atoms {
    result.residue_of(atom)
      == added.residue_step + if atom == 0 { 0 } else { result.residue_of(atom - 1) }
  }

  claim every a in 0..result.size {
    every b in 0..result.size { result.has_bond(a, b) == lists_bond(@bonds, a, b) }
  }

  var roles = Roles { outlines: @outlines, of_outline: List.filled(@outlines.all.size, none) }
  var blocks = List<Block>(), block_of = Map<List<u32>, u32>(), places = List<Place>()
  var residue_number = 0
  for index in 0..@outline_of.size.ceil_div(block_atoms) {
    invariant identical(roles.outlines, @outlines) and places.size == index
    invariant every outlines, block in block_of {
      block < blocks.size and roles.is_block_of(blocks[block], outlines)
    }

    invariant every n, place in places {
      place.block < blocks.size
        and roles.is_block_of(blocks[place.block], outlines_in_block(@outline_of, n))
    }

    invariant every n, place in places { place.residue_before == last_residue(blocks, places, n) }
    invariant index * block_atoms > @outline_of.size
      or residue_number == last_residue(blocks, places, index)

    outlines = @outline_of[index * block_atoms..].first_items(block_atoms)
    prove outlines == outlines_in_block(@outline_of, index)
    block = block_of.get_or_insert(outlines, u32(blocks.size))
    if block == blocks.size { blocks.push(roles.make_block(outlines)) }
    places.push(Place { block, residue_before: i32(residue_number) })
    residue_number += blocks[block].residues_ahead[outlines.size - 1]
  }

  prove every atom, outline in @outline_of {
    atom / block_atoms < places.size
      and outlines_in_block(@outline_of, atom / block_atoms)[atom % block_atoms] == outline
  }

  prove every atom, outline in @outline_of {
    roles.of_outline[outline] == role_at(blocks, places, atom)
  }

  prove every atom, outline in @outline_of {
    @outlines.meanings[outline].is_role(roles.distinct.key_at(role_at(blocks, places, atom)))
  }

  Topology {
    namings: (take @namings).into_list(),
    roles: (take roles.distinct).into_list(),
    size: @outline_of.size,
    blocks,
    places,
  }
}

spec fn outlines_in_block(outline_of: [u32], index: Int) -> [u32] {
  start = index * block_atoms
  if 0 <= start <= outline_of.size {
    outline_of[start..min(start + block_atoms, outline_of.size)]
  } else {
    []
  }
}

spec fn last_residue(blocks: [Block], places: [Place], index: Int) -> Int {
  place = places.get(index - 1) else return 0
  block = blocks.get(place.block) else return 0
  place.residue_before + block.residues_ahead[block_atoms - 1]
}

// Only the outlines that atoms ended with become roles.
type Roles { outlines: read Outlines, of_outline: List<u32?>, distinct: Set<Role> = Set() }
  claim @of_outline.size == @outlines.meanings.size
  claim every outline, known in @of_outline {
    if known is some(role) {
      role < @distinct.size and @outlines.meanings[outline].is_role(@distinct.key_at(role))
    }
  }
  claim every method {
    identical(@outlines, old @outlines)
      and every outline, known in old @of_outline { known is none or @of_outline[outline] == known }
  }

spec fn Meaning.is_role(self, role: Role) -> Bool {
  role.naming == @naming
    and role.residue_step == @residue_step
    and (every offset in role.bond_offsets { @bond_offsets.has(offset) })
    and every offset in @bond_offsets { role.bond_offsets.has(offset) }
}

spec fn Roles.is_block_of(self, block: Block, outlines: [u32]) -> Bool {
  outlines.size <= block_atoms and every position, outline in outlines {
    outline < @of_outline.size
      and @of_outline[outline] == block.roles[position]
      and block.residues_ahead[position]
        == @outlines.meanings[outline].residue_step
          + if position == 0 { 0 } else { block.residues_ahead[position - 1] }
  }
}

fn Roles.make_block(edit self, outlines: [u32]) -> Block {
  claim @is_block_of(result, outlines)

  var block = Block { roles: [0; block_atoms], residues_ahead: [0; block_atoms] }, ahead = 0
  for position, outline in outlines {
    invariant ahead == if position == 0 { 0 } else { block.residues_ahead[position - 1] }

    role = @of_outline[outline] else @add(outline)
    ahead += @distinct.key_at(role).residue_step
    (block.roles[position], block.residues_ahead[position]) = (role, ahead)
  }

  block
}

fn Roles.add(edit self, outline: u32) -> u32 {
  proved require @of_outline.get(outline) is some(none)
  claim @of_outline[outline] == result

  number = intern(edit @distinct, @outlines.complete(outline))
  @of_outline[outline] = number
  number
}

fn Outlines.complete(self, last: u32) -> Role {
  claim last < @meanings.size and @meanings[last].is_role(result)

  var bond_offsets = List<Int>(), number = last
  loop {
    invariant last < @meanings.size or number == last
    invariant if last < @meanings.size {
      number < @meanings.size
        and @meanings[last] == Meaning {
          ..@meanings[number],
          bond_offsets: @meanings[number].bond_offsets + bond_offsets.reversed(),
        }
    }

    match @all.key_at(number) {
      :bonded(earlier, offset) => {
        bond_offsets.push(offset)
        number = earlier
      }
      :unbonded(naming, residue_step) => {
        bond_offsets.sort()
        bond_offsets.dedup()
        return Role { naming, residue_step, bond_offsets }
      }
    }
  }
}

// Returns the item's position in the set, after adding it if it's new.
pub fn intern<T: Key>(edit set: Set<T>, take item: T) -> u32 {
  claim result < set.size and set.key_at(result) == item
  claim set.size == max(old set.size, result + 1) and result <= old set.size
  claim every position in 0..old set.size {
    identical(set.key_at(position), (old set).key_at(position))
  }

  if set.position(item) is some(position) { return u32(position) }
  set.put(item)
  u32(set.size - 1)
}
