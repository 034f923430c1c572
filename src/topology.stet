// A whole system's atoms and bonds, in four bytes an atom.
//
// An atom is described by its role, which says nothing about where in the system it is. So every
// water's oxygen has the same role, and a million atoms may need only a few thousand.
import ./atoms { Atom, Element }

pub data Naming { name: Text, element: Element, residue_name: Text }

pub data Role {
  naming: u32,
  residue_step: Int,        // Its residue number, less that of the atom before it
  bond_offsets: List<Int>,  // How far after it each bonded atom is, in rising order
}

pub type Topology {
  pub readonly namings: List<Naming>,
  pub readonly roles: List<Role>,
  pub readonly role_of: List<u32>,
  milestones: List<i32>,  // The residue number of every `milestone_atoms`th atom
}

const milestone_atoms = 16

pub fn Topology.size(self) -> Size { @role_of.size }

pub inline fn Topology.role(self, atom: Size) -> read Role { @roles[@role_of[atom]] }

pub inline fn Topology.naming(self, atom: Size) -> read Naming { @namings[@role(atom).naming] }

pub fn Topology.residue_number(self, atom: Size) -> Int {
  var number: Int = @milestones[atom / milestone_atoms]
  for role in @role_of[atom - atom % milestone_atoms + 1..atom + 1] {
    number += @roles[role].residue_step
  }

  number
}

pub fn Topology.atom(self, atom: Size) -> Atom {
  Naming { name, element, residue_name } = @naming(atom)
  Atom {
    name,
    element,
    residue_name,
    residue_number: @residue_number(atom),
    bonded: @role(atom).bond_offsets.map(offset => atom + offset),
  }
}

// Collects atoms and then their bonds, in any order. Until it finishes, an atom has a draft of its
// role, and each bond moves it on to a longer draft. Atoms that are written alike share their
// drafts.
pub type Builder {
  namings: Map<Naming, u32> = Map(),
  drafts: List<Draft> = [],
  numbers: Map<Draft, u32> = Map(),
  shortcuts: List<Shortcut> = [],  // One for each draft
  draft_of: List<u32> = [],
  residue_number: Int = 0,  // That of the last atom
}

type Draft = unbonded(naming: u32, residue_step: Int) | bonded(earlier: u32, offset: Int)

// Where the latest bond led from a draft, which is nearly always where the next one leads. No bond
// has an offset of 0.
type Shortcut { offset: Int = 0, next: u32 = 0 }

pub fn Builder.new() -> Builder { Builder {} }

pub fn Builder.size(self) -> Size { @draft_of.size }

pub fn Builder.add_atom(edit self, take naming: Naming, residue_number: i32) {
  @draft_of.push(@unbonded_draft(naming, residue_number - @residue_number))
  @residue_number = residue_number
}

// Adds an atom for each of `picks`, which are positions in a list of what `unbonded_draft`
// returned.
pub fn Builder.add_atoms(edit self, drafts: [u32], picks: [u16], last_residue_number: i32) {
  for pick in picks { @draft_of.push(drafts[pick]) }
  @residue_number = last_residue_number
}

pub fn Builder.unbonded_draft(edit self, take naming: Naming, residue_step: Int) -> u32 {
  next_naming = u32(@namings.size)
  @number_of(:unbonded(@namings.get_or_insert(naming, next_naming), residue_step))
}

// A bond that's added twice counts once.
pub inline fn Builder.add_bond(edit self, first: Size, second: Size) {
  require first != second

  @add_offset(first, second - first)
  @add_offset(second, first - second)
}

inline fn Builder.add_offset(edit self, atom: Size, offset: Int) {
  earlier = @draft_of[atom]
  if @shortcuts[earlier].offset != offset { @aim_shortcut(earlier, offset) }
  @draft_of[atom] = @shortcuts[earlier].next
}

fn Builder.aim_shortcut(edit self, earlier: u32, offset: Int) {
  next = @number_of(:bonded(earlier, offset))
  @shortcuts[earlier] = Shortcut { offset, next }
}

fn Builder.number_of(edit self, draft: Draft) -> u32 {
  number = @numbers.get_or_insert(draft, u32(@drafts.size))
  if number == @drafts.size {
    @drafts.push(draft)
    @shortcuts.push(Shortcut {})
  }

  number
}

pub fn Builder.finish(take self) -> Topology {
  drafts = take @drafts
  var roles = Map<Role, u32>(), finished = List<(u32, Int)?>.filled(drafts.size, none)
  var role_of = take @draft_of, milestones = List<i32>(), residue_number = 0
  for atom, edit number in role_of {
    (role, residue_step) = finished[number] else {
      completed = complete(drafts, number)
      entry = (roles.get_or_insert(completed, u32(roles.size)), completed.residue_step)
      finished[number] = entry
      entry
    }

    number = role
    residue_number += residue_step
    if atom % milestone_atoms == 0 { milestones.push(i32(residue_number)) }
  }

  Topology { namings: @namings.keys(), roles: roles.keys(), role_of, milestones }
}

fn complete(drafts: [Draft], last: u32) -> Role {
  var bond_offsets = List<Int>(), number = last
  loop {
    match drafts[number] {
      :bonded(earlier, offset) => {
        bond_offsets.push(offset)
        number = earlier
      }
      :unbonded(naming, residue_step) => {
        bond_offsets.sort()
        bond_offsets.dedup()
        return Role { naming, residue_step, bond_offsets }
      }
    }
  }
}
