// Says which atoms are centers, and which hand each has, from a description's coordinates.
import ./atoms { Hand, Omissions, Point }
import ./topology { Topology }

// A system with a point for each atom. Bonds to omitted atoms don't count.
pub data Shape { system: read Topology, points: [Point], omissions: Omissions = Omissions {} }

// Why an atom's hand can't be told. Each case begins with that atom.
pub type Flaw = flat(Size) | bad_bond(Size, other: Size, length: F64)

const least_volume = 0.06
const shortest_bond = 0.1
const longest_bond = 3.0

// Atoms that are written exactly a limit apart can be a rounding error beyond it once they're read.
const rounding = 1e-10

pub fn Flaw.message(self, system: Topology) -> Text {
  match self {
    :flat(atom) => "{name_atom(system, atom)} has four bonds but is flat, so it has no hand"
    :bad_bond(atom, other, length) =>
      "{name_atom(system, atom)} has a bond of length {length.to_fixed(4)} to "
        + "{name_atom(system, other)}, "
        + "but its hand needs lengths from {shortest_bond} to {longest_bond}"
  }
}

fn name_atom(system: Topology, atom: Size) -> Text {
  "atom {atom + 1} ({system.atom(atom).label()})"
}

// Returns none unless the atom is a center.
pub fn Shape.hand(self, atom: Size) -> Hand? {
  neighbors = try @corners(atom)
  for other in neighbors {
    length = (@points[other] - @points[atom]).length()
    if not (shortest_bond - rounding <= length <= longest_bond + rounding) {
      fail Flaw.bad_bond(atom, other, length)
    }
  }

  volume = @volume(atom, neighbors)
  if not is_flat(volume) {
    return if volume > 0.0 { :right } else { :left }
  }

  if neighbors.size == 4 { fail Flaw.flat(atom) }
  none
}

pub fn is_flat(volume: F64) -> Bool { volume.abs() < least_volume }

// Returns an atom's neighbors in rising order, or none unless its element and bonds allow a center.
pub fn Shape.corners(self, atom: Size) -> List<Size>? {
  symbol = @system.naming(atom).element.symbol()
  if symbol is not "C" | "N" | "P" | "S" { return none }

  neighbors = @system.role(atom).bond_offsets.filter_map(offset => {
    naming = @system.naming(atom + offset)
    if @omissions.cover(naming.element, naming.name) { none } else { Size(atom + offset) }
  })

  is_pyramid = neighbors.size == 3
    and symbol != "N"
    and not neighbors.any(other => @system.naming(other).element.symbol() == "H")
  if neighbors.size == 4 or is_pyramid { neighbors } else { none }
}

// The signed volume of the tetrahedron whose corners are one unit along each of the bonds. With
// three bonds, the last corner is the atom itself.
pub fn Shape.volume(self, atom: Size, neighbors: [Size]) -> F64 {
  require 3 <= neighbors.size <= 4

  var corners = [Point.zero(); 4]
  for n, other in neighbors {
    corners[n] = (@points[other] - @points[atom]).normalize_or_zero()
  }

  [a, b, c, last] = corners
  (a - last).cross(b - last).dot(c - last) / 6.0
}
