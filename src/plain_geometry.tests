// The plain version of geometry.stet, which works on a list of atoms with none to omit.
import ./atoms { Atom, Hand, Point }

pub type Unreadable { atom: Size }

pub fn hand(system: [Atom], points: [Point], atom: Size) -> Hand? {
  bonded = system[atom].bonded
  symbol = system[atom].element.symbol()
  has_hydrogen = bonded.any(other => system[other].element.symbol() == "H")
  is_needed = (bonded.size == 4 and ["C", "N", "P", "S"].has(symbol))
    or (bonded.size == 3 and ["C", "P", "S"].has(symbol) and not has_hydrogen)
  if not is_needed { return none }
  if not bonded.all(other => 0.1 <= (points[other] - points[atom]).length() <= 3.0) {
    fail Unreadable { atom }
  }

  signed = volume(points, atom, bonded)
  if signed >= 0.06 { return :right }
  if signed <= -0.06 { return :left }
  if bonded.size == 4 { fail Unreadable { atom } }
  none
}

// A sixth of the determinant whose rows are the corners, each with a 1 after it.
pub fn volume(points: [Point], atom: Size, neighbors: [Size]) -> F64 {
  var rows = neighbors.map(other => {
    bond = points[other] - points[atom]
    row: List<F64> = [bond.x, bond.y, bond.z].map(part => part / bond.length())
    row + [1.0]
  })

  if rows.size == 3 { rows.push([0.0, 0.0, 0.0, 1.0]) }
  determinant(rows) / 6.0
}

fn determinant(rows: [List<F64>]) -> F64 {
  if rows.is_empty() { return 1.0 }
  var total = 0.0
  for n, row in rows {
    var others = rows.map(other => copy other[1..])
    _ = others.remove(n)
    total += row[0] * determinant(others) * if n % 2 == 0 { 1.0 } else { -1.0 }
  }

  total
}
