// Proposes the prices for shortfall.stet, which doesn't rely on them. So rounding does no harm
// here.
//
// Suppose that a bundle could be taken in part. Starting from half of each, this goes as far as it
// can toward what's wanted, by the simplex method. The prices are those of the limit that stops it.
import ./bundle { Bundle }

const tolerance = 1e-9
const highest_price = 1 << 24

// Returns a price for each kind.
pub fn propose(bundles: [read Bundle], wanted: [Int]) -> List<Int> {
  var tableau = Tableau(bundles, wanted)

  // The method can go round in circles, so it gets many more steps than it usually takes.
  for _ in 0..20 * tableau.gains.size {
    column = tableau.most_gainful() else break
    tableau.advance(column)
  }

  prices = tableau.gains.last_items(wanted.size)
  highest = prices.map(price => price.abs()).max() else 0.0
  if highest < tolerance { return List.filled(wanted.size, 0) }
  prices.map(price => {
    (price / highest * F64(highest_price)).round().to_int_clamped(-highest_price, highest_price)
  })
}

// There's a column for each bundle, from -1 if it's left to 1 if it's taken. The next is for the
// distance, which is 1 at what's wanted. Then there's one for each kind, which has to stay at 0.
type Tableau {
  rows: List<List<F64>>,  // One for each kind. With the columns' values, each adds up to 0.
  solved: List<Size>,     // The column that each row is solved for
  gains: List<F64>,       // What raising each column adds to the distance
  values: List<F64>,
  limits: List<F64>,  // How far each value may be from 0
}

// The way has to go on past what's wanted, since a limit that's just beyond it leaves little to
// spare, and so has prices that settle many bundles. But it needs an end, since no bundle would
// ever stop it if what's wanted is just half of each. Any distance above 1 would do. If this one is
// reached, there's too much to spare for prices to help, and they all come out as 0.
const max_distance = 2.0

fn Tableau.new(bundles: [read Bundle], wanted: [Int]) -> Tableau {
  (distance, kinds) = (bundles.size, wanted.size)
  var rows = List.filled(kinds, List.filled(bundles.size, 0.0))
  for column, bundle in bundles {
    for share in bundle.shares { rows[share.slot][column] = F64(share.count) }
  }

  // A bundle spans 2 from left to taken, so what's wanted is doubled too.
  for kind, edit row in rows {
    row.push(row.sum() - 2.0 * F64(wanted[kind]))
    row.append(one_at(kind, kinds))
  }

  Tableau {
    rows,
    solved: List.filled_by(kinds, kind => distance + 1 + kind),
    gains: one_at(distance, distance + 1 + kinds),
    values: List.filled(distance + 1 + kinds, 0.0),
    limits: List.filled(distance, 1.0) + [max_distance] + List.filled(kinds, 0.0),
  }
}

fn one_at(position: Size, size: Size) -> List<F64> {
  List.filled_by(size, n => if n == position { 1.0 } else { 0.0 })
}

// How far a column's value can move in the direction of `rate`.
fn Tableau.room(self, column: Size, rate: F64) -> F64 {
  @limits[column] - if rate > 0.0 { @values[column] } else { -@values[column] }
}

fn Tableau.most_gainful(self) -> Size? {
  var best: Size? = none, best_gain = tolerance
  for column, gain in @gains {
    if gain.abs() > best_gain and @room(column, gain) > tolerance {
      (best, best_gain) = (column, gain.abs())
    }
  }

  best
}

// Moves a column's value until it meets its limit, or one that's solved for meets its own.
fn Tableau.advance(edit self, column: Size) {
  direction = @gains[column].sign()
  var step = @room(column, direction), blocking: Size? = none
  for n, row in @rows {
    rate = -direction * row[column]
    if rate.abs() > tolerance and @room(@solved[n], rate) / rate.abs() < step {
      (step, blocking) = (@room(@solved[n], rate) / rate.abs(), n)
    }
  }

  @values[column] += direction * step
  for n, row in @rows { @values[@solved[n]] -= direction * step * row[column] }
  if blocking is some(n) { @solve_for(column, n) }
}

fn Tableau.solve_for(edit self, column: Size, row: Size) {
  divisor = @rows[row][column]
  pivot = @rows[row].map(entry => entry / divisor)
  for edit other in @rows { eliminate(edit other, pivot, column) }
  eliminate(edit @gains, pivot, column)
  (@rows[row], @solved[row]) = (pivot, column)
}

fn eliminate(edit row: [F64], pivot: [F64], column: Size) {
  times = row[column]
  for n, edit entry in row { entry -= times * pivot[n] }
}
