// Shows that no choice of bundles has exactly the pieces that are wanted, without trying any.
//
// Give each kind of piece a price, which may be negative. No choice is worth more than that of just
// the bundles that are worth something, so what's wanted can't be either. A membrane's ions, say,
// can't bring all of its lipids without too many waters. Any prices give a true answer, and better
// ones only show more.
import ./bundle { Bundle }
import ./prices

// `wanted` has a count for each slot. False only means that this found no reason.
pub fn rules_out(undecided: [Bundle], take wanted: List<Int>) -> Bool {
  var bundles = List<read Bundle>()
  for bundle in undecided { bundles.push(bundle) }

  loop {
    price_of = prices.propose(bundles, wanted)
    to_spare = bundles.sum(bundle => max(bundle.worth(price_of), 0)) - worth(wanted, price_of)
    if to_spare < 0 { return true }

    // A bundle is settled if to choose otherwise would lose more than there is to spare.
    for bundle in bundles {
      if bundle.worth(price_of) > to_spare { bundle.subtract_from(edit wanted) }
    }

    before = bundles.size
    bundles.retain(bundle => bundle.worth(price_of).abs() <= to_spare)
    for trifle in trifles(to_spare) {
      if rules_out_by_remainders(bundles, wanted, price_of, to_spare, trifle) { return true }
    }

    if bundles.size == before { return false }
  }
}

fn worth(counts: [Int], price_of: [Int]) -> Int {
  var total = 0
  for kind, count in counts { total += count * price_of[kind] }
  total
}

// Any trifle gives a true answer, so these only affect the speed. The first leaves no bundle to
// try, which is quick and can't run into `max_remainders`. The second has every bundle tried that
// would lose a real share of what there is to spare, and so can show more. It isn't 0, since the
// prices are rounded, and bundles that should be worth nothing come out only near it. Any small
// fraction would do for that.
fn trifles(to_spare: Int) -> [Int; 2] { [to_spare, to_spare / 64] }

// Beyond this many, it's quicker to leave the question to the search.
const max_remainders = 100

// Whether every choice that leaves the right remainders would lose more than there is to spare.
// Bundles of four lipids each can't give 450, and one that makes up the difference may lose too
// much. This supposes that any multiples are to be had of those whose worth is within `trifle` of
// 0, and tries the others both ways.
fn rules_out_by_remainders(
  bundles: [read Bundle],
  wanted: [Int],
  price_of: [Int],
  to_spare: Int,
  trifle: Int,
) -> Bool {
  var multiples = Multiples(wanted.size), missing = copy wanted
  for bundle in bundles {
    value = bundle.worth(price_of)
    if value.abs() <= trifle { multiples.include(bundle) }
    if value > trifle { bundle.subtract_from(edit missing) }
  }

  var least_loss = Map.of_pairs([(multiples.remainder(missing), 0)])
  for bundle in bundles {
    value = bundle.worth(price_of)
    if value.abs() <= trifle { continue }
    for remainder, loss in least_loss.filter((_, loss) => loss + value.abs() <= to_spare) {
      var changed = copy remainder
      bundle.add_to(edit changed, value.sign())
      edit least = least_loss.get_or_insert(multiples.remainder(changed), to_spare)
      least = min(least, loss + value.abs())
    }

    if least_loss.size > max_remainders { return false }
  }

  not least_loss.has(List.filled(wanted.size, 0))
}

// Counts are kept small by this. Any would give a true answer, and every number to 16 divides it.
const modulus = 720_720

// The sums of whole multiples of some bundles, of any size or sign, modulo `modulus`. They're those
// of `rows`, the nth of which has no kind before the nth.
type Multiples { rows: List<List<Int>> }

fn Multiples.new(kinds: Size) -> Multiples {
  Multiples {
    rows: List.filled_by(kinds, row => List.filled_by(kinds, n => if n == row {
      modulus
    } else {
      0
    })),
  }
}

fn Multiples.include(edit self, bundle: Bundle) {
  var rest = List<Int>.filled(@rows.size, 0)
  for share in bundle.shares { rest[share.slot] = share.count.floor_mod(modulus) }
  for kind, edit row in @rows {
    // This is Euclid's algorithm, on their counts of this kind.
    while rest[kind] != 0 {
      reduce(edit row, rest, kind)
      swap(edit row, edit rest)
    }
  }
}

// Two lists of counts have the same remainder if they differ by one of the sums.
fn Multiples.remainder(self, counts: [Int]) -> List<Int> {
  var rest = counts.map(count => count.floor_mod(modulus))
  for kind, row in @rows { reduce(edit rest, row, kind) }
  rest
}

// Subtracts `step` as many times as this kind allows.
fn reduce(edit counts: [Int], step: [Int], kind: Size) {
  times = counts[kind] / step[kind]
  for n in kind..counts.size { counts[n] = (counts[n] - times * step[n]).floor_mod(modulus) }
}
