// Finds how many copies to take of each sort of molecule, so that their pieces are exactly those
// that are wanted. That's hard in general, but here the number of copies hardly matters.
//
// A sort's copies are tied in bundles of 1, 2, 4 and so on, and each bundle is taken or left, the
// smallest first. Once those below some size are decided, what's still wanted has to be a multiple
// of that size. That leaves few possibilities for each size, and none of them is tried twice.
//
// With many sorts there are still too many, and a wrong choice may only show much later. So a
// search that keeps going back reviews its earliest choices. That changes how soon it ends, but not
// its answer.
import ./bundle { Bundle, Share }
import ./shortfall

// Copies of a molecule. Each has the same pieces, which `pieces` counts by their kinds.
pub data Stock { pieces: Map<Size, Int>, copies: Int }

// How many of the copies there's room for. `wanted` has an entry for each of their kinds.
pub fn Stock.usable_copies(self, wanted: Map<Size, Int>) -> Int {
  var most = @copies
  for kind, count in @pieces { most = min(most, wanted[kind] / count) }
  most
}

// Returns how many to take from each stock, or none if no numbers give the pieces that are wanted.
// `wanted` has an entry for each kind of piece that a stock has. `patience` is how often to go back
// before each review.
pub fn solve(stocks: [Stock], wanted: Map<Size, Int>, patience: Int? = none) -> List<Int>? {
  (bundles, counts) = (tie_bundles(stocks, wanted), wanted.values())
  var taken = List<Int>.filled(stocks.size, 0)

  // The default grows with the cost of a review, so that fruitless ones can't slow a search much.
  for n, is_taken in try decide(bundles, counts, patience else bundles.size * counts.size / 4) {
    if is_taken { taken[bundles[n].stock] += bundles[n].copies }
  }

  taken
}

// The pieces of one kind in some bundles, each of which has a multiple of `step`.
type Supply { total: Int = 0, step: Int = 0 }

fn Supply.may_give(self, count: Int) -> Bool {
  count == 0 or (0 < count <= @total and count % @step == 0)
}

// Returns the supply of each slot in all the bundles. Then for each bundle, its own slots with
// their supplies in the bundles after it.
fn list_supplies(bundles: [Bundle], slots: Size) -> (List<Supply>, List<List<(Size, Supply)>>) {
  var in_all = List.filled(slots, Supply {}), later = List<List<(Size, Supply)>>()
  for bundle in reverse bundles {
    later.push(bundle.shares.map(share => (share.slot, in_all[share.slot])))
    for share in bundle.shares {
      Supply { total, step } = in_all[share.slot]
      in_all[share.slot] = Supply { total: total + share.count, step: step.gcd(share.count) }
    }
  }

  later.reverse()
  (in_all, later)
}

// Each stock gets one or two bundles of each size, so that any number of its copies can be taken.
fn tie_bundles(stocks: [Stock], wanted: Map<Size, Int>) -> List<Bundle> {
  var bundles = List<Bundle>()
  for index, stock in stocks {
    var untied = stock.usable_copies(wanted), size = 1
    while untied > 0 {
      bundles.push(Bundle { stock: index, copies: size, shares: stock.shares(size, wanted) })
      untied -= size
      if untied % (2 * size) == 0 { size *= 2 }
    }
  }

  bundles.sort_by_int(bundle => bundle.copies)
  bundles
}

fn Stock.shares(self, copies: Int, wanted: Map<Size, Int>) -> List<Share> {
  @pieces.map((kind, count) => Share {
    slot: wanted.position(kind) else panic("every kind has an entry"),
    count: count * copies,
  })
}

// Returns whether each bundle is taken. It takes each if it can, and goes back when that leads
// nowhere. That's a loop, since there may be more bundles than a stack has room for.
fn decide(bundles: [Bundle], take wanted: List<Int>, patience: Int) -> List<Bool>? {
  var search = try Search.begin(bundles, wanted)
  while search.decided.size < bundles.size {
    search.take_next()
    while search.is_stuck() {
      if search.setbacks >= patience { search.review() }
      if not search.go_back() { return none }
    }
  }

  take search.decided
}

type Search {
  bundles: [Bundle],
  later: List<List<(Size, Supply)>>,  // What the bundles after each one have of its slots
  wanted: List<Int>,                  // What the undecided bundles have to give
  decided: List<Bool> = [],           // Whether each of the first bundles is taken
  dead_ends: List<Set<List<Int>>>,    // What's been wanted in vain, by the number decided
  reviewed: Size = 0,                 // Fewer decisions than this weren't ruled out.
  setbacks: Int = 0,                  // The dead ends since the last review
}

// Returns none if the supplies already show that no choice will do.
fn Search.begin(bundles: [Bundle], take wanted: List<Int>) -> Search? {
  (in_all, later) = list_supplies(bundles, wanted.size)
  for slot, count in wanted {
    if not in_all[slot].may_give(count) { return none }
  }

  Search { bundles, later, wanted, dead_ends: List.filled(bundles.size + 1, Set<List<Int>>()) }
}

fn Search.take_next(edit self) {
  @bundles[@decided.size].subtract_from(edit @wanted)
  @decided.push(true)
}

// Whether it's plain that the latest decision leads nowhere.
fn Search.is_stuck(self) -> Bool {
  @later[@decided.size - 1].any(((slot, supply)) => not supply.may_give(@wanted[slot]))
    or @dead_ends[@decided.size].has(@wanted)
}

// Leaves the last bundle that was taken, since those after it have been tried both ways. Returns
// false if there's none.
fn Search.go_back(edit self) -> Bool {
  loop {
    was_taken = @decided.pop() else return false
    if was_taken { break }
    @dead_ends[@decided.size].add(@wanted)
    @setbacks += 1
  }

  @bundles[@decided.size].add_to(edit @wanted)
  @decided.push(false)
  @reviewed = min(@reviewed, @decided.size)
  true
}

// Asks whether the search was already lost after its first `reviewed` decisions. If so, it drops
// all those since, so that `go_back` changes an earlier one. If not, the next review takes in one
// more decision.
fn Search.review(edit self) {
  if @reviewed >= @decided.size { return }
  @setbacks = 0

  var wanted_then = copy @wanted
  for n in @reviewed..@decided.size {
    if @decided[n] { @bundles[n].add_to(edit wanted_then) }
  }

  if shortfall.rules_out(@bundles[@reviewed..], wanted_then) {
    @wanted = wanted_then
    @decided.truncate(@reviewed)
    @dead_ends[@reviewed].add(@wanted)
  } else {
    @reviewed += 1
  }
}
