import random

fn by_kind(counts: [Int]) -> Map<Size, Int> {
  var made = Map<Size, Int>()
  for kind, count in counts { made[kind] = count }
  made
}

fn stock_of(counts: [Int], copies: Int) -> Stock {
  Stock { pieces: by_kind(counts).filter((_, count) => count > 0), copies }
}

fn random_stocks(edit rng: random.Rng, most_copies: Int) -> List<Stock> {
  List.filled_by(rng.below(5), _ => {
    stock_of(List.filled_by(3, _ => rng.below(4)), rng.below(most_copies + 1))
  })
}

// The pieces of each kind in these numbers of copies.
fn pieces_in(stocks: [Stock], taken: [Int], kinds: Size = 3) -> List<Int> {
  var counts = List<Int>.filled(kinds, 0)
  for n, stock in stocks {
    expect 0 <= taken[n] <= stock.copies
    for kind, count in stock.pieces { counts[kind] += taken[n] * count }
  }

  counts
}

test "numbers are found exactly when trying them all finds some" (seed: u64) {
  var rng = random.new(seed)
  stocks = random_stocks(edit rng, 5)
  var ways: List<List<Int>> = [[]]
  for stock in stocks {
    ways = ways.flat_map(way => List.filled_by(stock.copies + 1, count => way + [count]))
  }

  possible = Set.of(ways.map(way => pieces_in(stocks, way)))
  for _ in 0..20 {
    var wanted = copy possible.key_at(rng.below(possible.size))
    wanted[rng.below(3)] += rng.below(3)
    expect if solve(stocks, by_kind(wanted)) is some(taken) {
      pieces_in(stocks, taken) == wanted
    } else {
      not possible.has(wanted)
    }
  }
}

// How many copies are taken of four sorts, in which a piece can nearly always come from several.
fn choice_for(wanted: [Int], copies: Int) -> List<Int>? {
  sorts: List<List<Int>> = [[1, 0], [2, 1], [0, 1], [1, 2]]
  solve(sorts.map(counts => stock_of(counts, copies)), by_kind(wanted))
}

// A recording can only gain parts for as long as the same molecules are chosen. So these answers
// may not change, though others would do as well.
test choice_for {
  [3, 3], 5        => [1, 1, 2, 0]
  [10, 7], 5       => [5, 1, 0, 3]
  [7, 10], 9       => [3, 1, 5, 2]
  [1000, 777], 600 => [344, 244, 197, 168]
}

test "reviews never change the answer" (seed: u64) {
  var rng = random.new(seed)
  stocks = random_stocks(edit rng, 5) + random_stocks(edit rng, 2) + random_stocks(edit rng, 2)
  var wanted = pieces_in(stocks, stocks.map(stock => rng.below(stock.copies + 1)))
  wanted[rng.below(3)] += rng.below(2)
  expect solve(stocks, by_kind(wanted), patience: rng.below(4))
    == solve(stocks, by_kind(wanted), patience: Int.max_value())
}

test "the pieces of any numbers of a million copies are found" (seed: u64) {
  var rng = random.new(seed)
  stocks = random_stocks(edit rng, 1_000_000)
  wanted = pieces_in(stocks, stocks.map(stock => rng.below(stock.copies + 1)))
  expect solve(stocks, by_kind(wanted)) is some(taken) and pieces_in(stocks, taken) == wanted
}

test "a million copies aren't tried one by one, even if no numbers will do" {
  // Every molecule has three pieces, so they can't make up 3,000,001.
  molecules: List<List<Int>> = [[2, 1, 0], [0, 2, 1], [1, 0, 2], [1, 1, 1], [1, 2, 0]]
  stocks = molecules.map(counts => stock_of(counts, 1_000_000))
  expect solve(stocks, by_kind([1_000_000, 1_000_000, 1_000_001])) is none
}

test "a molecule with a kind of piece to itself leaves nothing to try" {
  stocks =
    List.filled_by(200, n => Stock { pieces: Map.of_pairs([(Size(0), 1), (n + 1, 1)]), copies: 4 })
  expect solve(stocks, by_kind([400] + List.filled(200, 2))) == List.filled(200, 2)
  expect solve(stocks, by_kind([399] + List.filled(200, 2))) is none
}

// Free lipids of five kinds, free waters, and ions that each bind five to seven molecules. The last
// kind is water.
fn random_membrane(edit rng: random.Rng, ions: Size) -> List<Stock> {
  var sorts = Map<List<Int>, Int>()
  for kind in 0..6 {
    sorts[List.filled_by(6, n => Int(n == kind))] = 1 + rng.below(ions)
  }

  for _ in 0..ions {
    var counts = List<Int>.filled(6, 0)
    for _ in 0..rng.below(5) { counts[rng.below(5)] += 1 }
    counts[5] = 5 + rng.below(3) - counts.sum()
    sorts.increment(counts)
  }

  var stocks = sorts.map((counts, copies) => stock_of(counts, copies))
  rng.shuffle(edit stocks)
  stocks
}

// Few choices will do if the target has just the molecules that are richest in what it wants.
test "any whole molecules of a membrane are found in time, however few choices will do" (
  seed: u64,
) {
  set_time_limit(120s)
  var rng = random.new(seed)
  stocks = random_membrane(edit rng, 400)
  worth = List.filled_by(5, _ => 4 + rng.below(2)) + [-rng.below(12)]
  wanted = pieces_in(
    stocks,
    stocks.map(stock => {
      is_rich = stock.pieces.map((kind, count) => worth[kind] * count).sum() > 0
      if rng.below(20) == 0 {
        rng.below(stock.copies + 1)
      } else if is_rich {
        stock.copies
      } else {
        0
      }
    }),
    6,
  )

  expect solve(stocks, by_kind(wanted)) is some(taken) and pieces_in(stocks, taken, 6) == wanted
}
