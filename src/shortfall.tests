import random
import ./bundle { Share }

// Takes each bundle as a count for every slot.
fn is_ruled_out(bundles: [List<Int>], wanted: [Int]) -> Bool {
  rules_out(bundles.map(bundle_of), wanted)
}

fn bundle_of(counts: List<Int>) -> Bundle {
  shares = List.filled_by(counts.size, slot => Share { slot, count: counts[slot] })
  Bundle { stock: 0, copies: 1, shares: shares.filter(share => share.count > 0) }
}

test "nothing is ruled out that some choice of the bundles has" (seed: u64) {
  var rng = random.new(seed)
  kinds = 1 + rng.below(4)
  bundles = List.filled_by(rng.below(14), _ => {
    copies = [1, 1, 1, 2, 4, 1 << 20][rng.below(6)]
    List.filled_by(kinds, _ => copies * rng.below(4))
  })

  // A choice that's nearly the best at some prices is the likeliest to be ruled out by mistake.
  for _ in 0..10 {
    price_of = List.filled_by(kinds, _ => rng.below(7) - 3)
    var wanted = List<Int>.filled(kinds, 0)
    for bundle in bundles {
      if (worth(bundle, price_of) > 0) != (rng.below(6) == 0) {
        bundle_of(bundle).add_to(edit wanted)
      }
    }

    expect not is_ruled_out(bundles, wanted)
  }
}

// Each bundle has some lipids and some waters.
test is_ruled_out {
  [[4, 1], [4, 2], [3, 3], [0, 1]], [8, 4]                                   => false
  // Eight lipids bring at least three waters.
  [[4, 1], [4, 2], [3, 3], [0, 1]], [8, 2]                                   => true
  [[4, 1], [4, 2], [4, 3], [0, 1]], [6, 4]                                   => true
  // An odd number of lipids takes the last bundle, and then only fours of them can be afforded.
  [[4, 2], [8, 4], [16, 8], [2, 0], [8, 0], [0, 1], [0, 8], [3, 3]], [23, 9] => false
  [[4, 2], [8, 4], [16, 8], [2, 0], [8, 0], [0, 1], [0, 8], [3, 3]], [23, 8] => true
}
