// What the search for whole molecules takes or leaves: some copies of one sort of molecule.

// `stock` is the sort's place among those that are on offer. There's a share for each kind of piece
// that it has, which is usually few of all the kinds.
pub data Bundle { stock: Size, copies: Int, shares: List<Share> }

// A bundle's pieces of one kind. `slot` is the kind's place among those that are wanted.
pub data Share { slot: Size, count: Int }

// `counts` has a count of pieces for each slot.
pub fn Bundle.add_to(self, edit counts: [Int], times: Int = 1) {
  for share in @shares { counts[share.slot] += times * share.count }
}

pub fn Bundle.subtract_from(self, edit counts: [Int]) { @add_to(edit counts, -1) }

pub fn Bundle.worth(self, price_of: [Int]) -> Int {
  @shares.sum(share => share.count * price_of[share.slot])
}
