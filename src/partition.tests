import random
import ./helpers/generators { random_atoms, random_order }
import ./helpers/sketches { reordered, sketch }
import ./plain_partition

fn Partition.summary(self) -> Text {
  List
    .filled_by(@target.size, atom => {
      @candidates(atom).sorted().map(candidate => @source[candidate].name).join("|")
    })
    .join(" ")
}

test "bonds tell atoms of one element apart" {
  target = sketch("C1 C2 O H1 H2: C1-C2-O H1-C2-H2")
  source = sketch("H7 O C8 C9 H6: C9-C8-O H6-C8-H7")
  expect Partition.of(target, source)?.summary() == "C9 C8 O H7|H6 H7|H6"
}

test "molecules of different sizes, elements or bonds are told apart" {
  other = sketch(each("C1 C2: C1-C2", "C1 C2 N: C1-C2-N", "C1 C2 O: C1-O-C2", "C1 C2 O: C1-C2"))
  expect Partition.of(sketch("C1 C2 O: C1-C2-O"), other) is none
}

test "a pair settles what follows from it, until it's undone" {
  ring = sketch("N C1 C2 C3 C4: N-C1-C2-C3-C4-N")
  var partition = Partition.of(ring, ring) else panic("a molecule matches itself")
  checkpoint = partition.checkpoint()

  expect partition.pair(1, 4)
  expect partition.summary() == "N C4 C3 C2 C1"

  partition.undo(checkpoint)
  expect partition.summary() == "N C1|C4 C2|C3 C2|C3 C1|C4"
}

test "a pair can expose a difference that refining alone misses" {
  hexagon = sketch("C1 C2 C3 C4 C5 C6: C1-C2-C3-C4-C5-C6-C1")
  triangles = sketch("C1 C2 C3 C4 C5 C6: C1-C2-C3-C1 C4-C5-C6-C4")
  var partition = Partition.of(hexagon, triangles) else panic("each atom has two bonds")
  expect not partition.pair(0, 0)
}

test "the cells are the plain version's, through any pairs and undos" (seed: u64) {
  var rng = random.new(seed)
  (size, bonds) = (1 + rng.below(12), rng.below(16))
  source = random_atoms(edit rng, size, bonds)
  for _ in 0..10 {
    like = if rng.below(3) == 0 { random_atoms(edit rng, size, bonds) } else { source }
    target = reordered(like, random_order(edit rng, size))
    var plain = plain_partition.Partition.of(target, source) else {
      expect Partition.of(target, source) is none
      continue
    }

    var fast = Partition.of(target, source) else panic("the plain version found no difference")
    for atom in 0..size {
      candidates = plain.candidates(atom).sorted()
      expect fast.candidates(atom).sorted() == candidates
      if candidates.size == 1 { continue }

      (fast_before, plain_before) = (fast.checkpoint(), plain.checkpoint())
      candidate = candidates[rng.below(candidates.size)]
      fits = plain.pair(atom, candidate)
      expect fast.pair(atom, candidate) == fits
      if not fits or rng.below(3) == 0 {
        fast.undo(fast_before)
        plain.undo(plain_before)
      }
    }
  }
}
