import ./helpers { sketch }

fn Partition.summary(self) -> Text {
  List
    .filled_by(@target.size, atom => {
      @candidates(atom).sorted().map(candidate => @source[candidate].name).join("|")
    })
    .join(" ")
}

test "bonds tell atoms of one element apart" {
  target = sketch("C1 C2 O H1 H2: C1-C2-O H1-C2-H2")
  source = sketch("H7 O C8 C9 H6: C9-C8-O H6-C8-H7")
  expect Partition.of(target, source)?.summary() == "C9 C8 O H7|H6 H7|H6"
}

test "molecules of different sizes, elements or bonds are told apart" {
  other = sketch(each("C1 C2: C1-C2", "C1 C2 N: C1-C2-N", "C1 C2 O: C1-O-C2", "C1 C2 O: C1-C2"))
  expect Partition.of(sketch("C1 C2 O: C1-C2-O"), other) is none
}

test "a pair settles what follows from it, until it's undone" {
  ring = sketch("N C1 C2 C3 C4: N-C1-C2-C3-C4-N")
  var partition = Partition.of(ring, ring) else panic("a molecule matches itself")
  checkpoint = partition.checkpoint()

  expect partition.pair(1, 4)
  expect partition.summary() == "N C4 C3 C2 C1"

  partition.undo(checkpoint)
  expect partition.summary() == "N C1|C4 C2|C3 C2|C3 C1|C4"
}

test "a pair can expose a difference that refining alone misses" {
  hexagon = sketch("C1 C2 C3 C4 C5 C6: C1-C2-C3-C4-C5-C6-C1")
  triangles = sketch("C1 C2 C3 C4 C5 C6: C1-C2-C3-C1 C4-C5-C6-C4")
  var partition = Partition.of(hexagon, triangles) else panic("each atom has two bonds")
  expect not partition.pair(0, 0)
}
