import random
import system { FakeDisk }
import ./atoms { Omissions }
import ./helpers/generators { random_order, random_system }
import ./helpers/sketches { joined, reordered, sketch, topology_of }
import ./matching

with Fs, Disk, FileInfo, FileControl = FakeDisk.new()

test "a table's match reads back" (seed: u64) {
  var rng = random.new(seed)
  system = random_system(edit rng)
  source = topology_of(joined([system, random_system(edit rng)]))
  target = topology_of(reordered(system, random_order(edit rng, system.size)))
  found = matching.match_systems(target, source, Omissions {}, none)
  current = Report(target, source, found)
  io.save_with("table", add => current.write_table(add))
  expect first_difference("table", current) is none

  io.save("table", io.read("table").replace("\n", "\r\n"))
  expect first_difference("table", current) is none
}

// Compares the file with a match of one carbon to itself.
fn difference_in(path: Path) -> Difference? {
  carbon = topology_of(sketch("C", "A"))
  found = matching.match_systems(carbon, carbon, Omissions {}, none)
  first_difference(path, Report(carbon, carbon, found))
}

test "what isn't a table shows no match" {
  io.save("empty", "")
  io.save("other", "These are my notes.\n")
  io.make_folders("folder")
  paths: List<Path> = ["missing", "empty", "other", "folder", "/dev/null"]
  for path in paths { expect difference_in(path) == :no_row(0) }
}

test "each of the seven cells counts in full, and so does a row too many" {
  row = "1\tA:0\tC\t1\tA:0\tC\tC"
  io.save("table", row)
  expect difference_in("table") is none
  io.save("table", "{row}l\t1\n")
  expect difference_in("table") == :other_row("1 A:0 C 1 A:0 C Cl", "1 A:0 C 1 A:0 C C")
  io.save("table", "{row}\n".repeat(20))
  expect difference_in("table") == :extra_row("1 A:0 C 1 A:0 C C")
}
