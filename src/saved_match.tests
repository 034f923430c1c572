import random
import system { FakeDisk }
import ./atoms { Omissions }
import ./helpers { random_order, random_system, reordered, topology_of }
import ./matching
import ./report { Report }

with Fs, Disk, FileInfo, FileControl = FakeDisk.new()

test "a table's match reads back" (seed: u64) {
  var rng = random.new(seed)
  system = random_system(edit rng)
  source = topology_of(helpers.joined([system, random_system(edit rng)]))
  target = topology_of(reordered(system, random_order(edit rng, system.size)))
  found = matching.find(target, source, Omissions {}, none)
  io.save_with("table", add => Report(target, source, found).write_table(add))
  expect read_from("table") == found.source_of.map(origin => Int(origin))

  io.save("table", io.read("table").replace("\n", "\r\n"))
  expect read_from("table") == found.source_of.map(origin => Int(origin))
}

test "what isn't a table shows no match" {
  io.save("empty", "")
  io.save("other", "1\tA:1\tC\t2\tA:1\tC\n".repeat(20))
  io.make_folders("folder")
  paths: List<Path> = ["missing", "empty", "other", "folder", "/dev/null"]
  for path in paths { expect read_from(path).is_empty() }
}
