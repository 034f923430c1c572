import random
import system { FakeDisk }
import tasks
import ./helpers/mol2_files { random_mol2 }
import ./helpers/sketches { atoms_of }
import ./plain_mol2

with Fs, Disk, FileInfo, FileControl = FakeDisk.new()

// What was read, or why nothing was.
fn outcome(contents: [u8], chunk_bytes: Size) -> Text {
  io.save("in", contents) catch e { panic("{e}") }
  "{atoms_of(load("in", chunk_bytes).topology)}" catch e {
    match e {
      mol2.Error(problem) => problem.message()
      io.Error(problem) => "{problem}"
    }
  }
}

fn plain_outcome(contents: [u8]) -> Text {
  "{plain_mol2.parse(contents)}" catch e { e.message() }
}

test "a file that's read in chunks is read or refused as the plain version does" (seed: u64) {
  var rng = random.new(seed)
  contents = random_mol2(edit rng)
  chunk_bytes = if rng.below(4) == 0 { 5 + rng.below(40) } else { 200 + rng.below(400) }
  expect outcome(contents, chunk_bytes) == plain_outcome(contents)
}

test "coordinates are read as the plain version does, in chunks or whole" (seed: u64) {
  var rng = random.new(seed)
  contents = random_mol2(edit rng)
  (_, points) = plain_mol2.parse_with_points(contents) catch _ { return }
  io.save("in", contents)
  expect load("in", each(200 + rng.below(400), contents.size), with_points: true).points == points
}

test "a line may be longer than many chunks" {
  name = "C".repeat(1000)
  contents =
    "@<TRIPOS>MOLECULE\n\n2\n@<TRIPOS>ATOM\n1 {name} 0 0 0 C\n2 {name} 0 0 0 C" + each("", "\n")
  expect outcome(contents, each(1, 2, 18, 19, 300)) == plain_outcome(contents)
}

test "whichever reads fail, a description is read right or not at all" {
  contents =
    "@<TRIPOS>MOLECULE\n\n2\n@<TRIPOS>ATOM\n1 C 0 0 0 C\n2 O 0 0 0 O\n@<TRIPOS>BOND\n1 1 2 1"
  io.save("in", contents)
  simulate(() => {
    loaded = load("in", 20) catch io.Error(_) { return }
    expect atoms_of(loaded.topology) == plain_mol2.parse(contents)
  })
}

test "a description that's rewritten while it's read is never a mix of the two" {
  before = "@<TRIPOS>MOLECULE\n\n3\n@<TRIPOS>ATOM\n1 A 0 0 0 C\n2 B 0 0 0 C\n3 D 0 0 0 C\n"

  // A mix of the second and the first would repeat an id.
  after = before.replace("0 C", "0 N").replace("1 A", each("1 A", "3 A")).replace("3 D", "4 D")
  io.save("in", before)
  _ = tasks.sleep(1s)  // A change is seen by the file's size and time, so the clock has to tick.
  simulate(only: [], () => {
    loaded = tasks.map([false, true], is_reader => {
      if is_reader { return atoms_of(load("in", 20).topology) }
      io.open_to_write("in").write_at(0, after)
      []
    })[1]

    expect loaded == plain_mol2.parse(before) or loaded == plain_mol2.parse(after)
  })
}
