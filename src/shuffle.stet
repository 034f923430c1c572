// Compiles a match into vector shuffles, and runs them on one axis of one frame.
//
// A coordinate is four bytes that are moved and never read as a float, so NaNs, signed zeros and
// either byte order come through unchanged.

pub const coordinate_bytes = 4
const lanes = 8
const vector_bytes = lanes * coordinate_bytes

// Only whole vectors are loaded and stored, so both buffers need this many spare bytes after their
// coordinates. Those of the output are overwritten.
pub const slack_bytes = vector_bytes

// The runs are in the order of their targets, and so are a shuffle's steps. That matters, because
// a store's unused lanes land on atoms that have yet to be written.
pub type Plan {
  pub readonly source_atoms: Size,
  pub readonly target_atoms: Size,
  shuffles: List<Shuffle> = [],
  runs: List<Run> = [],
}

// Reorders one molecule or a batch of copies, and closes the gaps where omitted atoms were.
type Shuffle { target_bytes: Size, steps: List<Step> }

// Loads a vector, moves some of its lanes into the vector that's being built, and stores that.
// Offsets are in bytes from the shuffle's start. `picks` has a source lane for each target lane.
type Step { source: u32, target: u32, picks: [i8; lanes] }

const keep_lane: i8 = -1

// Repeats of a shuffle that are evenly spaced in the source, and adjacent in the target. Offsets
// are in atoms.
type Run { shuffle: Size, source: Size, stride: Int, target: Size, repeats: Size }

// Starting a shuffle takes longer than moving a small molecule, so copies are moved in batches of
// about this many atoms. That also lets several waters or ions share a vector.
const batch_atoms = 256

// A pattern gives the source of each of a shuffle's atoms, counted from the lowest. Each has the
// number of its shuffle.
type Patterns = Map<List<Int>, Size>

// `source_of` and `molecule_of` have an entry for each target atom. Molecules whose atoms move
// alike share a shuffle. One whose atoms aren't together in the target is shuffled in pieces.
pub fn Plan.compile(source_of: [Size], molecule_of: [Size], source_atoms: Size) -> Plan {
  require molecule_of.size == source_of.size

  var patterns = Patterns(), runs = List<Run>(), target = 0
  for piece in molecule_of.chunks_by(molecule => molecule) {
    add_run(edit runs, single_run(edit patterns, source_of, target, piece.size))
    target += piece.size
  }

  sizes = patterns.keys().map(pattern => pattern.size)
  var plan = Plan { source_atoms, target_atoms: source_of.size }
  for run in runs {
    plan.add_in_batches(edit patterns, source_of, run, sizes[run.shuffle])
  }

  plan.shuffles = patterns.keys().map(pattern => Shuffle.compile(pattern))

  if not plan.moves_exactly(source_of) { panic("the shuffles don't match a plain indexed copy") }
  plan
}

// The run that moves `size` atoms to `target`, once.
fn single_run(edit patterns: Patterns, source_of: [Size], target: Size, size: Size) -> Run {
  origins = source_of[target..target + size]
  source = origins.min() else panic("a run has an atom")
  next_shuffle = patterns.size
  shuffle = patterns.get_or_insert(origins.map(origin => origin - source), next_shuffle)
  Run { shuffle, source, stride: 0, target, repeats: 1 }
}

// Makes `single` one more repeat of the last run, if it can be.
fn add_run(edit runs: List<Run>, single: Run) {
  if edit runs.last() is some(run) and run.shuffle == single.shuffle {
    if run.repeats == 1 { run.stride = single.source - run.source }
    if single.source == run.source + run.repeats * run.stride {
      run.repeats += 1
      return
    }
  }

  runs.push(single)
}

// Adds a run of molecules of `size` atoms as whole batches, and then the copies that are left.
fn Plan.add_in_batches(
  edit self,
  edit patterns: Patterns,
  source_of: [Size],
  run: Run,
  size: Size,
) {
  batch = batch_atoms.ceil_div(size)
  batched = run.repeats - run.repeats % batch
  if batched > 0 {
    first = single_run(edit patterns, source_of, run.target, batch * size)
    @runs.push(Run { ..first, stride: batch * run.stride, repeats: batched / batch })
  }

  if batched < run.repeats {
    @runs.push(Run {
      ..run,
      source: run.source + batched * run.stride,
      target: run.target + batched * size,
      repeats: run.repeats - batched,
    })
  }
}

fn Shuffle.compile(pattern: [Int]) -> Shuffle {
  var steps = List<Step>(), first = 0
  while first < pattern.size {
    wanted = best_vector(pattern[first..].first_items(lanes))
    for start in loads_to_cover(wanted) {
      var picks = [keep_lane; lanes]
      for lane, origin in wanted {
        if start <= origin < start + lanes { picks[lane] = i8(origin - start) }
      }

      steps.push(Step {
        source: u32(start * coordinate_bytes),
        target: u32(first * coordinate_bytes),
        picks,
      })
    }

    first += wanted.size
  }

  Shuffle { target_bytes: pattern.size * coordinate_bytes, steps }
}

// The first few of `origins` that move the most atoms for each load. A vector that's partly used
// can be the best: two waters take one load, but eight of their atoms usually take two.
fn best_vector(origins: [Int]) -> [Int] {
  var best_size = 1, best_loads = 1
  for size in 2..=origins.size {
    loads = loads_to_cover(origins[..size]).size
    if size * best_loads >= best_size * loads { (best_size, best_loads) = (size, loads) }
  }

  origins[..best_size]
}

// Where to start each of the fewest loads that cover `origins`.
fn loads_to_cover(origins: [Int]) -> List<Int> {
  var starts = List<Int>()
  for origin in origins.sorted() {
    if starts.last() is some(start) and origin < start + lanes { continue }
    starts.push(origin)
  }

  starts
}

// Where a coordinate goes doesn't depend on its value. So if the plan is right for an axis whose
// coordinates all differ, it's right for every axis of every frame.
fn Plan.moves_exactly(self, source_of: [Size]) -> Bool {
  var input = List<u8>()
  for atom in 0..@source_atoms { input.put_le32(u32(atom + 1)) }
  input.grow_by(slack_bytes, 0)

  var output = List.filled(@target_atoms * coordinate_bytes + slack_bytes, u8(0))
  @apply(input, edit output)
  for atom, origin in source_of {
    if output.load_le32(atom * coordinate_bytes) != origin + 1 { return false }
  }

  true
}

pub simd fn Plan.apply(self, input: [u8], edit output: [u8]) {
  require input.size >= @source_atoms * coordinate_bytes + slack_bytes
  require output.size >= @target_atoms * coordinate_bytes + slack_bytes

  for run in @runs {
    shuffle = @shuffles[run.shuffle]
    var source: Int = run.source * coordinate_bytes, target: Int = run.target * coordinate_bytes
    for _ in 0..run.repeats {
      run_steps(shuffle.steps, input[source..], edit output[target..])
      source += run.stride * coordinate_bytes
      target += shuffle.target_bytes
    }
  }
}

// Storing after every step is cheaper than a branch on whether the vector is complete.
inline fn run_steps(steps: [Step], input: [u8], edit output: [u8]) {
  var built = [u32(0); lanes]
  for step in steps {
    picks = widen(step.picks)
    picked = load_permuted(input, step.source, picks)
    for lane in 0..lanes {
      built[lane] = if picks[lane] < 0 { built[lane] } else { picked[lane] }
    }

    store(edit output, step.target, built)
  }
}

inline fn widen(picks: [i8; lanes]) -> [i32; lanes] {
  var wide = [i32(0); lanes]
  for lane in 0..lanes { wide[lane] = picks[lane] }
  wide
}

// With AVX2 this is one instruction, vpermd, which ignores a pick's high bits as the mask does.
inline fn load_permuted(input: [u8], at: Size, picks: [i32; lanes]) -> [u32; lanes] {
  bytes = input[at..at + vector_bytes]
  var loaded = [u32(0); lanes], picked = [u32(0); lanes]
  for lane in 0..lanes { loaded[lane] = bytes.load_le32(lane * coordinate_bytes) }
  for lane in 0..lanes { picked[lane] = loaded[Int(picks[lane] & (lanes - 1))] }
  picked
}

inline fn store(edit output: [u8], at: Size, vector: [u32; lanes]) {
  edit bytes = output[at..at + vector_bytes]
  for lane in 0..lanes { bytes.store_le32(lane * coordinate_bytes, vector[lane]) }
}
