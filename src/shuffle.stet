// Compiles a match into vector shuffles, and runs them on one axis of one frame.
//
// A coordinate is four bytes that are moved and never read as a float, so NaNs, signed zeros and
// either byte order come through unchanged.

pub const coordinate_bytes = 4
const lanes = 8
const vector_bytes = lanes * coordinate_bytes

// Only whole vectors are loaded and stored, so both buffers need this many spare bytes after their
// coordinates. Those of the output are overwritten.
pub const slack_bytes = vector_bytes

// The runs are in the order of their targets, and so are a shuffle's steps. That matters, because
// a store's unused lanes land on atoms that have yet to be written.
pub type Plan {
  pub readonly source_atoms: Size,
  pub readonly target_atoms: Size,
  shuffles: List<Shuffle> = [],
  runs: List<Run> = [],
}

// Reorders one molecule, and closes the gaps where its omitted atoms were.
type Shuffle { target_bytes: Size, steps: List<Step> }

// Loads a vector, moves some of its lanes into the vector that's being built, and stores that.
// Offsets are in bytes from the molecule's start. `picks` has a source lane for each target lane.
type Step { source: u32, target: u32, picks: [i8; lanes] }

const keep_lane: i8 = -1

// Copies of a molecule that are evenly spaced in the source, and adjacent in the target. Offsets
// are in bytes.
type Run { shuffle: Size, source: Size, stride: Int, target: Size, copies: Size }

// `source_of` and `molecule_of` have an entry for each target atom. Molecules whose atoms move
// alike share a shuffle. One whose atoms aren't together in the target is shuffled in pieces.
pub fn Plan.compile(source_of: [Size], molecule_of: [Size], source_atoms: Size) -> Plan {
  require molecule_of.size == source_of.size

  var plan = Plan { source_atoms, target_atoms: source_of.size }
  var shuffle_of_pattern = Map<List<Int>, Size>(), first_target = 0
  for piece in molecule_of.chunks_by(molecule => molecule) {
    origins = source_of[first_target..first_target + piece.size]
    first_source = origins.min() else panic("a piece has an atom")
    pattern = origins.map(origin => origin - first_source)
    shuffle = shuffle_of_pattern.get_or_insert_by(pattern, () => {
      plan.shuffles.push(Shuffle.compile(pattern))
      plan.shuffles.size - 1
    })

    plan.add_copy(shuffle, first_source * coordinate_bytes, first_target * coordinate_bytes)
    first_target += piece.size
  }

  if not plan.moves_exactly(source_of) { panic("the shuffles don't match a plain indexed copy") }
  plan
}

// Each vector of the target is gathered from as few loads as cover its sources.
fn Shuffle.compile(pattern: [Int]) -> Shuffle {
  var steps = List<Step>()
  for first in 0..pattern.size by lanes {
    wanted = pattern[first..].first_items(lanes)
    var covered = 0
    for start in wanted.sorted() {
      if start < covered { continue }
      covered = start + lanes

      var picks = [keep_lane; lanes]
      for lane, origin in wanted {
        if start <= origin < covered { picks[lane] = i8(origin - start) }
      }

      steps.push(Step {
        source: u32(start * coordinate_bytes),
        target: u32(first * coordinate_bytes),
        picks,
      })
    }
  }

  Shuffle { target_bytes: pattern.size * coordinate_bytes, steps }
}

fn Plan.add_copy(edit self, shuffle: Size, source: Size, target: Size) {
  if edit @runs.last() is some(run) and run.shuffle == shuffle {
    if run.copies == 1 { run.stride = source - run.source }
    if source == run.source + run.copies * run.stride {
      run.copies += 1
      return
    }
  }

  @runs.push(Run { shuffle, source, stride: 0, target, copies: 1 })
}

// Where a coordinate goes doesn't depend on its value. So if the plan is right for an axis whose
// coordinates all differ, it's right for every axis of every frame.
fn Plan.moves_exactly(self, source_of: [Size]) -> Bool {
  var input = List<u8>()
  for atom in 0..@source_atoms { input.put_le32(u32(atom + 1)) }
  input.grow_by(slack_bytes, 0)

  var output = List.filled(@target_atoms * coordinate_bytes + slack_bytes, u8(0))
  @apply(input, edit output)
  for atom, origin in source_of {
    if output.load_le32(atom * coordinate_bytes) != origin + 1 { return false }
  }

  true
}

pub simd fn Plan.apply(self, input: [u8], edit output: [u8]) {
  require input.size >= @source_atoms * coordinate_bytes + slack_bytes
  require output.size >= @target_atoms * coordinate_bytes + slack_bytes

  for run in @runs {
    shuffle = @shuffles[run.shuffle]
    var source: Int = run.source, target: Int = run.target
    for _ in 0..run.copies {
      shuffle_molecule(shuffle.steps, input[source..], edit output[target..])
      source += run.stride
      target += shuffle.target_bytes
    }
  }
}

// Storing after every step is cheaper than a branch on whether the vector is complete.
inline fn shuffle_molecule(steps: [Step], input: [u8], edit output: [u8]) {
  var built = [u32(0); lanes]
  for step in steps {
    picks = widen(step.picks)
    picked = load_permuted(input, step.source, picks)
    for lane in 0..lanes {
      built[lane] = if picks[lane] < 0 { built[lane] } else { picked[lane] }
    }

    store(edit output, step.target, built)
  }
}

inline fn widen(picks: [i8; lanes]) -> [i32; lanes] {
  var wide = [i32(0); lanes]
  for lane in 0..lanes { wide[lane] = picks[lane] }
  wide
}

// With AVX2 this is one instruction, vpermd, which ignores a pick's high bits as the mask does.
inline fn load_permuted(input: [u8], at: Size, picks: [i32; lanes]) -> [u32; lanes] {
  bytes = input[at..at + vector_bytes]
  var loaded = [u32(0); lanes], picked = [u32(0); lanes]
  for lane in 0..lanes { loaded[lane] = bytes.load_le32(lane * coordinate_bytes) }
  for lane in 0..lanes { picked[lane] = loaded[Int(picks[lane] & (lanes - 1))] }
  picked
}

inline fn store(edit output: [u8], at: Size, vector: [u32; lanes]) {
  edit bytes = output[at..at + vector_bytes]
  for lane in 0..lanes { bytes.store_le32(lane * coordinate_bytes, vector[lane]) }
}
