// Compiles a match into vector shuffles, and runs them on one axis of one frame.
//
// A coordinate is four bytes that are moved and never read as a float, so NaNs, signed zeros and
// either byte order come through unchanged.
import parallel
import ./sections { Cut, Span, atoms_in }

part shuffle_origins

pub const coordinate_bytes = 4
const lanes = 8
const vector_bytes = lanes * coordinate_bytes

// Only whole vectors are loaded and stored, so both buffers need this many spare bytes after their
// coordinates. Those of the output are overwritten.
pub const slack_bytes = vector_bytes

// All the sections share the shuffles.
pub type Plan { pub readonly sections: List<Section>, shuffles: List<Shuffle> }

// A span of the target's axis. Its input is its spans of the source's axis, one after another.
//
// The runs are in the order of their targets, and so are a shuffle's steps. That matters, because
// a store's unused lanes land on atoms that have yet to be written.
pub type Section {
  pub readonly targets: Span,
  pub readonly spans: List<Span>,
  pub readonly input_atoms: Size,
  runs: List<Run>,
}

// Reorders one molecule or a batch of copies, and closes the gaps where omitted atoms were.
type Shuffle { target_bytes: Size where it % coordinate_bytes == 0, steps: List<Step> }

// Loads a vector, moves some of its lanes into the vector that's being built, and stores that.
// Offsets are in bytes from the shuffle's start. `picks` has a source lane for each target lane.
type Step { source: u32, target: u32, picks: [i8; lanes] }
  where source % coordinate_bytes == 0 and target % coordinate_bytes == 0

const keep_lane: i8 = -1

// Repeats of a shuffle that are evenly spaced in the source, and adjacent in the target. Offsets
// are in atoms from the start of the section's input and output.
type Run { shuffle: Size, source: Size, stride: Int, target: Size, repeats: Size }

// Starting a shuffle takes longer than moving a small molecule, so copies are moved in batches of
// about this many atoms. That also lets several waters or ions share a vector.
const batch_atoms = 256

// A pattern gives the source of each of a shuffle's atoms, counted from the lowest. Each has the
// number of its shuffle.
type Patterns = Map<List<Int>, Size>

// `source_of` has an entry for each target atom, and `stretch_sizes` divides those into molecules.
// Molecules whose atoms move alike share a shuffle. One whose atoms aren't together in the target
// is shuffled a stretch at a time.
pub fn Plan.compile(source_of: [u32], stretch_sizes: [u32], cuts: [Cut]) -> Plan {
  claim result.is_exact(source_of)
  claim result.sections.size == cuts.size
  claim every n, cut in cuts { result.sections[n].spans == cut.spans }

  var patterns = Patterns(), sections = List<Section>()
  for cut in cuts {
    origins = cut.positions_in_input(source_of)
    sections.push(Section {
      targets: cut.targets,
      spans: cut.spans,
      input_atoms: cut.input_atoms(),
      runs: list_runs(
        edit patterns,
        origins,
        stretch_sizes[cut.stretches.start..cut.stretches.end],
      ),
    })
  }

  shuffles = parallel.filled_by(patterns.size, index => Shuffle.compile(patterns.key_at(index)))
  plan = Plan { sections, shuffles }
  if not plan.moves_exactly(source_of) { panic("the shuffles don't match a plain indexed copy") }
  plan
}

fn list_runs(edit patterns: Patterns, origins: [u32], stretch_sizes: [u32]) -> List<Run> {
  var runs = List<Run>(), target = 0
  for size in stretch_sizes {
    if edit runs.last() is some(run)
        and is_repeated(run, patterns.key_at(run.shuffle), origins[target..target + size]) {
      run.repeats += 1
    } else {
      add_run(edit runs, single_run(edit patterns, origins, target, size))
    }

    target += size
  }

  var batched = List<Run>()
  for run in runs { add_in_batches(edit batched, edit patterns, origins, run) }
  batched
}

// Whether one more repeat of `run` would move these atoms, which saves looking up their pattern.
inline fn is_repeated(run: Run, pattern: [Int], origins: [u32]) -> Bool {
  if pattern.size != origins.size { return false }
  source = run.source + run.repeats * run.stride
  for position, origin in origins {
    if origin != source + pattern[position] { return false }
  }

  true
}

// The run that moves `size` atoms to `target`, once.
fn single_run(edit patterns: Patterns, all_origins: [u32], target: Size, size: Size) -> Run {
  origins = all_origins[target..target + size]
  source = Int(origins.min() else panic("a run has an atom"))
  next_shuffle = patterns.size
  shuffle = patterns.get_or_insert(origins.map(origin => origin - source), next_shuffle)
  Run { shuffle, source, stride: 0, target, repeats: 1 }
}

// Makes `single` one more repeat of the last run, if it can be.
fn add_run(edit runs: List<Run>, single: Run) {
  if edit runs.last() is some(run) and run.shuffle == single.shuffle {
    if run.repeats == 1 { run.stride = single.source - run.source }
    if single.source == run.source + run.repeats * run.stride {
      run.repeats += 1
      return
    }
  }

  runs.push(single)
}

// Adds a run of molecules as whole batches, and then the copies that are left.
fn add_in_batches(edit runs: List<Run>, edit patterns: Patterns, origins: [u32], run: Run) {
  size = patterns.key_at(run.shuffle).size
  batch = batch_atoms.ceil_div(size)
  batched = run.repeats - run.repeats % batch
  if batched > 0 {
    first = single_run(edit patterns, origins, run.target, batch * size)
    runs.push(Run { ..first, stride: batch * run.stride, repeats: batched / batch })
  }

  if batched < run.repeats {
    runs.push(Run {
      ..run,
      source: run.source + batched * run.stride,
      target: run.target + batched * size,
      repeats: run.repeats - batched,
    })
  }
}

fn Shuffle.compile(pattern: [Int]) -> Shuffle {
  var steps = List<Step>(), first = 0
  while first < pattern.size {
    wanted = best_vector(pattern[first..].first_items(lanes))
    each_load(wanted, start => {
      var picks = [keep_lane; lanes]
      for lane, origin in wanted {
        if start <= origin < start + lanes { picks[lane] = i8(origin - start) }
      }

      steps.push(Step {
        source: u32(start * coordinate_bytes),
        target: u32(first * coordinate_bytes),
        picks,
      })
    })

    first += wanted.size
  }

  Shuffle { target_bytes: pattern.size * coordinate_bytes, steps }
}

// The first few of `origins` that move the most atoms for each load. A vector that's partly used
// can be the best: two waters take one load, but eight of their atoms usually take two.
fn best_vector(origins: [Int]) -> [Int] {
  var best_size = 1, best_loads = 1
  for size in 2..=origins.size {
    var loads = 0
    each_load(origins[..size], _ => { loads += 1 })
    if size * best_loads >= best_size * loads { (best_size, best_loads) = (size, loads) }
  }

  origins[..best_size]
}

// Visits the start of each of the fewest loads that cover `origins`, in rising order.
inline fn each_load(origins: [Int], visit: fn(Int)) {
  var covered_to = 0
  loop {
    var start = Int.max_value()
    for origin in origins {
      start = if origin >= covered_to { min(start, origin) } else { start }
    }

    if start == Int.max_value() { return }
    visit(start)
    covered_to = start + lanes
  }
}

// The sections divide up the target's axis, and each moves its atoms from their source atoms.
pub spec fn Plan.is_exact(self, source_of: [u32]) -> Bool {
  start_of(@sections, @sections.size) == source_of.size and every n, section in @sections {
    section.targets.start == start_of(@sections, n) and @is_exact_in(section, source_of)
  }
}

pub spec fn start_of(all: [Section], n: Int) -> Int { all.get(n - 1)?.targets.end else 0 }

pub spec fn Plan.is_exact_in(self, section: Section, source_of: [u32]) -> Bool {
  section.targets.start <= section.targets.end <= source_of.size
    and every atom, origin in source_of[section.targets.start..section.targets.end] {
      @origin(section, atom) is :input_atom(position)
        and atoms_in(section.spans).get(position) == Int(origin)
    }
}

// Where a coordinate goes doesn't depend on its value. So if the plan is right for an axis whose
// coordinates all differ, it's right for every axis of every frame.
fn Plan.moves_exactly(self, source_of: [u32]) -> Bool {
  claim if result { @is_exact(source_of) }

  var next_target = 0
  for section in @sections {
    if section.targets.start != next_target { return false }
    next_target = section.targets.end
  }

  next_target == source_of.size
    and parallel.find_where(@sections, section => not @moves_section_exactly(section, source_of))
      is none
}

fn Plan.moves_section_exactly(self, section: Section, source_of: [u32]) -> Bool {
  claim if result { @is_exact_in(section, source_of) }

  input = numbered_input(section)
  var output = List.filled(section.targets.size() * coordinate_bytes + slack_bytes, u8(0))
  @apply(section, input, edit output)
  wanted = source_of[section.targets.start..section.targets.end]
  for atom, origin in wanted {
    prove coordinate_at(output, atom * coordinate_bytes) == @origin(section, atom).coordinate(input)
    if output.load_le32(atom * coordinate_bytes) != origin + 1 { return false }
  }

  true
}

// Each coordinate is the number of its source atom, from 1. The slack has zeros.
fn numbered_input(section: Section) -> List<u8> {
  claim is_numbered(result, atoms_in(section.spans))

  var input = List.filled(section.input_atoms * coordinate_bytes + slack_bytes, u8(0)), at = 0
  for done, span in section.spans {
    spec before = atoms_in(section.spans[..done])

    invariant at == before.size * coordinate_bytes and is_numbered(input, before)

    for atom in span.start..span.end {
      spec atoms = atoms_in(section.spans[..done]) + range_list(span.start, atom)

      invariant at == atoms.size * coordinate_bytes and is_numbered(input, atoms)

      input.store_le32(at, u32(atom + 1))
      at += coordinate_bytes
    }
  }

  input
}

spec fn is_numbered(input: [u8], atoms: [Int]) -> Bool {
  every position: Int {
    coordinate_at(input, position * coordinate_bytes) == (atoms.get(position) else -1) + 1
  }
}

pub simd fn Plan.apply(self, section: Section, input: [u8], edit output: [u8]) {
  require input.size >= section.input_atoms * coordinate_bytes + slack_bytes
  require output.size >= section.targets.size() * coordinate_bytes + slack_bytes

  // Where a coordinate goes depends only on the plan, and never on its value.
  claim every at, byte in output {
    byte == @origin(section, at / coordinate_bytes).byte(input, at, (old output)[at])
  }

  for done, run in section.runs {
    invariant every at, byte in output {
      byte == after_runs(@shuffles, section.runs, done, at / coordinate_bytes)
        .byte(input, at, (old output)[at])
    }

    spec before = output
    shuffle = @shuffles[run.shuffle]
    var source: Int = run.source * coordinate_bytes, target: Int = run.target * coordinate_bytes
    for repeat in 0..run.repeats {
      invariant source == (run.source + repeat * run.stride) * coordinate_bytes
      invariant target
        == (run.target + repeat * (shuffle.target_bytes / coordinate_bytes)) * coordinate_bytes
      invariant every at, byte in output {
        byte
          == after_repeats(shuffle, run, repeat, at / coordinate_bytes).byte(input, at, before[at])
      }

      run_steps(shuffle.steps, input[source..], edit output[target..])
      source += run.stride * coordinate_bytes
      target += shuffle.target_bytes
    }
  }
}

// Storing after every step is cheaper than a branch on whether the vector is complete.
inline fn run_steps(steps: [Step], input: [u8], edit output: [u8]) {
  claim every at, byte in output {
    byte == after_steps(steps, steps.size, at / coordinate_bytes).byte(input, at, (old output)[at])
  }

  var built = [u32(0); lanes]
  for done, step in steps {
    invariant every lane in 0..lanes { built[lane] == in_lane(steps, done, lane).coordinate(input) }
    invariant every at, byte in output {
      byte == after_steps(steps, done, at / coordinate_bytes).byte(input, at, (old output)[at])
    }

    picks = widen(step.picks)
    picked = load_permuted(input, step.source, picks)
    for lane in 0..lanes {
      built[lane] = if picks[lane] < 0 { built[lane] } else { picked[lane] }
    }

    store(edit output, step.target, built)
  }
}

inline fn widen(picks: [i8; lanes]) -> [i32; lanes] {
  var wide = [i32(0); lanes]
  for lane in 0..lanes { wide[lane] = picks[lane] }
  wide
}

// With AVX2 this is one instruction, vpermd, which ignores a pick's high bits as the mask does.
inline fn load_permuted(input: [u8], at: Size, picks: [i32; lanes]) -> [u32; lanes] {
  claim every lane in 0..lanes {
    if 0 <= picks[lane] {
      result[lane] == coordinate_at(input, at + picks[lane] % lanes * coordinate_bytes)
    }
  }

  bytes = input[at..at + vector_bytes]
  var loaded = [u32(0); lanes], picked = [u32(0); lanes]
  for lane in 0..lanes { loaded[lane] = bytes.load_le32(lane * coordinate_bytes) }
  for lane in 0..lanes { picked[lane] = loaded[Int(picks[lane] & (lanes - 1))] }
  picked
}

inline fn store(edit output: [u8], at: Size, vector: [u32; lanes]) {
  claim every i, byte in output {
    byte
      == if at <= i < at + vector_bytes {
        byte_of(vector[(i - at) / coordinate_bytes], (i - at) % coordinate_bytes)
      } else {
        (old output)[i]
      }
  }

  edit bytes = output[at..at + vector_bytes]
  for lane in 0..lanes { bytes.store_le32(lane * coordinate_bytes, vector[lane]) }
}
