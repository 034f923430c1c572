// For proofs: where a plan takes each of its output's coordinates from. Each function follows one
// of the loops of `Plan.apply`, after `count` of its passes. Positions are in atoms.
part of shuffle

// A vector's unused lanes hold zeros or leftovers, which are stored too.
pub spec type Origin = untouched | zero | input_atom(Int)

pub spec fn Plan.origin(self, section: Section, target: Int) -> Origin {
  after_runs(@shuffles, section.runs, section.runs.size, target)
}

spec fn after_runs(shuffles: [Shuffle], runs: [Run], count: Int, target: Int) -> Origin {
  run = runs.get(count - 1) else return :untouched
  shuffle = shuffles.get(run.shuffle) else return :untouched
  origin = after_repeats(shuffle, run, run.repeats, target)
  if origin is :untouched { after_runs(shuffles, runs, count - 1, target) } else { origin }
}

spec fn after_repeats(shuffle: Shuffle, run: Run, count: Int, target: Int) -> Origin {
  if count <= 0 { return :untouched }
  first_target = run.target + (count - 1) * (shuffle.target_bytes / coordinate_bytes)
  match after_steps(shuffle.steps, shuffle.steps.size, target - first_target) {
    :untouched => after_repeats(shuffle, run, count - 1, target)
    :zero => :zero
    :input_atom(atom) => :input_atom(run.source + (count - 1) * run.stride + atom)
  }
}

spec fn after_steps(steps: [Step], count: Int, target: Int) -> Origin {
  claim if target < 0 { result is :untouched }
  claim if result is :input_atom(atom) { atom >= 0 }

  step = steps.get(count - 1) else return :untouched
  lane = target - step.target / coordinate_bytes
  if 0 <= lane < lanes {
    in_lane(steps, count, lane)
  } else {
    after_steps(steps, count - 1, target)
  }
}

// What a lane of the vector that's being built holds.
spec fn in_lane(steps: [Step], count: Int, lane: Int) -> Origin {
  require 0 <= lane < lanes
  claim result is not :untouched
  claim if result is :input_atom(atom) { atom >= 0 }

  step = steps.get(count - 1) else return :zero
  if step.picks[lane] < 0 { return in_lane(steps, count - 1, lane) }
  :input_atom(step.source / coordinate_bytes + step.picks[lane] % lanes)
}

// The output's byte at offset `at`, which was `before`.
pub spec fn Origin.byte(self, input: [u8], at: Int, before: u8) -> u8 {
  match self {
    :untouched => before
    :zero => 0
    :input_atom(atom) => input.get(atom * coordinate_bytes + at % coordinate_bytes) else 0
  }
}

spec fn Origin.coordinate(self, input: [u8]) -> Int {
  if self is :input_atom(atom) { coordinate_at(input, atom * coordinate_bytes) } else { 0 }
}

// The number that a load from offset `at` gives.
spec fn coordinate_at(bytes: [u8], at: Int) -> Int {
  Int(bytes.get(at) else 0)
    + (Int(bytes.get(at + 1) else 0) << 8)
    + (Int(bytes.get(at + 2) else 0) << 16)
    + (Int(bytes.get(at + 3) else 0) << 24)
}

spec fn byte_of(number: Int, place: Int) -> Int {
  match place {
    0 => number % 256
    1 => number / 256 % 256
    2 => number / 65_536 % 256
    else => number / 16_777_216 % 256
  }
}
