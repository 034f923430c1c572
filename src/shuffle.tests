import random
import ./helpers/generators { random_order }
import ./helpers/sketches { stretch_sizes }
import ./sections

fn plain_copy(source_of: [Size], input: [u8]) -> List<u8> {
  source_of.flat_map(origin => copy input[4 * origin..4 * origin + 4])
}

type Layout { source_of: List<Size> = [], molecule_of: List<Size> = [], source_atoms: Size = 0 }

// Adds a run of `copies` molecules of `size` atoms, of which `order` lists the retained ones.
fn Layout.add(edit self, size: Size, order: [Size], copies: Size) {
  for _ in 0..copies {
    for atom in order {
      @source_of.push(@source_atoms + atom)
      @molecule_of.push(@source_atoms)
    }

    @source_atoms += size
  }
}

fn Layout.origins(self) -> List<u32> { @source_of.map(origin => u32(origin)) }

fn Layout.plan(self) -> Plan {
  sizes = stretch_sizes(@molecule_of)
  Plan.compile(@origins(), sizes, [sections.whole(sizes, @source_atoms)])
}

fn Layout.expect_plain_copy(self, edit rng: random.Rng) {
  axis = List.filled_by(4 * @source_atoms, _ => u8(rng.below(256)))
  sizes = stretch_sizes(@molecule_of)
  cuts = sections.cut(@origins(), sizes, rng.below(600), rng.below(20))
  for plan in [@plan(), Plan.compile(@origins(), sizes, cuts)] {
    var output = List.filled(4 * @source_of.size + slack_bytes, u8(0xee))
    for section in plan.sections {
      var input = section.spans.flat_map(span => copy axis[4 * span.start..4 * span.end])
      input.grow_by(slack_bytes, 0xdd)
      plan.apply(section, input, edit output[4 * section.targets.start..])
    }

    expect output[..4 * @source_of.size] == plain_copy(@source_of, axis)
  }
}

test "repeated molecules come out as from a plain indexed copy" (seed: u64) {
  var rng = random.new(seed), layout = Layout {}
  for _ in 0..5 {
    size = 1 + rng.below(if rng.below(2) == 0 { 5 } else { 40 })
    copies = rng.below(if rng.below(2) == 0 { 20 } else { 3 * batch_atoms / size })
    layout.add(size, random_order(edit rng, size)[rng.below(size + 1)..], copies)
  }

  layout.expect_plain_copy(edit rng)

  layout.source_of.reverse()
  layout.molecule_of.reverse()
  layout.expect_plain_copy(edit rng)
}

test "scattered molecules come out as from a plain indexed copy" (seed: u64) {
  var rng = random.new(seed)
  source_atoms = 1 + rng.below(100)
  source_of = copy random_order(edit rng, source_atoms)[rng.below(source_atoms)..]
  molecules = 1 + rng.below(4)
  layout = Layout { source_of, molecule_of: source_of.map(_ => rng.below(molecules)), source_atoms }
  layout.expect_plain_copy(edit rng)
}

test "each kind of molecule has one shuffle, however its copies are spread" {
  var layout = Layout {}
  for _ in 0..2 {
    layout.add(4, [2, 0, 1], 50)
    layout.add(12, [11, 0, 1, 2, 3, 4, 5, 6, 7, 8], 20)
    layout.add(3, [], 7)
  }

  plan = layout.plan()
  expect plan.shuffles.map(shuffle => shuffle.steps.size) == [1, 3]
  expect plan.sections[0].runs.map(run => run.repeats) == [50, 20, 50, 20]
}

test "a long run of waters is moved in batches, two to a step" {
  var layout = Layout {}
  layout.add(4, [2, 0, 1], 1000)  // The fourth site is omitted.

  plan = layout.plan()
  expect plan.sections[0].runs.map(run => (run.repeats, plan.shuffles[run.shuffle].steps.size))
    == [(11, 43), (54, 1)]
}

test "the plan's own check notices a wrong lane" {
  var plan = Plan.compile([2, 0, 1], [3], [sections.whole([3], 3)])
  plan.shuffles[0].steps[0].picks[1] = each(keep_lane, 1, 3)
  expect not plan.moves_exactly([2, 0, 1])
}

test "the plan's own check notices a wrong span, or a missing section" {
  var plan = Plan.compile([7, 2], [1, 1], sections.cut([7, 2], [1, 1], 1, 0))
  match each(0..3) {
    0 => plan.sections[1].spans = plan.sections[0].spans
    1 => _ = plan.sections.remove(0)
    else => _ = plan.sections.remove(1)
  }

  expect not plan.moves_exactly([7, 2])
}

test "sections share their shuffles" {
  var layout = Layout {}
  layout.add(12, [11, 0, 1, 2, 3, 4, 5, 6, 7, 8], 20)
  sizes = stretch_sizes(layout.molecule_of)
  plan = Plan.compile(layout.origins(), sizes, sections.cut(layout.origins(), sizes, 50, 10))
  expect plan.sections.size == 4 and plan.shuffles.size == 1
}
