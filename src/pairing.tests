import random
import ./plain_pairing { Label }

// Reads labels such as "HOH:4 HOH:5".
fn labels(line: Str) -> List<Label> {
  line.words().map(word => {
    (names, number) = word.cut(':')
    Label { names, first_residue: number?.to_int() else 0 }
  })
}

fn grouped(listed: [Label]) -> List<Group> {
  var groups = List<Group>()
  for index, label in listed {
    names = u32.wrap(label.names.bytes.load_le64_padded())
    if edit groups.last() is some(last)
        and (last.names, Int(last.first_residue) + last.molecules.count)
          == (names, label.first_residue)
        and last.is_passed_over == label.is_passed_over {
      last.molecules.count += 1
    } else {
      molecules = Range { first: u32(index), count: 1 }
      groups.push(Group {
        molecules,
        names,
        first_residue: i32(label.first_residue),
        is_passed_over: label.is_passed_over,
      })
    }
  }

  groups
}

// Each target's source, and the reason for it.
fn pair_labels(targets: [Label], sources: [Label]) -> List<(Size, Text)> {
  var pairs = List<(Size, Text)>()
  for choice in pair_copies(grouped(targets), grouped(sources))
      .sorted_by(one => one.targets.first) {
    expect choice.targets.first == pairs.size
    for n in 0..choice.targets.count {
      pairs.push((choice.first_source + n, copy choice.reason.name))
    }
  }

  pairs
}

fn chosen(targets: Str, sources: Str) -> Text {
  pair_labels(labels(targets), labels(sources))
    .map(((source, reason)) => "{source} {reason}")
    .join(", ")
}

test chosen {
  "UNK:1", "LIG:7"                     => "0 only_copy"
  "", "HOH:1 HOH:2"                    => ""
  // A few waters are kept, under their own numbers.
  "HOH:9 HOH:7", "HOH:7 HOH:8 HOH:9"   => "2 residue_number, 0 residue_number"
  // The numbers overlap by chance, or the target repeats one more often than the source.
  "HOH:2 HOH:3", "HOH:1 HOH:2"         => "0 name_and_order, 1 name_and_order"
  "HOH:1 HOH:1", "HOH:1 HOH:2"         => "0 name_and_order, 1 name_and_order"
  // A number that the source repeats is a guess, and leaves the others their own.
  "HOH:1", "HOH:1 HOH:1"               => "0 number_and_order"
  "A:2 A:3 A:2", "A:1 A:2 A:3 A:1 A:2" => "1 number_and_order, 2 residue_number, 4 number_and_order"
  // Glucose and galactose have the same bonds.
  "GAL:1 GLC:2", "GLC:1 GAL:2"         => "1 name_and_order, 0 name_and_order"
  "UNK:1 GLC:2", "GLC:1 GAL:2"         => "1 order, 0 name_and_order"
  // Numbers alone pair up the copies that are left, if each could have a different one.
  "WAT:3 WAT:2", "HOH:1 HOH:2 HOH:3"   => "2 number_only, 1 number_only"
  "UNK:3 GLC:7", "GLC:3 GAL:2 GAL:3"   => "2 number_only, 0 name_and_order"
  "WAT:2 SOL:2", "HOH:1 HOH:2"         => "0 order, 1 order"
  "WAT:2", "HOH:1 HOH:2 SOL:2"         => "1 number_and_order"
  "SOL:1 SOL:2", "HOH:1 WAT:2 HOH:3"   => "0 number_only, 1 number_only"
  "SOL:8 SOL:9", "HOH:1 WAT:2 HOH:3"   => "0 order, 1 order"
}

test "the greatest number of one name isn't the least of the next" {
  expect chosen("B:-2147483648 A:2147483647", "A:2147483646 A:2147483647 B:-2147483648")
    == "2 residue_number, 1 residue_number"
}

type Sugar = glucose | galactose | mannose

test "each target gets a source of its own" (
  first: List<(Sugar, Bool)>,
  second: List<(Sugar, Bool)>,
) {
  (targets, sources) = if first.size <= second.size { (first, second) } else { (second, first) }
  choices = pair_labels(
    targets.map(((sugar, number)) => Label { names: sugar.name, first_residue: Int(number) }),
    sources.map(((sugar, number)) => Label { names: sugar.name, first_residue: Int(number) }),
  )

  expect choices.size == targets.size
  expect Set.of(choices.map(choice => choice.0)).size == targets.size
  expect choices.all(choice => choice.0 < sources.size)
}

// Runs of labels that count up, which often overlap.
fn random_labels(edit rng: random.Rng) -> List<Label> {
  var made = List<Label>()
  for _ in 0..1 + rng.below(4) {
    (sugar, start) = (Sugar.all[rng.below(3)], rng.below(16) - 3)
    for first_residue in start..=start + rng.below(6) {
      made.push(Label { names: sugar.name, first_residue })
    }
  }

  made
}

test "the choices are the plain version's" (seed: u64) {
  var rng = random.new(seed)
  var sources = random_labels(edit rng)
  renamed = ["", "glucose", "galactose"][rng.below(3)]
  var targets = if rng.below(3) == 0 { random_labels(edit rng) } else { copy sources }
  for _ in 0..rng.below(sources.size) {
    if targets.size > 1 { _ = targets.remove(rng.below(targets.size)) }
  }

  for edit target in targets {
    if target.names == renamed { target.names = "unknown" }
  }

  targets.rotate_left(rng.below(targets.size))
  targets.truncate(sources.size)
  for _ in 0..rng.below(sources.size - targets.size + 1) {
    sources[rng.below(sources.size)].is_passed_over = true
  }

  expect pair_labels(targets, sources) == plain_pairing.pair_copies(targets, sources)
    .map(choice => (choice.source, copy choice.reason.name))
}

// Returns some of the sources as targets, perhaps under another name, and the sources. Their
// numbers often repeat, and some are passed over.
fn random_selection(edit rng: random.Rng) -> (List<Label>, List<Label>) {
  var sources = random_labels(edit rng) + random_labels(edit rng)
  var targets = sources.filter(_ => rng.below(2) == 0)
  if rng.below(2) == 0 { rng.shuffle(edit targets) }
  if rng.below(3) == 0 {
    targets = targets.map(label => Label { ..label, names: "unknown" })
  }

  for _ in 0..rng.below(sources.size - targets.size + 1) {
    sources[rng.below(sources.size)].is_passed_over = true
  }

  (targets, sources)
}

// Whether the source is the one that the target names, or as good as it.
fn is_own(target: Label, source: Label) -> Bool {
  target.first_residue == source.first_residue
    and (target.names == source.names or target.names == "unknown")
}

test "no target gets a stranger while a source of its own is to be had" (seed: u64) {
  var rng = random.new(seed)
  (targets, sources) = random_selection(edit rng)
  origins = pair_labels(targets, sources).map(((origin, _)) => origin)
  expect Set.of(origins).size == targets.size
  for n, target in targets {
    expect not sources[origins[n]].is_passed_over
    if is_own(target, sources[origins[n]]) { continue }
    for origin, source in sources {
      if source.is_passed_over or not is_own(target, source) { continue }
      expect origins.find(origin) is some(taker) and is_own(targets[taker], source)
    }
  }
}

test "each reason is true of the copy that was chosen" (seed: u64) {
  var rng = random.new(seed)
  var (targets, sources) = random_selection(edit rng)
  for edit target in targets {
    if rng.below(12) == 0 { target.names = "unknown" }
    if rng.below(20) == 0 { target.first_residue += 1 }
  }

  pairs = pair_labels(targets, sources)
  var unused = copy sources
  for (origin, _) in pairs {
    unused[origin] = Label { names: "", first_residue: -99, is_passed_over: true }
  }

  for n, (origin, reason) in pairs {
    (target, source) = (targets[n], sources[origin])
    skipped = unused[..origin].filter(label => not label.is_passed_over)
    (names, number) = (source.names, source.first_residue)
    expect match reason {
      "residue_number" => target == source
        and sources.count(label => (label.names, label.first_residue) == (names, number)) == 1
      "number_and_order" => target.first_residue == number
        and sources.count(label => label.first_residue == number) > 1
        and not skipped.has(source)
      "name_and_order" => target.names == names and skipped.all(label => label.names != names)
      "number_only" =>
        target.first_residue == number and unused.all(label => label.first_residue != number)
      "order" => skipped.is_empty()
      else => false
    }
  }
}
