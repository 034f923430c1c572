import ./plain_pairing

// Reads labels such as "HOH:4 HOH:5".
fn labels(line: Str) -> List<Label> {
  line.words().map(word => {
    (names, number) = word.cut(':')
    Label {
      names: u32.wrap(names.bytes.load_le64_padded()),
      first_residue: i32(number?.to_int() else 0),
    }
  })
}

fn chosen(targets: Str, sources: Str) -> Text {
  pair_copies(labels(targets), labels(sources))
    .map(choice => "{choice.source} {choice.reason.name}")
    .join(", ")
}

test chosen {
  "UNK:1", "LIG:7"                   => "0 only_copy"
  "", "HOH:1 HOH:2"                  => ""
  // A few waters are kept, under their own numbers.
  "HOH:9 HOH:7", "HOH:7 HOH:8 HOH:9" => "2 residue_number, 0 residue_number"
  // The numbers overlap by chance, or are repeated.
  "HOH:2 HOH:3", "HOH:1 HOH:2"       => "0 name_and_order, 1 name_and_order"
  "HOH:1", "HOH:1 HOH:1"             => "0 name_and_order"
  "HOH:1 HOH:1", "HOH:1 HOH:2"       => "0 name_and_order, 1 name_and_order"
  // Glucose and galactose have the same bonds.
  "GAL:1 GLC:2", "GLC:1 GAL:2"       => "1 name_and_order, 0 name_and_order"
  "UNK:1 GLC:2", "GLC:1 GAL:2"       => "1 order, 0 name_and_order"
  "SOL:1 SOL:2", "HOH:1 WAT:2 HOH:3" => "0 order, 1 order"
}

type Sugar = glucose | galactose | mannose

test "each target gets a source of its own" (
  first: List<(Sugar, Bool)>,
  second: List<(Sugar, Bool)>,
) {
  (targets, sources) = if first.size <= second.size { (first, second) } else { (second, first) }
  choices = pair_copies(
    targets.map(((sugar, number)) => Label {
      names: u32(Int(sugar)),
      first_residue: i32(Int(number)),
    }),
    sources.map(((sugar, number)) => Label {
      names: u32(Int(sugar)),
      first_residue: i32(Int(number)),
    }),
  )

  expect choices.size == targets.size
  expect Set.of(choices.map(choice => choice.source)).size == targets.size
  expect choices.all(choice => choice.source < sources.size)
}

type Number = Int where -3 <= it <= 8

test "the choices are the plain version's" (
  first: List<(Sugar, Number)>,
  second: List<(Sugar, Number)>,
  is_part: Bool,
) {
  var (targets, sources) = if first.size <= second.size { (first, second) } else { (second, first) }
  if is_part {
    targets = sources.filter(copy_of => targets.has(copy_of)).reversed()
  }

  choices = pair_copies(
    targets.map(((sugar, number)) => Label { names: u32(Int(sugar)), first_residue: i32(number) }),
    sources.map(((sugar, number)) => Label { names: u32(Int(sugar)), first_residue: i32(number) }),
  )

  plain = plain_pairing.pair_copies(
    targets.map(((sugar, number)) => plain_pairing.Label {
      names: sugar.name,
      first_residue: number,
    }),
    sources.map(((sugar, number)) => plain_pairing.Label {
      names: sugar.name,
      first_residue: number,
    }),
  )

  expect choices.map(choice => "{choice.source} {choice.reason.name}")
    == plain.map(choice => "{choice.source} {choice.reason.name}")
}
