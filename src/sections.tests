fn spans_of(source_of: [u32], section_atoms: Size, skip_atoms: Size) -> Text {
  cut(source_of, source_of.map(_ => u32(1)), section_atoms, skip_atoms)
    .map(section => section.spans.map(span => "{span.start}..{span.end}").join(" "))
    .join(", ")
}

test spans_of {
  // A long gap of omitted atoms isn't read, but a short one is.
  [900, 0, 2, 901], 9, 25             => "0..3 900..902"
  [900, 0, 2, 901], 9, 0              => "0..1 2..3 900..902"
  [500, 501, 0, 1, 2], 2, 25          => "500..502, 0..2, 2..3"
  // Sections that would each read nearly everything are made into one.
  [0, 20, 1, 21, 2, 22, 3, 23], 2, 25 => "0..24"
  // So are sections that would each take many short reads.
  [0, 90, 1, 91, 2, 92, 3, 93], 2, 25 => "0..4 90..94"
}

test "a stretch is never cut" {
  expect cut([0, 1, 2, 3, 4, 5], [3, 1, 1, 1], 2, 0).map(section => section.targets.size())
    == [3, 2, 1]
}
