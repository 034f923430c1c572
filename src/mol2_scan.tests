fn scan_padded(lines: Str) -> Scan { scan(lines + "#".repeat(reach_bytes)) }

test "ordinary lines are scanned, apart from the atom that begins a batch" {
  found = scan_padded("""
    @<TRIPOS>ATOM
     8 OW   0.0  0.0 0.0 O.3  7 HOH -0.8
     9 HW   0.9  0.0 0.0 H    7 HOH  0.4
    10 HW  -0.3  0.9 0.0 H    7 HOH  0.4
    11 NA     5    5   5 Na  12 NA
    @<TRIPOS>BOND
     1  8  9 1
     2 12345678 10 ar

    """)
  expect found.batches.map(batch => "{batch.lines} {batch.sort.name}")
    == ["2 other", "3 atoms", "1 other", "2 bonds", "1 other"]
  expect found.atoms == [0, 0, 1] and found.bonds == [(8, 9), (12_345_678, 10)]
  expect found.spellings.map(((spelling, element)) => {
    "{spelling.naming(element).name} {element} {spelling.residue_step}"
  }) == ["HW H 0", "NA Na 5"]
}

test "atoms are left unscanned once the table of spellings is half full" {
  var lines = ""
  for id in 0..slot_count / 2 + 10 { lines.add("{id} C{id} 0 0 0 C 1 A\n") }
  expect scan_padded(lines).batches.map(batch => batch.lines) == [1, slot_count / 2, 10]
}
