import ./atoms { Omissions }
import ./helpers { joined, sketch }
import ./matching

test "the table and the summary tell of every choice and every omitted atom" {
  water = sketch("O H1 H2 Du: H1-O-H2 O-Du", "HOH")
  source = joined([water, sketch("Na", "NA"), water, sketch("Cl", "CL")])
  target = joined([sketch("Cl", "CLA"), sketch("H3 H1 O: H1-O-H3", "HOH")])
  found = matching.find(target, source, Omissions { names: ["Du"] })
  report = Report(target, source, found)

  var written = List<u8>()
  report.write_table(piece => written.extend(piece))
  expect written.utf8_lossy().replace("\t", " ") == """
    target_atom target_residue target_name source_atom source_residue source_name element kind status interchangeable_set molecule_chosen_by
    1 CLA:0 Cl 10 CL:0 Cl Cl 3 unique - only_copy
    2 HOH:0 H3 3 HOH:0 H2 H 1 chosen_other_name 2 name_and_order
    3 HOH:0 H1 2 HOH:0 H1 H 1 chosen_same_name 2 name_and_order
    4 HOH:0 O 1 HOH:0 O O 1 unique - name_and_order
    - - - 4 HOH:0 Du Du - omitted_on_request - -
    - - - 5 NA:0 Na Na 2 omitted_molecule - -
    - - - 6 HOH:0 O O 1 omitted_molecule - -
    - - - 7 HOH:0 H1 H 1 omitted_molecule - -
    - - - 8 HOH:0 H2 H 1 omitted_molecule - -
    - - - 9 HOH:0 Du Du - omitted_on_request - -

    """

  expect report.summary() == """
    kind  molecule   copies  kept  omitted  interchangeable sets in each
       1  HOH (H2O)       2     1        1                             1
       2  NA (Na)         1     0        1                             -
       3  CL (Cl)         1     1        0                             0
    Kept 4 of 10 atoms.

    """
}
