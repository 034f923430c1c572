// Runs with --append, in which the table has to show that the earlier frames have the same match.
import file_details
import random
import server/scenarios {
  CommandResult, main_host, read_file, read_file_bytes, run_command, write_file,
}
import ../atoms { Atom }
import ../helpers/commands { expect_refusal, refused, run_changing_nothing, run_match, run_sample }
import ../helpers/dcd_files { Dcd, header_bytes }
import ../helpers/generators { disturbed, random_order }
import ../helpers/mol2_files { as_mol2 }
import ../helpers/samples
import ../helpers/saved_tables { paired_atoms, saved_pairs }
import ../helpers/sketches { copies_of, joined, reordered, sketch, waters }
import ../main { added, all_atoms, appending, converting, with_tool }

const adding = "--in in --out out --append"

const table_advice =
  "Use the recording's own table, and the same descriptions and options as before"

fn halomethane(halogen: Str) -> List<Atom> {
  var made = copies_of(sketch("C H1 H2 {halogen} Cl: H1-C-H2 {halogen}-C-Cl"), "LIG:1")
  made[3].name = "X"
  made
}

// Changes one thing about an atom, or nothing.
fn altered(edit rng: random.Rng, system: [Atom]) -> List<Atom> {
  var made = copy system
  edit atom = made[rng.below(made.size)]
  match rng.below(12) {
    0 => atom.name += "'"
    1 => atom.residue_name += "'"
    2 => atom.residue_number += 1
    3 => return disturbed(edit rng, system)
    else => {}
  }

  made
}

// What might become of a table between two nights. Some of it does no harm.
fn handled(edit rng: random.Rng, table: Str) -> Text {
  var lines = table.lines()
  (first, second) = (rng.below(lines.size), rng.below(lines.size))
  match rng.below(12) {
    0 => lines.swap(first, second)
    1 => lines.sort()
    2 => lines.truncate(first)
    3 => _ = lines.remove(first)
    4 => lines.insert(first, lines[second])
    5 => return table.replace("\n", "\r\n")
    6 => return table.replace("number_and_order", "name_and_order")  // As earlier versions had it
    else => {}
  }

  lines.join("\n") + "\n"
}

test "a part isn't added if the table shows that the earlier frames had another match"
    with scenarios {
  with_tool(() => {
    expect run_sample(samples.ethanol, "--in in --out out").exit_code == 0
    write_file("in", Dcd { frames: each(0, 3) }.of_atoms(all_atoms))
    expect_refusal(
      "{appending} --stereo",
      "can't add frames to out: table has \"8 EOH:1 HB2 9 EOH:1 HB2 H\" where this run has "
        + "\"8 EOH:1 HB2 8 EOH:1 HB1 H\". {table_advice}",
    )
    expect run_command(appending).exit_code == 0
  })
}

test "the table doesn't stop a part if it shows the same match, or there are no earlier frames"
    with scenarios {
  with_tool(() => {
    expect run_command("{converting} --stereo").exit_code == 0
    table = read_file("table")
    expect run_command(appending) == added(3, 6)

    write_file("table", each("", "old table"))
    expect_refusal(
      appending,
      "can't add frames to out: table has no row for target atom 1. {table_advice}",
    )

    expect run_command("source source --table table").exit_code == 0
    expect run_command(appending).exit_code == 2

    // A run for the table alone is taken at its word.
    expect run_command("source target --table table").exit_code == 0
    expect run_command(appending) == added(3, 9)

    // This match has as many atoms, but no frame was converted with it.
    expect run_command("target target --table table").exit_code == 0
    write_file("out", Dcd { frames: 0 }.of_atoms([0, 1, 2]))
    expect run_command(appending) == added(3, 3)
    expect read_file("table") == table
  })
}

test "a table's rows for the target are enough, and a conversion begins again with its own match"
    with scenarios {
  with_tool(() => {
    cyanide = copies_of(sketch("H C N: H-C-N"), "HCN:2")
    source = joined([waters("HOH:1"), cyanide])
    first = Dcd { frames: 2, is_big_endian: true, title: "first night".pad_end(80) }
    second = Dcd { ..first, frames: 1, first_frame: 2, title: "second night".pad_end(80) }
    write_file("out", first.of_atoms([5, 4, 3]))
    write_file("in", second.of_atoms([0, 1, 2, 3, 4, 5]))
    write_file(
      "table",
      "1\tHCN:2\tN\t6\tHCN:2\tN\tN\n2\tHCN:2\tC\t5\tHCN:2\tC\tC\n3\tHCN:2\tH\t4\tHCN:2\tH\tH\n",
    )

    cyanide_kept = """
      kind  molecule   copies  kept  omitted  interchangeable sets in each
         1  HOH (H2O)       1     0        1                             -
         2  HCN (CHN)       1     1        0                             0
      Kept 3 of 6 atoms.

      """
    expect run_match(reordered(cyanide, [2, 1, 0]), source, adding) == added(1, 3, cyanide_kept)
    expect read_file_bytes("out") == Dcd { ..first, frames: 3 }.of_atoms([5, 4, 3])

    water_kept = """
      kind  molecule   copies  kept  omitted  interchangeable sets in each
         1  HOH (H2O)       1     1        0                             1
         2  HCN (CHN)       1     0        1                             -
      Kept 3 of 6 atoms.

      """
    expect run_match(waters("HOH:1"), source, "--in in --out out")
      == CommandResult { stdout: water_kept }
    once = second.of_atoms([0, 1, 2])
    expect read_file_bytes("out") == once and saved_pairs(3) == ["1<1", "2<2", "3<3"]

    expect run_command(appending) == added(1, 2, water_kept)
    header = Dcd { ..second, frames: 2 }.of_atoms([0, 1, 2])[..header_bytes]
    expect read_file_bytes("out") == concat([header, once[header_bytes..], once[header_bytes..]])
  })
}

test "a table that can't be read stops a part" with scenarios {
  with_tool(() => {
    expect run_command(converting).exit_code == 0
    main_host().run_function(() => file_details.chmod("table", 0o200) catch e { panic("{e}") })
    expect_refusal(appending, "can't add frames to out: \"table\": access is denied")
  })
}

test "no atom changes partway through a recording" with scenarios {
  with_tool(() => {
    (fluoride, bromide) = (halomethane("F"), halomethane("Br"))
    write_file("in", Dcd { frames: 2 }.of_atoms([0, 1, 2, 3, 4]))
    write_file("out", Dcd { frames: 0 }.of_atoms([0, 1, 2, 3, 4]))
    expect run_match(fluoride, fluoride, adding).stdout
      .ends_with("Frames added: 2. Frames in all: 2.\n")
    (table, out) = (read_file("table"), read_file_bytes("out"))

    expect run_match(reordered(fluoride, [4, 3, 2, 1, 0]), fluoride, adding, "night2")
      == refused(2, "can't add frames to out: night2 has no row for target atom 1. {table_advice}")
    expect run_match(bromide, bromide, adding) == refused(
      2,
      "can't add frames to out: table has \"4 LIG:1 X 4 LIG:1 X F\" where this run has "
        + "\"4 LIG:1 X 4 LIG:1 X Br\". {table_advice}",
    )

    expect read_file("table") == table and read_file_bytes("out") == out
    expect read_file("night2") is none
  })
}

test "a part is added exactly when the table shows that the recording has the same atoms" (
  seed: u64,
) with scenarios {
  with_tool(() => {
    var rng = random.new(seed)
    water = waters("HOH:1")
    write_file("in", Dcd { frames: 1 }.of_atoms(List.filled_by(14, atom => atom)))
    source = joined([water, halomethane("F"), water, water])
    order = random_order(edit rng, 11)
    expect run_match(reordered(source, order), source, adding).exit_code == 0
    write_file("table", handled(edit rng, read_file("table") else ""))

    later = joined([water, halomethane(if rng.below(8) == 0 { "Br" } else { "F" }), water, water])
    write_file("source", as_mol2(altered(edit rng, later)))
    write_file("target", as_mol2(altered(edit rng, reordered(later, order))))
    expect run_command("source target --table own").exit_code == 0

    if paired_atoms("table") == paired_atoms("own") {
      result = run_command(appending)
      expect result.exit_code == 0 and result.stdout.ends_with("Frames in all: 2.\n")
      expect read_file("table") == read_file("own")
    } else {
      result = run_changing_nothing(appending)
      expect result.exit_code == 2
      expect result.stderr.starts_with("reorder: can't add frames to out: table ")
    }
  })
}
