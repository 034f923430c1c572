// Runs that meet another run or another program, or that are killed, at each file operation.
import io
import sim
import server/scenarios {
  check_concurrent, main_host, read_file_bytes, run_command, start_command, write_file,
}
import ../helpers/commands { all_files, make_link, refused }
import ../helpers/dcd_files { Dcd }
import ../helpers/mol2_files { as_mol2 }
import ../helpers/sketches { sketch }
import ../main { added, all_atoms, appending, converting, with_tool }

// More file operations than a run makes, as the tests that try each of them confirm.
const last_operation = 150

// Adds a second target and a second part, and a link to each output.
fn with_rivals(scene: fn()) {
  with_tool(() => {
    write_file("water", as_mol2(sketch("O H1 H2: H1-O-H2", "HOH")))
    write_file("other", Dcd { frames: 1, first_frame: 3 }.of_atoms(all_atoms))
    make_link("table_link", "table")
    make_link("out_link", "out")
    scene()
  })
}

// Whether a draft has been begun, and doesn't have its signature yet.
fn is_converting() -> Bool {
  all_files().values().any(file => file.starts_with([u8(0); 8]))
}

fn drafts_left() -> List<Text> { all_files().keys().filter(name => name.starts_with(".")) }

test "runs that share an output end as if they ran one after another" with scenarios {
  set_time_limit(120s)
  with_rivals(() => {
    if each(false, true) { expect run_command(converting).exit_code == 0 }
    check_concurrent(
      each(converting, appending),
      each(
        "source target --table table --in other --out out --append",
        "source target --table table_link --in other --out out_link --append",
        "source water --table table --in other --out out",
        "source water --table own --in other --out out_link",
        "source water --table table_link --in other --out own",
        "source water --table out --in other --out table",
        "source water --table table",
      ),
    )
  })
}

test "wherever a run is, one with other outputs needn't wait for it" with scenarios {
  with_rivals(() => {
    operation = each(1..=last_operation)
    (slow, quick) = sim.pause_at_file_operation(
      operation,
      1m,
      () => run_command(appending),
      _ => start_command("source water --table own --in in --out copy").wait_for_exit(1s),
    )

    expect slow == added(3, 3)
    expect quick is none or (quick == some(some(0)) and operation < last_operation)
  })
}

test "wherever a run is killed, the next one succeeds and removes its drafts" with scenarios {
  with_rivals(() => {
    if each(false, true) { expect run_command(converting).exit_code == 0 }
    (killed, next) = each(
      (appending, appending),
      (converting, appending),
      (converting, "source target --table table_link --in in --out out_link"),
      (converting, "source target --table table"),
    )
    operation = each(1..=last_operation)
    (_, reached) =
      sim.pause_at_file_operation(operation, 1m, () => run_command(killed), _ => scenarios.kill())

    if operation == last_operation { expect reached is none }
    expect run_command(next).exit_code == 0
    expect drafts_left().all(name => name.starts_with(".out") and not next.contains("--out"))
  })
}

test "a run doesn't drop the frames that another program saved while it was converting"
    with scenarios {
  with_tool(() => {
    earlier = each(0, 3)
    if earlier > 0 { expect run_command(converting).exit_code == 0 }
    longer = Dcd { frames: earlier + 1 }.of_atoms([5, 4, 3])
    operation = each(1..=last_operation)
    (result, is_saved) = sim.pause_at_file_operation(
      operation,
      1m,
      () => run_command(appending),
      _ => {
        if not is_converting() { return false }
        write_file("longer", longer)
        main_host().run_function(() => io.rename("longer", "out") catch e { panic("{e}") })
        true
      },
    )

    if operation == last_operation { expect is_saved is none }
    if is_saved != true { return }
    expect result == refused(2, "can't add frames to out: it changed during this run")
    expect read_file_bytes("out") == longer
  })
}
