// Runs that add a part to a recording.
import server/scenarios {
  CommandResult, power_loss, read_file, read_file_bytes, run_command, write_file,
}
import ../helpers/commands { expect_refusal, make_link }
import ../helpers/dcd_files { Dcd, declaring, header_bytes }
import ../helpers/samples
import ../main { added, all_atoms, appending, converting, with_tool }

test "each night's frames are added to one recording" with scenarios {
  with_tool(() => {
    write_file("source", samples.wet_methanol.source)
    write_file("target", samples.wet_methanol.target)
    kept: List<Size> = [4, 8, 3, 5, 6, 7]
    kinds = """
      kind  molecule    copies  kept  omitted  interchangeable sets in each
         1  HOH (H2O)        1     0        1                             -
         2  MOH (CH4O)       1     1        0                             1
      Kept 6 of 9 atoms.

      """

    first = Dcd { frames: 3, has_cell: false, title: "first night".pad_end(80) }
    write_file("in", first.of_atoms(all_atoms))
    expect run_command(appending) == added(3, 3, kinds)
    expect read_file_bytes("out") == first.of_atoms(kept)

    second = Dcd { ..first, frames: 2, first_frame: 3, title: "second night".pad_end(80) }
    write_file("in", second.of_atoms(all_atoms))
    expect run_command(appending) == added(2, 5, kinds)
    expect read_file_bytes("out") == Dcd { ..first, frames: 5 }.of_atoms(kept)

    write_file("in", Dcd { frames: 1 }.of_atoms(all_atoms))
    expect_refusal(appending, "can't add frames to out: it has no unit cell, unlike the new frames")

    whole = second.of_atoms(all_atoms)
    write_file("in", whole[..whole.size - 20])
    expect_refusal(appending, "in: it ends partway through frame 2")

    write_file("in", declaring(0, Dcd { ..first, frames: 1, first_frame: 5 }.of_atoms(all_atoms)))
    expect run_command(appending) == added(1, 6, kinds)
    expect read_file_bytes("out") == Dcd { ..first, frames: 6 }.of_atoms(kept)

    write_file("in", whole)
    expect run_command(converting) == CommandResult { stdout: kinds }
    once = second.of_atoms(kept)
    expect read_file_bytes("out") == once

    expect run_command(appending) == added(2, 4, kinds)
    expect read_file_bytes("out") == concat([declaring(4, once), once[header_bytes..]])

    write_file("out", "These are my notes, and not a recording.\n")
    expect_refusal(appending, "can't add frames to out: it isn't a DCD recording")
  })
}

test "frames are added in any format, through a link too, even if either side has none"
    with scenarios {
  with_tool(() => {
    if each(false, true) { make_link("out", "linked") }
    first = Dcd {
      frames: each(0, 2),
      is_big_endian: each(false, true),
      has_cell: each(false, true),
    }

    write_file("in", first.of_atoms(all_atoms))
    expect run_command(appending) == added(first.frames, first.frames)

    second = Dcd { ..first, frames: each(0, 3), first_frame: first.frames, title: "" }
    write_file("in", second.of_atoms(all_atoms))
    in_all = first.frames + second.frames
    expect run_command(appending) == added(second.frames, in_all)
    expect run_command("target target --table same --in out --out copy").exit_code == 0
    expect read_file_bytes("copy") == Dcd { ..first, frames: in_all }.of_atoms([5, 4, 3])
  })
}

test "the frames that were there are counted, whatever their header declares" with scenarios {
  with_tool(() => {
    expect run_command("source target --table table").exit_code == 0
    write_file("out", declaring(each(0, 1), Dcd { frames: 2 }.of_atoms([5, 4, 3])))
    write_file("in", Dcd { frames: 1, first_frame: 2 }.of_atoms(all_atoms))
    expect run_command(appending) == added(1, 3)
    expect read_file_bytes("out") == Dcd { frames: 3 }.of_atoms([5, 4, 3])
  })
}

test "no frames are added to a recording that's damaged, or of another shape" with scenarios {
  with_tool(() => {
    expect run_command("source target --table table").exit_code == 0
    write_file("table", concat([read_file("table") else "", "A remark, which a save would drop\n"]))
    write_file("in", Dcd { frames: each(0, 3) }.of_atoms(all_atoms))
    good = Dcd { frames: 2 }.of_atoms([5, 4, 3])
    var fixed = copy good
    fixed[40] = 1
    refusals: List<(List<u8>, Text)> = [
      ([], "it isn't a DCD recording"),
      (copy good[..190], "its header is damaged"),
      (fixed, "recordings with fixed atoms aren't supported"),
      (copy good[..good.size - 1], "it ends partway through frame 2"),
      (declaring(3, good), "it declares 3 frames, but has only 2"),
      (concat([good[..good.size - 1], "x"]), "frame 2 is damaged"),
      (Dcd { frames: 2 }.of_atoms(all_atoms), "it has 9 atoms, unlike the new frames"),
      (
        Dcd { frames: 0, is_big_endian: true }.of_atoms([5, 4, 3]),
        "it's big-endian, unlike the new frames",
      ),
    ]
    for (file, why) in refusals {
      write_file("out", file)
      expect_refusal(appending, "can't add frames to out: {why}")
    }
  })
}

test "none of a part is added if its last frame is damaged" with scenarios {
  with_tool(() => {
    expect run_command(appending) == added(3, 3)
    good = Dcd { frames: 3 }.of_atoms(all_atoms)
    write_file("in", concat([good[..good.size - 1], "x"]))
    expect_refusal(appending, "in: frame 3 is damaged")
  })
}

test "whatever fails, a part is added whole or not at all, and a run that ends says which"
    with scenarios {
  with_tool(() => {
    make_link("table_link", "table")
    make_link("out_link", "out")
    expect run_command(converting).exit_code == 0
    table = read_file("table")
    write_file("in", Dcd { frames: 2, first_frame: 3 }.of_atoms(all_atoms))

    outputs = each("--table table --out out", "--table table_link --out out_link")
    var result = CommandResult {}
    simulate(() => {
      result = run_command("source target --in in {outputs} --append")
    })

    power_loss()

    expect read_file("table") == table
    if read_file_bytes("out") == Dcd { frames: 3 }.of_atoms([5, 4, 3]) {
      expect result.exit_code != 0
    } else {
      expect read_file_bytes("out") == Dcd { frames: 5 }.of_atoms([5, 4, 3])
      expect result.exit_code != 2
      if result.exit_code == 3 {
        expect result.stderr.ends_with("If it was, the recording has 5 frames\n")
      }
    }
  })
}
