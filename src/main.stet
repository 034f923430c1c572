// reorder SOURCE TARGET --table TABLE [--in RECORDING --out CONVERTED [--append]] [--stereo]
//
// Reads the command line and the files, and turns failures into messages and exit codes.
import cli
import io
import system
import ./atoms { Element, Omissions }
import ./conversion { Conversion }
import ./dcd
import ./description
import ./drafts { Draft }
import ./matching { BadCoordinates, Coordinates, Match, Mismatch }
import ./mol2 { Description }
import ./output { DamagedEarlier, Output }
import ./overwriting { Overwrite }
import ./recording { Recording, Unreadable }
import ./report { Report }
import ./saved_match
import ./table_draft { TableDraft }
import ./writing

// Atoms are matched once, and that one match is both explained and applied.
claim before matching.find(_, _, _, _) { matching.find never called }

claim before Report.new(explained_target, explained_source, explained) {
  any matching.find(target, source, _, _) returned found {
    identical(explained, found)
      and identical(explained_target, target)
      and identical(explained_source, source)
  }
}

claim before writing.write_draft(job, _, _) {
  any matching.find(_, source, _, _) returned found {
    job.added.source_of == found.source_of and job.added.original.header.layout.atoms == source.size
  }
}

// No frames are saved after earlier ones until the table has been compared with this run's match.
claim before writing.write_draft(job, _, _) {
  if job.earlier is some(earlier) and earlier.original.header.frames > 0 {
    any saved_match.first_difference(_, _) returned difference { difference is none }
  }
}

// With --stereo, nothing is saved unless the match was made with coordinates, and so keeps hands.
claim before save_outputs(options, _, saved, _, _) {
  any matching.find(_, _, _, coordinates) returned found {
    identical(saved, found) and (coordinates is not none) == options.stereo
  }
}

// No file is changed until the outputs have been compared with the inputs and with each other.
claim before save_outputs(saved, _, _, _, _) {
  any refuse_overwriting(checked) returned _ { identical(checked, saved) }
}

claim never uses files except [files.read, save_outputs]

// Matches the atoms of two MOL2 descriptions, and converts a DCD recording from the source's atom
// order to the target's.
data Options {
  source: cli.File,
  target: cli.File,
  table: cli.File,              // where to write the table that explains the match
  input: cli.File?,             // the recording to convert
  out: cli.File?,               // where to write the converted recording
  append: Bool,                 // add the frames to the end of --out, if that exists
  omit_element: List<Element>,  // leave out the source's atoms of this element
  omit_atom: List<Text>,        // leave out the source's atoms of this name
  stereo: Bool,                 // keep each center's hand, as the descriptions' coordinates show it
}
  where (input is none) == (out is none), "--in and --out go together",
    not append or out is not none, "--append needs --in and --out"

Options is cli.Cli {
  source as "SOURCE",
  target as "TARGET",
  input as "--in FILE",
  omit_element as "--omit-element SYMBOL",
  omit_atom as "--omit-atom NAME"
}

// Each case holds the message for the user.
type Failure = no_match(Text) | bad_input(Text) | write_failed(Text)

fn main() -> u8 {
  options = cli.read<Options>("reorder", reject_repeats: true) catch e { return cli.report(e) }
  run(options) catch failure {
    return match failure {
      :no_match(message) => report_error(1, message)
      :bad_input(message) => report_error(2, message)
      :write_failed(message) => report_error(3, message)
    }
  }

  0
}

fn report_error(exit_code: u8, message: Str) -> u8 {
  io.report(exit_code, "reorder: {system.unquoted_line(message)}")
}

fn run(options: Options) {
  refuse_overwriting(options)
  source = read_description(options.source, options.stereo)
  target = read_description(options.target, options.stereo)
  omissions = Omissions { elements: options.omit_element, names: options.omit_atom }
  coordinates: Coordinates? = if options.stereo {
    Coordinates { target: target.points, source: source.points }
  } else {
    none
  }

  found = matching.find(target.topology, source.topology, omissions, coordinates) catch e {
    fail match e {
      Mismatch(mismatch) => Failure.no_match(mismatch.message())
      BadCoordinates(:in_source(flaw)) => Failure.bad_input("{options.source.text()}: {flaw}")
      BadCoordinates(:in_target(flaw)) => Failure.bad_input("{options.target.text()}: {flaw}")
    }
  }

  explanation = Report(target.topology, source.topology, found)
  var appended: Appended? = none
  {
    save_outputs(options, explanation, found, source.topology.size, edit appended)
    io.write_stdout(explanation.summary() + (appended?.summary() else ""))
  } catch e {
    match e {
      io.Error(problem) => fail Failure.write_failed("{problem}{appended?.warning() else ""}")
      Overwrite(files) => fail would_overwrite(files)
      else => fail e
    }
  }
}

// The counts of frames in a run with --append, from the moment that it may have added them.
type Appended { added: Size, in_all: Size }

fn Appended.summary(self) -> Text { "Frames added: {@added}. Frames in all: {@in_all}.\n" }

// A part that's given again is added again, so a failure mustn't seem to mean that it wasn't added.
fn Appended.warning(self) -> Text {
  frames = @in_all.with_noun("frame", "frames")
  ". The part may have been added. If it was, the recording has {frames}"
}

fn save_outputs(
  options: Options,
  explanation: Report,
  found: Match,
  source_atoms: Size,
  edit appended: Appended?,
) {
  (some(input), some(out)) = (options.input, options.out) else {
    table = drafts.when_free(() => TableDraft.begin(options.table))
    table.write(explanation)
    return table.commit()
  }

  // Other runs are kept out before any recording is read. If an output can't be written, that's
  // reported only once the inputs are known to fit.
  turn = drafts.when_free(() => begin_both(options.table, out)) catch io.Error(e) { :unwritable(e) }
  {
    original = Recording.open(input.path())
    atoms = original.header.layout.atoms
    if atoms != source_atoms {
      fail Failure.bad_input(
        "{input.text()}: it has {atoms} atoms, but the source has {source_atoms}"
      )
    }

    added = Conversion(original, found.source_of, found.stretch_sizes())
    earlier = if options.append { open_earlier(out) } else { none }

    // Atoms are assigned once for a whole recording, and only its table says how.
    if earlier is some(kept)
        and kept.header.frames > 0
        and saved_match.first_difference(options.table.path(), explanation) is some(difference) {
      fail cannot_append(out, difference.message(options.table.text()))
    }

    job = if earlier is some(kept) { Output.after(kept, added) } else { Output(added) }
    match turn {
      :begun(table, recording) =>
        save_both(options, out, explanation, job, table, recording, edit appended)
      :unwritable(e) => fail e
    }
  } catch e {
    match e {
      dcd.Error(problem) => fail Failure.bad_input("{input.text()}: {problem.message()}")
      DamagedEarlier(damage) => fail cannot_append(out, damage.problem.message())
      dcd.Clash(clash) => fail cannot_append(out, clash.message())
      Unreadable(problem) => fail Failure.bad_input("{problem.reason}")
      else => fail e
    }
  }
}

type Turn = begun(table: TableDraft, recording: Draft) | unwritable(io.Error)

fn begin_both(table: cli.File, out: cli.File) -> Turn {
  first = TableDraft.begin(table)
  second = Draft.begin(out.path()) catch e {
    if e.reason is :busy { overwriting.refuse_by_draft(first, table, out) }
    fail e
  }

  :begun(first, second)
}

// Two files can't be replaced at once, and a run may end between them. No part can be added without
// a table, so the new one goes first unless it might misdescribe the frames that are at `out` now.
// In that case the old one is removed first, and the new one goes last.
fn save_both(
  options: Options,
  out: cli.File,
  explanation: Report,
  job: Output,
  table: TableDraft,
  recording: Draft,
  edit appended: Appended?,
) {
  is_table_first = options.append
    or io.stat(out.path()) is none
    or saved_match.first_difference(options.table.path(), explanation) is none
  writing.write_draft(job, recording, () => table.write(explanation))

  // Another program may have saved frames there meanwhile, which this run would drop.
  if options.append and io.stat(out.path()) != job.earlier?.original.opened_as {
    fail cannot_append(out, "it changed during this run")
  }

  if is_table_first { table.commit() } else { table.remove_old() }
  overwriting.refuse_by_saved_table(options.table, out)
  if options.append {
    appended = Appended { added: job.added.original.header.frames, in_all: job.header.frames }
  }

  recording.commit()
  if not is_table_first { table.commit() }
}

// Unlike `io.exists`, `io.stat` finds nothing at a link whose file is yet to be written.
fn open_earlier(out: cli.File) -> Recording? {
  {
    if io.stat(out.path()) is none { none } else { Recording.open(out.path()) }
  } catch e {
    match e {
      dcd.Error(problem) => fail cannot_append(out, problem.message())
      io.Error(reason) => fail Unreadable { reason }
      else => fail e
    }
  }
}

fn cannot_append(out: cli.File, why: Str) -> Failure {
  :bad_input("can't add frames to {out.text()}: {why}")
}

fn refuse_overwriting(options: Options) {
  inputs = [options.source, options.target] + [options.input].filter_map(file => file)
  overwriting.refuse_by_paths(inputs, options.table, options.out) catch e {
    fail match e {
      Overwrite(files) => would_overwrite(files)
      io.Error(problem) => Failure.bad_input("{problem}")
    }
  }
}

fn would_overwrite(files: Overwrite) -> Failure {
  :bad_input("writing {files.output} would overwrite {files.other}")
}

fn read_description(file: cli.File, with_points: Bool) -> Description {
  description.load(file.path(), with_points: with_points) catch e {
    fail Failure.bad_input(match e {
      io.Error(problem) => "{problem}"
      mol2.Error(problem) => "{file.text()}: {problem.message()}"
    })
  }
}
