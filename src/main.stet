// reorder SOURCE TARGET --table TABLE [--in RECORDING --out CONVERTED [--append]] [--stereo]
//
// Reads the command line and the descriptions, and turns failures into messages and exit codes.
import cli
import io
import system
import ./atoms { Element, Omissions }
import ./dcd
import ./description
import ./matching
import ./mismatch { Mismatch }
import ./mol2 { Description }
import ./output { DamagedEarlier }
import ./overwriting { Overwrite }
import ./recording { Unreadable }
import ./report { Report }
import ./saved_match
import ./saving { Appended, Refusal, Request, Unconfirmed }
import ./stereo { BadCoordinates, Coordinates }
import ./writing

// Atoms are matched once, and that one match is both explained and applied.
claim before matching.match_systems(_, _, _, _) { matching.match_systems never called }

claim before Report.new(explained_target, explained_source, explained) {
  any matching.match_systems(target, source, _, _) returned found {
    identical(explained, found)
      and identical(explained_target, target)
      and identical(explained_source, source)
  }
}

claim before writing.write_draft(job, _, _) {
  any matching.match_systems(_, source, _, _) returned found {
    job.added.source_of == found.source_of and job.added.original.header.layout.atoms == source.size
  }
}

// No frames are saved after earlier ones until the table has been compared with this run's match.
claim before writing.write_draft(job, _, _) {
  if job.earlier is some(earlier) and earlier.original.header.frames > 0 {
    any saved_match.first_difference(_, _) returned difference { difference is none }
  }
}

// With --stereo, nothing is saved unless the match was made with coordinates, and so keeps hands.
claim before save_outputs(options, saved) {
  any matching.match_systems(_, _, _, coordinates) returned found {
    identical(saved.found, found) and (coordinates is not none) == options.stereo
  }
}

// No file is changed until the outputs have been compared with the inputs and with each other.
claim before save_outputs(saved, _) {
  any refuse_overwriting(checked) returned _ { identical(checked, saved) }
}

claim never uses files except [files.read, save_outputs]

// Matches the atoms of two MOL2 descriptions, and converts a DCD recording from the source's atom
// order to the target's.
data Options {
  source: cli.File,
  target: cli.File,
  table: cli.File,              // where to write the table that explains the match
  input: cli.File?,             // the recording to convert
  out: cli.File?,               // where to write the converted recording
  append: Bool,                 // add the frames to the end of --out, if that exists
  omit_element: List<Element>,  // leave out the source's atoms of this element
  omit_atom: List<Text>,        // leave out the source's atoms of this name
  stereo: Bool,                 // keep each center's hand, as the descriptions' coordinates show it
}
  where (input is none) == (out is none), "--in and --out go together",
    not append or out is not none, "--append needs --in and --out"

Options is cli.Cli {
  source as "SOURCE",
  target as "TARGET",
  input as "--in FILE",
  omit_element as "--omit-element SYMBOL",
  omit_atom as "--omit-atom NAME"
}

// Each case holds the message for the user.
type Failure = no_match(Text) | bad_input(Text) | write_failed(Text)

fn main() -> u8 {
  options = cli.read<Options>("reorder", reject_repeats: true) catch e { return cli.report(e) }
  run(options) catch failure {
    return match failure {
      :no_match(message) => report_error(1, message)
      :bad_input(message) => report_error(2, message)
      :write_failed(message) => report_error(3, message)
    }
  }

  0
}

fn report_error(exit_code: u8, message: Str) -> u8 {
  io.report(exit_code, "reorder: {system.unquoted_line(message)}")
}

fn run(options: Options) {
  refuse_overwriting(options)
  source = read_description(options.source, options.stereo)
  target = read_description(options.target, options.stereo)
  omissions = Omissions { elements: options.omit_element, names: options.omit_atom }
  coordinates: Coordinates? = if options.stereo {
    Coordinates { target: target.points, source: source.points }
  } else {
    none
  }

  found = matching.match_systems(target.topology, source.topology, omissions, coordinates) catch e {
    fail match e {
      Mismatch(mismatch) => Failure.no_match(mismatch.message())
      BadCoordinates(:in_source(flaw)) => Failure.bad_input("{options.source.text()}: {flaw}")
      BadCoordinates(:in_target(flaw)) => Failure.bad_input("{options.target.text()}: {flaw}")
    }
  }

  explanation = Report(target.topology, source.topology, found)
  appended = save_outputs(options, explanation)
  io.write_stdout(explanation.summary() + frames_line(appended)) catch e {
    fail write_failed(e, appended)
  }
}

fn save_outputs(options: Options, explanation: Report) -> Appended? {
  (some(input), some(out)) = (options.input, options.out) else {
    saving.save_table(options.table, explanation) catch e { fail write_failed(e, none) }
    return none
  }

  request = Request { table: options.table, input, out, append: options.append }
  saving.save_both(request, explanation) catch e {
    fail match e {
      Refusal(:other_atoms(atoms)) => Failure.bad_input(
        "{input.text()}: it has {atoms} atoms, but the source has {explanation.source.size}"
      )
      dcd.Error(problem) => Failure.bad_input("{input.text()}: {problem.message()}")
      Unreadable(problem) => Failure.bad_input("{problem.reason}")
      DamagedEarlier(damage) => cannot_append(out, damage.problem.message())
      dcd.Clash(clash) => cannot_append(out, clash.message())
      Refusal(:other_match(difference)) =>
        cannot_append(out, difference.message(options.table.text()))
      Refusal(:out_replaced) => cannot_append(out, "it changed during this run")
      Overwrite(files) => would_overwrite(files)
      io.Error(problem) => write_failed(problem, none)
      Unconfirmed(problem) => write_failed(problem.reason, problem.appended)
    }
  }
}

fn frames_line(appended: Appended?) -> Text {
  counts = appended else return ""
  "Frames added: {counts.added}. Frames in all: {counts.in_all}.\n"
}

// A part that's given again is added again, so a failure mustn't seem to mean that it wasn't added.
fn write_failed(reason: io.Error, appended: Appended?) -> Failure {
  counts = appended else return :write_failed("{reason}")
  frames = counts.in_all.with_noun("frame", "frames")
  :write_failed("{reason}. The part may have been added. If it was, the recording has {frames}")
}

fn cannot_append(out: cli.File, why: Str) -> Failure {
  :bad_input("can't add frames to {out.text()}: {why}")
}

fn refuse_overwriting(options: Options) {
  inputs = [options.source, options.target] + [options.input].filter_map(file => file)
  overwriting.refuse_by_paths(inputs, options.table, options.out) catch e {
    fail match e {
      Overwrite(files) => would_overwrite(files)
      io.Error(problem) => Failure.bad_input("{problem}")
    }
  }
}

fn would_overwrite(files: Overwrite) -> Failure {
  :bad_input("writing {files.output} would overwrite {files.other}")
}

fn read_description(file: cli.File, with_points: Bool) -> Description {
  description.load(file.path(), with_points: with_points) catch e {
    fail Failure.bad_input(match e {
      io.Error(problem) => "{problem}"
      mol2.Error(problem) => "{file.text()}: {problem.message()}"
    })
  }
}
