// reorder SOURCE TARGET --table TABLE
//
// Reads the command line and the files, and turns failures into messages and exit codes.
import cli
import io
import system
import ./atoms { Atom, Element, Omissions }
import ./matching
import ./mol2
import ./report { Report }

// Matches the atoms of two MOL2 descriptions, and writes a table that explains the match.
data Options {
  source: cli.File,
  target: cli.File,
  table: cli.File,              // where to write the table
  omit_element: List<Element>,  // leave out the source's atoms of this element
  omit_atom: List<Text>,        // leave out the source's atoms of this name
}

Options is cli.Cli {
  source as "SOURCE",
  target as "TARGET",
  omit_element as "--omit-element SYMBOL",
  omit_atom as "--omit-atom NAME"
}

// Each case holds the message for the user.
type Failure = no_match(Text) | bad_input(Text) | write_failed(Text)

fn main() -> u8 {
  options = cli.read<Options>("reorder") catch e { return cli.report(e) }
  run(options) catch failure {
    return match failure {
      :no_match(message) => report_error(1, message)
      :bad_input(message) => report_error(2, message)
      :write_failed(message) => report_error(3, message)
    }
  }

  0
}

fn report_error(exit_code: u8, message: Str) -> u8 {
  io.report(exit_code, "reorder: {system.unquoted_line(message)}")
}

fn run(options: Options) {
  refuse_overwriting(options.table, [options.source, options.target])
  source = read_description(options.source)
  target = read_description(options.target)
  omissions = Omissions { elements: options.omit_element, names: options.omit_atom }
  found = matching.find(target, source, omissions) catch e { fail Failure.no_match(e.message()) }

  explanation = Report(target, source, found)
  {
    io.save_with(options.table.path(), add => explanation.write_table(add))
    io.write_stdout(explanation.summary())
  } catch e {
    fail Failure.write_failed("{e}")
  }
}

fn refuse_overwriting(output: cli.File, others: [cli.File]) {
  for other in others {
    // The first test sees hard links, and the second sees files that don't exist yet.
    is_same = (io.is_same_file(output.path(), other.path())
        or io.is_within(output.path(), other.path())) catch e {
      fail Failure.bad_input("{e}")
    }

    if is_same {
      fail Failure.bad_input("writing {output.text()} would overwrite {other.text()}")
    }
  }
}

fn read_description(file: cli.File) -> List<Atom> {
  contents = io.read(file.path()) catch e { fail Failure.bad_input("{e}") }
  mol2.parse(contents) catch e { fail Failure.bad_input("{file.text()}: {e.message()}") }
}
