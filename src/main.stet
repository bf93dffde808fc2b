// liquidate [--json] [FILE]
//
// Exits with 1 for a mistake in the estate, with 2 for a wrong option or a file that can't be read,
// and with 3 if output was lost.
import cli
import io
import json
import system
import ../liquidate { Estate }

// Distributes an insolvent company's assets among its creditors.
data Options {
  file: cli.File?,  // the estate, as JSON; standard input if it's left out
  as_json: Bool,    // print the distribution as JSON
}

Options is cli.Cli { file as "FILE", as_json as "--json" }

fn report_error(exit_code: u8, message: Str) -> u8 {
  io.report(exit_code, "liquidate: {system.unquoted_line(message)}")
}

fn main() -> u8 {
  options = cli.read<Options>("liquidate") catch e { return cli.report(e) }
  input = io.reader_or_stdin(options.file?.path()).read_all() catch e {
    return report_error(2, "{e}")
  }

  // Strictly, since a misspelled field that was skipped would change who gets paid.
  entered = json.decode_strict<Estate>(input) catch e { return report_error(1, "{e}") }
  found = liquidate.distribute(entered) catch problem { return report_error(1, problem.message()) }

  output = if options.as_json {
    json.pretty(json.encode(found)) + "\n"
  } else {
    liquidate.render(found)
  }

  io.with_stdout(add => add(output)) catch e {
    return report_error(3, "the output is incomplete: {e}")
  }

  0
}
