// The command, which reads a homeowner's records as JSON and prints the library's report.
import cli
import io
import json
import system
import ./records { Records }
import ./solar
import ./summary

// Shows what enlarging a solar roof does to its old export rate, credits and settled bills.
data Options {
  file: cli.File?,  // the records, as JSON (default: standard input)
  json: Bool,       // print the whole report as JSON
}

Options is cli.Cli { file as "FILE" }

table Exit    | code: u8 {
  bad_records | 1
  cannot_read | 2
  output_lost | 3
}

fn stop(exit: Exit, message: Str) -> u8 {
  io.report(exit.code, "solar-roof: {system.unquoted_line(message)}")
}

fn main() -> u8 {
  options = cli.read<Options>("solar-roof") catch e { return cli.report(e) }
  input = io.reader_or_stdin(options.file?.path()).read_all() catch e {
    return stop(:cannot_read, "{e}")
  }

  // Strictly, because a misspelled rule that was skipped would change the answer.
  records = json.decode_strict<Records>(input) catch e { return stop(:bad_records, "{e}") }
  report = solar.assess(records) catch e { return stop(:bad_records, e.text()) }
  output = if options.json {
    json.pretty(json.encode(report)) + "\n"
  } else {
    summary.summarize(records, report)
  }

  io.with_stdout(add => add(output)) catch e {
    return stop(:output_lost, "the output is incomplete: {e}")
  }

  0
}
