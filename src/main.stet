// The command that drives the library: it reads a case as JSON, and prints the corrections.
import cli
import io
import json
import system
import ./equalization { Case, Outcome }
import ./report

type Format = summary | details | csv | json | settlement

// Reruns past equalization transfers after a correction of tax figures, and prints who owes what.
// It reads the case as JSON from FILE, or from standard input.
data Options {
  file: cli.File?,
  format: Format = :summary,  // what to print; details adds each year's rerun to the summary
}

Options is cli.Cli { file as "FILE", format as "-f --format" }

fn render(case: Case, outcome: Outcome, format: Format) -> Text {
  match format {
    :summary => report.summary(outcome)
    :details => report.summary(outcome) + report.details(outcome)
    :csv => report.spreadsheet(outcome)
    :json => json.pretty(json.encode(outcome)) + "\n"
    :settlement => json.pretty(json.encode(case.record(outcome))) + "\n"
  }
}

// Prints the message on standard error, with any control characters escaped, and returns the code.
fn tell(exit_code: u8, message: Str) -> u8 {
  io.report(exit_code, "equalize: {system.unquoted_line(message)}")
}

fn main() -> u8 {
  options = cli.read<Options>("equalize") catch e { return cli.report(e) }
  input = io.reader_or_stdin(options.file?.path()).read_all() catch e { return tell(2, "{e}") }

  // It's strict so that a misspelled or repeated name can't change the amounts unnoticed.
  case = json.decode_strict<Case>(input) catch e { return tell(1, "{e}") }
  outcome = equalization.correct(case) catch problem { return tell(1, problem.text()) }
  output = render(case, outcome, options.format) catch problem { return tell(1, problem.text()) }

  for warning in report.warnings(outcome) { _ = tell(0, "warning: {warning}") }
  io.with_stdout(add => add(output)) catch e {
    return tell(3, "the output is incomplete: {e.text()}")
  }

  0
}
