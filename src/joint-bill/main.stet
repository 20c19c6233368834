// joint-bill [--json] CASE
//
// Reads a case, and prints how its bill is shared.
import cli
import io
import joint_bill
import system
import joint_bill/cases
import joint_bill/report

// Divides a judgment and defense costs among the liable companies.
data Options {
  case: cli.FileOrDash,  // the case in JSON, or - for standard input
  json: Bool,            // print the outcome as JSON
}

Options is cli.Cli { case as "CASE" }

fn report_for(source: [u8], is_json: Bool) -> Text {
  outcome = joint_bill.divide(cases.from_json(source))
  if is_json { report.as_json(outcome) } else { report.as_text(outcome) }
}

fn report_error(exit_code: u8, message: Str) -> u8 {
  io.report(exit_code, "joint-bill: {system.unquoted_line(message)}")
}

fn main() -> u8 {
  options = cli.read<Options>("joint-bill") catch e { return cli.report(e) }
  source = io.reader_or_stdin(options.case.path()).read_all() catch e {
    return report_error(2, "{e}")
  }

  output = report_for(source, options.json) catch e { return report_error(1, "{e}") }
  io.with_stdout(add => add(output)) catch e {
    return report_error(3, "the output is incomplete: {e}")
  }

  0
}
