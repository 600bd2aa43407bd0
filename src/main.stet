// The command that drives the library. No other module reads files or prints.
import cli
import io
import system
import ./books { Books, Unbalanced }
import ./files/input { InputError, invalid }
import ./files/policy_file { read_policy }
import ./files/totals_file { read_accounts }
import ./report

// Grades a cooperative's year-end figures.
data Options {
  policy: cli.File,  // the headings, bands and ratio targets, in JSON
  totals: cli.File,  // the closing totals and their headings, in CSV
}

Options is cli.Cli { policy as "POLICY", totals as "TOTALS" }

fn load<T: Owned>(file: cli.File, parse: fn(Str) -> T fails InputError) -> T {
  text = io.read_text(file.path()) catch e { fail invalid("{e.unquoted()}") }
  parse(text) catch e { fail invalid("{file}: {e}") }
}

fn run(options: Options) -> Text {
  policy = load(options.policy, read_policy)
  accounts = load(options.totals, text => read_accounts(text, policy.chart))
  report.grade_report(policy, Books(policy.chart, accounts))
}

fn report_error(exit_code: u8, message: Str) -> u8 {
  io.report(exit_code, "bands: {system.unquoted_line(message)}")
}

fn main() -> u8 {
  options = cli.read<Options>("bands") catch e { return cli.report(e) }
  output = run(options) catch failure {
    return match failure {
      Unbalanced(e) => report_error(1, "no grade: {e}")
      InputError(e) => report_error(2, "{e}")
    }
  }

  io.with_stdout(add => add(output)) catch e {
    return report_error(3, "the report is incomplete: {e}")
  }

  0
}
