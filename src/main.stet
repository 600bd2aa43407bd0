// The command that drives the library. No other module reads files or prints.
import bands {
  Books, InputError, Policy, TooMuch, Unbalanced, read_accounts, read_amount, read_plan,
  read_policy, read_remedy,
}
import cli
import io
import system

// Grades a cooperative's year-end figures, and shows what a remedy would do to them.
type Command =
  | grade(policy: cli.File, totals: cli.File)  // give each ratio its band
  | find(policy: cli.File, totals: cli.File, remedy: cli.File, Goal)  // find the amount needed
  | trial(policy: cli.File, totals: cli.File, remedy: cli.File, Proposal)  // try a given amount
  | plan(policy: cli.File, totals: cli.File, plan: cli.File)  // try several remedies in turn

data Goal {
  measure: Text?,  // the measure to improve, or else the overall band
  band: Text,      // the band that it should reach
}

data Proposal {
  amount: Text,  // in whole shillings
}

Command is cli.Cli
Goal is cli.Cli { measure as "--measure NAME", band as "--band NAME" }
Proposal is cli.Cli { amount as "--amount UGX" }

fn load<T: Owned>(file: cli.File, parse: fn(Str) -> T fails InputError) -> T {
  text = io.read_text(file.path()) catch e { fail InputError { message: "{e.unquoted()}" } }
  parse(text) catch e { fail InputError { message: "{file}: {e}" } }
}

fn load_figures(policy_file: cli.File, totals_file: cli.File) -> (Policy, Books) {
  policy = load(policy_file, read_policy)
  accounts = load(totals_file, text => read_accounts(text, policy.chart))
  (policy, Books(policy.chart, accounts))
}

fn run(command: Command) -> Text {
  match command {
    :grade(policy_file, totals_file) => {
      (policy, books) = load_figures(policy_file, totals_file)
      bands.grade_report(policy, books)
    }
    :find(policy_file, totals_file, remedy_file, goal) => {
      (policy, books) = load_figures(policy_file, totals_file)
      remedy = load(remedy_file, text => read_remedy(text, policy.chart))
      bands.search_report(policy, books, remedy, bands.Goal {
        measure: goal.measure,
        band: goal.band,
      })
    }
    :trial(policy_file, totals_file, remedy_file, proposal) => {
      (policy, books) = load_figures(policy_file, totals_file)
      remedy = load(remedy_file, text => read_remedy(text, policy.chart))
      bands.trial_report(policy, books, remedy, read_amount(proposal.amount))
    }
    :plan(policy_file, totals_file, plan_file) => {
      (policy, books) = load_figures(policy_file, totals_file)
      bands.plan_report(policy, books, load(plan_file, text => read_plan(text, policy.chart)))
    }
  }
}

fn report_error(exit_code: u8, message: Str) -> u8 {
  io.report(exit_code, "bands: {system.unquoted_line(message)}")
}

fn main() -> u8 {
  command = cli.read<Command>("bands", reject_repeats: true) catch e { return cli.report(e) }
  output = run(command) catch failure {
    return match failure {
      Unbalanced(e) => report_error(1, "no grade: {e}")
      InputError(e) => report_error(2, "{e}")
      TooMuch(e) => report_error(2, "{e}")
    }
  }

  io.write_stdout(output) catch e { return report_error(3, "the report is incomplete: {e}") }

  0
}
