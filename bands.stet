// Grades a cooperative's year-end figures, and shows what a remedy would do to them.
//
// This is what other programs import. The work is done, and the claims are proved, in src/.

pub module

import ./src/books as ledger
import ./src/chart as charts
import ./src/files/input
import ./src/files/plan_file
import ./src/files/policy_file
import ./src/files/remedy_file
import ./src/files/totals_file
import ./src/goals
import ./src/grading
import ./src/money
import ./src/plans
import ./src/policy as policies
import ./src/ratios
import ./src/remedies
import ./src/report
import ./src/trials

// ## The figures
pub type Amount = money.Amount
pub type Section = charts.Section
pub type Heading = charts.Heading
pub type Chart = charts.Chart
pub type Account = ledger.Account
pub type Books = ledger.Books
pub type Unbalanced = ledger.Unbalanced

// ## What's expected of them
pub type Hundredths = ratios.Hundredths
pub type Percent = ratios.Percent
pub type Term = ratios.Term
pub type Formula = ratios.Formula
pub type Target = ratios.Target
pub type Band = policies.Band
pub type Weight = policies.Weight
pub type Standard = policies.Standard
pub type Critical = policies.Critical
pub type Measure = policies.Measure
pub type Policy = policies.Policy

// ## Reading files
pub type InputError = input.InputError

pub fn read_policy(json: Str) -> Policy fails InputError { policy_file.read_policy(json) }

pub fn read_accounts(csv: Str, chart: Chart) -> List<Account> fails InputError {
  totals_file.read_accounts(csv, chart)
}

pub fn read_remedy(json: Str, chart: Chart) -> Remedy fails InputError {
  remedy_file.read_remedy(json, chart)
}

pub fn read_plan(json: Str, chart: Chart) -> Plan fails InputError {
  plan_file.read_plan(json, chart)
}

// Reads 1250000, 1,250,000 or 1,250,000.00.
pub fn read_amount(text: Str) -> Amount fails InputError { input.read_amount(text) }

// ## Grading
pub type Ratio = ratios.Ratio
pub type Reading = grading.Reading
pub type Grade = grading.Grade

pub fn grade(policy: Policy, books: Books) -> Grade { grading.grade(policy, books) }

pub fn grade_report(policy: Policy, books: Books) -> Text { report.grade_report(policy, books) }

// ## Remedies
pub type RoundingUnit = money.RoundingUnit
pub type Remedy = remedies.Remedy
pub type TooMuch = remedies.TooMuch
pub type Effect = trials.Effect
pub type Trial = trials.Trial

// Grades the books before and after this much of the remedy.
pub fn try_remedy(policy: Policy, books: Books, remedy: Remedy, amount: Amount) -> Trial
    fails TooMuch {
  trials.try_remedy(policy, books, remedy, amount)
}

pub fn trial_report(policy: Policy, books: Books, remedy: Remedy, amount: Amount) -> Text
    fails TooMuch {
  report.trial_report(policy, books, remedy, amount)
}

// A band that a measure should reach, or that the overall band should if there's no measure.
pub type Goal = goals.Goal

// Returns the least amount that reaches the goal, or none if no available amount does. It's exact,
// whatever the remedy's `round_to`.
pub fn amount_needed(policy: Policy, books: Books, remedy: Remedy, goal: Goal) -> Amount?
    fails InputError {
  goals.look_up(goal, policy).amount_needed(policy, books, remedy)
}

pub fn search_report(policy: Policy, books: Books, remedy: Remedy, goal: Goal) -> Text
    fails InputError {
  aim = goals.look_up(goal, policy)
  report.search_report(policy, books, remedy, aim) catch _ {
    panic("a search never tries more than is available")
  }
}

// ## Plans
pub type Extent = plans.Extent
pub type Step = plans.Step
pub type Plan = plans.Plan
pub type PlanTrial = plans.PlanTrial

// Takes the steps in order, and grades the books before and after. If a step can't be taken, the
// error names it.
pub fn try_plan(policy: Policy, books: Books, plan: Plan) -> PlanTrial fails InputError {
  plans.try_plan(policy, books, plan)
}

pub fn plan_report(policy: Policy, books: Books, plan: Plan) -> Text fails InputError {
  report.plan_report(policy, books, plan)
}
