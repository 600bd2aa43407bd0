// Holds `plan` to the plain model, and to `trial` and `find`, on generated cooperatives.
import json
import random
import server/scenarios { run_command, write_file }
import ../model { Ledger, PlanFile, PolicyFile, RemedyFile, StepFile, band_name, change, warnings }
import ./generated {
  Overshoot, next_band, reports_with, write_cooperative, write_overshoot, write_remedy,
}
import ./generated_remedies { checked_finding }
import ./printed { posted, rows_under }
import ./refusals { late_change_of, refusal }
import ./running { printed_by, with_files }

// The plan starts from supplied.csv, since totals.csv is retyped after each step.
const plan_command = "plan policy.json supplied.csv plan.json"

fn write_plan(steps: [StepFile]) {
  write_file("plan.json", json.encode(PlanFile { name: "A plan", steps }))
}

// Draws remedies until one may follow these steps, and expects the others to be refused.
fn write_next_remedy(edit rng: random.Rng, policy: PolicyFile, earlier: [StepFile]) -> RemedyFile {
  loop {
    remedy = write_remedy(edit rng, policy)
    steps = earlier + [StepFile { remedy, amount: 0 }]
    heading = PlanFile { name: "A plan", steps }.misused_heading(policy) else return remedy
    write_plan(steps)
    expect run_command(plan_command) == refusal(2, "step {steps.size}: {late_change_of(heading)}")
  }
}

// Draws a step to follow these, and returns it with what `trial` or `find` prints for the ledger.
fn next_step(
  edit rng: random.Rng,
  policy: PolicyFile,
  ledger: Ledger,
  earlier: [StepFile],
) -> (StepFile, Text) {
  write_file("totals.csv", ledger.to_csv())
  remedy = write_next_remedy(edit rng, policy, earlier)
  most = remedy.available(policy, ledger)
  too_much = "the remedy can go up to UGX {most}, but not UGX {most + 1}"
  write_plan(earlier + [StepFile { remedy, amount: most + 1 }])
  expect run_command(plan_command) == refusal(2, "step {earlier.size + 1}: {too_much}")

  if rng.below(3) == 0 {
    amount = min(rng.below(100), most)
    output = printed_by("trial policy.json totals.csv remedy.json --amount {amount}")
    return (StepFile { remedy, amount }, output)
  }

  measure = if rng.below(2) == 0 { rng.choice(policy.measures)?.name } else { none }

  // It's mostly the next band up, since a small remedy seldom reaches any further.
  next = next_band(policy, ledger, measure)
  band = band_name(if rng.below(4) == 0 { 1 + rng.below(3) } else { next })
  (StepFile { remedy, measure, band }, checked_finding(policy, ledger, remedy, measure, band))
}

fn expect_whole_plan(
  output: Str,
  policy: PolicyFile,
  steps: [StepFile],
  before: Ledger,
  after: Ledger,
) {
  expect posted(output, before) == after
  expect rows_under("Journal entry", output).size
    == after.balances.count((name, _) => after.amount(name) != before.amount(name))
  expect rows_under("Measure", output) == policy.measures.map(rule => rule.tried_row(before, after))

  var verdicts = List<Text>()
  for at, step in steps {
    band = step.band else continue
    verdict = if policy.reaches(step.measure, band, after) { "is met" } else { "is not met" }
    verdicts.push(
      "Step {at + 1}'s goal, {step.measure else "the overall band"} at {band}, {verdict}."
    )
  }

  overall = change(policy.overall(before), policy.overall(after))
  gap: List<Text> = if verdicts.is_empty() { [] } else { [""] }
  closing =
    ["Overall band: {overall}"] + policy.reasons(after) + warnings(before, after) + gap + verdicts
  expect output.ends_with("\n\n{closing.join("\n")}\n")
}

// Works through a plan as the treasurer used to, by retyping her totals after each step, and
// expects the plan's report to agree. Up to three drawn steps follow `first`. Returns that report.
fn checked_plan_from(
  edit rng: random.Rng,
  policy: PolicyFile,
  supplied: Ledger,
  first: (StepFile, Text),
) -> Text {
  var steps = List<StepFile>(), ledger = copy supplied, opening = "Plan: A plan\n"
  for number in 1..=1 + rng.below(4) {
    (step, output) = if number == 1 { first } else { next_step(edit rng, policy, ledger, steps) }
    steps.push(step)
    opening += "\nStep {number}:" + output.trim_prefix("Remedy:")
    if output.contains("Journal entry") { ledger = posted(output, ledger) }
  }

  write_plan(steps)
  report = printed_by(plan_command)
  (told, rest) = report.cut_text("\nThe whole plan\n\n")
  expect told == opening
  expect_whole_plan(rest else panic("the whole plan is missing"), policy, steps, supplied, ledger)
  report
}

fn checked_plan(edit rng: random.Rng) -> Text {
  (policy, supplied) = write_cooperative(edit rng)
  write_file("supplied.csv", supplied.to_csv())
  first = next_step(edit rng, policy, supplied, [])
  checked_plan_from(edit rng, policy, supplied, first)
}

test "a plan's report agrees with taking its steps one by one" (seed: u32) with scenarios {
  with_files([], () => {
    var rng = random.new(seed)
    _ = checked_plan(edit rng)
  })
}

test "a plan goes on from the exact amount if rounding would overshoot" (seed: u32) with scenarios {
  with_files([], () => {
    var rng = random.new(seed)
    Overshoot { policy, ledger, remedy, measure, band } = write_overshoot(edit rng)
    write_file("supplied.csv", ledger.to_csv())
    output = checked_finding(policy, ledger, remedy, measure, band)
    first = (StepFile { remedy, measure, band }, output)
    expect checked_plan_from(edit rng, policy, ledger, first).contains("would not bring")
  })
}

const kinds_of_step: List<(Text, Int)> = [
  ("This is what UGX", 5),
  ("to bring Ratio", 5),
  ("to bring the overall band", 5),
  ("Nothing is needed", 5),
  ("Nothing is available", 5),
  ("No amount up to", 5),
  ("is met", 5),
  ("is not met", 5),
  ("Rounded up", 1),
  ("is more than the", 1),
]

const equity_falls: List<(Text, Int)> = [
  ("to UGX 0, so", 1),
  ("to UGX -", 1),
  ("from UGX 0 to", 1),
  ("from UGX -", 1),
]

test "the generated plans have every kind of step and verdict" with scenarios {
  with_files([], () => {
    var rng = random.new(1)
    _ = reports_with(kinds_of_step + equity_falls, 300, () => checked_plan(edit rng))
  })
}
