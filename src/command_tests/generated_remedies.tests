// Holds `trial` and `find` to the plain model, on generated cooperatives.
import json
import random
import server/scenarios { run_command, write_file }
import ../model { Ledger, PolicyFile, RemedyFile, band_name, change, draw_split_remedy, warnings }
import ./generated {
  Overshoot, next_band, reports_with, write_cooperative, write_overshoot, write_remedy,
}
import ./printed { announced_amount, last_paragraph, posted, rows_under, with_remark }
import ./refusals { refusal }
import ./running { printed_by, printed_by_find, with_files }

// Expects the report to give the remedy's entry for this amount, and just what that entry does.
fn expect_moves(output: Str, policy: PolicyFile, before: Ledger, remedy: RemedyFile, amount: Int) {
  after = posted(output, before)
  expect after == remedy.applied(policy, before, amount)
  expect after.balances.values().sum() == 0
  for heading, _ in after.balances {
    moved = after.amount(heading) - before.amount(heading)
    expect (100 * moved - amount * remedy.per_hundred().amount(heading)).abs() < 100
  }

  expect rows_under("Measure", output) == policy.measures.map(rule => rule.tried_row(before, after))
  overall = change(policy.overall(before), policy.overall(after))
  expect last_paragraph(output)
    == ["Overall band: {overall}"] + policy.reasons(after) + warnings(before, after)
}

// Each `checked_` function holds a command to the model, and returns what it printed.
fn checked_trial(edit rng: random.Rng) -> Text {
  (policy, ledger) = write_cooperative(edit rng)
  remedy = write_remedy(edit rng, policy)
  most = remedy.available(policy, ledger)
  expect run_command("trial policy.json totals.csv remedy.json --amount {most + 1}")
    == refusal(2, "the remedy can go up to UGX {most}, but not UGX {most + 1}")

  amount = min(rng.below(100), most)
  output = printed_by("trial policy.json totals.csv remedy.json --amount {amount}")
  expect output.lines()[1] == "This is what UGX {amount} would do."
  expect_moves(output, policy, ledger, remedy, amount)
  output
}

// Runs `find` on a copy of the remedy that has no round_to.
fn checked_exact_finding(
  policy: PolicyFile,
  ledger: Ledger,
  remedy: RemedyFile,
  measure: Text?,
  band: Str,
) -> Text {
  most = remedy.available(policy, ledger)
  write_file("exact.json", json.encode(RemedyFile { ..remedy, round_to: none }))
  output = printed_by_find("exact.json", measure, band)
  subject = measure else "the overall band"
  (finding, goal) = (output.lines()[1], "{subject} to {band}")
  least = remedy.outcomes(policy, ledger).find_where(after => policy.reaches(measure, band, after))
  if policy.reaches(measure, band, ledger) {
    expect finding == "Nothing is needed: {subject} already reaches {band}."
  } else if most == 0 {
    expect finding == "Nothing is available for this remedy, so it cannot bring {goal}."
  } else if announced_amount(output, goal) is some(amount) {
    expect least == amount
    expect amount <= most and policy.reaches(measure, band, posted(output, ledger))
    expect_moves(output, policy, ledger, remedy, amount)
  } else {
    expect finding == "No amount up to the UGX {most} available brings {goal}."
    expect least is none
    expect not policy.reaches(measure, band, posted(output, ledger))
    expect_moves(output, policy, ledger, remedy, most)
  }

  output
}

// Runs `find` on the files, which have to hold this policy, ledger and remedy.
pub fn checked_finding(
  policy: PolicyFile,
  ledger: Ledger,
  remedy: RemedyFile,
  measure: Text?,
  band: Str,
) -> Text {
  output = printed_by_find("remedy.json", measure, band)
  unrounded = checked_exact_finding(policy, ledger, remedy, measure, band)
  goal = "{measure else "the overall band"} to {band}"
  exact = announced_amount(unrounded, goal) else 0
  (sum, most) = (remedy.first_multiple_from(exact), remedy.available(policy, ledger))
  if sum == exact {
    expect output == unrounded
    return output
  }

  if sum > most {
    remark = "That is not rounded, since UGX {sum} is more than the UGX {most} available."
    expect output == with_remark(unrounded, remark)
    return output
  }

  trial = printed_by("trial policy.json totals.csv remedy.json --amount {sum}")
  if policy.reaches(measure, band, posted(trial, ledger)) {
    expect output.lines()[..2] == unrounded.lines()[..2]
    expect output.lines()[2] == "Rounded up, that is UGX {sum}."
    expect output.lines()[3..] == trial.lines()[2..]
    expect_moves(output, policy, ledger, remedy, sum)
  } else {
    remark = "That is not rounded, since UGX {sum} would not bring {goal}."
    expect output == with_remark(unrounded, remark)
  }

  output
}

fn checked_search(edit rng: random.Rng) -> Text {
  (policy, ledger) = write_cooperative(edit rng)
  remedy = write_remedy(edit rng, policy)
  rule = rng.choice(policy.measures) else return ""
  checked_finding(policy, ledger, remedy, rule.name, band_name(1 + rng.below(3)))
}

test "a remedy's report shows just the moves that its journal entry makes" (seed: u32)
    with scenarios {
  with_files([], () => {
    var rng = random.new(seed)
    _ = checked_trial(edit rng)
    _ = checked_search(edit rng)
  })
}

test "a remedy that's split on both sides posts its amount to the shilling" (seed: u32)
    with scenarios {
  with_files([], () => {
    var rng = random.new(seed)
    (policy, ledger) = write_cooperative(edit rng)

    // With so many lines, most remedies draw on some heading that's empty.
    remedies = List
      .filled_by(100, _ => draw_split_remedy(edit rng))
      .filter(
        remedy => remedy.misused_heading(policy) is none and remedy.available(policy, ledger) > 0
      )
    for remedy in remedies.first_items(2) {
      write_file("remedy.json", json.encode(remedy))
      amount = 1 + rng.below(remedy.available(policy, ledger))
      output = printed_by("trial policy.json totals.csv remedy.json --amount {amount}")
      lines = posted(output, Ledger { balances: Map() }).balances.values()
      expect lines.sum(line => max(line, 0)) == amount or lines.any(line => line.abs() == amount)
      expect_moves(output, policy, ledger, remedy, amount)

      measure = if rng.below(2) == 0 { rng.choice(policy.measures)?.name } else { none }
      _ = checked_finding(
        policy,
        ledger,
        remedy,
        measure,
        band_name(next_band(policy, ledger, measure)),
      )
    }
  })
}

test "a search keeps the exact amount if rounding would overshoot" (seed: u32) with scenarios {
  with_files([], () => {
    var rng = random.new(seed)
    Overshoot { policy, ledger, remedy, measure, band } = write_overshoot(edit rng)
    expect checked_finding(policy, ledger, remedy, measure, band).contains("would not bring")
  })
}

const kinds_of_move: List<(Text, Int)> = [
  ("(helped)", 1),
  ("(harmed)", 1),
  ("no band ->", 1),
  ("-> no band", 1),
  ("still no band", 1),
  ("Warning", 5),
]

const kinds_of_finding: List<(Text, Int)> = [
  ("It takes", 10),
  ("Nothing is needed", 10),
  ("Nothing is available", 10),
  ("No amount up to", 10),
  ("Rounded up", 1),
  ("is more than the", 1),
]

test "the generated remedies make every kind of move and finding" with scenarios {
  with_files([], () => {
    var rng = random.new(1)
    trials = reports_with(kinds_of_move, 100, () => checked_trial(edit rng))
    searches = reports_with(kinds_of_move + kinds_of_finding, 400, () => checked_search(edit rng))
    for output in [trials, searches] {
      expect output.lines().any(line => line.starts_with("Overall band") and line.contains("->"))
    }
  })
}
