// These tests run the real main on a simulated machine.
import json
import random
import server/scenarios { read_file, run_command, write_file }
import ./command_tests/printed { announced_amount, last_paragraph, posted, rows_under, with_remark }
import ./command_tests/refusals { lack_of_target, late_change_of, misuse_of, refusal }
import ./command_tests/running { expected, printed_by, printed_by_find, with_example, with_files }
import ./model {
  Ledger, PlanFile, PolicyFile, RemedyFile, StepFile, band_name, change, draw_ledger, draw_policy,
  draw_remedy, draw_split_remedy, warnings,
}

const example_policy: Str = embed "../example/policy.json"
const example_totals: Str = embed "../example/totals.csv"

// A second cooperative, whose policy marks some of its headings.
const marked: [(Str, [u8])] = embed "../test/marked/"
const marked_policy: Str = embed "../test/marked/policy.json"
const marked_totals: Str = embed "../test/marked/totals.csv"

// Two more, each with a remedy that lifts the overall band.
const deposits: [(Str, [u8])] = embed "../test/deposits/"
const repayment: [(Str, [u8])] = embed "../test/repayment/"

// The example's remedies and plans, in round sums.
const plan_in_round_sums: Str = embed "../test/rounding/round-sums.json"
const plan_with_nothing_to_round: Str = embed "../test/rounding/nothing-to-round.json"

const retention = "policy.json totals.csv retain-surplus.json"
const sale = "policy.json totals.csv sell-equipment.json"

test "the example is graded" with scenarios {
  with_example(() => {
    expect printed_by("grade policy.json totals.csv") == expected("grade.txt")
  })
}

test "figures that are a shilling out get no grade from any command" with scenarios {
  command = each(
    "grade policy.json totals.csv",
    "find {sale} --measure 'Cash to savings' --band Fair",
    "find {sale} --band Fair",
    "trial {sale} --amount 1",
    "plan policy.json totals.csv plan.json",
  )
  with_example(() => {
    write_file("totals.csv", example_totals.replace("4,350,200", "4,350,201"))
    expect run_command(command) == refusal(
      1,
      "no grade: debits of UGX 599,750,001 and credits of UGX 599,750,000 differ by UGX 1",
    )
  })
}

test "a file that can't be used is named" with scenarios {
  with_example(() => {
    expect run_command("grade policy.json x.csv") == refusal(2, "x.csv: no such file or folder")
    write_file("x.csv", example_totals.replace(",Losses,", ",Loses,"))
    expect run_command("grade policy.json x.csv")
      == refusal(2, `x.csv: line 21: the policy has no heading "Loses"`)
  })
}

test "each of the example's remedies helps one band and harms another" with scenarios {
  with_example(() => {
    expect printed_by("find {retention} --measure 'Reserves to assets' --band Fair")
      == expected("retain-surplus.txt")
    expect printed_by("find {sale} --measure 'Cash to savings' --band Fair")
      == expected("sell-equipment.txt")
  })
}

test "without a measure, the goal is the overall band" with scenarios {
  with_example(() => {
    expect printed_by("find {sale} --band Fair") == expected("sell-for-overall.txt")
    expect printed_by("find {sale} --band Weak").lines()[1..]
      == ["Nothing is needed: the overall band already reaches Weak."]
  })
}

test "an overall band that later falls again is found among billions" with scenarios {
  with_files(deposits, () => {
    expect printed_by("find policy.json totals.csv remedy.json --band Strong")
      == expected("deposits.txt")
  })
}

test "the overall band can rise because a ratio becomes undefined" with scenarios {
  with_files(repayment, () => {
    expect printed_by("find policy.json totals.csv remedy.json --band Strong")
      == expected("repayment.txt")
  })
}

test "the example's plan takes two remedies to lift the overall band" with scenarios {
  with_example(() => {
    expect printed_by("plan policy.json totals.csv plan.json") == expected("plan.txt")
  })
}

test "a shilling less than the amount needed leaves the ceiling in place" with scenarios {
  with_example(() => {
    output = printed_by("trial {retention} --amount 6,249,999")
    expect output.lines().has("Reserves to assets   8.75%  <10.00%  still Weak")
    expect output.lines().has("Overall band: still Weak")
  })
}

test "a goal or an amount that makes no sense is refused" with scenarios {
  (command, message) = each(
    ("find {sale} --measure Luck --band Fair", `the policy has no measure "Luck"`),
    ("find {sale} --measure 'Cash to savings' --band Good", `the policy has no band "Good"`),
    (
      "find {sale} --measure 'Cash to savings' --band Distressed",
      "Distressed is the lowest band, so aim for a better one",
    ),
    ("find {sale} --band Good", `the policy has no band "Good"`),
    ("find {sale} --band Distressed", "Distressed is the lowest band, so aim for a better one"),
    ("trial {sale} --amount 7.5m", `can't read "7.5m" as whole shillings`),
    (
      "trial {sale} --amount 20000001",
      "the remedy can go up to UGX 20,000,000, but not UGX 20,000,001",
    ),
  )

  with_example(() => { expect run_command(command) == refusal(2, message) })
}

test "an option that's given twice is refused by name, even with the same value" with scenarios {
  (command, option) = each(
    ("find {sale} --measure 'Return on assets' --measure 'Cash to savings' --band Fair", "measure"),
    ("find {sale} --measure 'Cash to savings' --band Fair --measure 'Cash to savings'", "measure"),
    ("find {sale} --band Strong --band Fair", "band"),
    ("find --band=Fair {sale} --band Fair", "band"),
    ("trial {sale} --amount 1 --amount 2", "amount"),
    ("trial {sale} --amount 1 --amount=1", "amount"),
  )

  with_example(() => {
    ran = run_command(command)
    expect (ran.exit_code, ran.stdout) == (2, "")
    expect ran.stderr.contains("--{option} was given twice")
  })
}

test "a write-off stops at what the allowance holds" with scenarios {
  with_files(marked, () => {
    write_off = "trial policy.json totals.csv write-off.json"
    expect run_command("{write_off} --amount 17,000,000")
      == refusal(2, "the remedy can go up to UGX 2,000,000, but not UGX 17,000,000")
    expect printed_by("{write_off} --amount 2,000,000") == expected("write-off.txt")
  })
}

test "an allowance doesn't limit a remedy that adds to it" with scenarios {
  with_files(marked, () => {
    provision = "policy.json totals.csv provide.json"
    expect printed_by("find {provision} --measure 'Loan cover' --band Strong")
      == expected("provide.txt")
  })
}

const allocation = "policy.json totals.csv retain.json"

test "the year's surplus can be retained, less what's already allocated" with scenarios {
  with_files(marked, () => {
    search = "find {allocation} --measure 'Reserves to assets'"
    expect printed_by("{search} --band Fair") == expected("allocate.txt")

    totals = marked_totals.replace("Cash,22000000", "Cash,21000000")
    write_file("totals.csv", totals + "Already allocated,Undistributed,1000000,\n")
    expect printed_by("{search} --band Strong") == expected("allocate-the-rest.txt")
  })
}

test "a deficit reduces the surplus that was brought forward" with scenarios {
  with_files(marked, () => {
    totals = marked_totals
      .replace("Cash,22000000", "Cash,18500000")
      .replace("Costs,10000000", "Costs,16500000")
    write_file("totals.csv", totals + "Brought forward,Undistributed,,3000000\n")
    expect run_command("trial {allocation} --amount 1,500,001")
      == refusal(2, "the remedy can go up to UGX 1,500,000, but not UGX 1,500,001")
  })
}

test "a remedy can't both hand out the surplus and change it" with scenarios {
  with_files(marked, () => {
    expect run_command("trial policy.json totals.csv retain-less-fee.json --amount 1,000")
      == refusal(2, "retain-less-fee.json: {misuse_of("Undistributed")}")
  })
}

test "a later step may finish a goal, or undo one" with scenarios {
  with_files(marked, () => {
    expect printed_by("plan policy.json totals.csv provide-then-retain.json")
      == expected("provide-then-retain.txt")
    expect printed_by("plan policy.json totals.csv retain-then-grow.json")
      == expected("retain-then-grow.txt")
  })
}

test "a plan can't hand out the surplus twice, or hand it out and then lose it" with scenarios {
  with_files(marked, () => {
    expect run_command("plan policy.json totals.csv hand-out-twice.json")
      == refusal(2, "step 2: the remedy can go up to UGX 2,000,000, but not UGX 2,000,001")
    expect run_command("plan policy.json totals.csv retain-then-provide.json")
      == refusal(2, "step 3: {late_change_of("Undistributed")}")
  })
}

test "a step that can't be read is named, with its file" with scenarios {
  with_files(marked, () => {
    remedy = `{"name": "Sell shares", "debit": {"Cash": 100}, "credit": {"Shares": 100}}`
    write_file("plan.json", `{"name": "Grow", "steps": [{"remedy": ` + remedy + "}]}")
    expect run_command("plan policy.json totals.csv plan.json")
      == refusal(2, "plan.json: step 1: it needs an amount or a band")
  })
}

test "a critical rule that's no safeguard is refused, and its measure is named" with scenarios {
  (right, wrong, reason) = each(
    (`"needs": "Fair"`, `"needs": "Weak"`, "it has to need a better band than Weak, the lowest"),
    (
      `"ceiling": "Weak"`,
      `"ceiling": "Strong"`,
      "its ceiling has to be below Strong, the best band",
    ),
  )

  with_files(marked, () => {
    write_file("policy.json", marked_policy.replace(right, wrong))
    expect run_command("grade policy.json totals.csv")
      == refusal(2, "policy.json: measure \"Reserves to assets\": it's critical, so {reason}")
  })
}

// With a little less cash, the example's goals no longer take round sums.
fn uneven_totals() -> Text {
  example_totals.replace("4,350,200", "4,163,457").replace("18,250,000", "18,436,743")
}

fn add_round_to(remedy_file: Str, unit: Int) {
  remedy = read_file(remedy_file) else panic("there's no {remedy_file}")
  write_file(remedy_file, remedy.replace(`"debit"`, "\"round_to\": {unit}, \"debit\""))
}

test "the amount for a measure is rounded up" with scenarios {
  with_example(() => {
    write_file("totals.csv", uneven_totals())
    add_round_to("sell-equipment.json", 100_000)
    expect printed_by("find {sale} --measure 'Cash to savings' --band Fair")
      == expected("rounded-sale.txt")
  })
}

test "the example's sale in millions is rounded as README.md shows" with scenarios {
  with_example(() => {
    search = "find policy.json totals.csv sell-in-millions.json --measure 'Cash to savings'"
    expect printed_by("{search} --band Fair").lines()[1..3] == [
      "It takes UGX 7,500,000 to bring Cash to savings to Fair.",
      "Rounded up, that is UGX 8,000,000.",
    ]
  })
}

test "a band that only the rounded sum would lose is reported" with scenarios {
  with_example(() => {
    totals = uneven_totals().replace("20,000,000", "19,200,000").replace("12,500,000", "13,300,000")
    write_file("totals.csv", totals)
    add_round_to("retain-surplus.json", 500_000)
    expect printed_by("find {retention} --band Fair") == expected("rounded-retention.txt")
  })
}

test "there's no rounding of a multiple, of nothing, or of an amount that isn't enough"
    with scenarios {
  (unit, goal) = each(
    (500_000, "--measure 'Cash to savings' --band Fair"),
    (700_000, "--band Weak"),
    (700_000, "--band Fair"),
  )

  with_example(() => {
    unrounded = printed_by("find {sale} {goal}")
    add_round_to("sell-equipment.json", unit)
    expect printed_by("find {sale} {goal}") == unrounded
  })
}

test "a plan goes on from the figures that a rounded sum leaves" with scenarios {
  with_example(() => {
    write_file("totals.csv", uneven_totals())
    write_file("plan.json", plan_in_round_sums)
    expect printed_by("plan policy.json totals.csv plan.json") == expected("rounded-plan.txt")
  })
}

test "an amount that's given, in a step or to a trial, isn't rounded" with scenarios {
  with_example(() => {
    write_file("totals.csv", uneven_totals())
    write_file("plan.json", plan_with_nothing_to_round)
    expect printed_by("plan policy.json totals.csv plan.json") == expected("nothing-to-round.txt")

    add_round_to("retain-surplus.json", 500_000)
    expect printed_by("trial {retention} --amount 1,234,567") == expected("given-amount.txt")
  })
}

test "a round_to of zero is refused" with scenarios {
  with_example(() => {
    add_round_to("retain-surplus.json", 0)
    expect run_command("find {retention} --band Fair")
      == refusal(2, `retain-surplus.json: "round_to": must be at least 1`)
  })
}

test "the exact amount stands if the next multiple isn't available" with scenarios {
  with_files(marked, () => {
    add_round_to("retain.json", 6_000_000)
    remark = "That is not rounded, since UGX 6,000,000 is more than the UGX 5,000,000 available."
    expect printed_by("find {allocation} --measure 'Reserves to assets' --band Fair")
      == with_remark(expected("allocate.txt"), remark)
  })
}

test "the exact amount stands if the next multiple would miss the goal" with scenarios {
  with_files(deposits, () => {
    add_round_to("remedy.json", 50_000_000_000)
    remark =
      "That is not rounded, since UGX 50,000,000,000 would not bring the overall band to Strong."
    expect printed_by("find policy.json totals.csv remedy.json --band Strong")
      == with_remark(expected("deposits.txt"), remark)
  })
}

test "an amount that's found comes with a warning if it wipes out the equity" with scenarios {
  with_files(marked, () => {
    expect printed_by("find policy.json totals.csv provide.json --band Fair")
      == expected("provide-all-equity.txt")
  })
}

test "a trial warns once the last shilling of equity is gone" with scenarios {
  with_files(marked, () => {
    provision = "trial policy.json totals.csv provide.json"
    expect not printed_by("{provision} --amount 29,999,999").contains("Warning")
    for (amount, left) in [
      (30_000_000, "0"),
      (30_100_000, "-100,000"),
      (90_000_000, "-60,000,000"),
    ] {
      expect printed_by("{provision} --amount {amount}").lines().last()
        == "Warning: Total equity falls from UGX 30,000,000 to UGX {left}, so the members would own nothing."
    }
  })
}

test "each step warns by its own figures, and so does the whole plan" with scenarios {
  with_files(marked, () => {
    expect printed_by("plan policy.json totals.csv provide-then-sell-shares.json")
      == expected("provide-then-sell-shares.txt")
  })
}

test "a critical measure that no figures could pass is refused, and named" with scenarios {
  with_example(() => {
    left_out = `"Strong": {"at_least": 12}, "Fair": {"at_least": 10}, `
    write_file("policy.json", example_policy.replace(left_out, ""))
    expect run_command("plan policy.json totals.csv plan.json")
      == lack_of_target("Reserves to assets", "Fair")
  })
}

const no_whole_share = "a remedy needs a line of 100%, or sides that come to 100% each"

test "a remedy with 10 typed for each 100 is refused, alone or in a step" with scenarios {
  with_example(() => {
    for name in ["retain-surplus.json", "plan.json"] {
      text = read_file(name) else panic("there's no {name}")
      write_file(
        name,
        text
          .replace(`dividends": 100`, `dividends": 10`)
          .replace(`Reserves": 100`, `Reserves": 10`),
      )
    }

    expect run_command("find {retention} --band Fair")
      == refusal(2, "retain-surplus.json: {no_whole_share}")
    expect run_command("plan policy.json totals.csv plan.json")
      == refusal(2, "plan.json: step 2: {no_whole_share}")
  })
}

const sale_at_a_gain = """
  \{"name": "Sell equipment at a gain", "debit": \{"Cash": 120},
   "credit": \{"Equipment": 100, "Other income": 20}}
  """

test "a sale at a gain is accepted, and so is a critical measure with only a better target"
    with scenarios {
  with_example(() => {
    write_file("policy.json", example_policy.replace(`"Fair": {"at_least": 10}, `, ""))
    write_file("remedy.json", sale_at_a_gain)
    expect printed_by("trial policy.json totals.csv remedy.json --amount 1,000,003")
      == expected("sell-at-a-gain.txt")
  })
}

const loan_recovery = """
  \{"name": "Recover loans", "debit": \{"Cash": 70, "Savings": 30},
   "credit": \{"Overdue loans": 95, "Loan income": 5}}
  """

test "an entry that's split on both sides isn't a shilling short of its amount" with scenarios {
  with_example(() => {
    write_file("remedy.json", loan_recovery)
    expect printed_by_find("remedy.json", "Cash to savings", "Fair")
      == expected("recover-loans.txt")
  })
}

const repayment_in_shares = """
  \{"name": "Repay the federation, half in shares", "at_most": 1000001,
   "debit": \{"Borrowing": 90, "Interest paid": 10}, "credit": \{"Cash": 50, "Shares": 50}}
  """

test "nor is it a shilling over its amount and its at_most" with scenarios {
  with_example(() => {
    write_file("remedy.json", repayment_in_shares)
    expect printed_by("trial policy.json totals.csv remedy.json --amount 1,000,001")
      == expected("repay-in-shares.txt")
  })
}

// Draws a policy, expects each critical rule that can't be passed to be refused, and takes it out.
fn write_policy(edit rng: random.Rng) -> PolicyFile {
  var policy = draw_policy(edit rng)
  for at in 0..policy.measures.size {
    band = policy.measures[at].need_without_target() else continue
    write_file("policy.json", json.encode(policy))
    expect run_command("grade policy.json totals.csv")
      == lack_of_target(policy.measures[at].name, band)
    policy.measures[at].critical = none
  }

  write_file("policy.json", json.encode(policy))
  policy
}

fn write_cooperative(edit rng: random.Rng) -> (PolicyFile, Ledger) {
  policy = write_policy(edit rng)
  ledger = draw_ledger(edit rng, policy.deductions)
  write_file("totals.csv", ledger.to_csv())
  (policy, ledger)
}

// Draws remedies until the policy allows one, and expects the others to be refused.
fn write_remedy(edit rng: random.Rng, policy: PolicyFile) -> RemedyFile {
  loop {
    remedy = draw_remedy(edit rng)
    write_file("remedy.json", json.encode(remedy))
    heading = remedy.misused_heading(policy) else return remedy
    expect run_command("trial policy.json totals.csv remedy.json --amount 0")
      == refusal(2, "remedy.json: {misuse_of(heading)}")
  }
}

test "a printed grade agrees with a plain model" (seed: u32) with scenarios {
  with_files([], () => {
    var rng = random.new(seed)
    (policy, ledger) = write_cooperative(edit rng)
    output = printed_by("grade policy.json totals.csv")
    expect rows_under("Heading", output) == policy.heading_rows(ledger)
    expect rows_under("Measure", output) == policy.measures.map(rule => rule.graded_row(ledger))
    expect last_paragraph(output)
      == ["Overall band: {band_name(policy.overall(ledger))}"] + policy.reasons(ledger)
  })
}

test "deductions and a surplus heading change nothing in a grade" (seed: u32) with scenarios {
  with_files([], () => {
    var rng = random.new(seed)
    (policy, _) = write_cooperative(edit rng)
    write_file("unmarked.json", json.encode(PolicyFile {
      ..policy,
      deductions: [],
      surplus_heading: none,
    }))

    expect printed_by("grade policy.json totals.csv")
      == printed_by("grade unmarked.json totals.csv")
  })
}

// Expects the report to give the remedy's entry for this amount, and just what that entry does.
fn expect_moves(output: Str, policy: PolicyFile, before: Ledger, remedy: RemedyFile, amount: Int) {
  after = posted(output, before)
  expect after == remedy.applied(policy, before, amount)
  expect after.balances.values().sum() == 0
  for heading, _ in after.balances {
    moved = after.amount(heading) - before.amount(heading)
    expect (100 * moved - amount * remedy.per_hundred().amount(heading)).abs() < 100
  }

  expect rows_under("Measure", output) == policy.measures.map(rule => rule.tried_row(before, after))
  overall = change(policy.overall(before), policy.overall(after))
  expect last_paragraph(output)
    == ["Overall band: {overall}"] + policy.reasons(after) + warnings(before, after)
}

// These two each check a command on a generated cooperative, and return what it printed.
fn checked_trial(edit rng: random.Rng) -> Text {
  (policy, ledger) = write_cooperative(edit rng)
  remedy = write_remedy(edit rng, policy)
  most = remedy.available(policy, ledger)
  expect run_command("trial policy.json totals.csv remedy.json --amount {most + 1}")
    == refusal(2, "the remedy can go up to UGX {most}, but not UGX {most + 1}")

  amount = min(rng.below(100), most)
  output = printed_by("trial policy.json totals.csv remedy.json --amount {amount}")
  expect output.lines()[1] == "This is what UGX {amount} would do."
  expect_moves(output, policy, ledger, remedy, amount)
  output
}

fn checked_search(edit rng: random.Rng) -> Text {
  (policy, ledger) = write_cooperative(edit rng)
  remedy = write_remedy(edit rng, policy)
  rule = rng.choice(policy.measures) else return ""
  checked_finding(policy, ledger, remedy, rule.name, band_name(1 + rng.below(3)))
}

// Runs `find` on the files, which have to hold this policy, ledger and remedy.
fn checked_finding(
  policy: PolicyFile,
  ledger: Ledger,
  remedy: RemedyFile,
  measure: Text?,
  band: Str,
) -> Text {
  output = printed_by_find("remedy.json", measure, band)
  unrounded = checked_exact_finding(policy, ledger, remedy, measure, band)
  goal = "{measure else "the overall band"} to {band}"
  exact = announced_amount(unrounded, goal) else 0
  (sum, most) = (remedy.first_multiple_from(exact), remedy.available(policy, ledger))
  if sum == exact {
    expect output == unrounded
    return output
  }

  if sum > most {
    remark = "That is not rounded, since UGX {sum} is more than the UGX {most} available."
    expect output == with_remark(unrounded, remark)
    return output
  }

  trial = printed_by("trial policy.json totals.csv remedy.json --amount {sum}")
  if policy.reaches(measure, band, posted(trial, ledger)) {
    expect output.lines()[..2] == unrounded.lines()[..2]
    expect output.lines()[2] == "Rounded up, that is UGX {sum}."
    expect output.lines()[3..] == trial.lines()[2..]
    expect_moves(output, policy, ledger, remedy, sum)
  } else {
    remark = "That is not rounded, since UGX {sum} would not bring {goal}."
    expect output == with_remark(unrounded, remark)
  }

  output
}

// Runs `find` on a copy of the remedy that has no round_to.
fn checked_exact_finding(
  policy: PolicyFile,
  ledger: Ledger,
  remedy: RemedyFile,
  measure: Text?,
  band: Str,
) -> Text {
  most = remedy.available(policy, ledger)
  write_file("exact.json", json.encode(RemedyFile { ..remedy, round_to: none }))
  output = printed_by_find("exact.json", measure, band)
  subject = measure else "the overall band"
  (finding, goal) = (output.lines()[1], "{subject} to {band}")
  least = List
    .filled_by(most + 1, amount => remedy.applied(policy, ledger, amount))
    .find_where(after => policy.reaches(measure, band, after))
  if policy.reaches(measure, band, ledger) {
    expect finding == "Nothing is needed: {subject} already reaches {band}."
  } else if most == 0 {
    expect finding == "Nothing is available for this remedy, so it cannot bring {goal}."
  } else if announced_amount(output, goal) is some(amount) {
    expect least == amount
    expect amount <= most and policy.reaches(measure, band, posted(output, ledger))
    expect_moves(output, policy, ledger, remedy, amount)
  } else {
    expect finding == "No amount up to the UGX {most} available brings {goal}."
    expect least is none
    expect not policy.reaches(measure, band, posted(output, ledger))
    expect_moves(output, policy, ledger, remedy, most)
  }

  output
}

test "a remedy's report shows just the moves that its journal entry makes" (seed: u32)
    with scenarios {
  with_files([], () => {
    var rng = random.new(seed)
    _ = checked_trial(edit rng)
    _ = checked_search(edit rng)
  })
}

test "a remedy that's split on both sides posts its amount to the shilling" (seed: u32)
    with scenarios {
  with_files([], () => {
    var rng = random.new(seed)
    (policy, ledger) = write_cooperative(edit rng)

    // With so many lines, most remedies draw on some heading that's empty.
    remedies = List
      .filled_by(100, _ => draw_split_remedy(edit rng))
      .filter(
        remedy => remedy.misused_heading(policy) is none and remedy.available(policy, ledger) > 0
      )
    for remedy in remedies.first_items(2) {
      write_file("remedy.json", json.encode(remedy))
      amount = 1 + rng.below(remedy.available(policy, ledger))
      output = printed_by("trial policy.json totals.csv remedy.json --amount {amount}")
      lines = posted(output, Ledger { balances: Map() }).balances.values()
      expect lines.sum(line => max(line, 0)) == amount or lines.any(line => line.abs() == amount)
      expect_moves(output, policy, ledger, remedy, amount)

      measure = if rng.below(2) == 0 { rng.choice(policy.measures)?.name } else { none }
      _ = checked_finding(
        policy,
        ledger,
        remedy,
        measure,
        band_name(next_band(policy, ledger, measure)),
      )
    }
  })
}

// The first band that the measure, or else the overall band, doesn't reach yet, or else the best.
fn next_band(policy: PolicyFile, ledger: Ledger, measure: Text?) -> Int {
  [1, 2].first_where(rank => not policy.reaches(measure, band_name(rank), ledger)) else 3
}

const rounding_remarks: List<Text> = ["Rounded up", "is more than the", "would not bring"]
const equity_falls: List<Text> = ["to UGX 0, so", "to UGX -", "from UGX 0 to", "from UGX -"]

test "the generated remedies make every kind of move and finding" with scenarios {
  with_files([], () => {
    var rng = random.new(1)
    trials = List.filled_by(100, _ => checked_trial(edit rng)).join("")
    searches = List.filled_by(400, _ => checked_search(edit rng)).join("")
    for output in [trials, searches] {
      for move in ["(helped)", "(harmed)", "no band ->", "-> no band", "still no band"] {
        expect output.contains(move)
      }

      expect output.lines().any(line => line.starts_with("Overall band") and line.contains("->"))
      expect output.count("Warning") >= 5
    }

    for finding in ["It takes", "Nothing is needed", "Nothing is available", "No amount up to"] {
      expect searches.count(finding) >= 10
    }

    for remark in rounding_remarks { expect searches.contains(remark) }
  })
}

// The plan starts from supplied.csv, since totals.csv is retyped after each step.
const plan_command = "plan policy.json supplied.csv plan.json"

fn write_plan(steps: [StepFile]) {
  write_file("plan.json", json.encode(PlanFile { name: "A plan", steps }))
}

// Draws remedies until one may follow these steps, and expects the others to be refused.
fn write_next_remedy(edit rng: random.Rng, policy: PolicyFile, earlier: [StepFile]) -> RemedyFile {
  loop {
    remedy = write_remedy(edit rng, policy)
    steps = earlier + [StepFile { remedy, amount: 0 }]
    heading = PlanFile { name: "A plan", steps }.misused_heading(policy) else return remedy
    write_plan(steps)
    expect run_command(plan_command) == refusal(2, "step {steps.size}: {late_change_of(heading)}")
  }
}

// Draws a step to follow these, and returns it with what `trial` or `find` prints for the ledger.
fn next_step(
  edit rng: random.Rng,
  policy: PolicyFile,
  ledger: Ledger,
  earlier: [StepFile],
) -> (StepFile, Text) {
  write_file("totals.csv", ledger.to_csv())
  remedy = write_next_remedy(edit rng, policy, earlier)
  most = remedy.available(policy, ledger)
  too_much = "the remedy can go up to UGX {most}, but not UGX {most + 1}"
  write_plan(earlier + [StepFile { remedy, amount: most + 1 }])
  expect run_command(plan_command) == refusal(2, "step {earlier.size + 1}: {too_much}")

  if rng.below(3) == 0 {
    amount = min(rng.below(100), most)
    output = printed_by("trial policy.json totals.csv remedy.json --amount {amount}")
    return (StepFile { remedy, amount }, output)
  }

  measure = if rng.below(2) == 0 { rng.choice(policy.measures)?.name } else { none }

  // It's mostly the next band up, since a small remedy seldom reaches any further.
  next = next_band(policy, ledger, measure)
  band = band_name(if rng.below(4) == 0 { 1 + rng.below(3) } else { next })
  (StepFile { remedy, measure, band }, checked_finding(policy, ledger, remedy, measure, band))
}

// Works through a generated plan as the treasurer used to, by retyping her totals after each step,
// and expects the plan's report to agree. Returns that report.
fn checked_plan(edit rng: random.Rng) -> Text {
  (policy, supplied) = write_cooperative(edit rng)
  write_file("supplied.csv", supplied.to_csv())
  var steps = List<StepFile>(), ledger = copy supplied, opening = "Plan: A plan\n"
  for number in 1..=1 + rng.below(4) {
    (step, output) = next_step(edit rng, policy, ledger, steps)
    steps.push(step)
    opening += "\nStep {number}:" + output.trim_prefix("Remedy:")
    if output.contains("Journal entry") { ledger = posted(output, ledger) }
  }

  write_plan(steps)
  report = printed_by(plan_command)
  (told, rest) = report.cut_text("\nThe whole plan\n\n")
  expect told == opening
  expect_whole_plan(rest else panic("the whole plan is missing"), policy, steps, supplied, ledger)
  report
}

fn expect_whole_plan(
  output: Str,
  policy: PolicyFile,
  steps: [StepFile],
  before: Ledger,
  after: Ledger,
) {
  expect posted(output, before) == after
  expect rows_under("Journal entry", output).size
    == after.balances.count((name, _) => after.amount(name) != before.amount(name))
  expect rows_under("Measure", output) == policy.measures.map(rule => rule.tried_row(before, after))

  var verdicts = List<Text>()
  for at, step in steps {
    band = step.band else continue
    verdict = if policy.reaches(step.measure, band, after) { "is met" } else { "is not met" }
    verdicts.push(
      "Step {at + 1}'s goal, {step.measure else "the overall band"} at {band}, {verdict}."
    )
  }

  overall = change(policy.overall(before), policy.overall(after))
  gap: List<Text> = if verdicts.is_empty() { [] } else { [""] }
  closing =
    ["Overall band: {overall}"] + policy.reasons(after) + warnings(before, after) + gap + verdicts
  expect output.ends_with("\n\n{closing.join("\n")}\n")
}

test "a plan's report agrees with taking its steps one by one" (seed: u32) with scenarios {
  with_files([], () => {
    var rng = random.new(seed)
    _ = checked_plan(edit rng)
  })
}

test "the generated plans have every kind of step and verdict" with scenarios {
  with_files([], () => {
    var rng = random.new(1)
    plans = List.filled_by(300, _ => checked_plan(edit rng)).join("")
    for words in [
      "This is what UGX",
      "to bring Ratio",
      "to bring the overall band",
      "Nothing is needed",
      "Nothing is available",
      "No amount up to",
      "is met",
      "is not met",
    ] {
      expect plans.count(words) >= 5
    }

    for remark in rounding_remarks { expect plans.contains(remark) }
    for fall in equity_falls { expect plans.contains(fall) }
  })
}
