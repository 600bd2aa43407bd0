// These tests run the real main on a simulated machine.
import server/scenarios { read_file, run_command, write_file }
import ./command_tests/printed { with_remark }
import ./command_tests/refusals { lack_of_target, late_change_of, misuse_of, refusal }
import ./command_tests/running { expected, printed_by, printed_by_find, with_example, with_files }

const example_policy: Str = embed "../example/policy.json"
const example_totals: Str = embed "../example/totals.csv"

// A second cooperative, whose policy marks some of its headings.
const marked: [(Str, [u8])] = embed "../test/marked/"
const marked_policy: Str = embed "../test/marked/policy.json"
const marked_totals: Str = embed "../test/marked/totals.csv"

// Two more, each with a remedy that lifts the overall band.
const deposits: [(Str, [u8])] = embed "../test/deposits/"
const repayment: [(Str, [u8])] = embed "../test/repayment/"

// The example's remedies and plans, in round sums.
const plan_in_round_sums: Str = embed "../test/rounding/round-sums.json"
const plan_with_nothing_to_round: Str = embed "../test/rounding/nothing-to-round.json"

const retention = "policy.json totals.csv retain-surplus.json"
const sale = "policy.json totals.csv sell-equipment.json"

test "the example is graded" with scenarios {
  with_example(() => {
    expect printed_by("grade policy.json totals.csv") == expected("grade.txt")
  })
}

test "figures that are a shilling out get no grade from any command" with scenarios {
  command = each(
    "grade policy.json totals.csv",
    "find {sale} --measure 'Cash to savings' --band Fair",
    "find {sale} --band Fair",
    "trial {sale} --amount 1",
    "plan policy.json totals.csv plan.json",
  )
  with_example(() => {
    write_file("totals.csv", example_totals.replace("4,350,200", "4,350,201"))
    expect run_command(command) == refusal(
      1,
      "no grade: debits of UGX 599,750,001 and credits of UGX 599,750,000 differ by UGX 1",
    )
  })
}

test "a file that can't be used is named" with scenarios {
  with_example(() => {
    expect run_command("grade policy.json x.csv") == refusal(2, "x.csv: no such file or folder")
    write_file("x.csv", example_totals.replace(",Losses,", ",Loses,"))
    expect run_command("grade policy.json x.csv")
      == refusal(2, `x.csv: line 21: the policy has no heading "Loses"`)
  })
}

test "each of the example's remedies helps one band and harms another" with scenarios {
  with_example(() => {
    expect printed_by("find {retention} --measure 'Reserves to assets' --band Fair")
      == expected("retain-surplus.txt")
    expect printed_by("find {sale} --measure 'Cash to savings' --band Fair")
      == expected("sell-equipment.txt")
  })
}

test "without a measure, the goal is the overall band" with scenarios {
  with_example(() => {
    expect printed_by("find {sale} --band Fair") == expected("sell-for-overall.txt")
    expect printed_by("find {sale} --band Weak").lines()[1..]
      == ["Nothing is needed: the overall band already reaches Weak."]
  })
}

test "an overall band that later falls again is found among billions" with scenarios {
  with_files(deposits, () => {
    expect printed_by("find policy.json totals.csv remedy.json --band Strong")
      == expected("deposits.txt")
  })
}

test "the overall band can rise because a ratio becomes undefined" with scenarios {
  with_files(repayment, () => {
    expect printed_by("find policy.json totals.csv remedy.json --band Strong")
      == expected("repayment.txt")
  })
}

test "the example's plan takes two remedies to lift the overall band" with scenarios {
  with_example(() => {
    expect printed_by("plan policy.json totals.csv plan.json") == expected("plan.txt")
  })
}

test "a shilling less than the amount needed leaves the ceiling in place" with scenarios {
  with_example(() => {
    output = printed_by("trial {retention} --amount 6,249,999")
    expect output.lines().has("Reserves to assets   8.75%  <10.00%  still Weak")
    expect output.lines().has("Overall band: still Weak")
  })
}

test "a goal or an amount that makes no sense is refused" with scenarios {
  (command, message) = each(
    ("find {sale} --measure Luck --band Fair", `the policy has no measure "Luck"`),
    ("find {sale} --measure 'Cash to savings' --band Good", `the policy has no band "Good"`),
    (
      "find {sale} --measure 'Cash to savings' --band Distressed",
      "Distressed is the lowest band, so aim for a better one",
    ),
    ("find {sale} --band Good", `the policy has no band "Good"`),
    ("find {sale} --band Distressed", "Distressed is the lowest band, so aim for a better one"),
    ("trial {sale} --amount 7.5m", `can't read "7.5m" as whole shillings`),
    (
      "trial {sale} --amount 20000001",
      "the remedy can go up to UGX 20,000,000, but not UGX 20,000,001",
    ),
  )

  with_example(() => { expect run_command(command) == refusal(2, message) })
}

test "an option that's given twice is refused by name, even with the same value" with scenarios {
  (command, option) = each(
    ("find {sale} --measure 'Return on assets' --measure 'Cash to savings' --band Fair", "measure"),
    ("find {sale} --measure 'Cash to savings' --band Fair --measure 'Cash to savings'", "measure"),
    ("find {sale} --band Strong --band Fair", "band"),
    ("find --band=Fair {sale} --band Fair", "band"),
    ("trial {sale} --amount 1 --amount 2", "amount"),
    ("trial {sale} --amount 1 --amount=1", "amount"),
  )

  with_example(() => {
    ran = run_command(command)
    expect (ran.exit_code, ran.stdout) == (2, "")
    expect ran.stderr.contains("--{option} was given twice")
  })
}

test "a write-off stops at what the allowance holds" with scenarios {
  with_files(marked, () => {
    write_off = "trial policy.json totals.csv write-off.json"
    expect run_command("{write_off} --amount 17,000,000")
      == refusal(2, "the remedy can go up to UGX 2,000,000, but not UGX 17,000,000")
    expect printed_by("{write_off} --amount 2,000,000") == expected("write-off.txt")
  })
}

test "an allowance doesn't limit a remedy that adds to it" with scenarios {
  with_files(marked, () => {
    provision = "policy.json totals.csv provide.json"
    expect printed_by("find {provision} --measure 'Loan cover' --band Strong")
      == expected("provide.txt")
  })
}

const allocation = "policy.json totals.csv retain.json"

test "the year's surplus can be retained, less what's already allocated" with scenarios {
  with_files(marked, () => {
    search = "find {allocation} --measure 'Reserves to assets'"
    expect printed_by("{search} --band Fair") == expected("allocate.txt")

    totals = marked_totals.replace("Cash,22000000", "Cash,21000000")
    write_file("totals.csv", totals + "Already allocated,Undistributed,1000000,\n")
    expect printed_by("{search} --band Strong") == expected("allocate-the-rest.txt")
  })
}

test "a deficit reduces the surplus that was brought forward" with scenarios {
  with_files(marked, () => {
    totals = marked_totals
      .replace("Cash,22000000", "Cash,18500000")
      .replace("Costs,10000000", "Costs,16500000")
    write_file("totals.csv", totals + "Brought forward,Undistributed,,3000000\n")
    expect run_command("trial {allocation} --amount 1,500,001")
      == refusal(2, "the remedy can go up to UGX 1,500,000, but not UGX 1,500,001")
  })
}

test "a remedy can't both hand out the surplus and change it" with scenarios {
  with_files(marked, () => {
    expect run_command("trial policy.json totals.csv retain-less-fee.json --amount 1,000")
      == refusal(2, "retain-less-fee.json: {misuse_of("Undistributed")}")
  })
}

test "a later step may finish a goal, or undo one" with scenarios {
  with_files(marked, () => {
    expect printed_by("plan policy.json totals.csv provide-then-retain.json")
      == expected("provide-then-retain.txt")
    expect printed_by("plan policy.json totals.csv retain-then-grow.json")
      == expected("retain-then-grow.txt")
  })
}

test "a plan can't hand out the surplus twice, or hand it out and then lose it" with scenarios {
  with_files(marked, () => {
    expect run_command("plan policy.json totals.csv hand-out-twice.json")
      == refusal(2, "step 2: the remedy can go up to UGX 2,000,000, but not UGX 2,000,001")
    expect run_command("plan policy.json totals.csv retain-then-provide.json")
      == refusal(2, "step 3: {late_change_of("Undistributed")}")
  })
}

test "a step that can't be read is named, with its file" with scenarios {
  with_files(marked, () => {
    remedy = `{"name": "Sell shares", "debit": {"Cash": 100}, "credit": {"Shares": 100}}`
    write_file("plan.json", `{"name": "Grow", "steps": [{"remedy": ` + remedy + "}]}")
    expect run_command("plan policy.json totals.csv plan.json")
      == refusal(2, "plan.json: step 1: it needs an amount or a band")
  })
}

test "a critical rule that's no safeguard is refused, and its measure is named" with scenarios {
  (right, wrong, reason) = each(
    (`"needs": "Fair"`, `"needs": "Weak"`, "it has to need a better band than Weak, the lowest"),
    (
      `"ceiling": "Weak"`,
      `"ceiling": "Strong"`,
      "its ceiling has to be below Strong, the best band",
    ),
  )

  with_files(marked, () => {
    write_file("policy.json", marked_policy.replace(right, wrong))
    expect run_command("grade policy.json totals.csv")
      == refusal(2, "policy.json: measure \"Reserves to assets\": it's critical, so {reason}")
  })
}

// With a little less cash, the example's goals no longer take round sums.
fn uneven_totals() -> Text {
  example_totals.replace("4,350,200", "4,163,457").replace("18,250,000", "18,436,743")
}

fn add_round_to(remedy_file: Str, unit: Int) {
  remedy = read_file(remedy_file) else panic("there's no {remedy_file}")
  write_file(remedy_file, remedy.replace(`"debit"`, "\"round_to\": {unit}, \"debit\""))
}

test "the amount for a measure is rounded up" with scenarios {
  with_example(() => {
    write_file("totals.csv", uneven_totals())
    add_round_to("sell-equipment.json", 100_000)
    expect printed_by("find {sale} --measure 'Cash to savings' --band Fair")
      == expected("rounded-sale.txt")
  })
}

test "the example's sale in millions is rounded as README.md shows" with scenarios {
  with_example(() => {
    search = "find policy.json totals.csv sell-in-millions.json --measure 'Cash to savings'"
    expect printed_by("{search} --band Fair").lines()[1..3] == [
      "It takes UGX 7,500,000 to bring Cash to savings to Fair.",
      "Rounded up, that is UGX 8,000,000.",
    ]
  })
}

test "a band that only the rounded sum would lose is reported" with scenarios {
  with_example(() => {
    totals = uneven_totals().replace("20,000,000", "19,200,000").replace("12,500,000", "13,300,000")
    write_file("totals.csv", totals)
    add_round_to("retain-surplus.json", 500_000)
    expect printed_by("find {retention} --band Fair") == expected("rounded-retention.txt")
  })
}

test "there's no rounding of a multiple, of nothing, or of an amount that isn't enough"
    with scenarios {
  (unit, goal) = each(
    (500_000, "--measure 'Cash to savings' --band Fair"),
    (700_000, "--band Weak"),
    (700_000, "--band Fair"),
  )

  with_example(() => {
    unrounded = printed_by("find {sale} {goal}")
    add_round_to("sell-equipment.json", unit)
    expect printed_by("find {sale} {goal}") == unrounded
  })
}

test "a plan goes on from the figures that a rounded sum leaves" with scenarios {
  with_example(() => {
    write_file("totals.csv", uneven_totals())
    write_file("plan.json", plan_in_round_sums)
    expect printed_by("plan policy.json totals.csv plan.json") == expected("rounded-plan.txt")
  })
}

test "an amount that's given, in a step or to a trial, isn't rounded" with scenarios {
  with_example(() => {
    write_file("totals.csv", uneven_totals())
    write_file("plan.json", plan_with_nothing_to_round)
    expect printed_by("plan policy.json totals.csv plan.json") == expected("nothing-to-round.txt")

    add_round_to("retain-surplus.json", 500_000)
    expect printed_by("trial {retention} --amount 1,234,567") == expected("given-amount.txt")
  })
}

test "a round_to of zero is refused" with scenarios {
  with_example(() => {
    add_round_to("retain-surplus.json", 0)
    expect run_command("find {retention} --band Fair")
      == refusal(2, `retain-surplus.json: "round_to": must be at least 1`)
  })
}

test "the exact amount stands if the next multiple isn't available" with scenarios {
  with_files(marked, () => {
    add_round_to("retain.json", 6_000_000)
    remark = "That is not rounded, since UGX 6,000,000 is more than the UGX 5,000,000 available."
    expect printed_by("find {allocation} --measure 'Reserves to assets' --band Fair")
      == with_remark(expected("allocate.txt"), remark)
  })
}

test "the exact amount stands if the next multiple would miss the goal" with scenarios {
  with_files(deposits, () => {
    add_round_to("remedy.json", 50_000_000_000)
    remark =
      "That is not rounded, since UGX 50,000,000,000 would not bring the overall band to Strong."
    expect printed_by("find policy.json totals.csv remedy.json --band Strong")
      == with_remark(expected("deposits.txt"), remark)
  })
}

test "an amount that's found comes with a warning if it wipes out the equity" with scenarios {
  with_files(marked, () => {
    expect printed_by("find policy.json totals.csv provide.json --band Fair")
      == expected("provide-all-equity.txt")
  })
}

test "a trial warns once the last shilling of equity is gone" with scenarios {
  with_files(marked, () => {
    provision = "trial policy.json totals.csv provide.json"
    expect not printed_by("{provision} --amount 29,999,999").contains("Warning")
    for (amount, left) in [
      (30_000_000, "0"),
      (30_100_000, "-100,000"),
      (90_000_000, "-60,000,000"),
    ] {
      expect printed_by("{provision} --amount {amount}").lines().last()
        == "Warning: Total equity falls from UGX 30,000,000 to UGX {left}, so the members would own nothing."
    }
  })
}

test "each step warns by its own figures, and so does the whole plan" with scenarios {
  with_files(marked, () => {
    expect printed_by("plan policy.json totals.csv provide-then-sell-shares.json")
      == expected("provide-then-sell-shares.txt")
  })
}

test "a critical measure that no figures could pass is refused, and named" with scenarios {
  with_example(() => {
    left_out = `"Strong": {"at_least": 12}, "Fair": {"at_least": 10}, `
    write_file("policy.json", example_policy.replace(left_out, ""))
    expect run_command("plan policy.json totals.csv plan.json")
      == lack_of_target("Reserves to assets", "Fair")
  })
}

const no_whole_share = "a remedy needs a line of 100%, or sides that come to 100% each"

test "a remedy with 10 typed for each 100 is refused, alone or in a step" with scenarios {
  with_example(() => {
    for name in ["retain-surplus.json", "plan.json"] {
      text = read_file(name) else panic("there's no {name}")
      write_file(
        name,
        text
          .replace(`dividends": 100`, `dividends": 10`)
          .replace(`Reserves": 100`, `Reserves": 10`),
      )
    }

    expect run_command("find {retention} --band Fair")
      == refusal(2, "retain-surplus.json: {no_whole_share}")
    expect run_command("plan policy.json totals.csv plan.json")
      == refusal(2, "plan.json: step 2: {no_whole_share}")
  })
}

const sale_at_a_gain = """
  \{"name": "Sell equipment at a gain", "debit": \{"Cash": 120},
   "credit": \{"Equipment": 100, "Other income": 20}}
  """

test "a sale at a gain is accepted, and so is a critical measure with only a better target"
    with scenarios {
  with_example(() => {
    write_file("policy.json", example_policy.replace(`"Fair": {"at_least": 10}, `, ""))
    write_file("remedy.json", sale_at_a_gain)
    expect printed_by("trial policy.json totals.csv remedy.json --amount 1,000,003")
      == expected("sell-at-a-gain.txt")
  })
}

const loan_recovery = """
  \{"name": "Recover loans", "debit": \{"Cash": 70, "Savings": 30},
   "credit": \{"Overdue loans": 95, "Loan income": 5}}
  """

test "an entry that's split on both sides isn't a shilling short of its amount" with scenarios {
  with_example(() => {
    write_file("remedy.json", loan_recovery)
    expect printed_by_find("remedy.json", "Cash to savings", "Fair")
      == expected("recover-loans.txt")
  })
}

const repayment_in_shares = """
  \{"name": "Repay the federation, half in shares", "at_most": 1000001,
   "debit": \{"Borrowing": 90, "Interest paid": 10}, "credit": \{"Cash": 50, "Shares": 50}}
  """

test "nor is it a shilling over its amount and its at_most" with scenarios {
  with_example(() => {
    write_file("remedy.json", repayment_in_shares)
    expect printed_by("trial policy.json totals.csv remedy.json --amount 1,000,001")
      == expected("repay-in-shares.txt")
  })
}
