// Fixed examples of `find` and `trial`.
import server/scenarios { read_file, run_command, write_file }
import ./cooperatives {
  allocation, deposits, example_policy, marked, marked_totals, repayment, retention, sale,
  with_example,
}
import ./refusals { misuse_of, refusal }
import ./running { expected, printed_by, printed_by_find, with_files }

// ## The amount that's needed
test "each of the example's remedies helps one band and harms another" with scenarios {
  with_example(() => {
    expect printed_by("find {retention} --measure 'Reserves to assets' --band Fair")
      == expected("retain-surplus.txt")
    expect printed_by("find {sale} --measure 'Cash to savings' --band Fair")
      == expected("sell-equipment.txt")
  })
}

test "a shilling less than the amount needed leaves the ceiling in place" with scenarios {
  with_example(() => {
    output = printed_by("trial {retention} --amount 6,249,999")
    expect output.lines().has("Reserves to assets   8.75%  <10.00%  still Weak")
    expect output.lines().has("Overall band: still Weak")
  })
}

test "without a measure, the goal is the overall band" with scenarios {
  with_example(() => {
    expect printed_by("find {sale} --band Fair") == expected("sell-for-overall.txt")
    expect printed_by("find {sale} --band Weak").lines()[1..]
      == ["Nothing is needed: the overall band already reaches Weak."]
  })
}

test "an overall band that later falls again is found among billions" with scenarios {
  with_files(deposits, () => {
    expect printed_by("find policy.json totals.csv remedy.json --band Strong")
      == expected("deposits.txt")
  })
}

test "the overall band can rise because a ratio becomes undefined" with scenarios {
  with_files(repayment, () => {
    expect printed_by("find policy.json totals.csv remedy.json --band Strong")
      == expected("repayment.txt")
  })
}

test "a goal or an amount that makes no sense is refused" with scenarios {
  (command, message) = each(
    ("find {sale} --measure Luck --band Fair", `the policy has no measure "Luck"`),
    ("find {sale} --measure 'Cash to savings' --band Good", `the policy has no band "Good"`),
    (
      "find {sale} --measure 'Cash to savings' --band Distressed",
      "Distressed is the lowest band, so aim for a better one",
    ),
    ("find {sale} --band Good", `the policy has no band "Good"`),
    ("find {sale} --band Distressed", "Distressed is the lowest band, so aim for a better one"),
    ("trial {sale} --amount 7.5m", `can't read "7.5m" as whole shillings`),
    (
      "trial {sale} --amount 20000001",
      "the remedy can go up to UGX 20,000,000, but not UGX 20,000,001",
    ),
  )

  with_example(() => { expect run_command(command) == refusal(2, message) })
}

// ## How far a remedy may go
test "a write-off stops at what the allowance holds" with scenarios {
  with_files(marked, () => {
    write_off = "trial policy.json totals.csv write-off.json"
    expect run_command("{write_off} --amount 17,000,000")
      == refusal(2, "the remedy can go up to UGX 2,000,000, but not UGX 17,000,000")
    expect printed_by("{write_off} --amount 2,000,000") == expected("write-off.txt")
  })
}

test "an allowance doesn't limit a remedy that adds to it" with scenarios {
  with_files(marked, () => {
    provision = "policy.json totals.csv provide.json"
    expect printed_by("find {provision} --measure 'Loan cover' --band Strong")
      == expected("provide.txt")
  })
}

test "the year's surplus can be retained, less what's already allocated" with scenarios {
  with_files(marked, () => {
    search = "find {allocation} --measure 'Reserves to assets'"
    expect printed_by("{search} --band Fair") == expected("allocate.txt")

    totals = marked_totals.replace("Cash,22000000", "Cash,21000000")
    write_file("totals.csv", totals + "Already allocated,Undistributed,1000000,\n")
    expect printed_by("{search} --band Strong") == expected("allocate-the-rest.txt")
  })
}

test "a deficit reduces the surplus that was brought forward" with scenarios {
  with_files(marked, () => {
    totals = marked_totals
      .replace("Cash,22000000", "Cash,18500000")
      .replace("Costs,10000000", "Costs,16500000")
    write_file("totals.csv", totals + "Brought forward,Undistributed,,3000000\n")
    expect run_command("trial {allocation} --amount 1,500,001")
      == refusal(2, "the remedy can go up to UGX 1,500,000, but not UGX 1,500,001")
  })
}

test "a remedy can't both hand out the surplus and change it" with scenarios {
  with_files(marked, () => {
    expect run_command("trial policy.json totals.csv retain-less-fee.json --amount 1,000")
      == refusal(2, "retain-less-fee.json: {misuse_of("Undistributed")}")
  })
}

// ## The amount in the journal entry
const no_whole_share = "a remedy needs a line of 100%, or sides that come to 100% each"

test "a remedy with 10 typed for each 100 is refused, alone or in a step" with scenarios {
  with_example(() => {
    for name in ["retain-surplus.json", "plan.json"] {
      text = read_file(name) else panic("there's no {name}")
      write_file(
        name,
        text
          .replace(`dividends": 100`, `dividends": 10`)
          .replace(`Reserves": 100`, `Reserves": 10`),
      )
    }

    expect run_command("find {retention} --band Fair")
      == refusal(2, "retain-surplus.json: {no_whole_share}")
    expect run_command("plan policy.json totals.csv plan.json")
      == refusal(2, "plan.json: step 2: {no_whole_share}")
  })
}

const sale_at_a_gain = """
  \{"name": "Sell equipment at a gain", "debit": \{"Cash": 120},
   "credit": \{"Equipment": 100, "Other income": 20}}
  """

test "a sale at a gain is accepted, and so is a critical measure with only a better target"
    with scenarios {
  with_example(() => {
    write_file("policy.json", example_policy.replace(`"Fair": {"at_least": 10}, `, ""))
    write_file("remedy.json", sale_at_a_gain)
    expect printed_by("trial policy.json totals.csv remedy.json --amount 1,000,003")
      == expected("sell-at-a-gain.txt")
  })
}

const loan_recovery = """
  \{"name": "Recover loans", "debit": \{"Cash": 70, "Savings": 30},
   "credit": \{"Overdue loans": 95, "Loan income": 5}}
  """

test "an entry that's split on both sides isn't a shilling short of its amount" with scenarios {
  with_example(() => {
    write_file("remedy.json", loan_recovery)
    expect printed_by_find("remedy.json", "Cash to savings", "Fair")
      == expected("recover-loans.txt")
  })
}

const repayment_in_shares = """
  \{"name": "Repay the federation, half in shares", "at_most": 1000001,
   "debit": \{"Borrowing": 90, "Interest paid": 10}, "credit": \{"Cash": 50, "Shares": 50}}
  """

test "nor is it a shilling over its amount and its at_most" with scenarios {
  with_example(() => {
    write_file("remedy.json", repayment_in_shares)
    expect printed_by("trial policy.json totals.csv remedy.json --amount 1,000,001")
      == expected("repay-in-shares.txt")
  })
}

// ## The warning about equity
test "an amount that's found comes with a warning if it wipes out the equity" with scenarios {
  with_files(marked, () => {
    expect printed_by("find policy.json totals.csv provide.json --band Fair")
      == expected("provide-all-equity.txt")
  })
}

test "a trial warns once the last shilling of equity is gone" with scenarios {
  with_files(marked, () => {
    provision = "trial policy.json totals.csv provide.json"
    expect not printed_by("{provision} --amount 29,999,999").contains("Warning")
    for (amount, left) in [
      (30_000_000, "0"),
      (30_100_000, "-100,000"),
      (90_000_000, "-60,000,000"),
    ] {
      expect printed_by("{provision} --amount {amount}").lines().last()
        == "Warning: Total equity falls from UGX 30,000,000 to UGX {left}, so the members would own nothing."
    }
  })
}
