// Fixed examples of `grade`, and of policies that are refused.
import server/scenarios { run_command, write_file }
import ./cooperatives { example_policy, example_totals, marked, marked_policy, with_example }
import ./refusals { lack_of_target, refusal }
import ./running { expected, printed_by, with_files }

test "the example is graded" with scenarios {
  with_example(() => {
    expect printed_by("grade policy.json totals.csv") == expected("grade.txt")
  })
}

test "a ratio that misses its target by a shilling isn't shown as meeting it" with scenarios {
  with_example(() => {
    totals = example_totals
      .replace("372,600,000", "382,600,001")
      .replace("95,000,000", "84,999,999")
      .replace("12,500,000", "6,250,001")
      .replace("31,000,000", "37,249,999")
    write_file("totals.csv", totals)
    expect printed_by("grade policy.json totals.csv") == expected("near-misses.txt")
  })
}

const no_savings_and_negative_shares = """
  Account,Heading,Debit,Credit
  Bank,Cash,2500000,
  Loans,Current loans,7500000,
  Federation,Borrowing,,8100000
  Shares refunded,Shares,100000,
  Reserve,Reserves,,1500000
  Interest,Loan income,,500000
  """

test "a grade explains a zero denominator and a negative one" with scenarios {
  with_example(() => {
    write_file("totals.csv", no_savings_and_negative_shares)
    expect printed_by("grade policy.json totals.csv") == expected("odd-denominators.txt")
  })
}

const empty_balance_sheet = """
  Account,Heading,Debit,Credit
  Fees,Other income,,300000
  Registration,Running costs,300000,
  """

test "figures that define no ratio get no overall band" with scenarios {
  with_example(() => {
    write_file("totals.csv", empty_balance_sheet)
    expect printed_by("grade policy.json totals.csv") == expected("nothing-to-grade.txt")
  })
}

test "a critical rule that's no safeguard is refused, and its measure is named" with scenarios {
  (right, wrong, reason) = each(
    (`"needs": "Fair"`, `"needs": "Weak"`, "it has to need a better band than Weak, the lowest"),
    (
      `"ceiling": "Weak"`,
      `"ceiling": "Strong"`,
      "its ceiling has to be below Strong, the best band",
    ),
  )

  with_files(marked, () => {
    write_file("policy.json", marked_policy.replace(right, wrong))
    expect run_command("grade policy.json totals.csv")
      == refusal(2, "policy.json: measure \"Reserves to assets\": it's critical, so {reason}")
  })
}

test "a critical measure that no figures could pass is refused, and named" with scenarios {
  with_example(() => {
    left_out = `"Strong": {"at_least": 12}, "Fair": {"at_least": 10}, `
    write_file("policy.json", example_policy.replace(left_out, ""))
    expect run_command("plan policy.json totals.csv plan.json")
      == lack_of_target("Reserves to assets", "Fair")
  })
}
