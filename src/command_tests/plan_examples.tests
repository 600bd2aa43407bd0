// Fixed examples of `plan`.
import server/scenarios { run_command, write_file }
import ./cooperatives { example_policy, marked, with_example }
import ./refusals { late_change_of, refusal }
import ./running { expected, printed_by, with_files }

const nothing_helps: Str = embed "../../test/plans/nothing-helps.json"
const more_cash: Str = embed "../../test/plans/more-cash.json"

test "the example's plan takes two remedies to lift the overall band" with scenarios {
  with_example(() => {
    expect printed_by("plan policy.json totals.csv plan.json") == expected("plan.txt")
  })
}

test "a later step may finish a goal, or undo one" with scenarios {
  with_files(marked, () => {
    expect printed_by("plan policy.json totals.csv provide-then-retain.json")
      == expected("provide-then-retain.txt")
    expect printed_by("plan policy.json totals.csv retain-then-grow.json")
      == expected("retain-then-grow.txt")
  })
}

test "a goal that's out of reach takes nothing if there's no limit, or nothing available"
    with scenarios {
  with_example(() => {
    write_file("plan.json", nothing_helps)
    expect printed_by("plan policy.json totals.csv plan.json") == expected("nothing-helps.txt")
  })
}

test "a goal whose measure has no target for it is out of reach like any other" with scenarios {
  with_example(() => {
    write_file("policy.json", example_policy.replace(`"Strong": {"at_least": 20}, `, ""))
    write_file("plan.json", more_cash)
    expect printed_by("plan policy.json totals.csv plan.json") == expected("more-cash.txt")
  })
}

test "each step warns by its own figures, and so does the whole plan" with scenarios {
  with_files(marked, () => {
    expect printed_by("plan policy.json totals.csv provide-then-sell-shares.json")
      == expected("provide-then-sell-shares.txt")
  })
}

test "a plan can't hand out the surplus twice, or hand it out and then lose it" with scenarios {
  with_files(marked, () => {
    expect run_command("plan policy.json totals.csv hand-out-twice.json")
      == refusal(2, "step 2: the remedy can go up to UGX 2,000,000, but not UGX 2,000,001")
    expect run_command("plan policy.json totals.csv retain-then-provide.json")
      == refusal(2, "step 3: {late_change_of("Undistributed")}")
  })
}

test "a step that can't be read is named, with its file" with scenarios {
  with_files(marked, () => {
    remedy = `{"name": "Sell shares", "debit": {"Cash": 100}, "credit": {"Shares": 100}}`
    write_file("plan.json", `{"name": "Grow", "steps": [{"remedy": ` + remedy + "}]}")
    expect run_command("plan policy.json totals.csv plan.json")
      == refusal(2, "plan.json: step 1: it needs an amount or a band")
  })
}
