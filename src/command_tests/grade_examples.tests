// Fixed examples of `grade`, and of policies that are refused.
import server/scenarios { run_command, write_file }
import ./cooperatives { example_policy, marked, marked_policy, with_example }
import ./refusals { lack_of_target, refusal }
import ./running { expected, printed_by, with_files }

test "the example is graded" with scenarios {
  with_example(() => {
    expect printed_by("grade policy.json totals.csv") == expected("grade.txt")
  })
}

test "a critical rule that's no safeguard is refused, and its measure is named" with scenarios {
  (right, wrong, reason) = each(
    (`"needs": "Fair"`, `"needs": "Weak"`, "it has to need a better band than Weak, the lowest"),
    (
      `"ceiling": "Weak"`,
      `"ceiling": "Strong"`,
      "its ceiling has to be below Strong, the best band",
    ),
  )

  with_files(marked, () => {
    write_file("policy.json", marked_policy.replace(right, wrong))
    expect run_command("grade policy.json totals.csv")
      == refusal(2, "policy.json: measure \"Reserves to assets\": it's critical, so {reason}")
  })
}

test "a critical measure that no figures could pass is refused, and named" with scenarios {
  with_example(() => {
    left_out = `"Strong": {"at_least": 12}, "Fair": {"at_least": 10}, `
    write_file("policy.json", example_policy.replace(left_out, ""))
    expect run_command("plan policy.json totals.csv plan.json")
      == lack_of_target("Reserves to assets", "Fair")
  })
}
