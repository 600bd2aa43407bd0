// These tests run the real main on a simulated machine.
import server/scenarios { CommandResult, run_command, write_file }

const example: [(Str, [u8])] = embed "../example/"
const example_totals: Str = embed "../example/totals.csv"
const expected_grade: Str = embed "../test/expected/grade.txt"

fn with_example(scene: fn()) {
  scenarios.run(main, autostart: false, () => {
    for (name, contents) in example { write_file(name, contents) }
    scene()
  })
}

fn refusal(exit_code: u8, message: Str) -> CommandResult {
  CommandResult { exit_code, stderr: "bands: {message}\n" }
}

test "the example is graded" with scenarios {
  with_example(() => {
    expect run_command("policy.json totals.csv") == CommandResult { stdout: expected_grade }
  })
}

test "figures that are a shilling out get no grade" with scenarios {
  with_example(() => {
    write_file("totals.csv", example_totals.replace("4,350,200", "4,350,201"))
    expect run_command("policy.json totals.csv") == refusal(
      1,
      "no grade: debits of UGX 599,750,001 and credits of UGX 599,750,000 differ by UGX 1",
    )
  })
}

test "a file that can't be used is named" with scenarios {
  with_example(() => {
    expect run_command("policy.json x.csv") == refusal(2, "x.csv: no such file or folder")
    write_file("x.csv", example_totals.replace(",Losses,", ",Loses,"))
    expect run_command("policy.json x.csv")
      == refusal(2, `x.csv: line 21: the policy has no heading "Loses"`)
  })
}
