// What every command shares: its files, its options and its exit codes. The reports are tested in
// command_tests/, by fixed examples and against the model.
import server/scenarios { run_command, write_file }
import ./command_tests/cooperatives { example_totals, sale, with_example }
import ./command_tests/refusals { refusal }

test "figures that are a shilling out get no grade from any command" with scenarios {
  command = each(
    "grade policy.json totals.csv",
    "find {sale} --measure 'Cash to savings' --band Fair",
    "find {sale} --band Fair",
    "trial {sale} --amount 1",
    "plan policy.json totals.csv plan.json",
  )
  with_example(() => {
    write_file("totals.csv", example_totals.replace("4,350,200", "4,350,201"))
    expect run_command(command) == refusal(
      1,
      "no grade: debits of UGX 599,750,001 and credits of UGX 599,750,000 differ by UGX 1",
    )
  })
}

test "nor do figures whose credits are the larger" with scenarios {
  with_example(() => {
    write_file("totals.csv", example_totals.replace("268,500,000", "268,500,001"))
    expect run_command("grade policy.json totals.csv") == refusal(
      1,
      "no grade: debits of UGX 599,750,000 and credits of UGX 599,750,001 differ by UGX 1",
    )
  })
}

test "a file that can't be used is named" with scenarios {
  with_example(() => {
    expect run_command("grade policy.json x.csv") == refusal(2, "x.csv: no such file or folder")
    write_file("x.csv", example_totals.replace(",Losses,", ",Loses,"))
    expect run_command("grade policy.json x.csv")
      == refusal(2, `x.csv: line 21: the policy has no heading "Loses"`)
  })
}

test "an option that's given twice is refused by name, even with the same value" with scenarios {
  (command, option) = each(
    ("find {sale} --measure 'Return on assets' --measure 'Cash to savings' --band Fair", "measure"),
    ("find {sale} --measure 'Cash to savings' --band Fair --measure 'Cash to savings'", "measure"),
    ("find {sale} --band Strong --band Fair", "band"),
    ("find --band=Fair {sale} --band Fair", "band"),
    ("trial {sale} --amount 1 --amount 2", "amount"),
    ("trial {sale} --amount 1 --amount=1", "amount"),
  )

  with_example(() => {
    ran = run_command(command)
    expect (ran.exit_code, ran.stdout) == (2, "")
    expect ran.stderr.contains("--{option} was given twice")
  })
}
