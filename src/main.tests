// These tests run the real main on a simulated machine.
import json
import random
import server/scenarios { CommandResult, run_command, write_file }
import ./model { Ledger, PolicyFile, band_name, draw_ledger, draw_policy }

const example: [(Str, [u8])] = embed "../example/"
const example_totals: Str = embed "../example/totals.csv"
const expected_grade: Str = embed "../test/expected/grade.txt"
const expected_retention: Str = embed "../test/expected/retain-surplus.txt"
const expected_sale: Str = embed "../test/expected/sell-equipment.txt"

const retention = "policy.json totals.csv retain-surplus.json"
const sale = "policy.json totals.csv sell-equipment.json"

fn with_example(scene: fn()) {
  scenarios.run(main, autostart: false, () => {
    for (name, contents) in example { write_file(name, contents) }
    scene()
  })
}

fn refusal(exit_code: u8, message: Str) -> CommandResult {
  CommandResult { exit_code, stderr: "bands: {message}\n" }
}

test "the example is graded" with scenarios {
  with_example(() => {
    expect run_command("grade policy.json totals.csv") == CommandResult { stdout: expected_grade }
  })
}

test "figures that are a shilling out get no grade from any command" with scenarios {
  command = each(
    "grade policy.json totals.csv",
    "find {sale} --measure 'Cash to savings' --band Fair",
    "trial {sale} --amount 1",
  )
  with_example(() => {
    write_file("totals.csv", example_totals.replace("4,350,200", "4,350,201"))
    expect run_command(command) == refusal(
      1,
      "no grade: debits of UGX 599,750,001 and credits of UGX 599,750,000 differ by UGX 1",
    )
  })
}

test "a file that can't be used is named" with scenarios {
  with_example(() => {
    expect run_command("grade policy.json x.csv") == refusal(2, "x.csv: no such file or folder")
    write_file("x.csv", example_totals.replace(",Losses,", ",Loses,"))
    expect run_command("grade policy.json x.csv")
      == refusal(2, `x.csv: line 21: the policy has no heading "Loses"`)
  })
}

test "each of the example's remedies helps one band and harms another" with scenarios {
  with_example(() => {
    expect run_command("find {retention} --measure 'Reserves to assets' --band Fair")
      == CommandResult { stdout: expected_retention }
    expect run_command("find {sale} --measure 'Cash to savings' --band Fair")
      == CommandResult { stdout: expected_sale }
  })
}

test "a shilling less than the amount needed leaves the ceiling in place" with scenarios {
  with_example(() => {
    output = run_command("trial {retention} --amount 6,249,999").stdout
    expect output.lines().has("Reserves to assets   8.75%  <10.00%  still Weak")
    expect output.lines().has("Overall band: still Weak")
  })
}

test "a goal or an amount that makes no sense is refused" with scenarios {
  (command, message) = each(
    ("find {sale} --measure Luck --band Fair", `the policy has no measure "Luck"`),
    ("find {sale} --measure 'Cash to savings' --band Good", `the policy has no band "Good"`),
    (
      "find {sale} --measure 'Cash to savings' --band Distressed",
      "Distressed is the lowest band, so aim for a better one",
    ),
    ("trial {sale} --amount 7.5m", `can't read "7.5m" as whole shillings`),
    (
      "trial {sale} --amount 20000001",
      "the remedy can go up to UGX 20,000,000, but not UGX 20,000,001",
    ),
  )

  with_example(() => { expect run_command(command) == refusal(2, message) })
}

fn write_cooperative(edit rng: random.Rng) -> (PolicyFile, Ledger) {
  (policy, ledger) = (draw_policy(edit rng), draw_ledger(edit rng))
  write_file("policy.json", json.encode(policy))
  write_file("totals.csv", ledger.to_csv())
  (policy, ledger)
}

fn printed_by(command: Str) -> Text {
  ran = run_command(command)
  expect (ran.exit_code, ran.stderr) == (0, "")
  ran.stdout
}

// The cells of the printed table whose first column has this title.
fn rows_under(title: Str, output: Str) -> List<List<Text>> {
  paragraph = output.split_text("\n\n").first_where(part => part.starts_with("{title}  "))
    else panic("there's no {title} table in: {output}")
  paragraph.lines()[1..].map(row => {
    row.split_text("  ").filter(cell => not cell.is_blank()).map(cell => "{cell.trim()}")
  })
}

test "a printed grade agrees with a plain model" (seed: u32) with scenarios {
  scenarios.run(main, autostart: false, () => {
    var rng = random.new(seed)
    (policy, ledger) = write_cooperative(edit rng)
    output = printed_by("grade policy.json totals.csv")
    expect rows_under("Heading", output) == policy.heading_rows(ledger)
    expect rows_under("Measure", output) == policy.measures.map(rule => rule.graded_row(ledger))
    expect output.lines().has("Overall band: {band_name(policy.overall(ledger))}")
  })
}
