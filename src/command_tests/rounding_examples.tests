// Fixed examples of remedies that have a `round_to`, alone and in plans.
import server/scenarios { read_file, run_command, write_file }
import ./cooperatives {
  allocation, deposits, example_totals, marked, retention, sale, with_example,
}
import ./printed { with_remark }
import ./refusals { refusal }
import ./running { expected, printed_by, printed_by_find, with_files }

const round_sums: Str = embed "../../test/plans/round-sums.json"
const nothing_to_round: Str = embed "../../test/plans/nothing-to-round.json"
const borrow_and_lend: Str = embed "../../test/plans/borrow-and-lend.json"

// With a little less cash, the example's goals no longer take round sums.
fn uneven_totals() -> Text {
  example_totals.replace("4,350,200", "4,163,457").replace("18,250,000", "18,436,743")
}

fn add_round_to(remedy_file: Str, unit: Int) {
  remedy = read_file(remedy_file) else panic("there's no {remedy_file}")
  write_file(remedy_file, remedy.replace(`"debit"`, "\"round_to\": {unit}, \"debit\""))
}

test "the amount for a measure is rounded up" with scenarios {
  with_example(() => {
    write_file("totals.csv", uneven_totals())
    add_round_to("sell-equipment.json", 100_000)
    expect printed_by("find {sale} --measure 'Cash to savings' --band Fair")
      == expected("rounded-sale.txt")
  })
}

test "the example's sale in millions is rounded as README.md shows" with scenarios {
  with_example(() => {
    search = "find policy.json totals.csv sell-in-millions.json --measure 'Cash to savings'"
    expect printed_by("{search} --band Fair").lines()[1..3] == [
      "It takes UGX 7,500,000 to bring Cash to savings to Fair.",
      "Rounded up, that is UGX 8,000,000.",
    ]
  })
}

test "a band that only the rounded sum would lose is reported" with scenarios {
  with_example(() => {
    totals = uneven_totals().replace("20,000,000", "19,200,000").replace("12,500,000", "13,300,000")
    write_file("totals.csv", totals)
    add_round_to("retain-surplus.json", 500_000)
    expect printed_by("find {retention} --band Fair") == expected("rounded-retention.txt")
  })
}

test "there's no rounding of a multiple, of nothing, or of an amount that isn't enough"
    with scenarios {
  (unit, goal) = each(
    (500_000, "--measure 'Cash to savings' --band Fair"),
    (700_000, "--band Weak"),
    (700_000, "--band Fair"),
  )

  with_example(() => {
    unrounded = printed_by("find {sale} {goal}")
    add_round_to("sell-equipment.json", unit)
    expect printed_by("find {sale} {goal}") == unrounded
  })
}

test "the exact amount stands if the next multiple isn't available" with scenarios {
  with_files(marked, () => {
    add_round_to("retain.json", 6_000_000)
    remark = "That is not rounded, since UGX 6,000,000 is more than the UGX 5,000,000 available."
    expect printed_by("find {allocation} --measure 'Reserves to assets' --band Fair")
      == with_remark(expected("allocate.txt"), remark)
  })
}

const limited_sale = """
  \{"name": "Sell spare equipment", "debit": \{"Cash": 80, "Losses": 20},
   "credit": \{"Equipment": 100}, "at_most": 7900000, "round_to": 1000000}
  """

test "the exact amount stands if the next multiple is above at_most" with scenarios {
  with_example(() => {
    write_file("remedy.json", limited_sale)
    expect printed_by_find("remedy.json", "Cash to savings", "Fair")
      == expected("unrounded-sale.txt")
  })
}

test "the exact amount stands if the next multiple would miss the goal" with scenarios {
  with_files(deposits, () => {
    add_round_to("remedy.json", 50_000_000_000)
    remark =
      "That is not rounded, since UGX 50,000,000,000 would not bring the overall band to Strong."
    expect printed_by("find policy.json totals.csv remedy.json --band Strong")
      == with_remark(expected("deposits.txt"), remark)
  })
}

test "a plan goes on from the figures that a rounded sum leaves" with scenarios {
  with_example(() => {
    write_file("totals.csv", uneven_totals())
    write_file("plan.json", round_sums)
    expect printed_by("plan policy.json totals.csv plan.json") == expected("rounded-plan.txt")
  })
}

test "a step keeps the exact amount if the next multiple would overshoot a range" with scenarios {
  with_example(() => {
    write_file("plan.json", borrow_and_lend)
    expect printed_by("plan policy.json totals.csv plan.json") == expected("borrow-and-lend.txt")
  })
}

test "an amount that's given, in a step or to a trial, isn't rounded" with scenarios {
  with_example(() => {
    write_file("totals.csv", uneven_totals())
    write_file("plan.json", nothing_to_round)
    expect printed_by("plan policy.json totals.csv plan.json") == expected("nothing-to-round.txt")

    add_round_to("retain-surplus.json", 500_000)
    expect printed_by("trial {retention} --amount 1,234,567") == expected("given-amount.txt")
  })
}

test "a round_to of zero is refused" with scenarios {
  with_example(() => {
    add_round_to("retain-surplus.json", 0)
    expect run_command("find {retention} --band Fair")
      == refusal(2, `retain-surplus.json: "round_to": must be at least 1`)
  })
}
