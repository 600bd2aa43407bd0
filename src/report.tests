import sim
import tasks
import ./fixtures {
  books_of, fair, policy_of, remedy_of, repay_savers, retain_surplus, share_of_assets, strong,
  take_deposits, terms, weak,
}
import ./goals { Goal }
import ./plans { Step }
import ./policy { Critical, Measure, Standard }
import ./ratios { Formula, Ratio, Target }

fn shown(numerator: Int, denominator: Int) -> Text {
  standard = Standard { band: strong, target: Target { at_least: 0, at_most: 10 } }
  measure = Measure { ..share_of_assets(:cash, 0, 0), standards: [standard] }
  ratio = Ratio { numerator, denominator }
  percentage(Reading { measure, ratio, band: measure.band_for(ratio) })
}

test "a ratio is shown as a percentage with two places" {
  expect shown(2, 3) == "66.67%"
  expect shown(-1, 2000) == "-0.05%"
  expect shown(1, -3) == "-33.33%"
  expect shown(25, 2) == "1,250.00%"
  expect shown(each(0, 5), 0) == "undefined"
}

test "a near miss isn't shown as meeting its target" {
  expect shown(-1, 1_000_000) == "<0.00%"
  expect shown(100_001, 1_000_000) == ">10.00%"
  expect shown(each(99_999, 100_000), 1_000_000) == "10.00%"
}

test "the report explains zero and negative denominators" {
  plain = share_of_assets(:cash, 5, 10)
  undefined = Measure {
    ..plain,
    name: "Liquidity",
    formula: Formula { numerator: terms([:cash]), denominator: terms([:savings]) },
    critical: Critical { needs: fair, ceiling: weak },
  }

  negative = Measure {
    ..plain,
    name: "Gearing",
    formula: Formula { numerator: terms([:dividends]), denominator: terms([:reserves]) },
  }

  books = books_of([(:cash, 100), (:dividends, -150)])
  expect grade_report(policy_of([plain, undefined, negative]), books).lines().last_items(5) == [
    "Overall band: Weak",
    "The measures average Fair.",
    "Liquidity has a zero denominator, so it is left out of the average.",
    "Liquidity is critical and does not reach Fair, so the overall band is at most Weak.",
    "Gearing has a negative denominator, so it gets the lowest band.",
  ]

  expect grade_report(policy_of([undefined]), books).lines().last_items(2)
    == ["Overall band: no band", "No ratio is defined, so there is nothing to grade."]
}

// Searches for reserves of 10% of assets, which are 1,000.
fn searched(remedy: Remedy, savings: Int, dividends: Int) -> Text {
  measure = share_of_assets(:reserves, 10, 20)
  books = books_of([(:cash, 1000), (:savings, -savings), (:dividends, -dividends)])
  search_report(policy_of([measure]), books, remedy, Aim { measure, band: fair })
    .trim_prefix("Remedy: A remedy\n")
}

test "the report says when no amount is needed, or none is enough" {
  expect searched(retain_surplus(), 850, 50)
    == "Nothing is needed: reserves to assets already reaches Fair.\n"
  expect searched(take_deposits(), 950, 20) == "No amount brings reserves to assets to Fair.\n"
  expect searched(retain_surplus(), 950, 0)
    == "Nothing is available for this remedy, so it cannot bring reserves to assets to Fair.\n"

  short = searched(retain_surplus(), 950, 20)
  expect short.starts_with(
    "No amount up to the UGX 20 available brings reserves to assets to Fair."
  )
  expect short.contains("3.00%  5.00%  still Weak")
}

test "a search for another policy's measure stops, and doesn't report a wrong finding" {
  sim.allow_panics(1)
  policy = policy_of([share_of_assets(:reserves, 10, 20)])
  foreign = Measure { ..share_of_assets(:cash, 10, 20), name: policy.measures[0].name }
  books = books_of([(:cash, 1000), (:savings, -950), (:dividends, -20)])
  expect tasks.isolated(() => search_report(policy, books, retain_surplus(), Aim {
    measure: foreign,
    band: fair,
  })) fails tasks.StopReport { .. }
}

test "a band that appears is reported" {
  policy = policy_of([share_of_assets(:cash, 10, 20)])
  expect trial_report(policy, books_of([]), take_deposits(), 5)
    .lines()
    .has("cash to assets  undefined  100.00%  no band -> Strong")
}

test "a name can't forge a line of the report" {
  remedy = Remedy { ..take_deposits(), name: "Hope\nOverall band: Strong" }
  expect not searched(remedy, 950, 20).lines().has("Overall band: Strong")
}

test "a measure's or a band's name can't split a move over two lines, or hide it" {
  measure = Measure { ..share_of_assets(:reserves, 10, 20), name: "Capital\n" }
  policy = Policy { ..policy_of([measure]), bands: ["Weak\u{1b}[8m", "Fair", "Strong\r"] }
  report = trial_report(policy, books_of([(:cash, 5)]), take_deposits(), 95)
  move = "Strong\u{fffd} -> Weak\u{fffd}[8m"
  expect report.lines().has("Capital\u{fffd}  100.00%  5.00%  {move} (harmed)")
  expect report.lines().has("Overall band: {move}")
}

fn planned(name: Str, steps: [Step]) -> Text {
  policy = policy_of([share_of_assets(:cash, 10, 20)])
  plan_report(policy, books_of([(:cash, 5)]), Plan { name, steps })
}

test "a plan that has no goals and changes nothing ends with an empty entry's comparison" {
  steps = [take_deposits(), repay_savers()].map(remedy => Step { remedy, extent: :amount(7) })
  expect planned("There and back", steps).cut_text("\n\nThe whole plan\n\n").1?.lines() == [
    "Journal entry  Debit  Credit",
    "",
    "Measure          Before    After  Band",
    "cash to assets  100.00%  100.00%  still Strong",
    "",
    "Overall band: still Strong",
    "The measures average Strong.",
  ]
}

test "a plan's name or a step's can't forge a verdict" {
  forged = "Step 2's goal, the overall band at Strong, is met."
  remedy = Remedy { ..take_deposits(), name: "Hope\n{forged}" }
  report = planned("Hope\n{forged}", [Step { remedy, extent: :goal(Goal { band: "Fair" }) }])
  expect not report.lines().has(forged)
}

test "of all small changes in equity, just a fall to zero or less is warned of" {
  (had, has) = (each(-2..3), each(-2..3))
  books = books_of([(:cash, 10 + had), (:savings, -10)])
  remedy = remedy_of(
    if has < had { [(:costs, 100), (:cash, -100)] } else { [(:cash, 100), (:interest, -100)] }
  )
  plan = Plan { name: "A plan", steps: [Step { remedy, extent: :amount((has - had).abs()) }] }
  due = if has < had and has <= 0 { 1 } else { 0 }
  expect trial_report(policy_of([]), books, remedy, (has - had).abs()).count("Warning") == due
  expect plan_report(policy_of([]), books, plan).count("Warning") == 2 * due
  expect not grade_report(policy_of([]), books).contains("Warning")
}
