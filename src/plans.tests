import ./fixtures {
  Line, books_of, closing_to_reserves, fair, policy_of, surplus_remedy, remedy_of, repay_savers,
  retain_surplus, sell_equipment, share_of_assets, take_deposits, weak,
}
import ./money { RoundingUnit }

// Cash is 10% of assets and reserves are 8%, so both are Weak.
fn sample() -> Books {
  books_of([(:cash, 100), (:equipment, 900), (:savings, -890), (:dividends, -30)])
}

fn tried(steps: [Step]) -> PlanTrial {
  policy = policy_of([share_of_assets(:cash, 15, 20), share_of_assets(:reserves, 10, 12)])
  try_plan(policy, sample(), Plan { name: "A plan", steps })
}

fn amounts(steps: [Step]) -> List<Amount> { tried(steps).steps.map(trial => trial.amount) }

fn taking(remedy: Remedy, amount: Amount) -> Step { Step { remedy, extent: :amount(amount) } }

fn aiming(remedy: Remedy, measure: Text?, band: Str) -> Step {
  Step { remedy, extent: :goal(Goal { measure, band }) }
}

fn retain_until(band: Str) -> Step { aiming(retain_surplus(), "reserves to assets", band) }

test "each step changes what the next one needs" {
  expect amounts([retain_until("Fair")]) == [20]
  expect amounts([taking(take_deposits(), 50), retain_until("Fair")]) == [50, 25]
  expect amounts([retain_until("Fair"), retain_until("Fair")]) == [20, 0]
}

fn retain_in(round_to: RoundingUnit, band: Str) -> Step {
  aiming(Remedy { ..retain_surplus(), round_to }, "reserves to assets", band)
}

test "a goal's step takes the rounded sum, and leaves that much less for the next" {
  expect amounts([retain_in(7, "Fair"), retain_in(7, "Strong")]) == [21, 9]
  expect tried([retain_in(7, "Fair"), taking(retain_surplus(), 10)]) fails InputError {
    message: "step 2: the remedy can go up to UGX 9, but not UGX 10",
  }
}

test "a goal's step takes the exact amount if earlier steps left too little to round it" {
  expect amounts([taking(retain_surplus(), 5), retain_in(25, "Fair")]) == [5, 25]
  expect amounts([taking(retain_surplus(), 6), retain_in(25, "Fair")]) == [6, 14]
}

test "a step can't take what an earlier one used, but can take what it added" {
  expect amounts([taking(retain_surplus(), 20), taking(retain_surplus(), 10)]) == [20, 10]
  expect tried([taking(retain_surplus(), 20), taking(retain_surplus(), 11)]) fails InputError {
    message: "step 2: the remedy can go up to UGX 10, but not UGX 11",
  }

  expect amounts([taking(sell_equipment(100), 50), taking(repay_savers(), 150)]) == [50, 150]
}

test "at_most limits its own step alone" {
  step = aiming(Remedy { ..retain_surplus(), at_most: 12 }, "reserves to assets", "Strong")
  expect amounts([step, step, step, step]) == [12, 12, 6, 0]
}

test "a goal that's out of reach takes all there is, or nothing if there's no limit" {
  steps = [retain_until("Strong"), aiming(take_deposits(), "reserves to assets", "Strong")]
  expect amounts(steps) == [30, 0]
  expect tried(steps).goals_met == [false, false]
}

test "the final figures decide whether a goal is met" {
  expect tried([retain_until("Fair"), taking(take_deposits(), 1)]).goals_met == [false, none]

  levy = remedy_of([(:cash, 100), (:reserves, -100)])
  expect tried([retain_until("Strong"), taking(levy, 12)]).goals_met == [true, none]
  expect tried([aiming(retain_surplus(), none, "Fair"), taking(levy, 59)]).goals_met == [true, none]
}

test "figures that have no band meet no goal" {
  step = aiming(retain_surplus(), each(none, "cash to assets"), "Fair")
  policy = policy_of([share_of_assets(:cash, 0, 0)])
  expect try_plan(policy, books_of([]), Plan { name: "A plan", steps: [step] }).goals_met == [false]
}

test "the whole plan compares the supplied figures with the final ones" {
  buy_equipment = remedy_of([(:equipment, 100), (:cash, -100)])
  whole = tried([taking(buy_equipment, 40), taking(take_deposits(), 40), retain_until("Fair")])
  expect whole.entry == books_of([(:equipment, 40), (:savings, -40), (:dividends, 24)])
  expect whole.books == sample().plus(whole.entry)
  expect whole.after.readings.map(reading => reading.band) == [weak, fair]
  expect whole.effects == [:unchanged, :helped]
}

test "a plan with no steps, or with a goal that makes no sense, is refused" {
  expect tried([]) fails InputError { message: "a plan needs at least one step" }

  (step, reason) = each(
    (aiming(take_deposits(), "Luck", "Fair"), `the policy has no measure "Luck"`),
    (aiming(take_deposits(), none, "Good"), `the policy has no band "Good"`),
    (retain_until("Weak"), "Weak is the lowest band, so aim for a better one"),
  )
  expect tried([retain_until("Fair"), step]) fails InputError { message: "step 2: {reason}" }
}

// The year's surplus is 50, and will be closed into reserves, which are empty.
fn tried_on_surplus(steps: [Step]) -> PlanTrial {
  books = closing_to_reserves(books_of([(:cash, 50), (:interest, -150), (:costs, 100)]))
  try_plan(Policy { ..policy_of([]), chart: books.chart }, books, Plan { name: "A plan", steps })
}

fn declare_dividend(amount: Amount) -> Step { taking(surplus_remedy([(:dividends, -100)]), amount) }

// Debits the line with this percentage of the amount, or credits it if that's negative.
fn step_against_cash(line: Line, percent: Int, amount: Amount) -> Step {
  taking(surplus_remedy([(line, percent), (:cash, -percent)]), amount)
}

test "the surplus is worked out afresh for each step" {
  (first, left) = each(
    (declare_dividend(30), 20),
    (step_against_cash(:costs, 100, 15), 35),
    (step_against_cash(:interest, -100, 15), 65),
  )
  expect tried_on_surplus([first, declare_dividend(left)]).steps[1].amount == left
  expect tried_on_surplus([first, declare_dividend(left + 1)]) fails InputError {
    message: "step 2: the remedy can go up to UGX {left}, but not UGX {left + 1}",
  }
}

test "income and expenses can't follow a debit of the surplus heading, whatever the amounts" {
  later = step_against_cash(each(Line.interest, Line.costs), each(100, -100), each(0, 1))
  steps = [declare_dividend(each(0, 1)), step_against_cash(:savings, -100, 5), later]
  cause = `an earlier step debits the surplus heading "reserves"`
  expect tried_on_surplus(steps) fails InputError {
    message: "step 3: {cause}, so this one can't name income or expenses",
  }
}

test "income and expenses can follow a credit of the surplus heading" {
  correct_grant = taking(surplus_remedy([(:interest, 100)]), 120)
  expect tried_on_surplus([correct_grant, step_against_cash(:costs, 100, 5)]).steps.size == 2
}
