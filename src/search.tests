import random
import ./fixtures {
  Line, books_of, fair, policy_of, weak, remedy_of, retain_surplus, sell_equipment, share_of_assets,
  strong, take_deposits, terms,
}
import ./grading { grade, read_measure }
import ./policy { Critical, Standard }
import ./ratios { Hundredths, Percent, Term }
import ./remedies { shows_amount }

fn sample() -> Books {
  books_of([(:cash, 100_000), (:equipment, 900_000), (:savings, -890_000), (:dividends, -30_000)])
}

fn aiming_at(target: Target, numerator: [Line], denominator: [Line]) -> Measure {
  formula = Formula { numerator: terms(numerator), denominator: terms(denominator) }
  Measure { name: "A measure", formula, standards: [Standard { band: strong, target }] }
}

test "surplus can be retained up to the last shilling of the dividends" {
  expect amount_for_measure(sample(), retain_surplus(), share_of_assets(:reserves, 10, 11), fair)
    == 20_000
  expect amount_for_measure(sample(), retain_surplus(), share_of_assets(:reserves, 10, 11), strong)
    == 30_000
  expect amount_for_measure(
    sample(),
    retain_surplus(),
    share_of_assets(:reserves, 10, 11.01),
    strong,
  ) is none
}

test "nothing is needed for a band that's already reached" {
  expect amount_for_measure(
    sample(),
    retain_surplus(),
    share_of_assets(:reserves, 5, 8),
    each(fair, strong),
  ) == 0
}

test "a remedy that doesn't help is never enough" {
  remedy = each(take_deposits(), sell_equipment(100))
  expect amount_for_measure(sample(), remedy, share_of_assets(:reserves, 10, 11), fair) is none
}

test "a sale's loss or gain changes the denominator too" {
  // 100,000 + 83,333 is just under 20% of 1,000,000 - 83,333, and still is after a loss of 83,334.
  expect amount_for_measure(sample(), sell_equipment(50), share_of_assets(:cash, 15, 20), strong)
    == 166_668

  at_a_gain = remedy_of([(:cash, 200), (:equipment, -100), (:interest, -100)])
  expect amount_for_measure(sample(), at_a_gain, share_of_assets(:cash, 15, 20), strong) == 55_556
}

test "a ratio may approach a target for ever, and not reach it" {
  measure = share_of_assets(:cash, 99.99, 100)
  expect amount_for_measure(sample(), take_deposits(), measure, fair) == 8_999_000_000
  expect amount_for_measure(sample(), take_deposits(), measure, strong) is none
}

test "a narrow range is found although most amounts overshoot it" {
  measure = aiming_at(Target { at_least: 12, at_most: 12 }, [:cash], [:cash, :equipment])
  expect amount_for_measure(sample(), sell_equipment(100), measure, strong) == 20_000
}

test "a negative denominator has to be brought above zero" {
  insolvent = books_of([(:cash, 800), (:savings, -300), (:dividends, -700)])
  gearing = aiming_at(Target { at_most: 300 }, [:savings], [:reserves])
  expect amount_for_measure(insolvent, retain_surplus(), gearing, strong) == 300
}

fn draw_balances(edit rng: random.Rng) -> List<(Line, Int)> {
  [
    (:cash, rng.below(600) - 50),
    (:equipment, rng.below(600)),
    (:savings, -rng.below(500)),
    (:dividends, -rng.below(200)),
    (:interest, -rng.below(300)),
    (:costs, rng.below(300)),
  ]
}

fn draw_remedy(edit rng: random.Rng) -> Remedy {
  loop {
    legs = List.filled_by(1 + rng.below(3), _ => (Line.all[rng.below(7)], rng.below(301) - 150))
    if shows_amount(books_of(legs)) { return Remedy { ..remedy_of(legs), at_most: 350 } }
  }
}

fn draw_terms(edit rng: random.Rng) -> List<Term> {
  List.filled_by(1 + rng.below(3), _ => Term {
    heading: rng.below(7),
    is_subtracted: rng.below(5) == 0,
  })
}

// Draws a target near the ratio, so that a small remedy often reaches it and often doesn't.
fn draw_target(edit rng: random.Rng, near: Ratio) -> Target {
  current = Int(near.numerator * 10_000 / max(near.denominator, 1))
  low = Percent(Hundredths.units(current + rng.below(8000) - 4000))
  high = Percent(low + Hundredths.units(rng.below(50)))
  [
    Target { at_least: low },
    Target { at_most: high },
    Target { at_least: low, at_most: high },
  ][rng.below(3)]
}

fn by_trying_each_shilling(
  books: Books,
  remedy: Remedy,
  measure: Measure,
  wanted: Band,
) -> Amount? {
  var amount: Amount = 0
  loop {
    changed = remedy.apply(books, amount) catch _ { return none }
    if read_measure(measure, changed).reaches(wanted) { return amount }
    amount += 1
  }
}

test "the search agrees with trying every shilling in turn" {
  var rng = random.new(1), found = List<Amount?>()
  for _ in 0..600 {
    books = books_of(draw_balances(edit rng))
    remedy = draw_remedy(edit rng)
    formula = Formula { numerator: draw_terms(edit rng), denominator: draw_terms(edit rng) }
    standards = [fair, strong].map(band => Standard {
      band,
      target: draw_target(edit rng, formula.ratio(books)),
    })

    measure = Measure { name: "A measure", formula, standards }
    wanted = fair + rng.below(2)
    amount = amount_for_measure(books, remedy, measure, wanted)
    expect amount == by_trying_each_shilling(books, remedy, measure, wanted)
    found.push(amount)
  }

  // The cases have to include plenty of both outcomes to be worth anything.
  expect found.count(amount => amount is none) >= 50
  expect found.count(amount => amount is some(n) and n > 0) >= 50
}

test "the overall band is found although it falls again further on" {
  // Deposits bring cash to 20% of assets at 125,000, and take reserves below 7.11% at 125,176.
  policy = policy_of([share_of_assets(:cash, 15, 20), share_of_assets(:reserves, 5, 7.11)])
  expect amount_for_overall(policy, sample(), take_deposits(), strong) == 125_000
  expect grade(policy, take_deposits().apply(sample(), 125_176)).overall == fair

  expect amount_for_overall(
    policy,
    sample(),
    Remedy { ..take_deposits(), at_most: 124_999 },
    strong,
  ) is none
}

test "a ceiling has to be lifted, however good the average is" {
  liquidity = share_of_assets(:cash, 15, 20)
  capital = Measure { ..share_of_assets(:reserves, 1, 2), weight: 9 }
  expect amount_for_overall(policy_of([liquidity, capital]), sample(), take_deposits(), strong) == 0

  critical = Measure { ..liquidity, critical: Critical { needs: fair, ceiling: weak } }
  expect amount_for_overall(policy_of([critical, capital]), sample(), take_deposits(), strong)
    == 58_824
}

test "the one amount that leaves a poor ratio undefined is found, unless that's critical" {
  // Reserves pass through zero, from below.
  insolvent = books_of([(:cash, 800), (:savings, -351), (:dividends, -700)])
  gearing = aiming_at(Target { at_most: 1 }, [:savings], [:reserves])
  liquidity = share_of_assets(:cash, 15, 20)
  expect amount_for_overall(policy_of([gearing, liquidity]), insolvent, retain_surplus(), strong)
    == 251

  critical = Measure { ..gearing, critical: Critical { needs: fair, ceiling: fair } }
  expect amount_for_overall(policy_of([critical, liquidity]), insolvent, retain_surplus(), strong)
    is none
}

test "no amount gives an overall band to a policy that has no measures" {
  expect amount_for_overall(policy_of([]), sample(), take_deposits(), fair) is none
}

test "the overall search reaches the largest amount, and goes no further" {
  policy = policy_of([aiming_at(Target { at_least: 100 }, [:cash], [:equipment])])
  largest = Int.max_value()
  books = books_of([(:equipment, largest), (:savings, -largest)])
  expect amount_for_overall(policy, books, take_deposits(), strong) == largest

  overdrawn = books.plus(books_of([(:cash, -1)]))
  expect amount_for_overall(policy, overdrawn, take_deposits(), strong) is none
}

// Its targets are near the ratio that some amount of the remedy would give.
fn draw_measure(edit rng: random.Rng, books: Books, remedy: Remedy) -> Measure {
  formula = Formula { numerator: draw_terms(edit rng), denominator: draw_terms(edit rng) }
  near = formula.ratio(books.plus(remedy.entry(rng.below(350))))
  critical = Critical { needs: fair + rng.below(2), ceiling: weak + rng.below(2) }
  Measure {
    name: "A measure",
    formula,
    standards: [fair, strong].map(band => Standard { band, target: draw_target(edit rng, near) }),
    weight: u32(1 + rng.below(3)),
    critical: if rng.below(4) == 0 { critical } else { none },
  }
}

// Whether each available amount, from zero up, reaches the overall band.
fn grading_each_shilling(policy: Policy, books: Books, remedy: Remedy, wanted: Band) -> List<Bool> {
  var reached = List<Bool>()
  loop {
    changed = remedy.apply(books, reached.size) catch _ { return reached }
    reached.push((grade(policy, changed).overall else weak) >= wanted)
  }
}

test "the overall search agrees with grading every shilling in turn" {
  var rng = random.new(1), found = List<Size?>(), falls = 0
  for _ in 0..600 {
    books = books_of(draw_balances(edit rng))
    remedy = draw_remedy(edit rng)
    policy = policy_of(List.filled_by(1 + rng.below(4), _ => draw_measure(edit rng, books, remedy)))
    wanted = fair + rng.below(2)
    reached = grading_each_shilling(policy, books, remedy, wanted)
    least = reached.find(true)
    expect amount_for_overall(policy, books, remedy, wanted) == least
    found.push(least)
    if least is some(n) and n > 0 and reached[n..].has(false) { falls += 1 }
  }

  // The cases have to include both outcomes, and bands that rise and then fall.
  expect found.count(amount => amount is none) >= 50
  expect found.count(amount => amount is some(n) and n > 0) >= 50
  expect falls >= 10
}
