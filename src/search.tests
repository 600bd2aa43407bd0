import random
import ./fixtures {
  Line, books_of, fair, remedy_of, retain_surplus, sell_equipment, share_of_assets, strong,
  take_deposits, terms,
}
import ./grading { read_measure }
import ./policy { Standard }
import ./ratios { Hundredths, Percent, Term }

fn sample() -> Books {
  books_of([(:cash, 100_000), (:equipment, 900_000), (:savings, -890_000), (:dividends, -30_000)])
}

fn aiming_at(target: Target, numerator: [Line], denominator: [Line]) -> Measure {
  formula = Formula { numerator: terms(numerator), denominator: terms(denominator) }
  Measure { name: "A measure", formula, standards: [Standard { band: strong, target }] }
}

test "surplus can be retained up to the last shilling of the dividends" {
  expect amount_needed(sample(), retain_surplus(), share_of_assets(:reserves, 10, 11), fair)
    == 20_000
  expect amount_needed(sample(), retain_surplus(), share_of_assets(:reserves, 10, 11), strong)
    == 30_000
  expect amount_needed(sample(), retain_surplus(), share_of_assets(:reserves, 10, 11.01), strong)
    is none
}

test "nothing is needed for a band that's already reached" {
  expect amount_needed(
    sample(),
    retain_surplus(),
    share_of_assets(:reserves, 5, 8),
    each(fair, strong),
  ) == 0
}

test "a remedy that doesn't help is never enough" {
  remedy = each(take_deposits(), sell_equipment(100))
  expect amount_needed(sample(), remedy, share_of_assets(:reserves, 10, 11), fair) is none
}

test "a sale's loss or gain changes the denominator too" {
  // 100,000 + 83,333 is just under 20% of 1,000,000 - 83,333, and still is after a loss of 83,334.
  expect amount_needed(sample(), sell_equipment(50), share_of_assets(:cash, 15, 20), strong)
    == 166_668

  at_a_gain = remedy_of([(:cash, 200), (:equipment, -100), (:interest, -100)])
  expect amount_needed(sample(), at_a_gain, share_of_assets(:cash, 15, 20), strong) == 55_556
}

test "a ratio may approach a target for ever, and not reach it" {
  measure = share_of_assets(:cash, 99.99, 100)
  expect amount_needed(sample(), take_deposits(), measure, fair) == 8_999_000_000
  expect amount_needed(sample(), take_deposits(), measure, strong) is none
}

test "a narrow range is found although most amounts overshoot it" {
  measure = aiming_at(Target { at_least: 12, at_most: 12 }, [:cash], [:cash, :equipment])
  expect amount_needed(sample(), sell_equipment(100), measure, strong) == 20_000
}

test "a negative denominator has to be brought above zero" {
  insolvent = books_of([(:cash, 800), (:savings, -300), (:dividends, -700)])
  gearing = aiming_at(Target { at_most: 300 }, [:savings], [:reserves])
  expect amount_needed(insolvent, retain_surplus(), gearing, strong) == 300
}

fn draw_balances(edit rng: random.Rng) -> List<(Line, Int)> {
  [
    (:cash, rng.below(600) - 50),
    (:equipment, rng.below(600)),
    (:savings, -rng.below(500)),
    (:dividends, -rng.below(200)),
    (:interest, -rng.below(300)),
    (:costs, rng.below(300)),
  ]
}

fn draw_remedy(edit rng: random.Rng) -> Remedy {
  legs = List.filled_by(1 + rng.below(3), _ => (Line.all[rng.below(7)], rng.below(301) - 150))
  Remedy { ..remedy_of(legs), at_most: 350 }
}

fn draw_terms(edit rng: random.Rng) -> List<Term> {
  List.filled_by(1 + rng.below(3), _ => Term {
    heading: rng.below(7),
    is_subtracted: rng.below(5) == 0,
  })
}

// Draws a target near the ratio, so that a small remedy often reaches it and often doesn't.
fn draw_target(edit rng: random.Rng, near: Ratio) -> Target {
  current = Int(near.numerator * 10_000 / max(near.denominator, 1))
  low = Percent(Hundredths.units(current + rng.below(8000) - 4000))
  high = Percent(low + Hundredths.units(rng.below(50)))
  [
    Target { at_least: low },
    Target { at_most: high },
    Target { at_least: low, at_most: high },
  ][rng.below(3)]
}

fn by_trying_each_shilling(
  books: Books,
  remedy: Remedy,
  measure: Measure,
  wanted: Band,
) -> Amount? {
  var amount: Amount = 0
  loop {
    changed = remedy.apply(books, amount) catch _ { return none }
    if read_measure(measure, changed).reaches(wanted) { return amount }
    amount += 1
  }
}

test "the search agrees with trying every shilling in turn" {
  var rng = random.new(1), found = List<Amount?>()
  for _ in 0..600 {
    books = books_of(draw_balances(edit rng))
    remedy = draw_remedy(edit rng)
    formula = Formula { numerator: draw_terms(edit rng), denominator: draw_terms(edit rng) }
    standards = [fair, strong].map(band => Standard {
      band,
      target: draw_target(edit rng, formula.ratio(books)),
    })

    measure = Measure { name: "A measure", formula, standards }
    wanted = fair + rng.below(2)
    amount = amount_needed(books, remedy, measure, wanted)
    expect amount == by_trying_each_shilling(books, remedy, measure, wanted)
    found.push(amount)
  }

  // The cases have to include plenty of both outcomes to be worth anything.
  expect found.count(amount => amount is none) >= 50
  expect found.count(amount => amount is some(n) and n > 0) >= 50
}
