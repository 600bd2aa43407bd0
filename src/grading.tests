import ./fixtures { books_of, fair, policy_of, share_of_assets, strong, terms, weak }
import ./policy { Critical }
import ./ratios { Formula }

// These measures are named for their bands when reserves are 10% of assets and there are no
// savings.
fn strong_measure() -> Measure { share_of_assets(:reserves, 5, 10) }
fn fair_measure() -> Measure { share_of_assets(:reserves, 10, 10.01) }
fn weak_measure() -> Measure { share_of_assets(:reserves, 10.01, 20) }

fn undefined_measure() -> Measure {
  formula = Formula { numerator: terms([:cash]), denominator: terms([:savings]) }
  Measure { ..strong_measure(), formula }
}

fn graded(measures: [Measure]) -> Grade {
  grade(policy_of(measures), books_of([(:cash, 1000), (:dividends, -900)]))
}

fn critical(measure: Measure, needs: Band, ceiling: Band) -> Measure {
  Measure { ..measure, critical: Critical { needs, ceiling } }
}

test "each measure gets the best band whose target it meets" {
  found = graded([strong_measure(), fair_measure(), weak_measure(), undefined_measure()])
  expect found.readings.map(reading => reading.band) == [strong, fair, weak, none]
}

test "the overall band is the nearest to the weighted average, and a tie goes down" {
  expect graded([strong_measure(), strong_measure(), fair_measure()]).overall == strong
  expect graded([strong_measure(), fair_measure()]).overall == fair
  expect graded([Measure { ..strong_measure(), weight: 3 }, weak_measure()]).overall == fair
  expect graded([Measure { ..strong_measure(), weight: 4 }, weak_measure()]).overall == strong
}

test "the heaviest weights don't overflow, and one part in billions breaks a tie" {
  heaviest = u32.max_value()
  best = Measure { ..strong_measure(), weight: heaviest }
  expect graded([best, Measure { ..fair_measure(), weight: heaviest }]).overall == fair
  expect graded([best, Measure { ..fair_measure(), weight: heaviest - 1 }]).overall == strong
}

test "an undefined ratio is left out of the average" {
  expect graded([strong_measure(), undefined_measure()]).overall == strong
  expect graded([critical(undefined_measure(), fair, fair)]).overall is none
  expect graded([]).overall is none
}

test "the lowest ceiling of the failed critical measures holds the overall band down" {
  heavy = Measure { ..strong_measure(), weight: 100 }
  mild = critical(weak_measure(), needs: fair, ceiling: fair)
  severe = critical(fair_measure(), needs: strong, ceiling: weak)
  expect graded([heavy, mild]).overall == fair
  expect graded([heavy, mild, severe]).overall == weak
  expect graded([severe, mild, heavy]).overall == weak
  expect graded([severe, mild, heavy]).average == strong
}

test "a critical measure passes at the band that it needs, and fails if it's undefined" {
  heavy = Measure { ..strong_measure(), weight: 100 }
  expect graded([heavy, critical(fair_measure(), fair, weak)]).overall == strong
  expect graded([heavy, critical(undefined_measure(), fair, weak)]).overall == weak
}

test "a ceiling never raises the overall band" {
  expect graded([critical(weak_measure(), needs: fair, ceiling: fair)]).overall == weak
}
