import ./fixtures { books_of, fair, policy_of, sell_equipment, share_of_assets, take_deposits }
import ./money { RoundingUnit }
import ./policy { Measure, Standard }
import ./ratios { Target }

// Cash is 10% of assets, so a sale of 50 at book value makes it 15%.
fn sample() -> Books {
  books_of([(:cash, 100), (:equipment, 900), (:savings, -1000)])
}

fn liquidity() -> Measure { share_of_assets(:cash, 15, 20) }

fn sale(round_to: RoundingUnit) -> Remedy { Remedy { ..sell_equipment(100), round_to } }

// The policy has just this measure, so a goal for it or for the overall band comes to the same.
fn rounded(measure: Measure, remedy: Remedy, exact: Amount) -> Rounding {
  aim = Aim { measure: if each(true, false) { measure } else { none }, band: fair }
  round_up(policy_of([measure]), sample(), remedy, aim, exact)
}

test "an amount goes up to the next multiple, even if the one below is nearer" {
  (unit, sum) = each((3, 51), (49, 98), (51, 51), (500, 500))
  expect rounded(liquidity(), sale(unit), 50) == :rounded_up(sum)
}

test "a multiple is left as it is, and so is nothing" {
  expect rounded(liquidity(), sale(each(1, 25, 50)), each(0, 50)) == :already_round
}

test "a sum may be all that a heading holds or at_most allows, but no more" {
  expect rounded(liquidity(), sale(900), 50) == :rounded_up(900)
  expect rounded(liquidity(), sale(901), 50) == :unavailable(901, 900)
  expect rounded(liquidity(), Remedy { ..sale(20), at_most: 60 }, 50) == :rounded_up(60)
  expect rounded(liquidity(), Remedy { ..sale(20), at_most: 59 }, 50) == :unavailable(60, 59)
}

test "a sum may be the largest amount, but no more" {
  largest = Int.max_value()
  expect rounded(liquidity(), Remedy { ..take_deposits(), round_to: largest }, 59)
    == :rounded_up(largest)
  expect rounded(liquidity(), Remedy { ..take_deposits(), round_to: largest - 1 }, largest)
    == :unavailable(2 * i128(largest - 1), largest)
}

test "a sum may reach the far end of a target, but not pass it" {
  standard = Standard { band: fair, target: Target { at_least: 15, at_most: 16 } }
  narrow = Measure { ..liquidity(), standards: [standard] }
  expect rounded(narrow, sale(60), 50) == :rounded_up(60)
  expect rounded(narrow, sale(61), 50) == :misses_goal(61)
}

test "only a sum that was rounded up replaces the exact amount" {
  expect Rounding.rounded_up(60).sum_to_take(50) == 60

  kept = each(Rounding.already_round, Rounding.unavailable(60, 59), Rounding.misses_goal(60))
  expect kept.sum_to_take(50) == 50
}
