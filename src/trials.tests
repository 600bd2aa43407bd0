import ./fixtures {
  books_of, fair, policy_of, repay_savers, sell_equipment, share_of_assets, strong, take_deposits,
  weak,
}
import ./policy { Critical, Measure }

test "selling equipment at a loss helps one measure, harms another and leaves a third" {
  policy = policy_of([
    share_of_assets(:cash, 15, 20),
    Measure {
      ..share_of_assets(:equipment, 70, 80),
      critical: Critical { needs: strong, ceiling: weak },
    },
    share_of_assets(:reserves, 5, 10),
  ])

  trial = try_remedy(policy, books_of([(:cash, 100), (:equipment, 900)]), sell_equipment(50), 200)
  expect trial.effects == [:helped, :harmed, :unchanged]
  expect trial.before.overall == fair
  expect trial.after.overall == weak
}

test "a ratio that gains or loses its denominator has moved" {
  policy = policy_of([share_of_assets(:cash, 15, 20)])
  opened = try_remedy(policy, books_of([]), take_deposits(), 10)
  expect opened.effects == [:becomes_defined]
  expect try_remedy(policy, opened.books, repay_savers(), 10).effects == [:becomes_undefined]
}
