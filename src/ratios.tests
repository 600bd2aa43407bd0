import ./fixtures { Line, books_of, terms }

test "a formula adds and subtracts headings as a report shows them" {
  books = books_of([(:cash, 300), (:equipment, 700), (:interest, -250), (:costs, 200)])
  less_costs = Term { heading: Line.costs.position(), is_subtracted: true }
  return_on_assets = Formula {
    numerator: terms([:interest]) + [less_costs],
    denominator: terms([:cash, :equipment]),
  }

  expect return_on_assets.ratio(books) == Ratio { numerator: 50, denominator: 1000 }
}

fn of_a_billion(numerator: Int) -> Ratio { Ratio { numerator, denominator: 1_000_000_000 } }

test "a target includes its ends, and not a shilling more" {
  target = Target { at_least: 70, at_most: 80.25 }
  expect not of_a_billion(699_999_999).meets(target)
  expect of_a_billion(700_000_000).meets(target)
  expect of_a_billion(802_500_000).meets(target)
  expect not of_a_billion(802_500_001).meets(target)
}

test "a zero or negative denominator meets no target" {
  ratio = Ratio { numerator: each(-50, 0, 50), denominator: each(0, -100) }
  expect not ratio.meets(each(Target { at_least: 10 }, Target { at_most: 300 }))
}
