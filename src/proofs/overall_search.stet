// Why the overall band can first be reached only at a turning point.
part of search

spec fn standings_after(
  amount: Int,
  measures: [Measure],
  books: Books,
  remedy: Remedy,
) -> [Standing] {
  measures.map(measure => Standing {
    measure,
    band: measure.exact_band(
      total_after(measure.formula.numerator, amount, books, remedy),
      total_after(measure.formula.denominator, amount, books, remedy),
    ),
  })
}

spec fn lifts_overall(
  amount: Int,
  measures: [Measure],
  books: Books,
  remedy: Remedy,
  wanted: Int,
) -> Bool {
  earn_overall(standings_after(amount, measures, books, remedy), wanted)
}

spec fn Trend.band_after(self, n: Int) -> Int? {
  @measure.exact_band(
    @start.numerator + n * @per_hundred.numerator,
    @start.denominator + n * @per_hundred.denominator,
  )
}

spec fn standings_after_hundreds(n: Int, trends: [Trend]) -> [Standing] {
  trends.map(trend => Standing { measure: trend.measure, band: trend.band_after(n) })
}

spec fn lifts_after_hundreds(n: Int, trends: [Trend], wanted: Int) -> Bool {
  earn_overall(standings_after_hundreds(n, trends), wanted)
}

spec fn are_trends_from(
  ending: Int,
  trends: [Trend],
  measures: [Measure],
  books: Books,
  remedy: Remedy,
) -> Bool {
  trends.size == measures.size and every at, trend in trends {
    formula = measures[at].formula
    trend.measure == measures[at]
      and trend.start.numerator == total_after(formula.numerator, ending, books, remedy)
      and trend.start.denominator == total_after(formula.denominator, ending, books, remedy)
      and trend.per_hundred.numerator == exact_total(formula.numerator, remedy.per_hundred)
      and trend.per_hundred.denominator == exact_total(formula.denominator, remedy.per_hundred)
  }
}

proof fn standings_by_hundreds(
  amount: Int,
  trends: [Trend],
  measures: [Measure],
  books: Books,
  remedy: Remedy,
) {
  require books.chart == remedy.per_hundred.chart, amount >= 0
  require are_trends_from(amount % 100, trends, measures, books, remedy)

  claim standings_after(amount, measures, books, remedy)
    == standings_after_hundreds(amount / 100, trends)

  prove every at, measure in measures {
    standings_after(amount, measures, books, remedy)[at]
      == standings_after_hundreds(amount / 100, trends)[at]
  } by {
    // The numerator and the denominator are both linear in the hundreds.
    total_by_hundreds(measure.formula.numerator, amount, books, remedy)
    total_by_hundreds(measure.formula.denominator, amount, books, remedy)
  }
}

// If a further hundred leaves the same targets met, it leaves the same best one.
proof fn same_best(n: Int, standards: [Standard], start: Ratio, per_hundred: Ratio) {
  claim if every standard in standards {
    meets_after_hundreds(n, start, per_hundred, standard.target)
      == meets_after_hundreds(n - 1, start, per_hundred, standard.target)
  } {
    best_met(
      standards,
      start.numerator + n * per_hundred.numerator,
      start.denominator + n * per_hundred.denominator,
    )
      == best_met(
        standards,
        start.numerator + (n - 1) * per_hundred.numerator,
        start.denominator + (n - 1) * per_hundred.denominator,
      )
  }

  if standards.size > 0 {
    same_best(n, standards[..standards.size - 1], start, per_hundred)
  }
}

spec fn are_all_turns(turns: [i128], trends: [Trend]) -> Bool {
  every n: Int {
    every trend in trends {
      trend.band_after(n) == trend.band_after(n - 1) or any turn in turns { turn == n }
    }
  }
}

// If the band isn't reached at the start, or at any turn before `end`, it isn't reached before
// `end`.
proof fn first_lift_is_a_turn(n: Int, end: Int, turns: [i128], trends: [Trend], wanted: Int) {
  require are_all_turns(turns, trends), end <= Int.max_value() + 1
  require end == 0 or not lifts_after_hundreds(0, trends, wanted)
  require every turn in turns {
    not (0 < turn < end and lifts_after_hundreds(turn, trends, wanted))
  }

  claim if 0 <= n < end { not lifts_after_hundreds(n, trends, wanted) }

  if 0 < n < end {
    first_lift_is_a_turn(n - 1, end, turns, trends, wanted)

    // Unless n is a turn, every measure has the band that it had a hundred earlier.
    prove (any turn in turns { turn == n })
      or standings_after_hundreds(n, trends) == standings_after_hundreds(n - 1, trends)
  }
}
