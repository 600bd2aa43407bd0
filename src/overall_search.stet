// Finds how much of a remedy the overall band needs.
//
// That band can rise and fall many times as the amount grows, but only where some ratio crosses the
// end of a target, or its denominator reaches or leaves zero. Among amounts that end in the same
// two digits, each of those happens at most once. So only those few amounts are graded.
part of search

// Returns the least amount that brings the overall band to the wanted one or a better one, or none
// if no available amount does.
pub fn amount_for_overall(policy: Policy, books: Books, remedy: Remedy, wanted: Band) -> Amount? {
  require books.chart == policy.chart, books.chart == remedy.per_hundred.chart

  claim if result is some(found) {
    remedy.allows(books, found) and lifts_overall(found, policy.measures, books, remedy, wanted)
  }

  claim every amount: Amount {
    if remedy.allows(books, amount)
        and lifts_overall(amount, policy.measures, books, remedy, wanted) {
      result is some(found) and found <= amount
    }
  }

  most = remedy.available(books) else Int.max_value()
  var least: Amount? = none
  for ending in 0..100 {
    invariant every other: Amount {
      if other % 100 < ending
          and other <= most
          and lifts_overall(other, policy.measures, books, remedy, wanted) {
        least is some(found) and found <= other
      }
    }

    amount = overall_ending_in(ending, most, policy.measures, books, remedy, wanted) else continue
    least = min(amount, least else amount)
  }

  least
}

// An amount lifts the overall band just when applying it and grading the result would show that.
pub proof fn lifted_means_reached(
  amount: Amount,
  policy: Policy,
  books: Books,
  remedy: Remedy,
  wanted: Band,
) {
  require books.chart == policy.chart, books.chart == remedy.per_hundred.chart

  claim if remedy.apply(books, amount) returns changed and grade(policy, changed) returns graded {
    lifts_overall(amount, policy.measures, books, remedy, wanted) == graded.reaches(wanted)
  }

  if remedy.apply(books, amount) returns changed and grade(policy, changed) returns graded {
    prove standings_of(graded.readings) == standings_after(amount, policy.measures, books, remedy)
  }
}

// The least amount, up to `most`, among those whose last two digits are `ending`.
fn overall_ending_in(
  ending: Amount,
  most: Amount,
  measures: [Measure],
  books: Books,
  remedy: Remedy,
  wanted: Band,
) -> Amount? {
  require books.chart == remedy.per_hundred.chart, ending < 100

  claim if result is some(found) {
    found <= most and lifts_overall(found, measures, books, remedy, wanted)
  }

  claim every other: Amount {
    if other % 100 == ending
        and other <= most
        and lifts_overall(other, measures, books, remedy, wanted) {
      result is some(found) and found <= other
    }
  }

  if ending > most { return none }

  trends = trends_from(ending, measures, books, remedy)
  prove every other: Amount {
    if other % 100 == ending {
      standings_after(other, measures, books, remedy)
        == standings_after_hundreds(other / 100, trends)
    }
  } by {
    standings_by_hundreds(other, trends, measures, books, remedy)
  }

  hundreds = try hundreds_to_reach(trends, wanted, (most - ending) / 100)
  ending + 100 * hundreds
}

// A measure's ratio, and what each further 100 shillings adds to its numerator and denominator.
data Trend { measure: Measure, start: Ratio, per_hundred: Ratio }

fn trends_from(ending: Amount, measures: [Measure], books: Books, remedy: Remedy) -> List<Trend> {
  require books.chart == remedy.per_hundred.chart

  claim are_trends_from(ending, result, measures, books, remedy)

  changed = books.plus(remedy.entry(ending))
  measures.map(measure => Trend {
    measure,
    start: measure.formula.ratio(changed),
    per_hundred: measure.formula.ratio(remedy.per_hundred),
  })
}

// The fewest hundreds, up to `most`, that bring the overall band to the wanted one or a better one.
fn hundreds_to_reach(trends: [Trend], wanted: Band, most: Amount) -> Int? {
  claim if result is some(found) {
    0 <= found <= most and lifts_after_hundreds(found, trends, wanted)
  }

  claim every n: Int {
    if 0 <= n <= most and lifts_after_hundreds(n, trends, wanted) {
      result is some(found) and found <= n
    }
  }

  turns = turning_points(trends)
  var least: Int? = if reaches_after(0, trends, wanted) { 0 } else { none }
  for turn in turns {
    if 0 < turn <= (least else most) and reaches_after(Int(turn), trends, wanted) {
      least = Int(turn)
    }
  }

  prove every n: Int {
    if 0 <= n < (least else most + 1) { not lifts_after_hundreds(n, trends, wanted) }
  } by {
    first_lift_is_a_turn(n, least else most + 1, turns, trends, wanted)
  }

  least
}

// The only numbers of hundreds at which a measure's band can change.
fn turning_points(trends: [Trend]) -> List<i128> {
  claim are_all_turns(result, trends)

  trends.flat_map(trend => trend.conditions()).filter_map(rule => rule.turning_point())
}

fn reaches_after(hundreds: Int, trends: [Trend], wanted: Band) -> Bool {
  claim result == lifts_after_hundreds(hundreds, trends, wanted)

  readings = trends.map(trend => trend.reading_after(hundreds))
  prove standings_of(readings) == standings_after_hundreds(hundreds, trends)
  grade_readings(readings).reaches(wanted)
}

fn Trend.reading_after(self, hundreds: Int) -> Reading {
  ratio = Ratio {
    numerator: @start.numerator + hundreds * @per_hundred.numerator,
    denominator: @start.denominator + hundreds * @per_hundred.denominator,
  }

  Reading { measure: @measure, ratio, band: @measure.band_for(ratio) }
}

// The measure's band depends on nothing but which of these hold.
fn Trend.conditions(self) -> List<Inequality> {
  claim every n: Int {
    if every rule in result { rule.holds_at(n) == rule.holds_at(n - 1) } {
      @band_after(n) == @band_after(n - 1)
    }
  } by {
    same_best(n, @measure.standards, @start, @per_hundred)
  }

  // These two hold together just when the ratio is undefined.
  signs: List<Inequality> = [
    Inequality { start: @start.denominator, slope: @per_hundred.denominator },
    Inequality { start: -@start.denominator, slope: -@per_hundred.denominator },
  ]
  signs + @measure.standards.flat_map(
    standard => conditions_to_meet(@start, @per_hundred, standard.target)
  )
}
