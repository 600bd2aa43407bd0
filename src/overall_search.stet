// Finds how much of a remedy the overall band needs.
//
// That band can rise and fall many times as the amount grows, but only where some ratio crosses the
// end of a target, or its denominator reaches or leaves zero. Among amounts that end in the same
// two digits, each of those happens at most once. So only those few amounts are graded.
part of search

// Returns the least amount that brings the overall band to the wanted one or a better one, or none
// if no available amount does.
pub fn amount_for_overall(policy: Policy, books: Books, remedy: Remedy, wanted: Band) -> Amount? {
  require books.chart == policy.chart, books.chart == remedy.per_hundred.chart

  most = remedy.available(books) else Int.max_value()
  var least: Amount? = none
  for ending in 0..100 {
    if ending > most { break }
    trends = trends_from(ending, policy.measures, books, remedy)
    hundreds = steps_to_reach(trends, wanted, (most - ending) / 100) else continue
    amount = ending + 100 * hundreds
    least = min(amount, least else amount)
  }

  least
}

// A measure's ratio, and what each further 100 shillings adds to its numerator and denominator.
data Trend { measure: Measure, start: Ratio, step: Ratio }

fn trends_from(ending: Amount, measures: [Measure], books: Books, remedy: Remedy) -> List<Trend> {
  changed = books.plus(remedy.entry(ending))
  measures.map(measure => Trend {
    measure,
    start: measure.formula.ratio(changed),
    step: measure.formula.ratio(remedy.per_hundred),
  })
}

// The fewest steps, up to `most`, after which the overall band is the wanted one or a better one.
fn steps_to_reach(trends: [Trend], wanted: Band, most: Int) -> Int? {
  turns = trends.flat_map(trend => trend.conditions()).filter_map(rule => rule.turning_point())
  var least: Int? = if reaches_after(0, trends, wanted) { 0 } else { none }
  for turn in turns {
    if 0 < turn <= (least else most) and reaches_after(Int(turn), trends, wanted) {
      least = Int(turn)
    }
  }

  least
}

fn reaches_after(steps: Int, trends: [Trend], wanted: Band) -> Bool {
  grade_readings(trends.map(trend => trend.reading_after(steps))).reaches(wanted)
}

fn Trend.reading_after(self, steps: Int) -> Reading {
  ratio = Ratio {
    numerator: @start.numerator + steps * @step.numerator,
    denominator: @start.denominator + steps * @step.denominator,
  }

  Reading { measure: @measure, ratio, band: @measure.band_for(ratio) }
}

// The measure's band depends on nothing but which of these hold.
fn Trend.conditions(self) -> List<Inequality> {
  // These two hold together just when the ratio is undefined.
  signs: List<Inequality> = [
    Inequality { start: @start.denominator, slope: @step.denominator },
    Inequality { start: -@start.denominator, slope: -@step.denominator },
  ]
  signs
    + @measure.standards.flat_map(standard => conditions_to_meet(@start, @step, standard.target))
}
