// Gives each measure a band, and the cooperative an overall one.
part proofs/grading

import ./books { Books }
import ./policy { Band, Measure, Policy }
import ./ratios { Ratio, Term, exact_total }

// How the books do on one measure. `band` is none if the ratio is undefined.
pub data Reading { measure: Measure, ratio: Ratio, band: Band? }

pub data Grade {
  readings: List<Reading>,  // In the policy's order.
  average: Band?,           // Before any ceiling. It's none if every ratio is undefined.
  overall: Band?,
}

pub fn Grade.reaches(self, wanted: Band) -> Bool { @overall is some(band) and band >= wanted }

pub fn read_measure(measure: Measure, books: Books) -> Reading {
  claim result.measure == measure and result.ratio == measure.formula.ratio(books)
  claim result.has_right_band()

  ratio = measure.formula.ratio(books)
  Reading { measure, ratio, band: measure.band_for(ratio) }
}

pub spec fn Reading.has_right_band(self) -> Bool {
  band = @band else return @ratio.denominator == 0
  @ratio.denominator != 0 and @measure.is_best_band(band, @ratio)
}

pub fn Reading.reaches(self, wanted: Band) -> Bool { @band is some(band) and band >= wanted }

// Returns the limit that this reading puts on the overall band, if its measure is critical and has
// failed. An undefined ratio fails, since nothing shows that it passed.
pub fn Reading.ceiling(self) -> Band? {
  // A measure that passes, or isn't critical, never holds the cooperative down.
  claim if result is some(limit) {
    @measure.critical is some(rule)
      and limit == rule.ceiling
      and not (@band is some(band) and band >= rule.needs)
  }

  critical = try @measure.critical
  if @reaches(critical.needs) { none } else { critical.ceiling }
}

pub fn grade(policy: Policy, books: Books) -> Grade {
  require books.chart == policy.chart

  // Every measure is read from these books.
  claim result.readings.size == policy.measures.size
  claim every at, reading in result.readings {
    reading.measure == policy.measures[at]
      and reading.ratio == reading.measure.formula.ratio(books)
      and reading.has_right_band()
  }

  // To be above a critical measure's ceiling, the cooperative has to pass that measure.
  claim every reading in result.readings {
    if result.overall is some(overall) and reading.measure.critical is some(critical) {
      overall <= critical.ceiling or (reading.band is some(band) and band >= critical.needs)
    }
  }

  // Nothing but a ceiling moves the band from the average, and a ceiling never raises it.
  claim result.overall == result.average
    or (result.overall is some(overall)
      and result.average is some(average)
      and overall < average
      and any reading in result.readings { reading.ceiling() == overall })
  claim (result.overall is none) == every reading in result.readings { reading.band is none }
  claim if result.average is some(average) { is_nearest_to_average(average, result.readings) }

  // The meeting never hears a band that's better than every measure's.
  claim if result.overall is some(overall) {
    any reading in result.readings { reading.band is some(band) and band >= overall }
  }

  // Nor one that's worse than every measure's, unless it's a failed critical measure's ceiling.
  claim if result.overall is some(overall) {
    any reading in result.readings {
      (reading.band is some(band) and band <= overall) or reading.ceiling() == overall
    }
  }

  grade_readings(policy.measures.map(measure => read_measure(measure, books)))
}

// A measure and its band, which are all that the overall band depends on.
pub spec data Standing { measure: Measure, band: Int? }

pub spec fn standings_of(readings: [Reading]) -> [Standing] {
  readings.map(reading => Standing { measure: reading.measure, band: reading.band })
}

// The average is more than halfway up from the band below, and no ceiling is in the way.
pub spec fn earn_overall(standings: [Standing], wanted: Int) -> Bool {
  total_margin(standings, wanted) > 0 and every standing in standings { standing.permits(wanted) }
}

spec fn total_margin(standings: [Standing], wanted: Int) -> Int {
  standings.sum(standing => standing.margin(wanted))
}

spec fn Standing.margin(self, wanted: Int) -> Int {
  band = @band else return 0
  (2 * (band - wanted) + 1) * @measure.weight
}

spec fn Standing.permits(self, wanted: Int) -> Bool {
  critical = @measure.critical else return true
  critical.ceiling >= wanted or (@band is some(band) and band >= critical.needs)
}

pub fn grade_readings(take readings: List<Reading>) -> Grade {
  claim every wanted: Band {
    result.reaches(wanted) == earn_overall(standings_of(result.readings), wanted)
  } by {
    margin_of_points(result.readings, wanted)
  }

  average = average_band(readings)
  ceiling = readings.filter_map(reading => reading.ceiling()).min()
  Grade { readings, average, overall: average.map(band => min(band, ceiling else band)) }
}

// A grade depends on the headings' sections and balances, and not on how they're marked.
pub proof fn marks_leave_the_grade(policy: Policy, books: Books, marked: Books) {
  require books.chart == policy.chart, are_same_figures(books, marked)

  claim if grade(policy, books) returns plain
      and grade(Policy { ..policy, chart: marked.chart }, marked) returns graded {
    graded == plain
  }

  prove every measure in policy.measures {
    exact_total(measure.formula.numerator, marked) == exact_total(measure.formula.numerator, books)
      and exact_total(measure.formula.denominator, marked)
        == exact_total(measure.formula.denominator, books)
  } by {
    same_total(measure.formula.numerator, books, marked)
    same_total(measure.formula.denominator, books, marked)
  }
}

spec fn are_same_figures(books: Books, other: Books) -> Bool {
  other.balances == books.balances
    and other.chart.headings.size == books.chart.headings.size
    and every at, heading in books.chart.headings {
      other.chart.headings[at].section == heading.section
    }
}

// The weighted average of the defined ratios' bands, to the nearest band. A tie goes to the lower.
fn average_band(readings: [Reading]) -> Band? {
  claim (result is none) == every reading in readings { reading.band is none }
  claim if result is some(average) { is_nearest_to_average(average, readings) }
  claim if result is some(average) { is_between_bands(average, readings) }

  var points: i128 = 0, weight: i128 = 0
  for done, reading in readings {
    invariant points == total_points(readings[..done]) and weight == total_weight(readings[..done])
    invariant (weight == 0) == every earlier in readings[..done] { earlier.band is none }

    band = reading.band else continue
    points += i128(band) * reading.measure.weight
    weight += reading.measure.weight
  }

  Band(try points.div_round(weight, :half_down))
}

// `band` is within a half of the exact average, points / weight. If it's just a half away, it's the
// band below.
pub spec fn is_nearest_to_average(band: Int, readings: [Reading]) -> Bool {
  weight = total_weight(readings)
  -weight < 2 * (total_points(readings) - band * weight) <= weight
}

spec fn total_points(readings: [Reading]) -> Int {
  readings.sum(reading => (reading.band else 0) * reading.counted_weight())
}

spec fn total_weight(readings: [Reading]) -> Int {
  readings.sum(reading => reading.counted_weight())
}

spec fn Reading.counted_weight(self) -> Int {
  if @band is none { 0 } else { @measure.weight }
}

spec fn is_between_bands(average: Int, readings: [Reading]) -> Bool {
  (any reading in readings { reading.band is some(band) and band <= average })
    and (any reading in readings { reading.band is some(band) and band >= average })
}
