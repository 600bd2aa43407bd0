// Finds how much of a remedy a measure needs to reach a band.
//
// Bisection wouldn't do. A ratio can pass through a target range and out of the other side, and
// rounding to whole shillings can undo at one amount what the one before achieved. But every
// further 100 shillings adds exactly the same entry. So among amounts that end in the same two
// digits, a target is a few linear inequalities, which are solved directly.
part overall_search, proofs/overall_search, proofs/search

import ./books { Books, rounded_share }
import ./grading {
  Reading, Standing, earn_overall, grade, grade_readings, standings_of, read_measure,
}
import ./inequalities { Inequality, all_hold_at, least_solution }
import ./money { Amount }
import ./policy { Band, Measure, Policy, Standard, best_met, lowest_band }
import ./ratios { Formula, Ratio, Target, Term, exact_total, is_within }
import ./remedies { Remedy }

// Returns the least amount that brings the measure to the wanted band or a better one, or none if
// no available amount does.
pub fn amount_for_measure(books: Books, remedy: Remedy, measure: Measure, wanted: Band) -> Amount? {
  require books.chart == remedy.per_hundred.chart, wanted > lowest_band

  claim if result is some(found) { is_enough(found, books, remedy, measure, wanted) }
  claim every amount: Amount {
    if is_enough(amount, books, remedy, measure, wanted) {
      result is some(found) and found <= amount
    }
  }

  least = try measure.standards
    .filter(standard => standard.band >= wanted)
    .filter_map(standard => amount_to_meet(books, remedy, measure.formula, standard.target))
    .min()
  if remedy.available(books) is some(available) and least > available { none } else { least }
}

spec fn is_enough(
  amount: Int,
  books: Books,
  remedy: Remedy,
  measure: Measure,
  wanted: Band,
) -> Bool {
  remedy.allows(books, amount) and any standard in measure.standards {
    standard.band >= wanted and meets_after(amount, books, remedy, measure.formula, standard.target)
  }
}

// An amount is enough just when applying it and grading the result would give the wanted band.
pub proof fn enough_means_reached(
  amount: Amount,
  books: Books,
  remedy: Remedy,
  measure: Measure,
  wanted: Band,
) {
  require books.chart == remedy.per_hundred.chart, wanted > lowest_band

  claim if remedy.apply(books, amount) returns changed
      and read_measure(measure, changed) returns reading {
    is_enough(amount, books, remedy, measure, wanted) == reading.reaches(wanted)
  }
}

// The least amount that meets the target, whether or not that much is available.
fn amount_to_meet(books: Books, remedy: Remedy, formula: Formula, target: Target) -> Amount? {
  claim if result is some(found) { meets_after(found, books, remedy, formula, target) }
  claim every other: Amount {
    if meets_after(other, books, remedy, formula, target) {
      result is some(found) and found <= other
    }
  }

  var least: Amount? = none
  for ending in 0..100 {
    invariant every other: Amount {
      if other % 100 < ending and meets_after(other, books, remedy, formula, target) {
        least is some(found) and found <= other
      }
    }

    amount = amount_ending_in(ending, books, remedy, formula, target) else continue
    least = min(amount, least else amount)
  }

  least
}

// The same, among the amounts whose last two digits are `ending`.
fn amount_ending_in(
  ending: Amount,
  books: Books,
  remedy: Remedy,
  formula: Formula,
  target: Target,
) -> Amount? {
  require books.chart == remedy.per_hundred.chart, ending < 100

  claim if result is some(found) { meets_after(found, books, remedy, formula, target) }
  claim every other: Amount {
    if other % 100 == ending and meets_after(other, books, remedy, formula, target) {
      result is some(found) and found <= other
    }
  }

  changed = books.plus(remedy.entry(ending))
  start = formula.ratio(changed)
  per_hundred = formula.ratio(remedy.per_hundred)
  prove every other: Amount {
    if other % 100 == ending {
      meets_after(other, books, remedy, formula, target)
        == meets_after_hundreds(other / 100, start, per_hundred, target)
    }
  } by {
    // The numerator and the denominator are both linear in the hundreds.
    total_by_hundreds(formula.numerator, other, books, remedy)
    total_by_hundreds(formula.denominator, other, books, remedy)
  }

  hundreds = try hundreds_to_meet(start, per_hundred, target)
  Amount.of(ending + 100 * i128(hundreds))
}

// The fewest hundreds of shillings that bring `start` to the target, if each adds the numerator and
// the denominator of `per_hundred` to it.
fn hundreds_to_meet(start: Ratio, per_hundred: Ratio, target: Target) -> Int? {
  claim if result is some(found) {
    found >= 0 and meets_after_hundreds(found, start, per_hundred, target)
  }

  claim every n: Int {
    if n >= 0 and meets_after_hundreds(n, start, per_hundred, target) {
      result is some(found) and found <= n
    }
  }

  least_solution(conditions_to_meet(start, per_hundred, target))
}

// What has to hold of the number of hundreds, for the ratio to meet the target.
fn conditions_to_meet(start: Ratio, per_hundred: Ratio, target: Target) -> List<Inequality> {
  claim every n: Int {
    if every rule in result { rule.holds_at(n) == rule.holds_at(n - 1) } {
      meets_after_hundreds(n, start, per_hundred, target)
        == meets_after_hundreds(n - 1, start, per_hundred, target)
    }
  }

  var conditions: List<Inequality> = [
    Inequality { start: start.denominator - 1, slope: per_hundred.denominator },
  ]
  if target.at_least is some(low) {
    conditions.push(Inequality {
      start: start.excess_over(low),
      slope: per_hundred.excess_over(low),
    })
  }

  if target.at_most is some(high) {
    conditions.push(Inequality {
      start: -start.excess_over(high),
      slope: -per_hundred.excess_over(high),
    })
  }

  conditions
}
