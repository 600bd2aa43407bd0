// Finds how much of a remedy a measure needs to reach a band.
//
// Bisection wouldn't do. A ratio can pass through a target range and out of the other side, and
// rounding to whole shillings can undo at one amount what the one before achieved. But every
// further 100 shillings adds exactly the same entry. So among amounts that end in the same two
// digits, a target is a few linear inequalities, which are solved directly.
import ./books { Books }
import ./inequalities { Inequality, least_solution }
import ./money { Amount }
import ./policy { Band, Measure, lowest_band }
import ./ratios { Formula, Ratio, Target, is_within }
import ./remedies { Remedy }

// Returns the least amount that brings the measure to the wanted band or a better one, or none if
// no available amount does.
pub fn amount_needed(books: Books, remedy: Remedy, measure: Measure, wanted: Band) -> Amount? {
  require books.chart == remedy.per_hundred.chart, wanted > lowest_band

  least = try measure.standards
    .filter(standard => standard.band >= wanted)
    .filter_map(standard => amount_to_meet(books, remedy, measure.formula, standard.target))
    .min()
  if remedy.available(books) is some(available) and least > available { none } else { least }
}

// The least amount that meets the target, whether or not that much is available.
fn amount_to_meet(books: Books, remedy: Remedy, formula: Formula, target: Target) -> Amount? {
  var least: Amount? = none
  for ending in 0..100 {
    amount = amount_ending_in(ending, books, remedy, formula, target) else continue
    least = min(amount, least else amount)
  }

  least
}

// The same, among the amounts whose last two digits are `ending`.
fn amount_ending_in(
  ending: Amount,
  books: Books,
  remedy: Remedy,
  formula: Formula,
  target: Target,
) -> Amount? {
  start = formula.ratio(books.plus(remedy.entry(ending)))
  step = formula.ratio(remedy.per_hundred)
  hundreds = try steps_to_meet(start, step, target)
  Amount.of(ending + 100 * i128(hundreds))
}

// How many times `step`'s numerator and denominator have to be added to those of `start`.
fn steps_to_meet(start: Ratio, step: Ratio, target: Target) -> Int? {
  var conditions: List<Inequality> = [
    Inequality { start: start.denominator - 1, slope: step.denominator },
  ]
  if target.at_least is some(low) {
    conditions.push(Inequality { start: start.excess_over(low), slope: step.excess_over(low) })
  }

  if target.at_most is some(high) {
    conditions.push(Inequality { start: -start.excess_over(high), slope: -step.excess_over(high) })
  }

  least_solution(conditions)
}
