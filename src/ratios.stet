// Exact ratios between sums of headings, and the targets that they're held to.
import ./books { Books }
import ./chart { Chart }
import ./money { Shillings }

// The bound keeps a percentage of any Shillings within an i128.
pub const max_percent = 1_000_000

pub type Hundredths = Decimal(2)
pub type Percent = Hundredths where -max_percent <= it <= max_percent

// How many of a Percent's units make 100%.
pub const whole = 10_000

pub data Term { heading: Size, is_subtracted: Bool = false }

fn Term.value(self, books: Books) -> Shillings {
  claim result == @counted(books.chart, books.balances.get(@heading) else 0)

  if @is_subtracted { -books.amount(@heading) } else { books.amount(@heading) }
}

// What the term adds to a total, if its heading has this balance of debits less credits.
pub spec fn Term.counted(self, chart: Chart, balance: Int) -> Int {
  heading = chart.headings.get(@heading) else return 0
  if (heading.section is :assets | :expenses) != @is_subtracted { balance } else { -balance }
}

// Says how to work out a ratio, such as reserves over assets.
pub data Formula { numerator: List<Term>, denominator: List<Term> }

pub fn Formula.ratio(self, books: Books) -> Ratio {
  claim result.numerator == exact_total(@numerator, books)
  claim result.denominator == exact_total(@denominator, books)

  Ratio { numerator: total(@numerator, books), denominator: total(@denominator, books) }
}

pub fn total(terms: [Term], books: Books) -> Shillings {
  claim result == exact_total(terms, books)

  terms.sum(term => term.value(books))
}

pub spec fn exact_total(terms: [Term], books: Books) -> Int {
  terms.sum(term => term.counted(books.chart, books.balances.get(term.heading) else 0))
}

// A ratio is kept undivided, so that rounding never decides a band.
pub data Ratio { numerator: Shillings, denominator: Shillings }

pub fn Ratio.is_undefined(self) -> Bool { @denominator == 0 }

// How far the numerator is above `percent` of the denominator, in ten-thousandths of a shilling.
pub fn Ratio.excess_over(self, percent: Percent) -> i128 {
  @numerator * whole - @denominator * percent.units
}

// A range of percentages, which includes its ends.
pub data Target { at_least: Percent? = none, at_most: Percent? = none }

pub fn Target.includes(self, inner: Target) -> Bool {
  if @at_least is some(low) and not (inner.at_least is some(from) and from >= low) { return false }
  if @at_most is some(high) and not (inner.at_most is some(to) and to <= high) { return false }
  true
}

// A negative denominator meets no target. It reverses the ratio's meaning, so that a loss over
// negative equity would pass for a good return.
pub fn Ratio.meets(self, target: Target) -> Bool {
  claim result == is_within(@numerator, @denominator, target)

  if @denominator <= 0 { return false }
  if target.at_least is some(low) and @excess_over(low) < 0 { return false }
  if target.at_most is some(high) and @excess_over(high) > 0 { return false }
  true
}

pub spec fn is_within(numerator: Int, denominator: Int, target: Target) -> Bool {
  denominator > 0
    and (if target.at_least is some(low) {
      low.units * denominator <= 10_000 * numerator
    } else {
      true
    })
    and (if target.at_most is some(high) {
      10_000 * numerator <= high.units * denominator
    } else {
      true
    })
}
