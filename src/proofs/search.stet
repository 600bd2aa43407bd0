// Why a total is linear in the hundreds of a remedy's amount.
part of search

spec fn balance_after(heading: Int, amount: Int, books: Books, remedy: Remedy) -> Int {
  if not (0 <= heading < min(books.balances.size, remedy.per_hundred.balances.size)) { return 0 }
  books.balances[heading] + remedy.per_hundred.scaled_balance(heading, amount)
}

spec fn total_after(terms: [Term], amount: Int, books: Books, remedy: Remedy) -> Int {
  terms.sum(term => term.counted(books.chart, balance_after(term.heading, amount, books, remedy)))
}

spec fn meets_after(
  amount: Int,
  books: Books,
  remedy: Remedy,
  formula: Formula,
  target: Target,
) -> Bool {
  is_within(
    total_after(formula.numerator, amount, books, remedy),
    total_after(formula.denominator, amount, books, remedy),
    target,
  )
}

spec fn meets_after_hundreds(n: Int, start: Ratio, per_hundred: Ratio, target: Target) -> Bool {
  is_within(
    start.numerator + n * per_hundred.numerator,
    start.denominator + n * per_hundred.denominator,
    target,
  )
}

proof fn total_of_changed(
  terms: [Term],
  amount: Int,
  books: Books,
  remedy: Remedy,
  changed: Books,
) {
  require books.chart == remedy.per_hundred.chart, changed.chart == books.chart
  require every at, balance in changed.balances {
    balance == balance_after(at, amount, books, remedy)
  }

  about exact_total(terms, changed), total_after(terms, amount, books, remedy)
  claim exact_total(terms, changed) == total_after(terms, amount, books, remedy)
}

proof fn share_by_hundreds(share: Int, amount: Int) {
  require amount >= 0

  claim rounded_share(share, amount) == rounded_share(share, amount % 100) + amount / 100 * share
}

proof fn balance_by_hundreds(heading: Int, amount: Int, books: Books, remedy: Remedy) {
  require books.chart == remedy.per_hundred.chart, amount >= 0

  claim balance_after(heading, amount, books, remedy)
    == balance_after(heading, amount % 100, books, remedy)
      + amount / 100 * (remedy.per_hundred.balances.get(heading) else 0)

  shares = remedy.per_hundred.balances

  // A line of the entry is the difference between two rounded running totals.
  if 0 <= heading < shares.size {
    share_by_hundreds(remedy.per_hundred.posted_before(heading), amount)
    share_by_hundreds(remedy.per_hundred.posted_before(heading) + shares[heading], amount)
  }
}

proof fn total_by_hundreds(terms: [Term], amount: Int, books: Books, remedy: Remedy) {
  require books.chart == remedy.per_hundred.chart, amount >= 0

  claim total_after(terms, amount, books, remedy)
    == total_after(terms, amount % 100, books, remedy)
      + amount / 100 * exact_total(terms, remedy.per_hundred)

  if terms.last() is some(last) {
    total_by_hundreds(terms[..terms.size - 1], amount, books, remedy)
    balance_by_hundreds(last.heading, amount, books, remedy)
  }
}
