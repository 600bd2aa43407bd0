// What a remedy leaves true of the totals.
part of remedies

// The same terms still balance after any amount of any remedy.
pub proof fn balance_sheet_balances_after(books: Books, remedy: Remedy, amount: Amount) {
  require books.chart == remedy.per_hundred.chart

  claim if remedy.apply(books, amount) returns changed {
    exact_total(Total.assets.terms(books.chart), changed)
      == exact_total(Total.liabilities.terms(books.chart), changed)
        + exact_total(Total.equity.terms(books.chart), changed)
  }

  if remedy.apply(books, amount) returns changed { balance_sheet_balances(changed) }
}

// A move among equity headings, such as from the surplus heading to reserves, earns nothing.
pub proof fn equity_moves_keep_totals(books: Books, remedy: Remedy, amount: Amount) {
  require books.chart == remedy.per_hundred.chart
  require every at, share in remedy.per_hundred.balances {
    share == 0 or books.chart.headings[at].section is :equity
  }

  claim if remedy.apply(books, amount) returns changed {
    Total.surplus.amount(changed) == Total.surplus.amount(books)
      and Total.equity.amount(changed) == Total.equity.amount(books)
  }

  if remedy.apply(books, amount) returns changed {
    same_surplus(books, changed)
    same_equity(books, changed)
  }
}

// A remedy that names no income or expenses doesn't change the year's surplus.
pub proof fn other_moves_keep_surplus(books: Books, remedy: Remedy, amount: Amount) {
  require books.chart == remedy.per_hundred.chart

  claim if remedy.apply(books, amount) returns changed
      and every at, heading in books.chart.headings {
        heading.section is not :income | :expenses or remedy.per_hundred.balances[at] == 0
      } {
    Total.surplus.amount(changed) == Total.surplus.amount(books)
  }

  if remedy.apply(books, amount) returns changed { same_surplus(books, changed) }
}

// Nor does one that draws on the surplus, whatever else it does, since it can't name them.
pub proof fn handing_out_keeps_surplus(books: Books, remedy: Remedy, amount: Amount) {
  require books.chart == remedy.per_hundred.chart
  require books.chart.surplus_heading is some(at) and remedy.per_hundred.balances[at] > 0

  claim if remedy.apply(books, amount) returns changed {
    Total.surplus.amount(changed) == Total.surplus.amount(books)
  }

  other_moves_keep_surplus(books, remedy, amount)
}
