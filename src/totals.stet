// The totals that a ratio can name as it would a heading.
part proofs/totals

import ./books { Books }
import ./chart { Chart, Section }
import ./money { Amount, Shillings }
import ./ratios { Term, exact_total }
import ./remedies { Remedy }

// As on a balance sheet, total equity includes the year's surplus.
pub table Total | title: Str {
  assets        | "Total assets"
  liabilities   | "Total liabilities"
  equity        | "Total equity"
  income        | "Total income"
  expenses      | "Total expenses"
  surplus       | "Net surplus"
}

table sign_in(total: Total, section: Section) -> Int {
  :assets             | :assets      => 1
  :liabilities        | :liabilities => 1
  :equity             | :equity      => 1
  :income             | :income      => 1
  :expenses           | :expenses    => 1
  :equity or :surplus | :income      => 1
  :equity or :surplus | :expenses    => -1
  _                   | _            => 0
}

pub fn find_total(name: Str) -> Total? {
  claim result == total_named(name)

  Total.all.first_where(total => total.title == name)
}

pub spec fn total_named(name: [u8]) -> Total? {
  if name == "Total assets" { return :assets }
  if name == "Total liabilities" { return :liabilities }
  if name == "Total equity" { return :equity }
  if name == "Total income" { return :income }
  if name == "Total expenses" { return :expenses }
  if name == "Net surplus" { return :surplus }
  none
}

// The headings that make up this total.
pub fn Total.terms(self, chart: Chart, is_subtracted: Bool = false) -> List<Term> {
  // This holds for any figures, so no heading is left out, counted twice or given the wrong sign.
  claim every books: Books {
    if books.chart == chart {
      exact_total(result, books) == if is_subtracted { -@amount(books) } else { @amount(books) }
    }
  }

  var terms = List<Term>()
  for at, heading in chart.headings {
    invariant every books: Books {
      if books.chart == chart {
        exact_total(terms, books)
          == if is_subtracted { -@amount_before(at, books) } else { @amount_before(at, books) }
      }
    }

    sign = sign_in(self, heading.section)
    if sign != 0 {
      terms.push(Term { heading: at, is_subtracted: is_subtracted != (sign < 0) })
    }
  }

  terms
}

pub fn net_surplus(books: Books) -> Shillings {
  claim result == Total.surplus.amount(books)

  ratios.total(Total.surplus.terms(books.chart), books)
}

pub fn total_equity(books: Books) -> Shillings {
  claim result == Total.equity.amount(books)

  ratios.total(Total.equity.terms(books.chart), books)
}

// What an accountant means by each total.
pub spec fn Total.amount(self, books: Books) -> Int {
  income = -net_debits(books, :income)
  expenses = net_debits(books, :expenses)
  match self {
    :assets => net_debits(books, :assets)
    :liabilities => -net_debits(books, :liabilities)
    :equity => -net_debits(books, :equity) + income - expenses
    :income => income
    :expenses => expenses
    :surplus => income - expenses
  }
}

// Debits less credits, over all of a section's headings.
spec fn net_debits(books: Books, section: Section) -> Int {
  net_debits_before(books.balances.size, books, section)
}

spec fn net_debits_before(end: Int, books: Books, section: Section) -> Int {
  range_list(0, end).sum(at => {
    if books.chart.headings.get(at)?.section == section { books.balances[at] } else { 0 }
  })
}

// Total assets are total liabilities plus total equity, as a ratio would add each of them up.
pub proof fn balance_sheet_balances(books: Books) {
  claim exact_total(Total.assets.terms(books.chart), books)
    == exact_total(Total.liabilities.terms(books.chart), books)
      + exact_total(Total.equity.terms(books.chart), books)

  sections_cover_books(books.balances.size, books)
}

// The same terms still balance after any amount of any remedy.
pub proof fn balance_sheet_balances_after(books: Books, remedy: Remedy, amount: Amount) {
  require books.chart == remedy.per_hundred.chart

  claim if remedy.apply(books, amount) returns changed {
    exact_total(Total.assets.terms(books.chart), changed)
      == exact_total(Total.liabilities.terms(books.chart), changed)
        + exact_total(Total.equity.terms(books.chart), changed)
  }

  if remedy.apply(books, amount) returns changed { balance_sheet_balances(changed) }
}

// A move among equity headings, such as from the surplus heading to reserves, earns nothing.
pub proof fn equity_moves_keep_totals(books: Books, remedy: Remedy, amount: Amount) {
  require books.chart == remedy.per_hundred.chart
  require every at, share in remedy.per_hundred.balances {
    share == 0 or books.chart.headings[at].section is :equity
  }

  claim if remedy.apply(books, amount) returns changed {
    Total.surplus.amount(changed) == Total.surplus.amount(books)
      and Total.equity.amount(changed) == Total.equity.amount(books)
  }

  if remedy.apply(books, amount) returns changed {
    end = books.balances.size
    section_is_kept(end, :assets, books, changed)
    section_is_kept(end, :liabilities, books, changed)
    section_is_kept(end, :income, books, changed)
    section_is_kept(end, :expenses, books, changed)
    sections_cover_books(end, books)
    sections_cover_books(end, changed)
  }
}

// Whatever else it does, a remedy that draws on the surplus doesn't change the year's surplus.
pub proof fn handing_out_keeps_surplus(books: Books, remedy: Remedy, amount: Amount) {
  require books.chart == remedy.per_hundred.chart
  require books.chart.surplus_heading is some(at) and remedy.per_hundred.balances[at] > 0

  claim if remedy.apply(books, amount) returns changed {
    Total.surplus.amount(changed) == Total.surplus.amount(books)
  }

  if remedy.apply(books, amount) returns changed {
    section_is_kept(books.balances.size, :income, books, changed)
    section_is_kept(books.balances.size, :expenses, books, changed)
  }
}

// Nor does any remedy that names no income or expenses.
pub proof fn other_moves_keep_surplus(books: Books, remedy: Remedy, amount: Amount) {
  require books.chart == remedy.per_hundred.chart

  claim if remedy.apply(books, amount) returns changed
      and every at, heading in books.chart.headings {
        heading.section is not :income | :expenses or remedy.per_hundred.balances[at] == 0
      } {
    Total.surplus.amount(changed) == Total.surplus.amount(books)
  }

  if remedy.apply(books, amount) returns changed and every at, heading in books.chart.headings {
    heading.section is not :income | :expenses or remedy.per_hundred.balances[at] == 0
  } {
    section_is_kept(books.balances.size, :income, books, changed)
    section_is_kept(books.balances.size, :expenses, books, changed)
  }
}
