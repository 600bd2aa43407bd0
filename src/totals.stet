// The totals that a ratio can name as it would a heading.
part proofs/totals

import ./books { Books }
import ./chart { Chart, Section }
import ./money { Shillings }
import ./ratios { Term, exact_total }

// As on a balance sheet, total equity includes the year's surplus.
pub table Total | title: Str {
  assets        | "Total assets"
  liabilities   | "Total liabilities"
  equity        | "Total equity"
  income        | "Total income"
  expenses      | "Total expenses"
  surplus       | "Net surplus"
}

table sign_in(total: Total, section: Section) -> Int {
  :assets             | :assets      => 1
  :liabilities        | :liabilities => 1
  :equity             | :equity      => 1
  :income             | :income      => 1
  :expenses           | :expenses    => 1
  :equity or :surplus | :income      => 1
  :equity or :surplus | :expenses    => -1
  _                   | _            => 0
}

pub fn find_total(name: Str) -> Total? {
  claim result == total_named(name)

  Total.all.first_where(total => total.title == name)
}

pub spec fn total_named(name: [u8]) -> Total? {
  if name == "Total assets" { return :assets }
  if name == "Total liabilities" { return :liabilities }
  if name == "Total equity" { return :equity }
  if name == "Total income" { return :income }
  if name == "Total expenses" { return :expenses }
  if name == "Net surplus" { return :surplus }
  none
}

// The headings that make up this total.
pub fn Total.terms(self, chart: Chart, is_subtracted: Bool = false) -> List<Term> {
  // This holds for any figures, so no heading is left out, counted twice or given the wrong sign.
  claim every books: Books {
    if books.chart == chart {
      exact_total(result, books) == if is_subtracted { -@amount(books) } else { @amount(books) }
    }
  }

  var terms = List<Term>()
  for at, heading in chart.headings {
    invariant every books: Books {
      if books.chart == chart {
        exact_total(terms, books)
          == if is_subtracted { -@amount_before(at, books) } else { @amount_before(at, books) }
      }
    }

    sign = sign_in(self, heading.section)
    if sign != 0 {
      terms.push(Term { heading: at, is_subtracted: is_subtracted != (sign < 0) })
    }
  }

  terms
}

pub fn net_surplus(books: Books) -> Shillings {
  claim result == Total.surplus.amount(books)

  ratios.total(Total.surplus.terms(books.chart), books)
}

pub fn total_equity(books: Books) -> Shillings {
  claim result == Total.equity.amount(books)

  ratios.total(Total.equity.terms(books.chart), books)
}

// What an accountant means by each total.
pub spec fn Total.amount(self, books: Books) -> Int {
  income = -net_debits(books, :income)
  expenses = net_debits(books, :expenses)
  match self {
    :assets => net_debits(books, :assets)
    :liabilities => -net_debits(books, :liabilities)
    :equity => -net_debits(books, :equity) + income - expenses
    :income => income
    :expenses => expenses
    :surplus => income - expenses
  }
}

// Debits less credits, over all of a section's headings.
spec fn net_debits(books: Books, section: Section) -> Int {
  net_debits_before(books.balances.size, books, section)
}

spec fn net_debits_before(end: Int, books: Books, section: Section) -> Int {
  range_list(0, end).sum(at => {
    if books.chart.headings.get(at)?.section == section { books.balances[at] } else { 0 }
  })
}

// Total assets are total liabilities plus total equity, as a ratio would add each of them up.
pub proof fn balance_sheet_balances(books: Books) {
  claim exact_total(Total.assets.terms(books.chart), books)
    == exact_total(Total.liabilities.terms(books.chart), books)
      + exact_total(Total.equity.terms(books.chart), books)

  sections_cover_books(books.balances.size, books)
}

// Every heading of the section has the same balance in both.
pub spec fn agree_on(section: Section, books: Books, other: Books) -> Bool {
  other.chart == books.chart and every at, heading in books.chart.headings {
    heading.section != section or other.balances[at] == books.balances[at]
  }
}

// The year's surplus depends only on income and expenses.
pub proof fn same_surplus(books: Books, other: Books) {
  claim if agree_on(:income, books, other) and agree_on(:expenses, books, other) {
    Total.surplus.amount(other) == Total.surplus.amount(books)
  }
}

// Total equity depends only on assets and liabilities, since the books balance.
pub proof fn same_equity(books: Books, other: Books) {
  claim if agree_on(:assets, books, other) and agree_on(:liabilities, books, other) {
    Total.equity.amount(other) == Total.equity.amount(books)
  } by {
    section_is_kept(books.balances.size, :assets, books, other)
    section_is_kept(books.balances.size, :liabilities, books, other)
    sections_cover_books(books.balances.size, books)
    sections_cover_books(books.balances.size, other)
  }
}
