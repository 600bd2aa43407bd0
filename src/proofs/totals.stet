// Why a total can be built up a heading at a time, why the totals balance, and why each depends
// only on its own sections.
part of totals

// What the headings before `end` add to the total.
spec fn Total.amount_before(self, end: Int, books: Books) -> Int {
  income = -net_debits_before(end, books, :income)
  expenses = net_debits_before(end, books, :expenses)
  match self {
    :assets => net_debits_before(end, books, :assets)
    :liabilities => -net_debits_before(end, books, :liabilities)
    :equity => -net_debits_before(end, books, :equity) + income - expenses
    :income => income
    :expenses => expenses
    :surplus => income - expenses
  }
}

// Each heading is in just one section.
proof fn sections_cover_books(end: Int, books: Books) {
  require 0 <= end <= books.balances.size

  claim books.balances[..end].sum()
    == net_debits_before(end, books, :assets)
      + net_debits_before(end, books, :liabilities)
      + net_debits_before(end, books, :equity)
      + net_debits_before(end, books, :income)
      + net_debits_before(end, books, :expenses)

  if end > 0 { sections_cover_books(end - 1, books) }
}

proof fn section_is_kept(end: Int, section: Section, books: Books, changed: Books) {
  require agree_on(section, books, changed), 0 <= end <= books.balances.size

  claim net_debits_before(end, changed, section) == net_debits_before(end, books, section)

  if end > 0 { section_is_kept(end - 1, section, books, changed) }
}
