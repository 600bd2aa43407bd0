// A small cooperative for the library's tests.
import ./books { Account, Books }
import ./chart { Chart, Heading, Section }
import ./ratios { Term }

pub table Line | section: Section {
  cash         | :assets
  equipment    | :assets
  savings      | :liabilities
  dividends    | :liabilities
  reserves     | :equity
  interest     | :income
  costs        | :expenses
}

pub fn Line.position(self) -> Size { Int(self) }

pub fn small_chart() -> Chart {
  Chart { headings: Line.all.map(line => Heading { name: line.name, section: line.section }) }
}

// Makes books from debits, which are positive, and credits. Reserves take up the difference.
pub fn books_of(balances: [(Line, Int)]) -> Books {
  var accounts = balances.map(((line, balance)) => account(line, balance))
  accounts.push(account(:reserves, -balances.sum(((_, balance)) => balance)))
  Books(small_chart(), accounts)
}

pub fn account(line: Line, balance: Int) -> Account {
  Account { heading: line.position(), debit: max(balance, 0), credit: max(-balance, 0) }
}

pub fn terms(lines: [Line]) -> List<Term> { lines.map(line => Term { heading: line.position() }) }
