// A small cooperative for the library's tests.
import ./books { Account, Books }
import ./chart { Chart, Heading, Section }
import ./policy { Measure, Policy, Standard }
import ./ratios { Formula, Percent, Target, Term }
import ./remedies { Remedy }

pub table Line | section: Section {
  cash         | :assets
  equipment    | :assets
  savings      | :liabilities
  dividends    | :liabilities
  reserves     | :equity
  interest     | :income
  costs        | :expenses
}

pub fn Line.position(self) -> Size { Int(self) }

pub fn small_chart() -> Chart {
  Chart { headings: Line.all.map(line => Heading { name: line.name, section: line.section }) }
}

// Makes books from debits, which are positive, and credits. Reserves take up the difference.
pub fn books_of(balances: [(Line, Int)]) -> Books {
  var accounts = balances.map(((line, balance)) => account(line, balance))
  accounts.push(account(:reserves, -balances.sum(((_, balance)) => balance)))
  Books(small_chart(), accounts)
}

pub fn account(line: Line, balance: Int) -> Account {
  Account { heading: line.name, debit: max(balance, 0), credit: max(-balance, 0) }
}

pub fn terms(lines: [Line]) -> List<Term> { lines.map(line => Term { heading: line.position() }) }

pub const weak = 0
pub const fair = 1
pub const strong = 2

pub fn policy_of(measures: [Measure]) -> Policy {
  Policy { chart: small_chart(), bands: ["Weak", "Fair", "Strong"], measures }
}

// A measure of one heading against total assets, where more is better.
pub fn share_of_assets(line: Line, fair_from: Percent, strong_from: Percent) -> Measure {
  Measure {
    name: "{line.name} to assets",
    formula: Formula { numerator: terms([line]), denominator: terms([:cash, :equipment]) },
    standards: [
      Standard { band: strong, target: Target { at_least: strong_from } },
      Standard { band: fair, target: Target { at_least: fair_from } },
    ],
  }
}

pub fn remedy_of(per_hundred: [(Line, Int)]) -> Remedy {
  Remedy { name: "A remedy", per_hundred: books_of(per_hundred) }
}

pub fn retain_surplus() -> Remedy { remedy_of([(:dividends, 100), (:reserves, -100)]) }

pub fn sell_equipment(percent: Int) -> Remedy {
  remedy_of([(:cash, percent), (:costs, 100 - percent), (:equipment, -100)])
}

pub fn take_deposits() -> Remedy { remedy_of([(:cash, 100), (:savings, -100)]) }

pub fn repay_savers() -> Remedy { remedy_of([(:savings, 100), (:cash, -100)]) }

// The same figures, if the year's surplus will be closed into reserves.
pub fn closing_to_reserves(books: Books) -> Books {
  chart = Chart { ..books.chart, surplus_heading: Line.reserves.position() }
  Books(chart, Line.all.map(line => account(line, Int(books.balances[line.position()]))))
}

pub fn surplus_remedy(per_hundred: [(Line, Int)]) -> Remedy {
  Remedy { name: "A remedy", per_hundred: closing_to_reserves(books_of(per_hundred)) }
}
