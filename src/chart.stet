// The report headings that a cooperative's accounts are grouped under.

// `sign` turns a balance of debits less credits into the amount that a report shows.
pub table Section | title: Str              | sign: Int {
  assets          | "Assets"                | 1
  liabilities     | "Liabilities"           | -1
  equity          | "Equity before surplus" | -1
  income          | "Income"                | -1
  expenses        | "Expenses"              | 1
}

// A deduction, such as a loan loss allowance, normally stands on the other side from its section.
pub data Heading { name: Text, section: Section, is_deduction: Bool = false }

// Balances, ratios and remedies refer to a heading by its position here.
pub data Chart {
  headings: List<Heading>,
  surplus_heading: Size? = none,  // The year's surplus will be closed into it.
} where can_take_surplus(headings, surplus_heading)

fn can_take_surplus(headings: [Heading], position: Size?) -> Bool {
  heading = headings.get(position else return true) else return false
  heading.section is :equity and not heading.is_deduction
}

pub fn Chart.find(self, name: Str) -> Size? {
  claim if result is some(at) { at < @headings.size and @headings[at].name == name }

  @headings.find_where(heading => heading.name == name)
}
