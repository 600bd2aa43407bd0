import ./books { Account }
import ./chart { Heading }
import ./fixtures { books_of, sell_equipment }
import ./ratios { Formula }

// Assets, liabilities, equity, income, expenses and surplus, as a ratio would add them up.
fn all_totals(books: Books) -> List<Int> {
  Total.all.map(total => {
    formula = Formula { numerator: total.terms(books.chart), denominator: [] }
    Int(formula.ratio(books).numerator)
  })
}

test "a sale at a loss takes the same from total assets and from total equity" {
  books =
    books_of([(:cash, 100), (:equipment, 900), (:savings, -700), (:interest, -90), (:costs, 40)])
  expect all_totals(books) == [1000, 700, 300, 90, 40, 50]
  expect all_totals(sell_equipment(50).apply(books, 333)) == [833, 700, 133, 90, 207, -117]
}

test "a section's headings may be scattered, missing or on the unusual side" {
  sections: List<Section> = [:assets, :expenses, :assets]
  chart = Chart { headings: sections.map(section => Heading { name: section.name, section }) }
  books = Books(chart, [
    Account { heading: 0, debit: 5 },
    Account { heading: 1, debit: 25 },
    Account { heading: 2, credit: 30 },
  ])

  expect all_totals(books) == [-25, 0, -25, 0, 25, -25]
  expect all_totals(Books(Chart { headings: [] }, [])) == [0, 0, 0, 0, 0, 0]
}
