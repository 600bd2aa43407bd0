import ./books { Account }
import ./chart { Heading }
import ./fixtures { books_of, sell_equipment }
import ./ratios { Formula }

// Assets, liabilities, equity, income, expenses and surplus, as a ratio would add them up.
fn all_totals(books: Books) -> List<Int> {
  Total.all.map(total => {
    formula = Formula { numerator: total.terms(books.chart), denominator: [] }
    Int(formula.ratio(books).numerator)
  })
}

test "a sale at a loss takes the same from total assets and from total equity" {
  books =
    books_of([(:cash, 100), (:equipment, 900), (:savings, -700), (:interest, -90), (:costs, 40)])
  expect all_totals(books) == [1000, 700, 300, 90, 40, 50]
  expect all_totals(sell_equipment(50).apply(books, 333)) == [833, 700, 133, 90, 207, -117]
}

test "a section's headings may be scattered, missing or on the unusual side" {
  headings: List<(Text, Section)> = [("Cash", :assets), ("Rent", :expenses), ("Bank", :assets)]
  chart = Chart { headings: headings.map(((name, section)) => Heading { name, section }) }
  books = Books(chart, [
    Account { heading: "Cash", debit: 5 },
    Account { heading: "Rent", debit: 25 },
    Account { heading: "Bank", credit: 30 },
  ])

  expect all_totals(books) == [-25, 0, -25, 0, 25, -25]
  expect all_totals(Books(Chart { headings: [] }, [])) == [0, 0, 0, 0, 0, 0]
}
