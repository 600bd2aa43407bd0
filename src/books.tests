import ./fixtures { Line, account, books_of, small_chart }

test "figures that are one shilling out, either way, are refused" {
  credits = each(999_999, 1_000_001)
  accounts = [account(:cash, 1_000_000), account(:savings, -credits)]
  expect Books(small_chart(), accounts) fails Unbalanced { debits: 1_000_000, .. }
}

test "accounts under one heading are netted, as depreciation is against equipment" {
  books = books_of([(:equipment, 900), (:equipment, -200), (:savings, -1000)])
  expect books.amount(Line.equipment.position()) == 700
  expect books.amount(Line.savings.position()) == 1000
  expect books.amount(Line.reserves.position()) == -300
  expect books.amount(Line.cash.position()) == 0
}

test "the largest amounts add up exactly" {
  most = Int.max_value()
  debit = account(:cash, most)
  credit = account(:savings, -most)
  books = Books(small_chart(), [debit, debit, credit, credit])
  expect books.amount(Line.cash.position()) == i128(most) * 2
  expect Books(small_chart(), [debit, debit, account(:cash, 2)]) fails Unbalanced { credits: 0, .. }
}
