import sim
import tasks
import ./books { Account }
import ./chart { Chart, Heading, Section }
import ./fixtures {
  Line, books_of, closing_to_reserves, remedy_of, retain_surplus, sell_equipment, surplus_remedy,
  take_deposits,
}

fn sample() -> Books {
  books_of([(:cash, 100), (:equipment, 900), (:dividends, -50)])
}

test "a sale at a loss balances when its shares aren't whole shillings" {
  expect sell_equipment(50).apply(sample(), 333)
    == books_of([(:cash, 266), (:equipment, 567), (:costs, 167), (:dividends, -50)])
}

test "a remedy can empty a heading, but not overdraw it" {
  expect retain_surplus().apply(sample(), 50) == books_of([(:cash, 100), (:equipment, 900)])
  expect retain_surplus().apply(sample(), 51) fails TooMuch { amount: 51, available: 50 }
}

test "the tightest limit decides how much is available" {
  expect Remedy { ..retain_surplus(), at_most: 20 }.available(sample()) == 20
  expect Remedy { ..retain_surplus(), at_most: 70 }.available(sample()) == 50
  expect remedy_of([(:cash, -30), (:equipment, -70), (:costs, 100)]).available(sample()) == 333
  expect take_deposits().available(sample()) is none
}

test "an overdrawn heading can be paid into, but not drawn on" {
  overdrawn = books_of([(:cash, -100), (:equipment, 900)])
  expect sell_equipment(100).available(overdrawn) == 900
  expect remedy_of([(:cash, -100), (:equipment, 100)]).available(overdrawn) == 0
}

// A deduction has this debit, or a credit if that's negative, which is posted against cash. Members
// have also paid `cash` for shares.
fn books_with_deduction(section: Section, debit: Int, cash: Amount = 0) -> Books {
  chart = Chart {
    headings: [
      Heading { name: "Deduction", section, is_deduction: true },
      Heading { name: "Cash", section: :assets },
      Heading { name: "Shares", section: :equity },
    ],
  }

  Books(chart, [
    Account { heading: "Deduction", debit: max(debit, 0), credit: max(-debit, 0) },
    Account { heading: "Cash", debit: cash + max(-debit, 0), credit: max(debit, 0) },
    Account { heading: "Shares", credit: cash },
  ])
}

test "a deduction of any section holds what stands on the other side, and can always be added to" {
  section = each(Section.all)
  other_side = if section is :assets | :expenses { -1 } else { 1 }
  (balance, holds) = each((70, 70), (0, 0), (-70, 0))
  books = books_with_deduction(section, other_side * balance, cash: 1000)
  use_up = Remedy { name: "Use", per_hundred: books_with_deduction(section, -other_side * 100) }
  add = Remedy {
    name: "Add",
    per_hundred: books_with_deduction(section, other_side * 100),
    at_most: 500,
  }

  expect use_up.available(books) == holds
  expect add.available(books) == 500
}

test "the surplus heading holds its balance plus the year's surplus, or else nothing" {
  (balance, surplus, holds) =
    each((0, 50, 50), (30, 50, 80), (-30, 50, 20), (-60, 50, 0), (30, -10, 20), (30, -40, 0))
  books = closing_to_reserves(books_of([
    (:cash, balance + surplus),
    (:interest, -100 - surplus),
    (:costs, 100),
  ]))
  declare_dividend = surplus_remedy([(:dividends, -100)])
  expect declare_dividend.available(books) == holds
  expect declare_dividend.apply(books, holds).amount(Line.reserves.position()) == balance - holds

  // Crediting it has no limit, and may go with an expense.
  expect surplus_remedy([(:costs, 100)]).available(books) is none
}

test "a remedy that hands out the surplus and changes it can't be built by hand either" {
  sim.allow_panics(1)
  line = (each(Line.interest, Line.costs), each(2, -2))
  expect tasks.isolated(() => surplus_remedy([(:dividends, -100), line])) fails tasks.StopReport {
    ..,
  }
}

test "nor can one that has no line or side of 100%" {
  sim.allow_panics(1)
  share = each(0, 10, 99, 101)
  expect tasks.isolated(() => remedy_of([(:dividends, share)])) fails tasks.StopReport { .. }
}
