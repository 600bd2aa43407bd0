// A remedy is a journal entry whose amount is still to be chosen.
part remedy_totals

import ./books { Books, debits_in }
import ./money { Amount, RoundingUnit, Shillings, ugx }
import ./ratios { exact_total }
import ./totals { Total, balance_sheet_balances, net_surplus, same_equity, same_surplus }

pub data Remedy {
  name: Text,
  // The entry for an amount of 100 shillings. A sale at 80% of book value credits equipment with
  // 100, and debits cash with 80 and losses with 20.
  per_hundred: Books,
  at_most: Amount? = none,
  round_to: RoundingUnit = 1,  // An amount that's found for a goal goes up to a multiple of this.
} where shows_amount(per_hundred) and not spends_and_changes_surplus(per_hundred)

// A remedy's amount has to be there to read in its entry, as one line or as each side's total.
pub fn shows_amount(per_hundred: Books) -> Bool {
  per_hundred.debits() == 100 or per_hundred.balances.any(line => line == 100 or line == -100)
}

// Such an entry would move the very surplus that limits it.
pub fn spends_and_changes_surplus(entry: Books) -> Bool {
  debits_surplus_heading(entry) and names_income_or_expenses(entry)
}

pub fn debits_surplus_heading(entry: Books) -> Bool {
  entry.chart.surplus_heading is some(at) and entry.balances[at] > 0
}

pub fn names_income_or_expenses(entry: Books) -> Bool {
  for at, heading in entry.chart.headings {
    if heading.section is :income | :expenses and entry.balances[at] != 0 { return true }
  }

  false
}

pub data TooMuch { amount: Amount, available: Amount }

pub TooMuch is Shown {
  fn text(self) -> Text {
    "the remedy can go up to {ugx(@available)}, but not {ugx(@amount)}"
  }
}

// The largest amount that the remedy can have: its own limit, or what the headings that it draws on
// hold. It's none if nothing limits the remedy, as when members buy new shares.
pub fn Remedy.available(self, books: Books) -> Amount? {
  require books.chart == @per_hundred.chart

  claim every amount: Amount { @allows(books, amount) == (amount <= (result else amount)) }

  var available = @at_most
  for heading in 0..books.balances.size {
    invariant every amount: Amount {
      (amount <= (available else amount))
        == (amount <= (@at_most else amount)
          and every done in 0..heading { @is_covered(books, done, amount) })
    }

    if @limit_from(books, heading) is some(limit) { available = min(limit, available else limit) }
  }

  available
}

// It's none if the remedy doesn't draw on the heading, or if that holds enough for any Amount.
fn Remedy.limit_from(self, books: Books, heading: Size) -> Amount? {
  require books.chart == @per_hundred.chart

  claim every amount: Amount {
    @is_covered(books, heading, amount) == (amount <= (result else amount))
  }

  drawn = -normal_balance(@per_hundred, heading)
  if drawn <= 0 { return none }

  surplus = if books.chart.surplus_heading == heading { net_surplus(books) } else { 0 }
  Amount.of(max(normal_balance(books, heading) + surplus, 0) * 100 / drawn)
}

// A heading's balance on the side where it normally stands.
fn normal_balance(books: Books, heading: Size) -> Shillings {
  amount = books.amount(heading)
  if books.chart.headings[heading].is_deduction { -amount } else { amount }
}

pub spec fn Remedy.allows(self, books: Books, amount: Int) -> Bool {
  amount <= (@at_most else amount)
    and every heading in 0..books.balances.size { @is_covered(books, heading, amount) }
}

// The heading holds all that this much of the remedy would take from it.
spec fn Remedy.is_covered(self, books: Books, heading: Int, amount: Int) -> Bool {
  listed = books.chart.headings[heading]
  (debited, balance) = (amount * @per_hundred.balances[heading], books.balances[heading])
  if books.chart.surplus_heading == heading {
    debited <= max(Total.surplus.amount(books) - balance, 0) * 100
  } else if (listed.section is :assets | :expenses) != listed.is_deduction {
    -debited <= max(balance, 0) * 100
  } else {
    debited <= max(-balance, 0) * 100
  }
}

pub fn Remedy.entry(self, amount: Amount) -> Books {
  // Each line is less than a shilling from its exact percentage of the amount.
  claim result.chart == @per_hundred.chart and every at, line in result.balances {
    -100 < 100 * line - amount * @per_hundred.balances[at] < 100
  }

  // The treasurer posts the very sum that she reads out, as one line or as each side's total.
  claim debits_in(result.balances) == amount
    or any line in result.balances { line == amount or line == -amount }
  claim if debits_in(@per_hundred.balances) == 100 { debits_in(result.balances) == amount }

  @per_hundred.scaled(amount)
}

// Returns the books as they would be after this much of the remedy.
pub fn Remedy.apply(self, books: Books, amount: Amount) -> Books fails TooMuch {
  require books.chart == @per_hundred.chart

  claim succeeds == @allows(books, amount)

  // Each heading moves by its line of the entry, and by nothing else.
  claim if succeeds {
    result.chart == books.chart and every at, balance in result.balances {
      balance == books.balances[at] + @entry(amount).balances[at]
    }
  }

  // No heading but the surplus heading crosses from the side where it normally stands, and one
  // that's already across doesn't get worse. A deduction normally shows as a negative amount.
  claim if succeeds {
    every at, heading in books.chart.headings {
      if books.chart.surplus_heading != at
          and books.amount(at) returns before
          and result.amount(at) returns after {
        if heading.is_deduction { after <= max(before, 0) } else { after >= min(before, 0) }
      }
    }
  }

  // The surplus heading may go below zero, but only as far as the year's surplus will cover.
  claim if succeeds and books.chart.surplus_heading is some(at) {
    handed_out = result.balances[at] - books.balances[at]
    handed_out <= max(Total.surplus.amount(books) - books.balances[at], 0)
  }

  if @available(books) is some(available) and amount > available {
    fail TooMuch { amount, available }
  }

  books.plus(@entry(amount))
}
