// Checks that closing totals balance, and groups them under report headings.
import ./chart { Chart }
import ./money { Amount, Shillings, ugx }

// One line of a trial balance. It names its heading, so it means the same under any chart.
pub data Account { heading: Text, debit: Amount = 0, credit: Amount = 0 }

pub data Unbalanced { debits: Shillings, credits: Shillings }

pub Unbalanced is Shown {
  fn text(self) -> Text {
    gap = (@debits - @credits).abs()
    "debits of {ugx(@debits)} and credits of {ugx(@credits)} differ by {ugx(gap)}"
  }
}

// Figures that balance. Only Books can be graded, and only this module can make them.
pub type Books {
  pub readonly chart: Chart,
  pub readonly balances: List<Shillings>,  // Debits less credits, for each heading.
}
  claim @balances.size == @chart.headings.size
  claim @balances.sum() == 0

pub fn Books.new(chart: Chart, accounts: [Account]) -> Books fails Unbalanced {
  require accounts.all(account => chart.find(account.heading) is not none)

  claim succeeds
    == (accounts.sum(account => account.debit) == accounts.sum(account => account.credit))
  claim if succeeds {
    result.chart == chart and every heading, balance in result.balances {
      balance == accounts.sum(account => if chart.find(account.heading) == heading {
        account.debit - account.credit
      } else {
        0
      })
    }
  }

  debits = accounts.sum(account => i128(account.debit))
  credits = accounts.sum(account => i128(account.credit))
  if debits != credits { fail Unbalanced { debits, credits } }

  var balances = List<Shillings>.filled(chart.headings.size, 0)
  for account in accounts {
    heading = chart.find(account.heading) else panic("every account's heading is in the chart")
    balances[heading] += account.debit - account.credit
  }

  Books { chart, balances }
}

// The amount that a report shows for a heading. It's negative if the balance is on the unusual
// side, as with an overdrawn bank account or accumulated losses.
pub fn Books.amount(self, heading: Size) -> Shillings {
  spec is_debit_side = @chart.headings[heading].section is :assets | :expenses
  claim result == if is_debit_side { @balances[heading] } else { -@balances[heading] }

  @balances[heading] * @chart.headings[heading].section.sign
}

// What each side comes to, since the credits are the same.
pub fn Books.debits(self) -> Shillings {
  claim result == debits_in(@balances)

  @balances.sum(balance => max(balance, 0))
}

pub spec fn debits_in(balances: [Shillings]) -> Int { balances.sum(balance => max(balance, 0)) }

spec fn credits_in(balances: [Shillings]) -> Int { debits_in(balances) - balances.sum() }

// Returns these books after a journal entry. An entry has to balance too, so it's also a Books.
pub fn Books.plus(self, entry: Books) -> Books {
  require entry.chart == @chart

  claim result.chart == @chart
  claim every at, balance in result.balances { balance == @balances[at] + entry.balances[at] }

  balances = List.filled_by(@balances.size, at => @balances[at] + entry.balances[at])
  Books { chart: @chart, balances }
}

// Returns the one journal entry that turns the earlier books into these.
pub fn Books.minus(self, earlier: Books) -> Books {
  require earlier.chart == @chart

  claim result.chart == @chart
  claim every at, balance in result.balances { balance == @balances[at] - earlier.balances[at] }

  balances = List.filled_by(@balances.size, at => @balances[at] - earlier.balances[at])
  Books { chart: @chart, balances }
}

// Takes every balance as a percentage of `amount`, in whole shillings. Rounding each balance by
// itself could lose a shilling, so it's their running total that's rounded, which ends at zero. It
// takes all the debits first, so that each side's total is rounded just once.
pub fn Books.scaled(self, amount: Amount) -> Books {
  claim result.chart == @chart
  claim every at, balance in result.balances { -100 < 100 * balance - amount * @balances[at] < 100 }

  claim every at, balance in result.balances { balance == @scaled_balance(at, amount) }
  claim debits_in(result.balances) == rounded_share(debits_in(@balances), amount)

  // The running total climbs from zero through the debits, and comes back down through the credits.
  debits = @debits()
  var balances = List<Shillings>(), climbing: Shillings = 0, falling = debits
  for done, balance in @balances {
    invariant balances.size == done and climbing == debits_in(@balances[..done])
    invariant falling == debits - credits_in(@balances[..done])
    invariant debits_in(balances) == rounded_share(climbing, amount)
    invariant credits_in(balances) == rounded_share(debits, amount) - rounded_share(falling, amount)

    // Most headings have no line in an entry, and a search scales it a hundred times.
    if balance == 0 {
      balances.push(0)
      continue
    }

    before = if balance > 0 { climbing } else { falling }
    after = before + balance
    balances.push((after * amount).floor_div(100) - (before * amount).floor_div(100))
    if balance > 0 { climbing = after } else { falling = after }
  }

  Books { chart: @chart, balances }
}

pub spec fn Books.scaled_balance(self, at: Int, amount: Int) -> Int {
  before = @posted_before(at)
  rounded_share(before + @balances[at], amount) - rounded_share(before, amount)
}

// The debits less the credits of the lines that are printed above this one.
pub spec fn Books.posted_before(self, at: Int) -> Int {
  earlier = @balances[..at]
  if @balances[at] > 0 { debits_in(earlier) } else { debits_in(@balances) - credits_in(earlier) }
}

pub spec fn rounded_share(percent: Int, amount: Int) -> Int { (percent * amount).floor_div(100) }
