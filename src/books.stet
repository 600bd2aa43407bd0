// Checks that closing totals balance, and groups them under report headings.
import ./chart { Chart }
import ./money { Amount, Shillings, ugx }

// One line of a trial balance. `heading` is a position in the chart.
pub data Account { heading: Size, debit: Amount = 0, credit: Amount = 0 }

pub data Unbalanced { debits: Shillings, credits: Shillings }

pub Unbalanced is Shown {
  fn text(self) -> Text {
    gap = (@debits - @credits).abs()
    "debits of {ugx(@debits)} and credits of {ugx(@credits)} differ by {ugx(gap)}"
  }
}

// Figures that balance. Only Books can be graded, and only this module can make them.
pub type Books {
  pub readonly chart: Chart,
  pub readonly balances: List<Shillings>,  // Debits less credits, for each heading.
}
  claim @balances.size == @chart.headings.size
  claim @balances.sum() == 0

pub fn Books.new(chart: Chart, accounts: [Account]) -> Books {
  require accounts.all(account => account.heading < chart.headings.size)

  claim succeeds
    == (accounts.sum(account => account.debit) == accounts.sum(account => account.credit))
  claim if succeeds {
    result.chart == chart and every heading, balance in result.balances {
      balance == accounts.sum(account => if account.heading == heading {
        account.debit - account.credit
      } else {
        0
      })
    }
  }

  debits = accounts.sum(account => i128(account.debit))
  credits = accounts.sum(account => i128(account.credit))
  if debits != credits { fail Unbalanced { debits, credits } }

  var balances = List<Shillings>.filled(chart.headings.size, 0)
  for account in accounts { balances[account.heading] += account.debit - account.credit }
  Books { chart, balances }
}

// The amount that a report shows for a heading. It's negative if the balance is on the unusual
// side, as with an overdrawn bank account or accumulated losses.
pub fn Books.amount(self, heading: Size) -> Shillings {
  @balances[heading] * @chart.headings[heading].section.sign
}
