// Rounds the amount that a goal needs up to a sum that a meeting can vote.
import ./books { Books }
import ./goals { Aim }
import ./money { Amount, Shillings }
import ./policy { Policy }
import ./remedies { Remedy }

// What comes of rounding an exact amount. Each `sum` is the next multiple of `round_to`.
pub type Rounding =
  | already_round
  | rounded_up(sum: Amount)
  | unavailable(sum: Shillings, most: Amount)
  | misses_goal(sum: Amount)

// More of a remedy isn't always there to take, and isn't always enough, since a band can rise and
// then fall again.
pub fn round_up(policy: Policy, books: Books, remedy: Remedy, aim: Aim, exact: Amount) -> Rounding {
  require books.chart == policy.chart, books.chart == remedy.per_hundred.chart

  excess = exact % remedy.round_to
  if excess == 0 { return :already_round }

  multiple = i128(exact - excess) + remedy.round_to
  most = remedy.available(books) else Int.max_value()
  if multiple > most { return :unavailable(multiple, most) }

  sum = Int(multiple)
  changed = remedy.apply(books, sum) catch _ { panic("the sum is available") }
  if aim.is_met(policy, changed) { :rounded_up(sum) } else { :misses_goal(sum) }
}

// The exact amount stands unless it was rounded up.
pub fn Rounding.sum_to_take(self, exact: Amount) -> Amount {
  if self is :rounded_up(sum) { sum } else { exact }
}
