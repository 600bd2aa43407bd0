// Rounds the amount that a goal needs up to a sum that a meeting can vote.
import ./books { Books }
import ./goals { Aim, found_amount_reaches }
import ./money { Amount, Shillings }
import ./policy { Policy }
import ./remedies { Remedy }
import ./trials { try_remedy }

// What comes of rounding an exact amount. Each `sum` is the next multiple of `round_to`.
pub type Rounding =
  | already_round
  | rounded_up(sum: Amount)
  | unavailable(sum: Shillings, most: Amount)
  | misses_goal(sum: Amount)

// More of a remedy isn't always there to take, and isn't always enough, since a band can rise and
// then fall again.
pub fn round_up(policy: Policy, books: Books, remedy: Remedy, aim: Aim, exact: Amount) -> Rounding {
  require books.chart == policy.chart, books.chart == remedy.per_hundred.chart

  claim (result is :already_round) == (exact % remedy.round_to == 0)

  // The next multiple is passed over only if a trial of it is refused, or doesn't show the band.
  claim if aim.belongs_to(policy) {
    match result {
      :already_round => true
      :rounded_up(next) => is_next_multiple(next, exact, remedy.round_to)
        and remedy.allows(books, next)
        and if try_remedy(policy, books, remedy, next) returns trial {
          aim.is_shown_by(trial.after)
        }
      :unavailable(next, _) => is_next_multiple(next, exact, remedy.round_to)
        and (next > Int.max_value() or not remedy.allows(books, next))
      :misses_goal(next) => is_next_multiple(next, exact, remedy.round_to)
        and if try_remedy(policy, books, remedy, next) returns trial {
          not aim.is_shown_by(trial.after)
        }
    }
  }

  excess = exact % remedy.round_to
  if excess == 0 { return :already_round }

  multiple = i128(exact - excess) + remedy.round_to
  most = remedy.available(books) else Int.max_value()
  if multiple > most { return :unavailable(multiple, most) }

  sum = Int(multiple)
  changed = books.plus(remedy.entry(sum))
  if aim.is_met(policy, changed) { :rounded_up(sum) } else { :misses_goal(sum) }
}

spec fn is_next_multiple(sum: Int, exact: Int, unit: Int) -> Bool {
  unit > 0 and sum % unit == 0 and sum - unit < exact < sum
}

// The exact amount stands unless it was rounded up.
pub fn Rounding.sum_to_take(self, exact: Amount) -> Amount {
  claim if self is :rounded_up(sum) { result == sum } else { result == exact }

  if self is :rounded_up(sum) { sum } else { exact }
}

// Whatever `round_to` is, the meeting is never asked for a sum that isn't there or wouldn't do.
pub proof fn sum_to_take_is_enough(policy: Policy, books: Books, remedy: Remedy, aim: Aim) {
  require books.chart == policy.chart, books.chart == remedy.per_hundred.chart
  require aim.belongs_to(policy)

  claim if aim.amount_needed(policy, books, remedy) returns some(exact)
      and round_up(policy, books, remedy, aim, exact) returns rounded {
    sum = rounded.sum_to_take(exact)
    remedy.allows(books, sum)
      and if try_remedy(policy, books, remedy, sum) returns trial { aim.is_shown_by(trial.after) }
  }

  found_amount_reaches(policy, books, remedy, aim)
}
