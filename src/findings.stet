// Chooses the sum that a remedy takes for a goal, in a search and in a plan's step alike.
import ./books { Books }
import ./goals { Aim }
import ./money { Amount }
import ./policy { Policy }
import ./remedies { Remedy }
import ./rounding { Rounding, round_up }

// What a search made of a goal. It keeps all that a report needs to explain the sum.
pub data Finding { aim: Aim, reach: Reach }

// `available` is none if nothing limits the remedy.
pub type Reach = within_reach(exact: Amount, rounded: Rounding) | out_of_reach(available: Amount?)

pub fn find_sum(policy: Policy, books: Books, remedy: Remedy, aim: Aim) -> Finding {
  require books.chart == policy.chart, books.chart == remedy.per_hundred.chart

  // It never asks for more than there is.
  claim if aim.belongs_to(policy) { remedy.allows(books, result.sum()) }

  reach: Reach = match aim.amount_needed(policy, books, remedy) {
    some(exact) => :within_reach(exact, round_up(policy, books, remedy, aim, exact))
    none => :out_of_reach(remedy.available(books))
  }

  Finding { aim, reach }
}

// If no amount is enough, it's all that's available, or nothing if there's no limit.
pub fn Finding.sum(self) -> Amount {
  match @reach {
    :within_reach(exact, rounded) => rounded.sum_to_take(exact)
    :out_of_reach(available) => available else 0
  }
}
