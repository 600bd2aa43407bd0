// What has to hold of a plan's steps, and of the figures that they leave.
part of plans

pub spec fn trials_of(taken: [TakenStep]) -> [Trial] { taken.map(step => step.trial) }

// The figures that the step at this position starts from.
pub spec fn books_before(at: Int, taken: [Trial], supplied: Books) -> Books {
  if 0 < at <= taken.size { taken[at - 1].books } else { supplied }
}

// Each goal is called met just when the final grade shows its band. Other steps have no verdict.
spec fn judges_goals(tried: PlanTrial, policy: Policy, plan: Plan) -> Bool {
  tried.goals_met.size == plan.steps.size and every at, step in plan.steps {
    match step.extent {
      :amount(_) => tried.goals_met[at] is none
      :goal(goal) =>
        look_up(goal, policy) returns aim and tried.goals_met[at] == aim.is_shown_by(tried.after)
    }
  }
}

// No heading but the surplus heading has crossed from the side where it normally stands, and one
// that was already across is no worse.
spec fn overdraws_nothing(before: Books, after: Books) -> Bool {
  after.chart == before.chart and every at, heading in before.chart.headings {
    (from, to) = (before.balances[at], after.balances[at])
    is_debit_side = (heading.section is :assets | :expenses) != heading.is_deduction
    before.chart.surplus_heading == at
      or if is_debit_side { to >= min(from, 0) } else { to <= max(from, 0) }
  }
}

// If any step drew on the surplus heading, the final figures still cover all that was handed out.
spec fn is_surplus_covered(taken: [Trial], supplied: Books) -> Bool {
  every at, trial in taken {
    if draws_on_surplus(books_before(at, taken, supplied), trial.books) {
      surplus_left(books_before(taken.size, taken, supplied)) >= 0
    }
  }
}

spec fn draws_on_surplus(before: Books, after: Books) -> Bool {
  surplus_debits(after) > surplus_debits(before)
}

// The surplus heading's balance plus the year's surplus.
spec fn surplus_left(books: Books) -> Int { Total.surplus.amount(books) - surplus_debits(books) }

spec fn surplus_debits(books: Books) -> Int {
  at = books.chart.surplus_heading else return 0
  books.balances.get(at) else 0
}

spec fn is_in_order(steps: [Step]) -> Bool {
  every later in 0..steps.size {
    every earlier in 0..later {
      not (steps[earlier].hands_out_surplus() and steps[later].changes_surplus())
    }
  }
}

spec fn Step.hands_out_surplus(self) -> Bool { surplus_debits(@remedy.per_hundred) > 0 }

spec fn Step.changes_surplus(self) -> Bool {
  entry = @remedy.per_hundred
  any at, heading in entry.chart.headings {
    heading.section is :income | :expenses and entry.balances[at] != 0
  }
}
