// Tries several remedies in turn, each on the figures that the earlier ones left.
part plan_meaning

import ./books { Books }
import ./files/input { InputError, invalid }
import ./findings { Finding, find_sum }
import ./goals { Goal, look_up }
import ./grading { Grade, grade }
import ./money { Amount }
import ./policy { Policy }
import ./remedies {
  Remedy, debits_surplus_heading, names_income_or_expenses, other_moves_keep_surplus,
}
import ./rounding { round_up }
import ./totals { Total }
import ./trials { Effect, Trial, effects_between, try_remedy }

// How much of its remedy a step takes.
pub type Extent = amount(Amount) | goal(Goal)

pub data Step { remedy: Remedy, extent: Extent }

pub data Plan { name: Text, steps: List<Step> }

pub data PlanTrial {
  steps: List<Trial>,  // What each step took, and what that did.
  books: Books,        // As they would be after the last step.
  entry: Books,        // Each heading's net change.
  before: Grade,
  after: Grade,
  effects: List<Effect>,   // One for each of the policy's measures.
  goals_met: List<Bool?>,  // One for each step. It's none if the step has no goal.
}

// What a step did. If it has a goal, `finding` says how its sum was chosen.
pub data TakenStep { trial: Trial, finding: Finding? = none }

pub fn try_plan(policy: Policy, books: Books, plan: Plan) -> PlanTrial {
  require books.chart == policy.chart
  require plan.steps.all(step => step.remedy.per_hundred.chart == policy.chart)

  // Each step starts from the figures that the one before it left.
  claim if succeeds {
    result.steps.size == plan.steps.size and every at, step in plan.steps {
      take_step(policy, books_before(at, result.steps, books), step) returns alone
        and alone.trial == result.steps[at]
    }
  }

  // The whole plan is the difference between the supplied figures and the last step's.
  claim if succeeds {
    result.books == books_before(plan.steps.size, result.steps, books)
      and result.before == grade(policy, books)
      and result.after == grade(policy, result.books)
      and every at, change in result.entry.balances {
        change == result.books.balances[at] - books.balances[at]
      }
  }

  // A goal is met exactly when the final figures reach it.
  claim if succeeds { judges_goals(result, policy, plan) }

  // Nothing is used twice, however many steps draw on it.
  claim if succeeds {
    every trial in result.steps { overdraws_nothing(books, trial.books) }
  }

  claim if succeeds { is_surplus_covered(result.steps, books) }

  sum_up(policy, books, plan, take_steps(policy, books, plan.steps))
}

// Compares the supplied figures with those that the steps leave.
pub fn sum_up(
  policy: Policy,
  supplied: Books,
  plan: Plan,
  take taken: List<TakenStep>,
) -> PlanTrial {
  claim if succeeds { judges_goals(result, policy, plan) }

  final = books_after(taken, supplied)
  (before, after) = (grade(policy, supplied), grade(policy, final))
  PlanTrial {
    steps: into_trials(taken),
    books: final,
    entry: final.minus(supplied),
    before,
    after,
    effects: effects_between(before, after),
    goals_met: plan.steps.map(step => step_meets_goal(policy, final, step)),
  }
}

// `map` would copy each trial, with its books and both its grades.
fn into_trials(take taken: List<TakenStep>) -> List<Trial> {
  claim result == trials_of(old taken)

  var trials = List<Trial>()
  for step in take taken { trials.push(step.trial) }
  trials
}

// The figures that these steps leave, if they start from `supplied`.
pub fn books_after(taken: [TakenStep], supplied: Books) -> Books {
  claim result == books_before(taken.size, trials_of(taken), supplied)

  if taken.last() is some(last) { last.trial.books } else { supplied }
}

// `at` counts from zero, and the treasurer counts from one.
pub fn fault_in_step(at: Size, reason: Str) -> InputError { invalid("step {at + 1}: {reason}") }

// A surplus that has been handed out mustn't be lost afterward. This goes by the remedies alone, so
// that whether an order is allowed doesn't depend on the figures.
fn check_order(policy: Policy, steps: [Step]) {
  require steps.all(step => step.remedy.per_hundred.chart == policy.chart)

  claim succeeds == is_in_order(steps)

  surplus_heading = policy.chart.surplus_heading else return
  var is_handed_out = false
  for at, step in steps {
    invariant is_handed_out == any earlier in steps[..at] { earlier.hands_out_surplus() }

    if is_handed_out and names_income_or_expenses(step.remedy.per_hundred) {
      name = policy.chart.headings[surplus_heading].name
      cause = "an earlier step debits the surplus heading \"{name}\""
      fail fault_in_step(at, "{cause}, so this one can't name income or expenses")
    }

    if debits_surplus_heading(step.remedy.per_hundred) { is_handed_out = true }
  }
}

// Checks the steps' order, and takes each in turn. If one can't be taken, the error names it.
pub fn take_steps(policy: Policy, books: Books, steps: [Step]) -> List<TakenStep> {
  require books.chart == policy.chart
  require steps.all(step => step.remedy.per_hundred.chart == policy.chart)

  claim if succeeds {
    result.size == steps.size and every at, step in steps {
      take_step(policy, books_before(at, trials_of(result), books), step) returns alone
        and alone == result[at]
    }
  }

  claim if succeeds {
    every step in result { overdraws_nothing(books, step.trial.books) }
  }

  claim if succeeds { is_surplus_covered(trials_of(result), books) }

  if steps.is_empty() { fail invalid("a plan needs at least one step") }
  check_order(policy, steps)

  var taken = List<TakenStep>()
  for at, step in steps {
    invariant taken.size == at
    invariant every done in 0..at {
      take_step(policy, books_before(done, trials_of(taken), books), steps[done]) returns earlier
        and earlier == taken[done]
    }

    invariant every done in 0..at {
      if draws_on_surplus(books_before(done, trials_of(taken), books), taken[done].trial.books) {
        steps[done].hands_out_surplus()
      }
    }

    next = take_step(policy, books_after(taken, books), step) catch e {
      fail fault_in_step(at, "{e}")
    }

    taken.push(next)
  }

  taken
}

pub fn take_step(policy: Policy, books: Books, step: Step) -> TakenStep {
  require books.chart == policy.chart, books.chart == step.remedy.per_hundred.chart

  claim if succeeds {
    try_remedy(policy, books, step.remedy, result.trial.amount) returns trial
      and trial == result.trial
  }

  // A given amount is refused just when it's more than there is.
  claim if step.extent is :amount(given) {
    succeeds == step.remedy.allows(books, given) and (fails or result.trial.amount == given)
  }

  // A goal that the policy knows is never refused.
  claim if step.extent is :goal(goal) and look_up(goal, policy) returns aim {
    succeeds
      and result.trial.amount == match aim.amount_needed(policy, books, step.remedy) {
        some(exact) => round_up(policy, books, step.remedy, aim, exact).sum_to_take(exact)
        none => step.remedy.available(books) else 0
      }
  }

  claim if succeeds { overdraws_nothing(books, result.trial.books) }
  claim if succeeds and draws_on_surplus(books, result.trial.books) {
    step.hands_out_surplus() and surplus_left(result.trial.books) >= 0
  } by {
    other_moves_keep_surplus(books, step.remedy, result.trial.amount)
  }

  claim if succeeds and not step.changes_surplus() and surplus_left(books) >= 0 {
    surplus_left(result.trial.books) >= 0
  } by {
    other_moves_keep_surplus(books, step.remedy, result.trial.amount)
  }

  remedy = step.remedy
  match step.extent {
    :amount(given) => TakenStep { trial: try_remedy(policy, books, remedy, given) }
    :goal(goal) => {
      finding = find_sum(policy, books, remedy, look_up(goal, policy))
      TakenStep { trial: try_remedy(policy, books, remedy, finding.sum()), finding }
    }
  }
}

fn step_meets_goal(policy: Policy, books: Books, step: Step) -> Bool? {
  :goal(goal) = step.extent else return none
  look_up(goal, policy).is_met(policy, books)
}
