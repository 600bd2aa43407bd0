// Tries several remedies in turn, each on the figures that the earlier ones left.
import ./books { Books }
import ./files/input { InputError, invalid }
import ./goals { Goal, look_up }
import ./grading { Grade, grade }
import ./money { Amount }
import ./policy { Policy }
import ./remedies { Remedy, debits_surplus_heading, names_income_or_expenses }
import ./trials { Effect, Trial, effects_between, try_remedy }

// How much of its remedy a step takes.
pub type Extent = amount(Amount) | goal(Goal)

pub data Step { remedy: Remedy, extent: Extent }

pub data Plan { name: Text, steps: List<Step> }

pub data PlanTrial {
  steps: List<Trial>,  // What each step took, and what that did.
  books: Books,        // As they would be after the last step.
  entry: Books,        // Each heading's net change.
  before: Grade,
  after: Grade,
  effects: List<Effect>,   // One for each of the policy's measures.
  goals_met: List<Bool?>,  // One for each step. It's none if the step has no goal.
}

pub fn try_plan(policy: Policy, books: Books, plan: Plan) -> PlanTrial {
  require books.chart == policy.chart
  require plan.steps.all(step => step.remedy.per_hundred.chart == policy.chart)

  if plan.steps.is_empty() { fail invalid("a plan needs at least one step") }
  check_order(policy, plan.steps)

  steps = take_steps(policy, books, plan.steps)
  final = books_after(steps, books)
  (before, after) = (grade(policy, books), grade(policy, final))
  PlanTrial {
    steps,
    books: final,
    entry: final.minus(books),
    before,
    after,
    effects: effects_between(before, after),
    goals_met: plan.steps.map(step => step_meets_goal(policy, final, step)),
  }
}

// The figures that these steps leave, if they start from `supplied`.
pub fn books_after(taken: [Trial], supplied: Books) -> Books {
  if taken.last() is some(last) { last.books } else { supplied }
}

// `at` counts from zero, and the treasurer counts from one.
pub fn fault_in_step(at: Size, reason: Str) -> InputError { invalid("step {at + 1}: {reason}") }

// A surplus that has been handed out mustn't be lost afterward. This goes by the remedies alone, so
// that whether an order is allowed doesn't depend on the figures.
fn check_order(policy: Policy, steps: [Step]) {
  surplus_heading = policy.chart.surplus_heading else return
  var is_handed_out = false
  for at, step in steps {
    if is_handed_out and names_income_or_expenses(step.remedy.per_hundred) {
      name = policy.chart.headings[surplus_heading].name
      cause = "an earlier step debits the surplus heading \"{name}\""
      fail fault_in_step(at, "{cause}, so this one can't name income or expenses")
    }

    if debits_surplus_heading(step.remedy.per_hundred) { is_handed_out = true }
  }
}

fn take_steps(policy: Policy, books: Books, steps: [Step]) -> List<Trial> {
  var taken = List<Trial>()
  for at, step in steps {
    trial = take_step(policy, books_after(taken, books), step) catch e {
      fail fault_in_step(at, "{e}")
    }

    taken.push(trial)
  }

  taken
}

fn take_step(policy: Policy, books: Books, step: Step) -> Trial {
  remedy = step.remedy
  amount = match step.extent {
    :amount(given) => given
    :goal(goal) =>
      look_up(goal, policy).amount_needed(policy, books, remedy) else remedy.available(books) else 0
  }

  try_remedy(policy, books, remedy, amount)
}

fn step_meets_goal(policy: Policy, books: Books, step: Step) -> Bool? {
  :goal(goal) = step.extent else return none
  look_up(goal, policy).is_met(policy, books)
}
