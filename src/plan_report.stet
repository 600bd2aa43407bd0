// Reports on each step of a plan, on the plan as a whole, and on its goals.
part of report

pub fn plan_report(policy: Policy, books: Books, plan: Plan) -> Text {
  // It ends by comparing the supplied figures with the final ones, and then has only the verdicts.
  claim if succeeds
      and try_plan(policy, books, plan) returns whole_plan
      and verdict_lines(policy, plan, whole_plan) returns goal_lines {
    result.ends_with(
      comparison(
        policy, whole_plan.entry, books, whole_plan.books, whole_plan.before, whole_plan.after,
      ) + if goal_lines == "" { "" } else { "\n" + goal_lines }
    )
  }

  // Each step is reported on the figures that the one before it left.
  claim if succeeds and try_plan(policy, books, plan) returns whole_plan {
    every at, step in plan.steps {
      start = books_before(at, whole_plan.steps, books)
      take_step(policy, start, step) returns alone
        and result.contains(step_report(policy, start, step.remedy, alone, at + 1))
    }
  }

  // It says of each goal whether the final figures reach it.
  claim if succeeds and try_plan(policy, books, plan) returns whole_plan {
    every at, step in plan.steps {
      if step.extent is :goal(goal) and look_up(goal, policy) returns aim {
        result.contains(verdict(at + 1, subject(aim), goal.band, aim.is_shown_by(whole_plan.after)))
      }
    }
  }

  // These are the two halves of try_plan, whose PlanTrial doesn't keep the steps' findings.
  taken = take_steps(policy, books, plan.steps)
  var text = line("Plan: {plan.name}") + step_reports(policy, books, plan, taken)
  tried = sum_up(policy, books, plan, taken)
  prove if try_plan(policy, books, plan) returns whole_plan {
    identical(whole_plan.after, tried.after)
  }

  text += "\n" + line("The whole plan")
  text += comparison(policy, tried.entry, books, tried.books, tried.before, tried.after)
  verdicts = verdict_lines(policy, plan, tried)
  prove every at, step in plan.steps {
    if step.extent is :goal(goal) and look_up(goal, policy) returns aim {
      verdicts.contains(verdict(at + 1, subject(aim), goal.band, aim.is_shown_by(tried.after)))
    }
  }

  if verdicts.is_empty() { text } else { text + "\n" + verdicts }
}

fn step_reports(policy: Policy, books: Books, plan: Plan, taken: [TakenStep]) -> Text {
  spec trials = trials_of(taken)
  claim every at, step in plan.steps {
    result.contains(
      step_report(policy, books_before(at, trials, books), step.remedy, taken[at], at + 1)
    )
  }

  var text = ""
  for at, step in plan.steps {
    invariant every done in 0..at {
      start = books_before(done, trials, books)
      text.contains(step_report(policy, start, plan.steps[done].remedy, taken[done], done + 1))
    }

    text += "\n"
      + step_report(policy, books_after(taken[..at], books), step.remedy, taken[at], at + 1)
  }

  text
}

// What a trial or a search would report, under the step's own title.
fn step_report(
  policy: Policy,
  books: Books,
  remedy: Remedy,
  taken: TakenStep,
  number: Int,
) -> Text {
  // It ends with the outcome of the very sum that the step took.
  claim if taken.trial.amount > 0 {
    result.ends_with(outcome(policy, books, remedy, taken.trial))
  }

  step_title = line("Step {number}: {remedy.name}")
  finding = taken.finding else return step_title + proposal(policy, books, remedy, taken.trial)
  opening = step_title + finding_lines(policy, finding)
  if taken.trial.amount == 0 { return opening }

  opening + outcome(policy, books, remedy, taken.trial)
}

fn verdict_lines(policy: Policy, plan: Plan, tried: PlanTrial) -> Text {
  claim if succeeds {
    every at, step in plan.steps {
      if step.extent is :goal(goal) and look_up(goal, policy) returns aim {
        result.contains(verdict(at + 1, subject(aim), goal.band, tried.goals_met[at] == true))
      }
    }
  }

  var text = ""
  for at, step in plan.steps {
    invariant every done in 0..at {
      if plan.steps[done].extent is :goal(earlier) and look_up(earlier, policy) returns aim {
        text.contains(verdict(done + 1, subject(aim), earlier.band, tried.goals_met[done] == true))
      }
    }

    :goal(goal) = step.extent else continue
    text += verdict(at + 1, subject(look_up(goal, policy)), goal.band, tried.goals_met[at] == true)
  }

  text
}

fn verdict(number: Int, name: Str, band: Str, is_met: Bool) -> Text {
  claim result == line(verdict_in_words(number, name, band, is_met))

  line("Step {number}'s goal, {name} at {band}, is {if is_met { "met" } else { "not met" }}.")
}
