// Reports on each step of a plan, on the plan as a whole_plan, and on its goals.
part of report

pub fn plan_report(policy: Policy, books: Books, plan: Plan) -> Text {
  // It ends by comparing the supplied figures with the final ones, and then has only the verdicts.
  claim if succeeds
      and try_plan(policy, books, plan) returns whole_plan
      and verdict_lines(policy, plan, whole_plan) returns goal_lines {
    result.ends_with(
      comparison(
        policy, whole_plan.entry, books, whole_plan.books, whole_plan.before, whole_plan.after,
      ) + if goal_lines == "" { "" } else { "\n" + goal_lines }
    )
  }

  // Each step is reported on the figures that the one before it left.
  claim if succeeds and try_plan(policy, books, plan) returns whole_plan {
    every at, step in plan.steps {
      step_report(policy, books_before(at, whole_plan.steps, books), step, at + 1) returns told
        and result.contains(told)
    }
  }

  // It says of each goal whether the final figures reach it.
  claim if succeeds and try_plan(policy, books, plan) returns whole_plan {
    every at, step in plan.steps {
      if step.extent is :goal(goal) and look_up(goal, policy) returns aim {
        result.contains(verdict(at + 1, subject(aim), goal.band, aim.is_shown_by(whole_plan.after)))
      }
    }
  }

  tried = try_plan(policy, books, plan)
  var text = line("Plan: {plan.name}") + step_reports(policy, books, plan, tried)
  text += "\n" + line("The whole plan")
  text += comparison(policy, tried.entry, books, tried.books, tried.before, tried.after)
  verdicts = verdict_lines(policy, plan, tried)
  if verdicts.is_empty() { text } else { text + "\n" + verdicts }
}

fn step_reports(policy: Policy, books: Books, plan: Plan, tried: PlanTrial) -> Text {
  claim if succeeds {
    every at, step in plan.steps {
      step_report(policy, books_before(at, tried.steps, books), step, at + 1) returns told
        and result.contains(told)
    }
  }

  var text = ""
  for at, step in plan.steps {
    invariant every done in 0..at {
      step_report(
        policy,
        books_before(done, tried.steps, books),
        plan.steps[done],
        done + 1,
      ) returns told and text.contains(told)
    }

    text += "\n" + step_report(policy, books_after(tried.steps[..at], books), step, at + 1)
  }

  text
}

// What a trial or a search would report, under the step's own title.
fn step_report(policy: Policy, books: Books, step: Step, number: Int) -> Text {
  // It ends with the outcome of the very sum that the step takes.
  claim if succeeds and take_step(policy, books, step) returns taken and taken.amount > 0 {
    result.ends_with(outcome(policy, books, step.remedy, taken))
  }

  body = match step.extent {
    :amount(amount) =>
      proposal(policy, books, step.remedy, try_remedy(policy, books, step.remedy, amount))
    :goal(goal) => finding(policy, books, step.remedy, look_up(goal, policy))
  }

  line("Step {number}: {step.remedy.name}") + body
}

fn verdict_lines(policy: Policy, plan: Plan, tried: PlanTrial) -> Text {
  claim if succeeds {
    every at, step in plan.steps {
      if step.extent is :goal(goal) and look_up(goal, policy) returns aim {
        result.contains(verdict(at + 1, subject(aim), goal.band, tried.goals_met[at] == true))
      }
    }
  }

  var text = ""
  for at, step in plan.steps {
    invariant every done in 0..at {
      if plan.steps[done].extent is :goal(earlier) and look_up(earlier, policy) returns aim {
        text.contains(verdict(done + 1, subject(aim), earlier.band, tried.goals_met[done] == true))
      }
    }

    :goal(goal) = step.extent else continue
    text += verdict(at + 1, subject(look_up(goal, policy)), goal.band, tried.goals_met[at] == true)
  }

  text
}

fn verdict(number: Int, name: Str, band: Str, is_met: Bool) -> Text {
  claim result == line(verdict_in_words(number, name, band, is_met))

  line("Step {number}'s goal, {name} at {band}, is {if is_met { "met" } else { "not met" }}.")
}
