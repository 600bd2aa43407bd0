// Reports on each step of a plan, on the plan as a whole, and on its goals.
part of report

pub fn plan_report(policy: Policy, books: Books, plan: Plan) -> Text {
  // It shows every move that the plan makes as a whole.
  claim if succeeds and try_plan(policy, books, plan) returns whole_plan {
    result.contains(moves(policy, whole_plan.before, whole_plan.after))
  }

  // It says of each goal whether the final figures reach it.
  claim if succeeds and try_plan(policy, books, plan) returns whole_plan {
    every at, step in plan.steps {
      if step.extent is :goal(goal) and look_up(goal, policy) returns aim {
        result.contains(verdict(at + 1, subject(aim), goal.band, aim.is_shown_by(whole_plan.after)))
      }
    }
  }

  tried = try_plan(policy, books, plan)
  var text = line("Plan: {plan.name}")
  for at, step in plan.steps {
    text += "\n" + step_report(policy, books_after(tried.steps[..at], books), step, at + 1)
  }

  text += "\n" + line("The whole plan") + comparison(policy, tried.entry, tried.before, tried.after)
  verdicts = verdict_lines(policy, plan, tried)
  if verdicts.is_empty() { text } else { text + "\n" + verdicts }
}

// What a trial or a search would report, under the step's own title.
fn step_report(policy: Policy, books: Books, step: Step, number: Int) -> Text {
  body = match step.extent {
    :amount(amount) => proposal(policy, books, step.remedy, amount)
    :goal(goal) => finding(policy, books, step.remedy, look_up(goal, policy))
  }

  line("Step {number}: {step.remedy.name}") + body
}

fn verdict_lines(policy: Policy, plan: Plan, tried: PlanTrial) -> Text {
  var text = ""
  for at, step in plan.steps {
    invariant every done in 0..at {
      if plan.steps[done].extent is :goal(earlier) and look_up(earlier, policy) returns aim {
        text.contains(verdict(done + 1, subject(aim), earlier.band, tried.goals_met[done] == true))
      }
    }

    :goal(goal) = step.extent else continue
    text += verdict(at + 1, subject(look_up(goal, policy)), goal.band, tried.goals_met[at] == true)
  }

  text
}

fn verdict(number: Int, name: Str, band: Str, is_met: Bool) -> Text {
  claim result == line(verdict_in_words(number, name, band, is_met))

  line("Step {number}'s goal, {name} at {band}, is {if is_met { "met" } else { "not met" }}.")
}
