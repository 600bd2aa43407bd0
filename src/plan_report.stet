// Reports on each step of a plan, on the plan as a whole, and on its goals.
part of report

pub fn plan_report(policy: Policy, books: Books, plan: Plan) -> Text {
  tried = try_plan(policy, books, plan)
  var text = line("Plan: {plan.name}")
  for at, step in plan.steps {
    text += "\n" + step_report(policy, books_after(tried.steps[..at], books), step, at + 1)
  }

  text += "\n" + line("The whole plan") + comparison(policy, tried.entry, tried.before, tried.after)
  verdicts = verdict_lines(policy, plan, tried)
  if verdicts.is_empty() { text } else { text + "\n" + verdicts.join("") }
}

// What a trial or a search would report, under the step's own title.
fn step_report(policy: Policy, books: Books, step: Step, number: Int) -> Text {
  body = match step.extent {
    :amount(amount) => proposal(policy, books, step.remedy, amount)
    :goal(goal) => finding(policy, books, step.remedy, look_up(goal, policy))
  }

  line("Step {number}: {step.remedy.name}") + body
}

fn verdict_lines(policy: Policy, plan: Plan, tried: PlanTrial) -> List<Text> {
  var lines = List<Text>()
  for at, step in plan.steps {
    :goal(goal) = step.extent else continue
    name = subject(look_up(goal, policy))
    verdict = if tried.goals_met[at] == true { "met" } else { "not met" }
    lines.push(line("Step {at + 1}'s goal, {name} at {goal.band}, is {verdict}."))
  }

  lines
}
