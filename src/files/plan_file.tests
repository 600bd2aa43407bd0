import ../fixtures { small_chart, take_deposits }

const deposits =
  `"remedy": {"name": "A remedy", "debit": {"cash": 100}, "credit": {"savings": 100}}`

// The first step is sound, and the second has these fields.
fn plan_with(fields: Str) -> Text {
  `{"name": "Grow", "steps": [{` + deposits + `, "amount": 5}, {` + fields + "}]}"
}

fn complaint(text: Str) -> Text {
  _ = read_plan(text, small_chart()) catch e { return e.message }
  "accepted"
}

test "a step has an amount, a measure's goal or the overall band's" {
  (fields, extent) = each(
    (`"amount": 0`, Extent.amount(0)),
    (`"measure": "Cash", "band": "Fair"`, Extent.goal(Goal { measure: "Cash", band: "Fair" })),
    (`"band": "Fair"`, Extent.goal(Goal { band: "Fair" })),
  )

  remedy = take_deposits()
  expect read_plan(plan_with("{deposits}, {fields}"), small_chart())
    == Plan { name: "Grow", steps: [Step { remedy, extent: :amount(5) }, Step { remedy, extent }] }
}

test "a step can't have both an amount and any part of a goal" {
  goal = each(`"band": "Fair"`, `"measure": "Cash"`, `"measure": "Cash", "band": "Fair"`)
  expect complaint(plan_with("{deposits}, \"amount\": {each(0, 5)}, {goal}"))
    == "step 2: it has an amount, so it can't also have a measure or a band"
}

test "a step needs an amount or a band" {
  expect complaint(plan_with(deposits + each("", `, "measure": "Cash"`, `, "amount": null`)))
    == "step 2: it needs an amount or a band"
}

test "a remedy's fault names its step" {
  (right, wrong, reason) = each(
    ("cash", "gold", `the policy has no heading "gold"`),
    (`"cash": 100`, `"cash": 99`, "the remedy doesn't balance: it debits 99% and credits 100%"),
    (`"cash": 100`, `"cash": 0`, `"remedy.debit.cash": must be 1 to 1000000`),
    (`"cash": 100`, `"cash": 50, "cash": 50`, `"remedy.debit.cash": appears twice`),
    (`"debit"`, `"round_to": 0, "debit"`, `"remedy.round_to": must be at least 1`),
  )
  expect complaint(plan_with(deposits.replace(right, wrong) + `, "amount": 5`))
    == "step 2: {reason}"
}

test "a step that can't be decoded is named" {
  expect complaint(plan_with(`"amount": 5`)) == `step 2: "remedy": is needed`
  expect complaint(`{"name": "Grow", "steps": [7]}`) == "step 1: it must be an object"

  amount = each("-1", "1.5", `"5"`, "9223372036854775808")
  expect complaint(plan_with("{deposits}, \"amount\": {amount}")).starts_with(`step 2: "amount": `)
}

test "an unknown field is refused, in a step, its remedy or the plan" {
  sound = plan_with(deposits + `, "amount": 5`)
  expect complaint(sound) == "accepted"
  expect complaint(sound.replace("5}]", `5, "at_most": 9}]`)).starts_with(`step 2: "at_most": `)
  expect complaint(sound.replace(`"debit"`, `"fee": 1, "debit"`))
    .starts_with(`step 1: "remedy.fee": `)
  expect complaint(sound.replace(`"steps"`, `"year": 2026, "steps"`)).contains("isn't allowed here")
}
