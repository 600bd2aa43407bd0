import sim
import tasks

const example_policy: Str = embed "example/policy.json"
const example_totals: Str = embed "example/totals.csv"
const example_remedy: Str = embed "example/retain-surplus.json"

data Cooperative { policy: Policy, books: Books, remedy: Remedy }

// Reads the example's totals and remedy under this policy.
fn example_under(policy_json: Str) -> Cooperative {
  policy = read_policy(policy_json)
  books = Books(policy.chart, read_accounts(example_totals, policy.chart))
  Cooperative { policy, books, remedy: read_remedy(example_remedy, policy.chart) }
}

const example: Cooperative = example_under(example_policy)

fn needed(measure: Text?, band: Str) -> Amount? {
  amount_needed(example.policy, example.books, example.remedy, Goal { measure, band })
}

test "a goal is looked up in the policy" {
  expect needed("Reserves to assets", "Weak") == 0
  expect needed("Reserves to assets", "Fair") == 6_250_000
  expect needed("Reserves to assets", "Strong") is none
  expect needed("Reserves to assets", each("Distressed", "Good")) fails InputError { .. }
}

test "a search of another chart's books stops, and doesn't give a wrong amount" {
  sim.allow_panics(1)
  other = example_under(example_policy.replace(`"Shares", "Reserves"`, `"Reserves", "Shares"`))
  goal = Goal { measure: "Reserves to assets", band: "Fair" }
  expect tasks.isolated(
    () => amount_needed(example.policy, other.books, other.remedy, goal)
  ) fails tasks.StopReport { .. }
}

test "the example is graded" {
  graded = grade(example.policy, example.books)
  expect graded.overall.map(band => example.policy.bands[band]) == "Weak"
}

test "a goal without a measure is for the overall band" {
  expect needed(none, "Fair") == 6_250_000
  expect needed(none, "Strong") is none
}

test "the amount needed stays exact, and a plan takes the rounded sum" {
  Cooperative { policy, books, .. } = example
  remedy = Remedy { ..example.remedy, round_to: 500_000 }
  goal = Goal { band: "Fair" }
  expect amount_needed(policy, books, remedy, goal) == 6_250_000

  plan = Plan { name: "A plan", steps: [Step { remedy, extent: :goal(goal) }] }
  expect try_plan(policy, books, plan).steps == [try_remedy(policy, books, remedy, 6_500_000)]
}
