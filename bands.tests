import sim
import tasks

const example_policy: Str = embed "example/policy.json"
const example_totals: Str = embed "example/totals.csv"
const example_remedy: Str = embed "example/retain-surplus.json"

fn needed(policy: Policy, chart: Chart, band: Str) -> Amount? {
  books = Books(chart, read_accounts(example_totals, chart))
  goal = Goal { measure: "Reserves to assets", band }
  amount_needed(policy, books, read_remedy(example_remedy, chart), goal)
}

test "a goal is looked up in the policy" {
  policy = read_policy(example_policy)
  expect needed(policy, policy.chart, "Weak") == 0
  expect needed(policy, policy.chart, "Fair") == 6_250_000
  expect needed(policy, policy.chart, "Strong") is none
  expect needed(policy, policy.chart, each("Distressed", "Good")) fails InputError { .. }
}

test "a search of another chart's books stops, and doesn't give a wrong amount" {
  sim.allow_panics(1)
  policy = read_policy(example_policy)
  other = read_policy(example_policy.replace(`"Shares", "Reserves"`, `"Reserves", "Shares"`))
  expect tasks.isolated(() => needed(policy, other.chart, "Fair")) fails tasks.StopReport { .. }
}

test "the example is graded" {
  policy = read_policy(example_policy)
  graded = grade(policy, Books(policy.chart, read_accounts(example_totals, policy.chart)))
  expect graded.overall.map(band => policy.bands[band]) == "Weak"
}

test "a goal without a measure is for the overall band" {
  policy = read_policy(example_policy)
  books = Books(policy.chart, read_accounts(example_totals, policy.chart))
  remedy = read_remedy(example_remedy, policy.chart)
  expect amount_needed(policy, books, remedy, Goal { band: "Fair" }) == 6_250_000
  expect amount_needed(policy, books, remedy, Goal { band: "Strong" }) is none
}

test "the amount needed stays exact, and a plan takes the rounded sum" {
  policy = read_policy(example_policy)
  books = Books(policy.chart, read_accounts(example_totals, policy.chart))
  remedy = Remedy { ..read_remedy(example_remedy, policy.chart), round_to: 500_000 }
  goal = Goal { band: "Fair" }
  expect amount_needed(policy, books, remedy, goal) == 6_250_000

  plan = Plan { name: "A plan", steps: [Step { remedy, extent: :goal(goal) }] }
  expect try_plan(policy, books, plan).steps == [try_remedy(policy, books, remedy, 6_500_000)]
}
