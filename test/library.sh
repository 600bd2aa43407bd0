#!/bin/sh
# Adds the library to a new program, as a user would, and runs README.md's example there.
set -eu

project=$(cd "$(dirname "$0")/.." && pwd)
user=$(mktemp -d)
trap 'rm -rf "$user"' EXIT
cd "$user"

stet new . tool empty
stet add "$project" coop/bands
cp "$project"/example/* src/
sed -n '/^```stet$/,/^```$/p' "$project/README.md" | grep -v '^```' > src/mend.stet

cat > src/main.stet <<'END'
import ./mend { follow_plan, mend_reserves }

const policy: Str = embed "policy.json"
const totals: Str = embed "totals.csv"
const remedy: Str = embed "retain-surplus.json"
const plan: Str = embed "plan.json"

fn main() {
  trial = mend_reserves(policy, totals, remedy) else panic("no amount was found")
  Console.print("{trial.amount} {trial.effects}")
  whole = follow_plan(policy, totals, plan)
  Console.print("{whole.steps.map(step => step.amount)} {whole.goals_met.count(met => met == true)}")
}
END

stet run > out
expected='6250000 [helped, unchanged, unchanged, unchanged, unchanged, harmed]
[7500000, 6100000] 2'
test "$(cat out)" = "$expected" || { echo "expected '$expected', but got: $(cat out)"; exit 1; }
