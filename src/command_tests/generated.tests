// Draws cooperatives and writes their files, for the tests that hold the command to the model.
import json
import random
import server/scenarios { run_command, write_file }
import ../model { Ledger, PolicyFile, RemedyFile, band_name, draw_ledger, draw_policy, draw_remedy }
import ./refusals { lack_of_target, misuse_of, refusal }

pub fn write_cooperative(edit rng: random.Rng) -> (PolicyFile, Ledger) {
  policy = write_policy(edit rng)
  ledger = draw_ledger(edit rng, policy.deductions)
  write_file("totals.csv", ledger.to_csv())
  (policy, ledger)
}

// Draws a policy, expects each critical rule that can't be passed to be refused, and takes it out.
fn write_policy(edit rng: random.Rng) -> PolicyFile {
  var policy = draw_policy(edit rng)
  for at in 0..policy.measures.size {
    band = policy.measures[at].need_without_target() else continue
    write_file("policy.json", json.encode(policy))
    expect run_command("grade policy.json totals.csv")
      == lack_of_target(policy.measures[at].name, band)
    policy.measures[at].critical = none
  }

  write_file("policy.json", json.encode(policy))
  policy
}

// Draws remedies until the policy allows one, and expects the others to be refused.
pub fn write_remedy(edit rng: random.Rng, policy: PolicyFile) -> RemedyFile {
  loop {
    remedy = draw_remedy(edit rng)
    write_file("remedy.json", json.encode(remedy))
    heading = remedy.misused_heading(policy) else return remedy
    expect run_command("trial policy.json totals.csv remedy.json --amount 0")
      == refusal(2, "remedy.json: {misuse_of(heading)}")
  }
}

// The first band that the measure, or else the overall band, doesn't reach yet, or else the best.
pub fn next_band(policy: PolicyFile, ledger: Ledger, measure: Text?) -> Int {
  [1, 2].first_where(rank => not policy.reaches(measure, band_name(rank), ledger)) else 3
}

// The remedy reaches the goal, but its `round_to` is a larger amount that misses it again.
pub data Overshoot {
  policy: PolicyFile,
  ledger: Ledger,
  remedy: RemedyFile,
  measure: Text,
  band: Text,
}

// Chance gives only about one of these in 600 searches, so this has the model look for one.
pub fn write_overshoot(edit rng: random.Rng) -> Overshoot {
  loop {
    (policy, ledger) = write_cooperative(edit rng)
    drawn = write_remedy(edit rng, policy)
    outcomes = drawn.outcomes(policy, ledger)
    for rule in policy.measures {
      band = band_name(next_band(policy, ledger, rule.name))
      reached = outcomes.map(after => policy.reaches(rule.name, band, after))
      least = reached.find(true) else continue
      further = reached[least..].find(false) else continue
      if least == 0 { continue }

      remedy = RemedyFile { ..drawn, round_to: least + further }
      write_file("remedy.json", json.encode(remedy))
      return Overshoot { policy, ledger, remedy, measure: rule.name, band }
    }
  }
}

// Draws a batch of reports, and expects them to have each of the words so many times. Some words
// are rare, so a batch that falls short by bad luck is followed by a few more. Returns them all.
pub fn reports_with(wanted: [(Text, Int)], batch_size: Size, draw_report: fn() -> Text) -> Text {
  var reports = ""
  for _ in 0..4 {
    for _ in 0..batch_size { reports += draw_report() }
    if wanted.all(((words, times)) => reports.count(words) >= times) { break }
  }

  expect wanted.filter(((words, times)) => reports.count(words) < times) == []
  reports
}
