// Holds `grade` to the plain model, on generated cooperatives.
import json
import random
import server/scenarios { write_file }
import ../model { PolicyFile, band_name }
import ./generated { write_cooperative }
import ./printed { last_paragraph, rows_under }
import ./running { printed_by, with_files }

test "a printed grade agrees with a plain model" (seed: u32) with scenarios {
  with_files([], () => {
    var rng = random.new(seed)
    (policy, ledger) = write_cooperative(edit rng)
    output = printed_by("grade policy.json totals.csv")
    expect rows_under("Heading", output) == policy.heading_rows(ledger)
    expect rows_under("Measure", output) == policy.measures.map(rule => rule.graded_row(ledger))
    expect last_paragraph(output)
      == ["Overall band: {band_name(policy.overall(ledger))}"] + policy.reasons(ledger)
  })
}

test "deductions and a surplus heading change nothing in a grade" (seed: u32) with scenarios {
  with_files([], () => {
    var rng = random.new(seed)
    (policy, _) = write_cooperative(edit rng)
    write_file("unmarked.json", json.encode(PolicyFile {
      ..policy,
      deductions: [],
      surplus_heading: none,
    }))

    expect printed_by("grade policy.json totals.csv")
      == printed_by("grade unmarked.json totals.csv")
  })
}
