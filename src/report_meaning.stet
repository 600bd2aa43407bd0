// The terms that the reports' claims use: the words for an amount found, a verdict and a band's
// move, and when a cooperative is solvent. It also proves that every move has a row.
part of report

// Whatever the remedy, the table's rows tell how the books were graded before it and after it.
pub proof fn every_move_has_a_row(policy: Policy, books: Books, remedy: Remedy, amount: Amount) {
  claim if try_remedy(policy, books, remedy, amount) returns trial
      and effect_rows(policy, trial.before, trial.after) returns rows {
    tells_every_move(rows, policy, grade(policy, books), grade(policy, remedy.apply(books, amount)))
  }
}

spec fn announcement(amount: Amount, subject: Str, band: Str) -> Text {
  if amount == 0 {
    return "Nothing is needed: {subject} already reaches {band}."
  }

  "It takes {ugx(amount)} to bring {subject} to {band}."
}

spec fn verdict_in_words(number: Int, subject: Str, band: Str, is_met: Bool) -> Text {
  if is_met { return "Step {number}'s goal, {subject} at {band}, is met." }

  "Step {number}'s goal, {subject} at {band}, is not met."
}

spec fn is_solvent(books: Books) -> Bool {
  Total.assets.amount(books) > Total.liabilities.amount(books)
}

// Below the header, there's one row for each measure.
spec fn tells_every_move(rows: [List<Text>], policy: Policy, before: Grade, after: Grade) -> Bool {
  rows.size == 1 + before.readings.size
    and after.readings.size == before.readings.size
    and every at, reading in before.readings {
      tells_move(rows[1 + at], policy, reading, after.readings[at])
    }
}

spec fn tells_move(row: [Text], policy: Policy, before: Reading, after: Reading) -> Bool {
  row.size == 4
    and row[0] == before.measure.name
    and row[3] == move_in_words(policy, before.band, after.band)
}

spec fn move_in_words(policy: Policy, before: Band?, after: Band?) -> [u8] {
  change = change_in_words(policy, before, after)
  from = before else return change
  to = after else return change
  change + if to > from { " (helped)" } else if to < from { " (harmed)" } else { "" }
}

spec fn change_in_words(policy: Policy, before: Band?, after: Band?) -> [u8] {
  if before == after { return "still " + band_in_words(policy, before) }
  band_in_words(policy, before) + " -> " + band_in_words(policy, after)
}

spec fn band_in_words(policy: Policy, band: Band?) -> [u8] {
  if band is some(at) and at < policy.bands.size { policy.bands[at].bytes } else { "no band" }
}
