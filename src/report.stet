// Writes reports that a treasurer can read out at a meeting.
part plan_report, report_meaning

import printf
import unicode
import ./books { Books }
import ./chart { Section }
import ./findings { Finding, find_sum }
import ./goals { Aim, found_amount_reaches, look_up }
import ./grading { Grade, Reading, grade }
import ./money { Amount, ugx, with_commas }
import ./plans {
  Plan, PlanTrial, TakenStep, books_after, books_before, sum_up, take_step, take_steps, trials_of,
  try_plan,
}
import ./policy { Band, Policy }
import ./ratios { whole }
import ./remedies { Remedy }
import ./rounding { Rounding, round_up }
import ./totals { Total, balance_sheet_balances, total_equity }
import ./trials { Effect, Trial, effect_on, try_remedy }

pub fn grade_report(policy: Policy, books: Books) -> Text {
  claim result.contains(line("Overall band: {band_name(policy, grade(policy, books).overall)}"))

  graded = grade(policy, books)
  [
    line("The figures balance to the shilling."),
    headings_table(books),
    measures_table(policy, graded.readings),
    line("Overall band: {band_name(policy, graded.overall)}") + reasons(policy, graded),
  ].join("\n")
}

// Says how much of the remedy reaches the band that's aimed at, and what else that does once it's
// rounded up. If no amount is enough, it shows what all that's available would do.
pub fn search_report(policy: Policy, books: Books, remedy: Remedy, aim: Aim) -> Text {
  require books.chart == policy.chart, books.chart == remedy.per_hundred.chart
  require aim.belongs_to(policy)

  // It shows every move for the amount that it found, or for the sum that it says is rounded up.
  // This gives the whole text, so that no other sum can come between those lines and the entry.
  claim if succeeds
      and aim.amount_needed(policy, books, remedy) is some(exact)
      and exact > 0
      and round_up(policy, books, remedy, aim, exact) returns rounded
      and try_remedy(policy, books, remedy, rounded.sum_to_take(exact)) returns trial {
    result
      == title(remedy)
        + line(announcement(exact, subject(aim), policy.bands[aim.band]))
        + rounding_line(rounded, "{subject(aim)} to {policy.bands[aim.band]}")
        + outcome(policy, books, remedy, trial)
  }

  // If it found none, it shows every move for all that's available.
  claim if succeeds
      and aim.amount_needed(policy, books, remedy) is none
      and remedy.available(books) is some(amount)
      and amount > 0
      and try_remedy(policy, books, remedy, amount) returns trial {
    result.ends_with(outcome(policy, books, remedy, trial))
  }

  // It announces the amount that it found, which brings the policy's own measure, or the overall
  // band, to the band that's aimed at.
  claim if succeeds
      and aim.amount_needed(policy, books, remedy) is some(amount)
      and try_remedy(policy, books, remedy, amount) returns trial {
    result.starts_with(
      title(remedy) + line(announcement(amount, subject(aim), policy.bands[aim.band]))
    ) and aim.is_shown_by(trial.after)
  } by {
    found_amount_reaches(policy, books, remedy, aim)
  }

  // It never tries more than is available.
  claim succeeds

  finding = find_sum(policy, books, remedy, aim)
  opening = title(remedy) + finding_lines(policy, finding)
  if finding.sum() == 0 { return opening }

  opening + outcome(policy, books, remedy, try_remedy(policy, books, remedy, finding.sum()))
}

fn finding_lines(policy: Policy, finding: Finding) -> Text {
  (name, wanted) = (subject(finding.aim), policy.bands[finding.aim.band])
  goal = "{name} to {wanted}"
  match finding.reach {
    :within_reach(0, _) => line("Nothing is needed: {name} already reaches {wanted}.")
    :within_reach(exact, rounded) =>
      line("It takes {ugx(exact)} to bring {goal}.") + rounding_line(rounded, goal)
    :out_of_reach(none) => line("No amount brings {goal}.")
    :out_of_reach(some(0)) =>
      line("Nothing is available for this remedy, so it cannot bring {goal}.")
    :out_of_reach(some(most)) => line("No amount up to the {ugx(most)} available brings {goal}.")
      + line("This is what all of it would do.")
  }
}

fn rounding_line(rounded: Rounding, goal: Str) -> Text {
  claim if rounded is :already_round { result == "" }
  claim if rounded is :rounded_up(sum) { result == line("Rounded up, that is {ugx(sum)}.") }

  match rounded {
    :already_round => ""
    :rounded_up(sum) => line("Rounded up, that is {ugx(sum)}.")
    :unavailable(sum, most) =>
      line("That is not rounded, since {ugx(sum)} is more than the {ugx(most)} available.")
    :misses_goal(sum) => line("That is not rounded, since {ugx(sum)} would not bring {goal}.")
  }
}

// Shows what an amount that someone has proposed would do.
pub fn trial_report(policy: Policy, books: Books, remedy: Remedy, amount: Amount) -> Text {
  require books.chart == remedy.per_hundred.chart

  claim succeeds == remedy.allows(books, amount)
  claim if succeeds and try_remedy(policy, books, remedy, amount) returns trial {
    result.ends_with(outcome(policy, books, remedy, trial))
  }

  title(remedy) + proposal(policy, books, remedy, try_remedy(policy, books, remedy, amount))
}

fn proposal(policy: Policy, books: Books, remedy: Remedy, trial: Trial) -> Text {
  line("This is what {ugx(trial.amount)} would do.") + outcome(policy, books, remedy, trial)
}

fn title(remedy: Remedy) -> Text { line("Remedy: {remedy.name}") }

fn subject(aim: Aim) -> Text { aim.measure?.name else "the overall band" }

// What a trial of the remedy did to these books.
fn outcome(policy: Policy, books: Books, remedy: Remedy, trial: Trial) -> Text {
  // The reports' claims name this function, so this is what ties them to the trial's own figures.
  claim result
    == comparison(policy, remedy.entry(trial.amount), books, trial.books, trial.before, trial.after)

  comparison(policy, remedy.entry(trial.amount), books, trial.books, trial.before, trial.after)
}

// All that a report says of a change in the figures, whether by one remedy or by a whole plan. The
// entry turns `from` into `to`, whose grades are `before` and `after`.
fn comparison(
  policy: Policy,
  entry: Books,
  from: Books,
  to: Books,
  before: Grade,
  after: Grade,
) -> Text {
  // It shows every move, and any warning that's due. The reports' claims rest on this one, and only
  // have to say which figures they compare.
  claim result.ends_with(
    moves(policy, before, after) + reasons(policy, after) + equity_warning(from, to)
  )

  "\n{entry_table(entry)}\n"
    + moves(policy, before, after)
    + reasons(policy, after)
    + equity_warning(from, to)
}

// The bands alone may not show this, since ratios can improve as the assets shrink.
fn equity_warning(before: Books, after: Books) -> Text {
  spec had = Total.equity.amount(before)
  spec has = Total.equity.amount(after)
  claim (result != "") == (has < had and has <= 0)

  // A cooperative whose assets were more than its debts never loses that without a word.
  claim if is_solvent(before) and not is_solvent(after) { result != "" } by {
    balance_sheet_balances(before)
    balance_sheet_balances(after)
  }

  (from, to) = (total_equity(before), total_equity(after))
  if to >= from or to > 0 { return "" }

  fall = "Total equity falls from {ugx(from)} to {ugx(to)}"
  line("Warning: {fall}, so the members would own nothing.")
}

const effect_alignments: List<unicode.Align> = [:left, :right, :right]

// What happens to each measure's band, and to the overall band.
fn moves(policy: Policy, before: Grade, after: Grade) -> Text {
  claim result.starts_with(
    unicode.format_table(effect_rows(policy, before, after), effect_alignments)
  )
  claim result.ends_with(line("Overall band: {band_change(policy, before.overall, after.overall)}"))

  effects = unicode.format_table(effect_rows(policy, before, after), effect_alignments)
  overall = line("Overall band: {band_change(policy, before.overall, after.overall)}")
  effects + "\n" + overall
}

fn entry_table(entry: Books) -> Text {
  var debits = List<List<Text>>(), credits = List<List<Text>>()
  for at, balance in entry.balances {
    name = entry.chart.headings[at].name
    if balance > 0 { debits.push([name, with_commas(balance)]) }
    if balance < 0 { credits.push([name, "", with_commas(-balance)]) }
  }

  header: List<List<Text>> = [["Journal entry", "Debit", "Credit"]]
  unicode.format_table(header + debits + credits, [:left, :right, :right])
}

fn effect_rows(policy: Policy, before: Grade, after: Grade) -> List<List<Text>> {
  claim if after.readings.size == before.readings.size {
    tells_every_move(result, policy, before, after)
  }

  var rows: List<List<Text>> = [["Measure", "Before", "After", "Band"]]
  for at, from in before.readings {
    to = after.readings[at]
    rows.push([
      from.measure.name,
      percentage(from),
      percentage(to),
      band_change(policy, from.band, to.band) + remark(effect_on(from.band, to.band)),
    ])
  }

  rows
}

fn band_change(policy: Policy, before: Band?, after: Band?) -> Text {
  claim result == change_in_words(policy, before, after)

  if before == after { return "still {band_name(policy, before)}" }
  "{band_name(policy, before)} -> {band_name(policy, after)}"
}

table remark(effect: Effect) -> Str {
  :helped => " (helped)"
  :harmed => " (harmed)"
  :unchanged or :becomes_defined or :becomes_undefined => ""
}

fn headings_table(books: Books) -> Text {
  var rows: List<List<Text>> = [["Heading", "UGX"]]
  for section in Section.all {
    var parts = List<List<Text>>(), total: i128 = 0
    for at, heading in books.chart.headings {
      if heading.section != section { continue }
      parts.push(["  {heading.name}", with_commas(books.amount(at))])
      total += books.amount(at)
    }

    if parts.is_empty() { continue }
    rows.push([section.title, with_commas(total)])
    rows.append(parts)
  }

  unicode.format_table(rows, [:left, :right])
}

fn measures_table(policy: Policy, readings: [Reading]) -> Text {
  var rows: List<List<Text>> = [["Measure", "UGX", "Out of", "Ratio", "Band"]]
  for reading in readings {
    rows.push([
      reading.measure.name,
      with_commas(reading.ratio.numerator),
      with_commas(reading.ratio.denominator),
      percentage(reading),
      band_name(policy, reading.band),
    ])
  }

  unicode.format_table(rows, [:left, :right, :right, :right])
}

// Explains how the overall band came about, a sentence to a line.
fn reasons(policy: Policy, graded: Grade) -> Text {
  average = graded.average else return line("No ratio is defined, so there is nothing to grade.")
  var text = line("The measures average {policy.bands[average]}.")
  for reading in graded.readings {
    name = reading.measure.name
    if reading.ratio.is_undefined() {
      text += line("{name} has a zero denominator, so it is left out of the average.")
    } else if reading.ratio.denominator < 0 {
      text += line("{name} has a negative denominator, so it gets the lowest band.")
    }

    if reading.measure.critical is some(critical) and reading.ceiling() is some(ceiling) {
      failure = "{name} is critical and does not reach {policy.bands[critical.needs]}"
      text += line("{failure}, so the overall band is at most {policy.bands[ceiling]}.")
    }
  }

  text
}

// Rounds to two places. A ratio that misses a target but rounds onto it is marked, as in <10.00%,
// or its band would look wrong.
fn percentage(reading: Reading) -> Text {
  ratio = reading.ratio
  units = (ratio.numerator * whole).div_round(ratio.denominator, :half_up) else return "undefined"
  sign = if units < 0 { "-" } else { "" }
  rounded = "{sign}{with_commas(units.abs() / 100)}.{Int(units.abs() % 100).zero_pad(2)}%"
  if ratio.denominator < 0 { return rounded }

  for standard in reading.measure.standards {
    target = standard.target
    if target.at_least is some(low) and low.units == units and ratio.excess_over(low) < 0 {
      return "<{rounded}"
    }

    if target.at_most is some(high) and high.units == units and ratio.excess_over(high) > 0 {
      return ">{rounded}"
    }
  }

  rounded
}

fn band_name(policy: Policy, band: Band?) -> Text {
  claim result == band_in_words(policy, band)

  policy.bands[band else return "no band"]
}

// Names come from files, so they could hold a terminal's control codes.
fn line(sentence: Str) -> Text {
  claim result == "{sentence}\n" or any char in sentence.chars { char.is_unsafe_to_print() }

  "{printf.replace_control_chars(sentence)}\n"
}
