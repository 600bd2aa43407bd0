// A plain model of a cooperative, for testing what the command prints. It's written from README.md
// and NOTES.md, and imports nothing from the program, so that it shares none of its mistakes.
import json { Json }
import random { Rng }

const band_names: List<Text> = ["Distressed", "Weak", "Fair", "Strong"]

const headings: List<(Text, Text)> = [
  ("Cash", "assets"),
  ("Motor bikes", "assets"),
  ("Savings", "liabilities"),
  ("Reserves", "equity"),
  ("Undistributed", "equity"),
  ("Fees", "income"),
  ("Rent", "expenses"),
]

const total_names: List<Text> = [
  "Total assets", "Total liabilities", "Total equity", "Total income", "Total expenses",
  "Net surplus",
]

// These are laid out as the treasurer's JSON files are.
pub data PolicyFile {
  headings: Map<Text, List<Text>>,
  deductions: List<Text>,
  surplus_heading: Text?,
  bands: List<Text>,
  measures: List<Rule>,
}

pub data Range { at_least: Int?, at_most: Int? }
pub data Limit { needs: Text, ceiling: Text }

pub data RemedyFile {
  name: Text,
  debit: Map<Text, Int>,
  credit: Map<Text, Int>,
  at_most: Int,
  round_to: Int?,
}

pub data Rule {
  name: Text,
  numerator: List<Text>,
  denominator: List<Text>,
  targets: Map<Text, Range>,
  weight: Int,
  critical: Limit?,
}

pub data StepFile {
  remedy: RemedyFile,
  amount: Int? = none,
  measure: Text? = none,
  band: Text? = none,
}

pub data PlanFile { name: Text, steps: List<StepFile> }

pub PolicyFile is Json
pub PlanFile is Json
pub RemedyFile is Json

pub data Ledger { balances: Map<Text, Int> }  // Debits less credits, by heading.

pub fn Ledger.to_csv(self) -> Text {
  rows = @balances.map((name, balance) => "All,{name},{max(balance, 0)},{max(-balance, 0)}\n")
  "Account,Heading,Debit,Credit\n" + rows.join("")
}

pub fn Ledger.amount(self, name: Str) -> Int {
  if name.strip_prefix("-") is some(rest) { return -@amount(rest) }

  match name {
    "Total assets" => @amount("Cash") + @amount("Motor bikes")
    "Total liabilities" => @amount("Savings")
    "Total equity" => @amount("Total assets") - @amount("Total liabilities")
    "Total income" => @amount("Fees")
    "Total expenses" => @amount("Rent")
    "Net surplus" => @amount("Fees") - @amount("Rent")
    "Savings" | "Reserves" | "Undistributed" | "Fees" => -(@balances.get(name) else 0)
    else => @balances.get(name) else 0
  }
}

fn Ledger.sum(self, names: [Text]) -> Int { names.sum(name => @amount(name)) }

pub fn all_names() -> List<Text> { headings.map(((name, _)) => name) + total_names }

// Whether one shilling, under some heading, would move the names' sum by more than a shilling.
pub fn counts_twice(names: [Text]) -> Bool {
  // This ledger doesn't balance, so equity can't be found from the assets and liabilities.
  spelled_out = names.flat_map(name => {
    if not name.ends_with("Total equity") { return [name] }
    ["Reserves", "Undistributed", "Net surplus"].map(part => name.replace("Total equity", part))
  })

  headings.any(
    ((name, _)) => Ledger { balances: Map.of_pairs([(name, 1)]) }.sum(spelled_out).abs() > 1
  )
}

fn rank(band: Str) -> Int { band_names.find(band) else panic("no band is called {band}") }

pub fn band_name(band: Int?) -> Text { band_names[band else return "no band"] }

pub fn Rule.band(self, ledger: Ledger) -> Int? {
  (top, bottom) = (ledger.sum(@numerator), ledger.sum(@denominator))
  if bottom == 0 { return none }
  if bottom < 0 { return 0 }

  for band in reverse 1..band_names.size {
    range = @targets.get(band_names[band]) else continue
    if range.at_least is some(low) and 100 * top < low * bottom { continue }
    if range.at_most is some(high) and 100 * top > high * bottom { continue }
    return band
  }

  0
}

fn PolicyFile.average(self, ledger: Ledger) -> Int? {
  // Each unit of weight is one vote.
  var votes = List<Int>()
  for rule in @measures {
    if rule.band(ledger) is some(band) { votes.grow_by(rule.weight, band) }
  }

  if votes.is_empty() { return none }

  var average = 0
  while 2 * votes.sum() > (2 * average + 1) * votes.size { average += 1 }
  average
}

// Returns the band that a critical measure needs, if none of its targets would do.
pub fn Rule.need_without_target(self) -> Text? {
  limit = try @critical
  if @targets.all((band, _) => rank(band) < rank(limit.needs)) { limit.needs } else { none }
}

fn Rule.failed_limit(self, ledger: Ledger) -> Limit? {
  limit = try @critical
  if (@band(ledger) else -1) < rank(limit.needs) { limit } else { none }
}

pub fn PolicyFile.overall(self, ledger: Ledger) -> Int? {
  var overall = try @average(ledger)
  for rule in @measures {
    if rule.failed_limit(ledger) is some(limit) { overall = min(overall, rank(limit.ceiling)) }
  }

  overall
}

// Whether the named measure, or else the overall band, has this band or a better one.
pub fn PolicyFile.reaches(self, measure: Text?, band: Str, ledger: Ledger) -> Bool {
  rule = @measures.first_where(rule => rule.name == measure)
  earned = if rule is some(named) { named.band(ledger) } else { @overall(ledger) }
  (earned else -1) >= rank(band)
}

// The sentences that follow the overall band.
pub fn PolicyFile.reasons(self, ledger: Ledger) -> List<Text> {
  average = @average(ledger) else return ["No ratio is defined, so there is nothing to grade."]
  var said: List<Text> = ["The measures average {band_name(average)}."]
  for rule in @measures {
    bottom = ledger.sum(rule.denominator)
    if bottom == 0 {
      said.push("{rule.name} has a zero denominator, so it is left out of the average.")
    }

    if bottom < 0 {
      said.push("{rule.name} has a negative denominator, so it gets the lowest band.")
    }

    if rule.failed_limit(ledger) is some(limit) {
      failure = "{rule.name} is critical and does not reach {limit.needs}"
      said.push("{failure}, so the overall band is at most {limit.ceiling}.")
    }
  }

  said
}

// The sentences that follow the reasons, in a report that compares two sets of figures.
pub fn warnings(before: Ledger, after: Ledger) -> List<Text> {
  (had, has) = (before.amount("Total equity"), after.amount("Total equity"))
  fall = "Total equity falls from UGX {had.with_commas()} to UGX {has.with_commas()}"
  if has < had and has <= 0 { ["Warning: {fall}, so the members would own nothing."] } else { [] }
}

pub fn Rule.percentage(self, ledger: Ledger) -> Text {
  (top, bottom) = (ledger.sum(@numerator), ledger.sum(@denominator))
  if bottom == 0 { return "undefined" }

  hundredths = (20_000 * top.abs() + bottom.abs()) / (2 * bottom.abs())
  sign = if top * bottom < 0 { "-" } else { "" }
  shown = "{sign}{(hundredths / 100).with_commas()}.{(hundredths % 100).zero_pad(2)}%"
  if bottom < 0 { return shown }

  for _, range in @targets {
    if range.at_least is some(low) and shown == "{low}.00%" and 100 * top < low * bottom {
      return "<{shown}"
    }

    if range.at_most is some(high) and shown == "{high}.00%" and 100 * top > high * bottom {
      return ">{shown}"
    }
  }

  shown
}

pub fn PolicyFile.heading_rows(self, ledger: Ledger) -> List<List<Text>> {
  var rows = List<List<Text>>()
  for title in ["Assets", "Liabilities", "Equity before surplus", "Income", "Expenses"] {
    names = @headings.get(title.cut(' ').0.lower_ascii()) else continue
    rows.push([title, ledger.sum(names).with_commas()])
    for name in names { rows.push([name, ledger.amount(name).with_commas()]) }
  }

  rows
}

pub fn Rule.graded_row(self, ledger: Ledger) -> List<Text> {
  [
    @name,
    ledger.sum(@numerator).with_commas(),
    ledger.sum(@denominator).with_commas(),
    @percentage(ledger),
    band_name(@band(ledger)),
  ]
}

pub fn change(before: Int?, after: Int?) -> Text {
  if before == after {
    "still {band_name(after)}"
  } else {
    "{band_name(before)} -> {band_name(after)}"
  }
}

pub fn Rule.tried_row(self, before: Ledger, after: Ledger) -> List<Text> {
  var words = change(@band(before), @band(after))
  if @band(before) is some(from) and @band(after) is some(to) {
    if to > from { words += " (helped)" }
    if to < from { words += " (harmed)" }
  }

  [@name, @percentage(before), @percentage(after), words]
}

pub fn RemedyFile.per_hundred(self) -> Ledger {
  Ledger {
    balances: Map.of(
      headings,
      ((name, _)) => (name, (@debit.get(name) else 0) - (@credit.get(name) else 0)),
    ),
  }
}

// The ledger after this much of the remedy. After each line, the debits less the credits so far are
// their exact share of the amount, rounded down.
pub fn RemedyFile.applied(self, policy: PolicyFile, ledger: Ledger, amount: Int) -> Ledger {
  names = policy.headings.values().flat_map(section => section)
  debits = names.filter_map(name => (name, try @debit.get(name)))
  credits = names.filter_map(name => (name, -(try @credit.get(name))))
  var after = copy ledger, percent = 0, so_far = 0
  for (name, share) in debits + credits {
    percent += share
    line = (percent * amount).floor_div(100) - so_far
    after.balances.get_or_insert(name, 0) += line
    so_far += line
  }

  after
}

pub fn RemedyFile.available(self, policy: PolicyFile, ledger: Ledger) -> Int {
  entry = @per_hundred()
  var amount = @at_most
  for (name, _) in headings {
    signed = if policy.deductions.has(name) { "-{name}" } else { name }
    holds =
      ledger.sum(if policy.surplus_heading == name { [name, "Net surplus"] } else { [signed] })
    while -entry.amount(signed) * amount > 100 * max(holds, 0) { amount -= 1 }
  }

  amount
}

// The ledger after each amount that's available, from zero up.
pub fn RemedyFile.outcomes(self, policy: PolicyFile, ledger: Ledger) -> List<Ledger> {
  List.filled_by(@available(policy, ledger) + 1, amount => @applied(policy, ledger, amount))
}

pub fn RemedyFile.first_multiple_from(self, amount: Int) -> Int {
  unit = @round_to else return amount
  var sum = 0
  while sum < amount { sum += unit }
  sum
}

// Returns the surplus heading, if the remedy debits that and also names income or an expense.
pub fn RemedyFile.misused_heading(self, policy: PolicyFile) -> Text? {
  name = try policy.surplus_heading
  if @debit.has(name) and @names_earnings() { name } else { none }
}

fn RemedyFile.names_earnings(self) -> Bool {
  names = @debit.keys() + @credit.keys()
  names.has("Fees") or names.has("Rent")
}

// Returns the surplus heading, if the last step names income or an expense after one that debits
// it.
pub fn PlanFile.misused_heading(self, policy: PolicyFile) -> Text? {
  name = try policy.surplus_heading
  last = try @steps.last()
  is_debited = @steps[..@steps.size - 1].any(step => step.remedy.debit.has(name))
  if is_debited and last.remedy.names_earnings() { name } else { none }
}

// Round figures, so that ratios are often undefined or just on a target.
pub fn draw_ledger(edit rng: Rng, deductions: [Text] = []) -> Ledger {
  var balances = Map<Text, Int>()
  for name in ["Cash", "Motor bikes", "Rent"] { balances[name] = 10 * (rng.below(7) - 1) }
  for name in ["Savings", "Undistributed", "Fees"] { balances[name] = -10 * (rng.below(7) - 1) }
  for name in deductions { balances[name] = -(balances.get(name) else 0) }
  balances["Reserves"] = -balances.values().sum()
  Ledger { balances }
}

pub fn draw_policy(edit rng: Rng) -> PolicyFile {
  var sections = Map<Text, List<Text>>()
  for (name, section) in shuffled(edit rng, headings) {
    sections.get_or_insert(section, []).push(name)
  }

  measures = List.filled_by(rng.below(13), at => draw_rule(edit rng, "Ratio {at}"))
  deductions = shuffled(edit rng, headings).first_items(rng.below(3)).map(((name, _)) => name)
  closing = ["Reserves", "Undistributed"].filter(name => not deductions.has(name))
  surplus_heading = closing.get(rng.below(3))
  PolicyFile {
    headings: sections,
    deductions,
    surplus_heading,
    bands: band_names.reversed(),
    measures,
  }
}

fn draw_rule(edit rng: Rng, name: Str) -> Rule {
  // Each target is wider than the one before, and a band may be skipped.
  (has_low, has_high) = [(true, false), (false, true), (true, true)][rng.below(3)]
  var low = 10 * rng.below(12), high = low, targets = Map<Text, Range>()
  for band in reverse 1..band_names.size {
    low -= 10 * rng.below(4)
    high += 10 * rng.below(4)
    if band > 1 and rng.below(5) == 0 { continue }
    targets[band_names[band]] = Range {
      at_least: if has_low { low } else { none },
      at_most: if has_high { high } else { none },
    }
  }

  limit = Limit { needs: band_names[1 + rng.below(3)], ceiling: band_names[rng.below(3)] }
  Rule {
    name,
    numerator: draw_names(edit rng),
    denominator: draw_names(edit rng),
    targets,
    weight: 1 + rng.below(4),
    critical: if rng.below(5) == 0 { limit } else { none },
  }
}

fn draw_names(edit rng: Rng) -> List<Text> {
  loop {
    names = shuffled(edit rng, all_names())
      .first_items(1 + rng.below(2))
      .map(name => if rng.below(6) == 0 { "-{name}" } else { name })
    if not counts_twice(names) { return names }
  }
}

// One heading against two, in shares that seldom come to whole shillings.
pub fn draw_remedy(edit rng: Rng) -> RemedyFile {
  names = shuffled(edit rng, headings).map(((name, _)) => name)
  share = 1 + rng.below(99)
  whole = Map.of_pairs([(names[0], 100)])
  split = Map.of_pairs([(names[1], share), (names[2], 100 - share)])
  (debit, credit) = if rng.below(2) == 0 { (whole, split) } else { (split, whole) }
  round_to = if rng.below(4) == 0 { none } else { 1 + rng.below(40) }
  RemedyFile { name: "A remedy", debit, credit, at_most: 1 + rng.below(100), round_to }
}

// Several headings on each side. The sides come to 100%, or else to more with a line of 100%.
pub fn draw_split_remedy(edit rng: Rng) -> RemedyFile {
  names = shuffled(edit rng, headings).map(((name, _)) => name)
  extra = if rng.below(3) == 0 { 3 + rng.below(60) } else { 0 }
  one = draw_shares(edit rng, names[..2 + rng.below(2)], 100 + extra)
  var other = draw_shares(edit rng, names[3..5 + rng.below(2)], if extra > 0 { extra } else { 100 })
  if extra > 0 { other[names[6]] = 100 }

  (debit, credit) = if rng.below(2) == 0 { (one, other) } else { (other, one) }
  RemedyFile { ..draw_remedy(edit rng), debit, credit }
}

fn draw_shares(edit rng: Rng, names: [Text], total: Int) -> Map<Text, Int> {
  var shares = Map<Text, Int>(), left = total
  for at, name in names {
    later = names.size - 1 - at
    share = if later == 0 { left } else { 1 + rng.below(left - later) }
    shares[name] = share
    left -= share
  }

  shares
}

fn shuffled<T: Copy>(edit rng: Rng, items: [T]) -> List<T> {
  var mixed = copy items
  rng.shuffle(edit mixed)
  mixed
}
