// Takes printed reports apart, so that tests can compare what they say.
import ../model { Ledger }

// The lines of the printed table whose first column has this title.
fn table_under(title: Str, output: Str) -> List<Str> {
  paragraph = output.split_text("\n\n").first_where(part => part.starts_with("{title}  "))
    else panic("there's no {title} table in: {output}")
  paragraph.lines()
}

fn cells(row: Str) -> List<Text> {
  row.split_text("  ").filter(cell => not cell.is_blank()).map(cell => "{cell.trim()}")
}

pub fn rows_under(title: Str, output: Str) -> List<List<Text>> {
  table_under(title, output)[1..].map(cells)
}

pub fn last_paragraph(output: Str) -> List<Text> {
  paragraph = output.split_text("\n\n").last() else panic("a split has at least one part")
  paragraph.lines().map(line => "{line}")
}

pub fn announced_amount(output: Str, goal: Str) -> Int? {
  output.lines()[1].trim_prefix("It takes UGX ").trim_suffix(" to bring {goal}.").to_int()
}

// Posts the printed journal entry, as the treasurer would.
pub fn posted(output: Str, ledger: Ledger) -> Ledger {
  var after = copy ledger
  entry = table_under("Journal entry", output)
  for row in entry[1..] {
    [heading, amount] = cells(row) else panic("this isn't a line of an entry: {row}")
    shillings = amount.to_int() else panic("this isn't an amount: {amount}")
    is_credit = row.size == entry[0].size  // Only a credit reaches the last column.
    after.balances.get_or_insert(heading, 0) += if is_credit { -shillings } else { shillings }
  }

  after
}

// Adds a line to the end of a report's first paragraph.
pub fn with_remark(report: Str, remark: Str) -> Text {
  report.replace("\n\nJournal entry", "\n{remark}\n\nJournal entry")
}
