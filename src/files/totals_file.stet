// Reads closing totals from CSV, with the columns Account, Heading, Debit and Credit.
import csv
import ../books { Account }
import ../chart { Chart }
import ../money { Amount }
import ./input { InputError, invalid, known_heading, read_amount }

// One account, as it was typed.
data Row is csv.Csv { account: Text, heading: Text, debit: Text, credit: Text }

pub fn read_accounts(text: Str, chart: Chart) -> List<Account> {
  var accounts = List<Account>(), seen = Set<(Text, Text)>()
  for (line, row) in numbered_rows(text) catch e { fail invalid("{e}") } {
    if [row.account, row.heading, row.debit, row.credit].all(cell => cell.is_empty()) { continue }

    // Rows that were pasted twice can still balance.
    if seen.has((row.account, row.heading)) {
      fail invalid("line {line}: \"{row.account}\" is listed twice under \"{row.heading}\"")
    }

    seen.add((row.account, row.heading))
    accounts.push(to_account(row, chart) catch e { fail invalid("line {line}: {e}") })
  }

  accounts
}

fn numbered_rows(text: Str) -> List<(Size, Row)> {
  var reader = csv.named_reader(text, csv.guess_separator(text)), rows = List<(Size, Row)>()
  reader.rename_columns(name => name.trim().lower_ascii())
  for column in csv.column_names<Row>() {
    if not reader.names.has(column) { fail invalid("the first line has no \"{column}\" column") }
  }

  while reader.next() {
    rows.push((reader.line, reader.decode<Row>(csv.RecordOptions { trim_cells: true })))
  }

  rows
}

fn to_account(row: Row, chart: Chart) -> Account {
  if row.heading.is_empty() { fail invalid("\"{row.account}\" has no heading") }
  Account {
    heading: known_heading(chart, row.heading),
    debit: to_amount(row.debit),
    credit: to_amount(row.credit),
  }
}

// A spreadsheet's accounting format shows zero as a dash.
fn to_amount(cell: Str) -> Amount {
  if cell is "" | "-" { return 0 }
  if cell.starts_with("-") or cell.starts_with("(") {
    fail invalid("\"{cell}\" is negative, so write it without a sign in the other column")
  }

  read_amount(cell)
}
