// Reads closing totals from CSV, with the columns Account, Heading, Debit and Credit.
import csv
import ../books { Account }
import ../chart { Chart }
import ../money { Amount }
import ./input { InputError, invalid, known_heading, read_amount }

// One account, as it was typed.
data Row { account: Text, heading: Text, debit: Text, credit: Text }

pub fn read_accounts(text: Str, chart: Chart) -> List<Account> {
  var accounts = List<Account>(), seen = Set<(Text, Text)>()
  for (line, row) in numbered_rows(text) catch e { fail invalid("{e}") } {
    if [row.account, row.heading, row.debit, row.credit].all(cell => cell.is_empty()) { continue }

    // Rows that were pasted twice can still balance.
    if seen.has((row.account, row.heading)) {
      fail invalid("line {line}: \"{row.account}\" is listed twice under \"{row.heading}\"")
    }

    seen.add((row.account, row.heading))
    accounts.push(to_account(row, chart) catch e { fail invalid("line {line}: {e}") })
  }

  accounts
}

// It doesn't use csv.named_reader, which refuses a repeated name even in a column that's ignored.
fn numbered_rows(text: Str) -> List<(Size, Row)> {
  var reader = csv.reader(text, csv.guess_separator(text)), rows = List<(Size, Row)>()
  var header = List<Text>()
  if reader.next() { header = reader.row.map(name => name.trim().lower_ascii()) }
  columns = ["account", "heading", "debit", "credit"].map(name => find_column(header, name))

  while reader.next() {
    // An amount such as 1,500 that isn't in quotes would shift the cells after it.
    if reader.row.size != header.size {
      found = reader.row.size.with_noun("cell", "cells")
      fail invalid("line {reader.line}: it has {found}, but the first line has {header.size}")
    }

    cells = columns.map(at => reader.row[at].trim())
    row = Row { account: cells[0], heading: cells[1], debit: cells[2], credit: cells[3] }
    rows.push((reader.line, row))
  }

  rows
}

fn find_column(header: [Text], name: Str) -> Size {
  if header.count(column => column == name) > 1 {
    fail invalid("the first line has more than one \"{name}\" column")
  }

  header.find(name) else fail invalid("the first line has no \"{name}\" column")
}

fn to_account(row: Row, chart: Chart) -> Account {
  if row.heading.is_empty() { fail invalid("\"{row.account}\" has no heading") }
  Account {
    heading: known_heading(chart, row.heading),
    debit: to_amount(row.debit),
    credit: to_amount(row.credit),
  }
}

// A spreadsheet's accounting format shows zero as a dash.
fn to_amount(cell: Str) -> Amount {
  if cell is "" | "-" { return 0 }
  if cell.starts_with("-") or cell.starts_with("(") {
    fail invalid("\"{cell}\" is negative, so write it without a sign in the other column")
  }

  read_amount(cell)
}
