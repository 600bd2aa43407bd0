import csv
import json
import random
import ../books { Books }
import ../fixtures { Line, account, small_chart }
import ../model { PolicyFile, draw_ledger, draw_policy }
import ./input { find_heading }
import ./policy_file { read_policy }

const example_policy: Str = embed "../../example/policy.json"
const example_totals: Str = embed "../../example/totals.csv"

test "the example's totals balance" {
  chart = read_policy(example_policy).chart
  books = Books(chart, read_accounts(example_totals, chart))
  expect books.amount(find_heading(chart, "Cash")) == 42_000_000
  expect books.amount(find_heading(chart, "Equipment")) == 68_000_000
}

test "totals that were read for one policy aren't misfiled under another" {
  board = read_policy(example_policy).chart
  federation =
    read_policy(example_policy.replace(`"Shares", "Reserves"`, `"Reserves", "Shares"`)).chart
  books = Books(federation, read_accounts(example_totals, board))
  expect books.amount(find_heading(federation, "Reserves")) == 43_750_000
}

fn draw_chart(edit rng: random.Rng) -> Chart {
  read_policy(json.encode(PolicyFile { ..draw_policy(edit rng), measures: [] })).chart
}

test "a heading holds the accounts that name it, in whatever order the charts are" (seed: u32) {
  var rng = random.new(seed)
  ledger = draw_ledger(edit rng)
  read_for = draw_chart(edit rng)
  graded_by = draw_chart(edit rng)
  books = Books(graded_by, read_accounts(ledger.to_csv(), read_for))
  for at, heading in graded_by.headings { expect books.amount(at) == ledger.amount(heading.name) }
}

test "a file is read as a spreadsheet saves it" {
  text = "\u{feff}Code;CREDIT;Debit ;Heading;Account\r\n1; - ; 1,500 ; cash;Safe\r\n;;;;\r\n"
  expect read_accounts(text, small_chart()) == [account(:cash, 1500)]
}

type OtherColumn = code | dr | cr

test "any sheet reads back as its accounts, whatever else is on it" (
  rows: List<(Line, Amount, Amount)>,
  others: List<OtherColumn>,
  seed: u32,
) {
  var rng = random.new(seed)
  var columns = others.map(other => "{other}") + ["Account", " heading", "DEBIT", "Credit "]
  rng.shuffle(edit columns)

  var sheet = csv.Writer.for_programs(each(',', ';', '\t'))
  sheet.write_row(columns)
  for at, (line, debit, credit) in rows {
    sheet.write_row(columns.map(column => match column {
      "Account" => "x".repeat(at)  // The first has no name.
      " heading" => "{line}"
      "DEBIT" => "{debit}".with_commas()
      "Credit " => "{credit}"
      else => "7"
    }))
  }

  expect read_accounts(sheet.take_text(), small_chart())
    == rows.map(((line, debit, credit)) => Account { heading: line.name, debit, credit })
}

fn complaint(rows: Str, header: Str = "Account,Heading,Debit,Credit") -> Text {
  _ = read_accounts("{header}\n{rows}", small_chart()) catch e { return e.message }
  "accepted"
}

test "a mistake is reported with its line" {
  expect complaint("Safe,cash,5,\nPlot,land,5,") == `line 3: the policy has no heading "land"`
  expect complaint("Total,,5,5") == `line 2: "Total" has no heading`
  expect complaint("Safe,cash,5.50,") == `line 2: can't read "5.50" as whole shillings`
  expect complaint("Safe,cash,,(5)").starts_with(`line 2: "(5)" is negative`)
  expect complaint("Safe,cash,1,500,") == "line 2: it has 5 cells, but the first line has 4"
  expect complaint("Safe") == "line 2: it has 1 cell, but the first line has 4"
  expect complaint("Safe,cash,500") == "line 2: it has 3 cells, but the first line has 4"
}

test "an account's name can be used again only under another heading" {
  expect complaint("Other,cash,5,\nOther,cash,5,") == `line 3: "Other" is listed twice under "cash"`
  expect complaint("Other,cash,5,\nOther,costs,5,") == "accepted"
}

test "a missing column is refused, even with no rows" {
  expect complaint("", header: "Account,Heading,Debit") == `the first line has no "credit" column`
  expect complaint("", header: "") == `the first line has no "account" column`
}

test "only the columns that are read need names of their own" {
  expect complaint("Safe,2,,4,1,cash,5,", header: "Account,Dr,Cr,Dr,Cr,Heading,Debit,Credit")
    == "accepted"
  expect complaint("Safe,cash,5,,7", header: "Account,Heading,Debit,Credit,DEBIT")
    == `the first line has more than one "debit" column`
}
