import ../fixtures { sell_equipment, small_chart }

const sale = """
  \{"name": "Sell", "debit": \{"cash": 80, "costs": 20}, "credit": \{"equipment": 100},
   "at_most": 500}
  """

test "a remedy is read as its entry for 100 shillings" {
  expect read_remedy(sale, small_chart())
    == Remedy { ..sell_equipment(80), name: "Sell", at_most: 500 }
}

test "a limit of zero is a limit" {
  expect read_remedy(sale.replace("500", "0"), small_chart()).at_most == 0
}

fn complaint(text: Str) -> Text {
  _ = read_remedy(text, small_chart()) catch e { return e.message }
  "accepted"
}

fn complaint_after_edit(right: Str, wrong: Str) -> Text { complaint(sale.replace(right, wrong)) }

test "a remedy that would unbalance the books is refused" {
  expect complaint_after_edit("20", "19")
    == "the remedy doesn't balance: it debits 99% and credits 100%"
  expect complaint_after_edit(`"equipment": 100`, "") == "a remedy needs a debit and a credit"
}

test "of remedies with two lines a side, just those with a line or sides of 100% are accepted" {
  side = each(10, 99, 100, 101, 120, 200)
  shares = [1, 20, 50, 99, 100, 101].filter(share => share < side)
  for cash in shares {
    for savings in shares {
      (costs, interest) = (side - cash, side - savings)
      text = """
        \{"name": "Split", "debit": \{"cash": {cash}, "costs": {costs}},
         "credit": \{"savings": {savings}, "interest": {interest}}}
        """
      expect complaint(text)
        == if [side, cash, costs, savings, interest].has(100) {
          "accepted"
        } else {
          "a remedy needs a line of 100%, or sides that come to 100% each"
        }
    }
  }
}

test "wrong headings and numbers are refused" {
  expect complaint_after_edit("costs", "losses") == `the policy has no heading "losses"`
  expect complaint_after_edit("costs", "equipment") == `the heading "equipment" is listed twice`
  expect complaint_after_edit("80", each("0", "-80", "1000001")).ends_with("must be 1 to 1000000")
  expect complaint_after_edit("500", "-1").contains("at_most")
}

fn sale_rounded_to(value: Str) -> Remedy {
  read_remedy(sale.replace("500", "500, \"round_to\": {value}"), small_chart())
}

test "round_to goes from 1 up to the largest amount" {
  unit = each(1, 100_000, Int.max_value())
  expect sale_rounded_to("{unit}").round_to == unit
}

test "a round_to of 1 is the same as none" {
  expect sale_rounded_to(each("1", "null")) == read_remedy(sale, small_chart())
}

test "any other round_to is refused by name" {
  value = each(
    "0",
    "-1",
    "0.5",
    "100000.5",
    "9223372036854775808",
    "1e400",
    `"100000"`,
    `"100,000"`,
    `""`,
    "true",
    "[100]",
  )
  expect complaint_after_edit("500", "500, \"round_to\": {value}").contains("round_to")
}
