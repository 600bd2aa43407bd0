import json
import random
import ../books { Account, Books }
import ../model { all_names, counts_twice, draw_policy }

const example: Str = embed "../../example/policy.json"

const small = """
  \{"headings": \{"assets": ["Cash"], "liabilities": ["Savings"], "equity": ["Reserves"],
                "income": ["Fees"], "expenses": ["Rent"]},
   "bands": ["A", "B", "C"],
   "measures": [\{"name": "Capital", "numerator": ["Reserves"], "denominator": ["Total assets"],
                 "targets": \{"A": \{"at_least": 10}, "B": \{"at_least": 5}}}]}
  """

test "bands are listed from the best, and ranked from the worst" {
  policy = read_policy(example)
  expect policy.bands == ["Distressed", "Weak", "Fair", "Strong"]
  expect policy.measures.map(measure => Int(measure.weight)) == [2, 1, 1, 1, 1, 1]
  expect policy.measures[0].critical == Critical { needs: 2, ceiling: 1 }
  expect policy.measures[5].standards[1] == Standard { band: 2, target: Target { at_least: 7.5 } }
}

test "a ratio can add and subtract headings and totals" {
  (numerator, expected) = each(
    (`"Total assets"`, 1000),
    (`"Total liabilities"`, 700),
    (`"Total equity"`, 300),
    (`"Total income"`, 90),
    (`"Total expenses"`, 40),
    (`"Net surplus"`, 50),
    (`"Total equity", "-Net surplus"`, 250),
    (`"Cash", "- Savings", "Rent"`, 340),
  )

  policy = read_policy(small.replace(`"numerator": ["Reserves"]`, "\"numerator\": [{numerator}]"))
  books = Books(policy.chart, [
    Account { heading: "Cash", debit: 1000 },
    Account { heading: "Savings", credit: 700 },
    Account { heading: "Reserves", credit: 250 },
    Account { heading: "Fees", credit: 90 },
    Account { heading: "Rent", debit: 40 },
  ])

  expect policy.measures[0].formula.ratio(books).numerator == expected
}

// The small policy has only one measure, so its name is left off.
fn complaint(text: Str) -> Text {
  _ = read_policy(text) catch e { return e.message.trim_prefix(`measure "Capital": `) }
  "accepted"
}

fn complaint_after_edit(right: Str, wrong: Str) -> Text { complaint(small.replace(right, wrong)) }

test "names that are unknown or ambiguous are refused" {
  expect complaint_after_edit("Total assets", "Land") == `the policy has no heading "Land"`
  expect complaint_after_edit(`"B": `, `"D": `) == `the policy has no band "D"`
  expect complaint_after_edit("Rent", "Cash") == `the heading "Cash" is listed twice`
  expect complaint_after_edit(`"Total assets"`, `"Cash", "Cash"`)
    == `the heading "Cash" is listed twice`
  expect complaint_after_edit(`"C"`, `"A"`) == `the band "A" is listed twice`
  expect complaint_after_edit("Rent", " ") == "a heading has no name"
  expect complaint_after_edit("Rent", "Net surplus")
    == `"Net surplus" is a total, so it can't be a heading`
  expect complaint_after_edit("Rent", "-Rent") == `the heading "-Rent" can't begin with a minus`
  expect complaint_after_edit("income", "revenue")
    .starts_with(`"revenue" isn't one of the sections: assets, `)
}

test "a stray space can't count a heading twice, or put one in place of another" {
  expect complaint_after_edit(`"Total assets"`, `"Cash", "Cash "`)
    == `the heading "Cash" is listed twice`
  expect complaint_after_edit(`"Total assets"`, `"-Rent", "- Rent"`)
    == `the heading "-Rent" is listed twice`
  expect complaint_after_edit("Rent", "Cash ")
    == `the heading "Cash " can't begin or end with a space`
  expect complaint_after_edit("Rent", " Net surplus")
    == `the heading " Net surplus" can't begin or end with a space`
}

test "a total can't count a heading that the ratio has already counted" {
  expect complaint_after_edit(`"Total assets"`, `"Total assets", "Cash"`)
    == `the heading "Cash" is counted more than once, since a total includes it`
  expect complaint_after_edit(
    `"numerator": ["Reserves"]`,
    `"numerator": ["Total equity", "Net surplus"]`,
  ) == `the heading "Fees" is counted more than once, since a total includes it`
}

test "of all ratios of three names, just those that count a shilling twice are refused" {
  var rng = random.new(1)
  chart = read_policy(json.encode(draw_policy(edit rng))).chart
  signed = all_names() + all_names().map(name => "-{name}")
  for at, first in signed {
    for next, second in signed[..at] {
      for third in signed[..next] {
        names: List<Text> = [first, second, third]
        if counts_twice(names) {
          expect to_terms(names, chart) fails InputError { .. }
        } else {
          expect to_terms(names, chart) succeeds
        }
      }
    }
  }
}

test "targets that make no sense are refused" {
  not_nested = "the target for A must lie within the one for B"
  expect complaint_after_edit(`: 10}`, `: 4.99}`) == not_nested
  expect complaint_after_edit(`"at_least": 10`, `"at_most": 10`) == not_nested
  expect complaint_after_edit("at_least", "at_most") == not_nested
  expect complaint_after_edit(`: 10}`, `: 10, "at_most": 9}`)
    == "the target for A has at_least above at_most"
  expect complaint_after_edit(`"at_least": 5`, "") == "the target for B needs at_least or at_most"
  expect complaint_after_edit(`"B": `, `"C": `) == "C is the lowest band, so it takes no target"
}

test "of all critical rules, just those that are no safeguard are refused" {
  (needs, ceiling) = (each("A", "B", "C"), each("A", "B", "C"))
  critical = "\{\"needs\": \"{needs}\", \"ceiling\": \"{ceiling}\"}"
  expect complaint_after_edit(`"targets"`, "\"critical\": {critical}, \"targets\"")
    == match (needs, ceiling) {
      ("C", _) => "it's critical, so it has to need a better band than C, the lowest"
      (_, "A") => "it's critical, so its ceiling has to be below A, the best band"
      else => "accepted"
    }
}

test "a critical measure needs a target for its own band or for any better one" {
  (needs, only) = (each("A", "B"), each("A", "B"))
  rest =
    "\"{only}\": \{\"at_least\": 5}}, \"critical\": \{\"needs\": \"{needs}\", \"ceiling\": \"C\"}"
  expect complaint_after_edit(`"A": {"at_least": 10}, "B": {"at_least": 5}}`, rest)
    == match (needs, only) {
      ("A", "B") => "it's critical and needs A, but has no target for that band or a better one"
      else => "accepted"
    }
}

test "a policy with a part missing or misspelled is refused" {
  expect complaint_after_edit(`, "B", "C"`, "") == "there must be at least two bands"
  expect complaint_after_edit(`"A": {"at_least": 10}, "B": {"at_least": 5}`, "")
    == "it has no targets"
  expect complaint_after_edit(`"Total assets"`, "")
    == "the numerator and the denominator each need a heading"
  expect complaint_after_edit(`"targets"`, `"critcal": {}, "targets"`)
    == `"measures[0]": line 5: critcal isn't allowed here. Did you mean critical?`
  expect complaint_after_edit(`"B", `, `"B" `).contains("line 3")
}

test "a target isn't rounded to fit" {
  expect complaint_after_edit(`: 10}`, `: 10.005}`)
    .ends_with("must have at most 2 digits after the point")
}

fn with_fields(fields: Str) -> Text { small.replace(`"bands"`, "{fields}, \"bands\"") }

test "a heading of any section can be a deduction" {
  name = each("Cash", "Savings", "Reserves", "Fees", "Rent")
  headings = read_policy(with_fields("\"deductions\": [\"{name}\"]")).chart.headings
  expect headings.filter(heading => heading.is_deduction).map(heading => heading.name) == [name]
  expect read_policy(with_fields(`"deductions": []`)) == read_policy(small)
}

test "a deduction has to be a heading, and is listed once" {
  name = each("Land", "Total assets", "-Cash", "Cash ", "cash")
  expect complaint(with_fields("\"deductions\": [\"Rent\", \"{name}\"]"))
    == "the deduction \"{name}\" isn't one of the headings"
  expect complaint(with_fields(`"deductions": ["Cash", "Rent", "Cash"]`))
    == `the deduction "Cash" is listed twice`
  expect complaint(with_fields(`"deductions": [""]`)) == "a deduction has no name"
}

test "the surplus heading is an equity heading that isn't a deduction" {
  expect read_policy(small).chart.surplus_heading is none
  expect read_policy(with_fields(`"surplus_heading": "Reserves"`)).chart.surplus_heading == 2

  name = each("Cash", "Savings", "Fees", "Rent", "Land", "Net surplus", "Total equity", "")
  expect complaint(with_fields("\"surplus_heading\": \"{name}\""))
    == "the surplus heading \"{name}\" isn't one of the equity headings"
  expect complaint(with_fields(`"surplus_heading": "Reserves", "deductions": ["Reserves"]`))
    == `the surplus heading "Reserves" can't also be a deduction`
}
