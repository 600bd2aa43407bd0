// Reads a remedy from JSON, as a journal entry in percentages of its amount.
import json { Json }
import ../books { Account, Books }
import ../chart { Chart }
import ../money { Amount, RoundingUnit }
import ../ratios { max_percent }
import ../remedies { Remedy, shows_amount, spends_and_changes_surplus }
import ./input { check_names, decode_json, invalid, known_heading }

type WholePercent = Int where 1 <= it <= max_percent

pub data RemedyJson is Json {
  name: Text,
  debit: Map<Text, WholePercent>,
  credit: Map<Text, WholePercent>,
  at_most: Amount?,
  round_to: RoundingUnit?,
}

pub fn read_remedy(text: Str, chart: Chart) -> Remedy {
  to_remedy(decode_json<RemedyJson>(text), chart)
}

pub fn to_remedy(decoded: RemedyJson, chart: Chart) -> Remedy {
  if decoded.debit.is_empty() or decoded.credit.is_empty() {
    fail invalid("a remedy needs a debit and a credit")
  }

  check_names(decoded.debit.keys() + decoded.credit.keys(), "heading")

  debits =
    decoded.debit.map((name, debit) => Account { heading: known_heading(chart, name), debit })
  credits =
    decoded.credit.map((name, credit) => Account { heading: known_heading(chart, name), credit })
  per_hundred = Books(chart, debits + credits) catch e {
    fail invalid("the remedy doesn't balance: it debits {e.debits}% and credits {e.credits}%")
  }

  if chart.surplus_heading is some(at) and spends_and_changes_surplus(per_hundred) {
    name = chart.headings[at].name
    fail invalid(
      "a remedy that debits the surplus heading \"{name}\" can't name income or expenses"
    )
  }

  if not shows_amount(per_hundred) {
    fail invalid("a remedy needs a line of 100%, or sides that come to 100% each")
  }

  Remedy {
    name: decoded.name,
    per_hundred,
    at_most: decoded.at_most,
    round_to: decoded.round_to else 1,
  }
}
