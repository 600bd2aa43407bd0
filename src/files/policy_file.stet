// Reads a policy from JSON, in which headings and bands go by name.
part policy_meaning

import json { Json }
import ../books { Books }
import ../chart { Chart, Heading, Section }
import ../policy { Band, Critical, Measure, Policy, Standard, Weight, lowest_band }
import ../ratios { Formula, Percent, Target, Term, exact_total, is_within }
import ../totals { find_total, total_named }
import ./input { InputError, check_names, decode_json, find_band, find_heading, invalid }

data PolicyJson is Json {
  headings: Map<Text, List<Text>>,  // By section.
  bands: List<Text>,                // From the best to the worst.
  measures: List<MeasureJson>,
  deductions: List<Text> = [],
  surplus_heading: Text?,
}

data MeasureJson {
  name: Text,
  numerator: List<Text>,
  denominator: List<Text>,
  targets: Map<Text, Target>,  // By band.
  weight: Weight = 1,
  critical: CriticalJson?,
}

data CriticalJson { needs: Text, ceiling: Text }

pub fn read_policy(text: Str) -> Policy {
  claim if succeeds {
    decode_json<PolicyJson>(text) returns decoded and is_policy_of(decoded, result)
  }

  to_policy(decode_json<PolicyJson>(text))
}

fn to_policy(decoded: PolicyJson) -> Policy {
  claim if succeeds { is_policy_of(decoded, result) }

  check_names(decoded.bands, "band")
  check_names(decoded.measures.map(measure => measure.name), "measure")
  if decoded.bands.size < 2 { fail invalid("there must be at least two bands") }

  var policy = Policy {
    chart: with_surplus_heading(
      to_chart(decoded.headings, decoded.deductions),
      decoded.surplus_heading,
    ),
    bands: decoded.bands.reversed(),
    measures: [],
  }

  for done, listed in decoded.measures {
    invariant policy.measures.size == done

    // Each measure so far means what its JSON says.
    invariant every at, earlier in policy.measures {
      is_measure_of(decoded.measures[at], earlier, policy.chart, policy.bands)
    }

    measure = to_measure(listed, policy) catch e { fail invalid("measure \"{listed.name}\": {e}") }
    policy.measures.push(measure)
  }

  policy
}

fn to_chart(sections: Map<Text, List<Text>>, deductions: [Text]) -> Chart {
  claim if succeeds { is_chart_of(sections, result) }
  claim if succeeds { are_deductions_of(deductions, result) }

  var headings = List<Heading>()
  for section_name, names in sections {
    section = Section.from_name(section_name) else {
      known = Section.all.map(section => section.name).join(", ")
      fail invalid("\"{section_name}\" isn't one of the sections: {known}")
    }

    for name in names {
      if name.starts_with("-") {
        fail invalid("the heading \"{name}\" can't begin with a minus")
      }

      // A ratio's names are trimmed, so one that meant this heading would get another, or a total.
      if name != name.trim() and not name.is_blank() {
        fail invalid("the heading \"{name}\" can't begin or end with a space")
      }

      if find_total(name) is not none {
        fail invalid("\"{name}\" is a total, so it can't be a heading")
      }

      headings.push(Heading { name, section, is_deduction: deductions.has(name) })
    }
  }

  check_names(headings.map(heading => heading.name), "heading")
  check_names(deductions, "deduction")
  chart = Chart { headings }
  if deductions.first_where(name => chart.find(name) is none) is some(name) {
    fail invalid("the deduction \"{name}\" isn't one of the headings")
  }

  chart
}

fn with_surplus_heading(chart: Chart, listed: Text?) -> Chart {
  name = listed else return chart
  at = chart.headings.find_where(heading => heading.name == name and heading.section is :equity)
    else fail invalid("the surplus heading \"{name}\" isn't one of the equity headings")
  if chart.headings[at].is_deduction {
    fail invalid("the surplus heading \"{name}\" can't also be a deduction")
  }

  Chart { ..chart, surplus_heading: at }
}

fn to_measure(decoded: MeasureJson, policy: Policy) -> Measure {
  claim if succeeds { is_measure_of(decoded, result, policy.chart, policy.bands) }

  formula = Formula {
    numerator: to_terms(decoded.numerator, policy.chart),
    denominator: to_terms(decoded.denominator, policy.chart),
  }

  standards = to_standards(decoded.targets, policy)
  critical = if decoded.critical is some(rule) {
    to_critical(rule, standards, policy)
  } else {
    none
  }

  Measure { name: decoded.name, formula, standards, weight: decoded.weight, critical }
}

fn to_terms(names: [Text], chart: Chart) -> List<Term> {
  claim if succeeds { adds_up(names, result, chart) }
  claim if succeeds { counts_nothing_twice(result, chart) }

  if names.is_empty() {
    fail invalid("the numerator and the denominator each need a heading")
  }

  check_names(names.map(standard_spelling), "heading")
  terms = names.flat_map(name => named_terms(name, chart))
  check_overlap(terms, chart)
  terms
}

// "Total assets", "-Cash" leaves the cash out, but "Total assets", "Cash" would double it.
fn check_overlap(terms: [Term], chart: Chart) {
  claim succeeds == counts_nothing_twice(terms, chart)

  var counts = List<Int>.filled(chart.headings.size, 0)
  for done, term in terms {
    invariant every at, count in counts { count == times_counted(at, terms[..done]) }

    counts[term.heading] += if term.is_subtracted { -1 } else { 1 }
  }

  if counts.find_where(count => count.abs() > 1) is some(at) {
    name = chart.headings[at].name
    fail invalid("the heading \"{name}\" is counted more than once, since a total includes it")
  }
}

// "- Rent" and "-Rent" mean the same, so a ratio that had both would subtract the rent twice.
fn standard_spelling(signed_name: Text) -> Text {
  sign = if signed_name.starts_with("-") { "-" } else { "" }
  sign + unsigned(signed_name)
}

fn unsigned(signed_name: Str) -> Str { signed_name.trim_prefix("-").trim() }

// Reads a heading or a total, which is subtracted if it follows a minus.
fn named_terms(signed_name: Str, chart: Chart) -> List<Term> {
  claim if succeeds {
    every books: Books {
      if books.chart == chart {
        exact_total(result, books) == named_amount(signed_name, books)
      }
    }
  }

  is_subtracted = signed_name.starts_with("-")
  name = unsigned(signed_name)
  total = find_total(name) else return [Term { heading: find_heading(chart, name), is_subtracted }]
  total.terms(chart, is_subtracted)
}

// Targets have to widen as the bands go down. Otherwise two swapped numbers, or "at_least" in place
// of "at_most", would give a good band to a bad ratio.
fn to_standards(targets: Map<Text, Target>, policy: Policy) -> List<Standard> {
  claim if succeeds { are_standards_of(targets, result, policy.bands) }
  claim if succeeds {
    every standard in result { can_be_met(standard.target) }
  }

  if targets.is_empty() { fail invalid("it has no targets") }

  listed = targets.map((name, target) => to_standard(name, target, policy))
  prove every at, entry in targets.entry_list() {
    policy.bands.get(listed[at].band) == entry.key and listed[at].target == entry.value
  }

  standards = listed.sorted_by(standard => standard.band)
  for at in 1..standards.size {
    (lower, higher) = (standards[at - 1], standards[at])
    if not lower.target.includes(higher.target) {
      fail invalid(
        "the target for {policy.bands[higher.band]} must lie within the one for {policy.bands[lower.band]}"
      )
    }
  }

  standards
}

fn to_standard(name: Str, target: Target, policy: Policy) -> Standard {
  claim if succeeds {
    policy.bands.get(result.band) == name and result.target == target and can_be_met(target)
  }

  band = find_band(policy, name)
  if band == lowest_band {
    fail invalid("{name} is the lowest band, so it takes no target")
  }

  if target == Target {} {
    fail invalid("the target for {name} needs at_least or at_most")
  }

  if target.at_least is some(low) and target.at_most is some(high) and low > high {
    fail invalid("the target for {name} has at_least above at_most")
  }

  Standard { band, target }
}

fn to_critical(decoded: CriticalJson, standards: [Standard], policy: Policy) -> Critical {
  (needs, ceiling) = (find_band(policy, decoded.needs), find_band(policy, decoded.ceiling))
  if needs == lowest_band {
    fail invalid("it's critical, so it has to need a better band than {decoded.needs}, the lowest")
  }

  if ceiling == policy.bands.size - 1 {
    fail invalid("it's critical, so its ceiling has to be below {decoded.ceiling}, the best band")
  }

  if not standards.any(standard => standard.band >= needs) {
    fail invalid(
      "it's critical and needs {decoded.needs}, but has no target for that band or a better one"
    )
  }

  Critical { needs, ceiling }
}
