// What the names in a policy file mean, for the claims of its reader.
part of policy_file

spec fn is_policy_of(decoded: PolicyJson, policy: Policy) -> Bool {
  is_chart_of(decoded.headings, policy.chart)
    and are_deductions_of(decoded.deductions, policy.chart)
    and is_surplus_heading_of(decoded.surplus_heading, policy.chart)
    and policy.bands == decoded.bands.reversed()
    and policy.measures.size == decoded.measures.size
    and every at, measure in policy.measures {
      is_measure_of(decoded.measures[at], measure, policy.chart, policy.bands)
    }
}

// The chart has the headings that are listed, each in its own section, and no others.
spec fn is_chart_of(sections: Map<Text, List<Text>>, chart: Chart) -> Bool {
  chart.headings.map(heading => (heading.section.name.bytes, heading.name.bytes))
    == sections.entry_list()
      .flat_map(listed => listed.value.map(name => (listed.key.bytes, name.bytes)))
}

spec fn are_deductions_of(names: [Text], chart: Chart) -> Bool {
  (every heading in chart.headings { heading.is_deduction == names.has(heading.name) })
    and (every name in names {
      any heading in chart.headings { heading.name == name }
    })
}

spec fn is_surplus_heading_of(listed: Text?, chart: Chart) -> Bool {
  name = listed else return chart.surplus_heading is none
  at = chart.surplus_heading else return false
  heading = chart.headings.get(at) else return false
  heading.name == name and heading.section is :equity and not heading.is_deduction
}

spec fn is_measure_of(decoded: MeasureJson, measure: Measure, chart: Chart, bands: [Text]) -> Bool {
  measure.name == decoded.name
    and measure.weight == decoded.weight
    and adds_up(decoded.numerator, measure.formula.numerator, chart)
    and adds_up(decoded.denominator, measure.formula.denominator, chart)
    and counts_nothing_twice(measure.formula.numerator, chart)
    and counts_nothing_twice(measure.formula.denominator, chart)
    and are_standards_of(decoded.targets, measure.standards, bands)
    and is_critical_of(decoded.critical, measure.critical, bands)
    and (if measure.critical is some(rule) {
      is_safeguard(rule, bands) and can_be_passed(rule, measure.standards)
    } else {
      true
    })
}

// Each target earns the band that it's listed for, and nothing else earns one.
spec fn are_standards_of(targets: Map<Text, Target>, standards: [Standard], bands: [Text]) -> Bool {
  (every name, target in targets {
    any standard in standards {
      bands.get(standard.band) == name and standard.target == target
    }
  })
    and (every standard in standards {
      bands.get(standard.band) is some(name) and targets.get(name) == standard.target
    })
}

spec fn is_critical_of(decoded: CriticalJson?, critical: Critical?, bands: [Text]) -> Bool {
  listed = decoded else return critical is none
  rule = critical else return false
  bands.get(rule.needs) == listed.needs and bands.get(rule.ceiling) == listed.ceiling
}

// Some band fails the rule, and failing it rules some band out.
spec fn is_safeguard(rule: Critical, bands: [Text]) -> Bool {
  rule.needs > 0 and rule.ceiling + 1 < bands.size
}

// A target that some ratio meets earns the band that the rule needs, or a better one.
spec fn can_be_passed(rule: Critical, standards: [Standard]) -> Bool {
  any standard in standards { standard.band >= rule.needs and can_be_met(standard.target) }
}

// If any ratio meets a target, one that's just at an end of it does.
spec fn can_be_met(target: Target) -> Bool {
  end = target.at_least else target.at_most
  is_within(end?.units else 0, 10_000, target)
}

// On any figures, the terms come to the sum of what the names stand for.
spec fn adds_up(names: [Text], terms: [Term], chart: Chart) -> Bool {
  every books: Books {
    if books.chart == chart {
      exact_total(terms, books) == names.sum(name => named_amount(name, books))
    }
  }
}

// A shilling more under any heading moves the terms' sum by a shilling at most.
spec fn counts_nothing_twice(terms: [Term], chart: Chart) -> Bool {
  every heading in 0..chart.headings.size { -1 <= times_counted(heading, terms) <= 1 }
}

spec fn times_counted(heading: Int, terms: [Term]) -> Int {
  terms.sum(term => if term.heading != heading { 0 } else if term.is_subtracted { -1 } else { 1 })
}

// What a name such as "Total assets" or "- Cash" stands for in these books.
spec fn named_amount(signed_name: [u8], books: Books) -> Int {
  if signed_name.starts_with("-") {
    -amount_called(signed_name[1..].trim(), books)
  } else {
    amount_called(signed_name.trim(), books)
  }
}

spec fn amount_called(name: [u8], books: Books) -> Int {
  if total_named(name) is some(total) { return total.amount(books) }

  at = books.chart.headings.find_where(heading => heading.name == name) else return 0
  is_debit_side = books.chart.headings[at].section is :assets | :expenses
  if is_debit_side { books.balances[at] } else { -books.balances[at] }
}
