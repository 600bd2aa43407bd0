# Notes

## Rules that must always hold
1. Figures that don't balance to the shilling get no grade.
2. Every remedy leaves the figures balanced, alone or as a step of a plan. Total assets equal total
   liabilities plus total equity, before it and after it.
3. No remedy takes more from a heading than it holds, or what an earlier step has used. That goes for
   a deduction, such as an allowance, and for the surplus heading together with the year's surplus.
4. Moving surplus to another equity heading leaves `Net surplus` and `Total equity` as they were.
5. A ratio with a zero denominator is undefined, and no ratio earns a band by being rounded.
6. The overall band is never above the ceiling of a failed critical measure, and never better than
   every measure's band. Only a ceiling makes it worse than all of them.
7. Neither `deductions` nor `surplus_heading` changes the grade of any figures.
8. No numerator or denominator in a policy file counts a heading twice. "Total assets", "-Equipment"
   is accepted, but "Total equity", "Net surplus" is refused.
9. A policy file is refused if a critical measure needs the lowest band, has the best as its ceiling,
   or has no target that would pass it.
10. The amount found for a goal, whether for a measure or for the overall band, is enough, and no
    smaller amount is. If none is found, none would do.
11. A sum that's called rounded up is the first multiple of `round_to` above the amount found, and is
    enough too. An amount that's given, to `trial` or in a step, is never rounded.
12. The sum that a remedy or a step takes is in its printed journal entry to the shilling. So every
    remedy has a line of 100%, or sides that come to 100% each, and those are that sum exactly.
13. Every band that a remedy moves is reported, for better or for worse.
14. A report warns exactly where `Total equity` falls and ends at zero or less.
15. A plan calls a goal met exactly when its final figures reach that band or a better one.
16. No step names income or expenses after an earlier step's remedy debits the surplus heading,
    whatever their amounts.

## Other rules
- An amount is written as 1250000, 1,250,000 or 1,250,000.00. In the totals, a blank or a dash is
  zero, and a negative amount is refused, since it belongs in the other column.
- No single amount, given or found, is above 9,223,372,036,854,775,807 shillings, though sums may be.
  Percentages go up to 1,000,000, so that the arithmetic on them stays exact.
- The totals' columns may be in any order or case, and other columns are ignored. The names of
  headings, bands and measures have to match exactly, but for spaces around a name in a ratio or in
  the totals. So a heading's own name can't begin or end with a space.
- A numerator or a denominator can't list a name twice with the same sign, however it's spaced.
- A deduction can't be listed twice. A deduction or a surplus heading has to be one of the headings.
- An account can't be listed twice under one heading. A heading with no accounts is zero.
- A target includes its ends. A better band's target has to lie within a worse band's. A measure may
  skip a band, and the lowest band takes no target.
- A ratio that misses a target but rounds onto it is shown as <10.00% or >10.00%.
- If no available amount is enough, `find` says so. If the remedy has a limit above zero, it also
  shows what all of it would do, and that isn't rounded.
- Odd shillings are placed by taking an entry's debits before its credits, each in the policy's order of
  headings. After each line, the debits less the credits so far are their exact share of the amount,
  rounded down. A line that comes to no shillings isn't printed, but its share still counts.
- A trial, a search, a step and a whole plan each warn by the figures that their own table compares,
  even if `Total equity` began at zero or less. The warning changes no amount, band or exit code.
- A remedy changes only the headings that it names. Later effects, such as interest that would be
  saved, aren't estimated.
- A remedy may debit income and credit equity, since that corrects a misposted grant. It's limited by
  what the income heading holds, and not by the year's surplus.
- The lowest band is refused as a goal, for a measure or for the overall band. Figures that have no
  band meet no goal.
- A step's `amount` is a JSON number, as `at_most` is, and may be zero. It can't go with a `measure`
  or a `band`.
- `round_to` is written as `at_most` is, with no point or exponent. It's at least 1, and 1 or `null` is
  the same as leaving it out. With commas, as in 100,000, the file isn't JSON, so the message gives a
  position and no field.
- If the amount found is already a multiple of `round_to`, the report says nothing of rounding. If the
  next multiple won't do, no later one is tried.
- If several of a plan's steps are at fault, only one is named. A step that can't be read comes first,
  then one that's out of order with the surplus heading, and then the first that can't be taken.
- The whole plan's journal entry is each heading's net change. If there's none, it has only its header.
- An unknown field in a JSON file is refused. So is an option that's given twice, even with the same
  value.
