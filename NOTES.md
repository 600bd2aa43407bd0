# Notes

## Open questions
- **Has a critical measure failed if its ratio is undefined?** The spec doesn't say. Here it has, so
  its ceiling applies: nothing shows that it passed. A cooperative with no savings is therefore held
  down by a critical "cash to savings" measure.
- **What band does a ratio with a negative denominator get?** The spec only covers zero. Here it gets
  the lowest. Otherwise an insolvent cooperative's "debt to equity" would be negative, and would meet
  any "at most" target.
- **How do the bands combine into an overall band?** The spec only gives the ceiling. Here it's their
  weighted average, to the nearest band, and a tie goes to the lower one. Undefined ratios are left
  out, and if all are undefined there's no overall band. A federation may have its own formula.

## Rules that must always hold
1. Figures that don't balance to the shilling get no grade.
2. Every trial of a remedy leaves the figures balanced, and takes no more from a heading than it holds.
3. A ratio with a zero denominator is undefined, and no ratio earns a band by being rounded.
4. The overall band is never above the ceiling of a failed critical measure.
5. The amount found for a remedy is enough, and no smaller amount is. If none is found, none would do.
6. Every band that a remedy moves is reported, for better or for worse.
