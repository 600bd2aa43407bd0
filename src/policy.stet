// What a board or a federation expects of a cooperative's figures.
import ./chart { Chart }
import ./ratios { Formula, Ratio, Target, is_within }

// A position in a policy's bands. Higher is better.
pub type Band = Size

pub const lowest_band: Band = 0

pub type Weight = u32 where it >= 1

// A ratio that meets `target` earns at least `band`.
pub data Standard { band: Band, target: Target }

// Unless the measure earns the band that it `needs`, the overall band is at most `ceiling`.
pub data Critical { needs: Band, ceiling: Band }

pub data Measure {
  name: Text,
  formula: Formula,
  standards: List<Standard>,
  weight: Weight = 1,
  critical: Critical? = none,
}

pub data Policy {
  chart: Chart,
  bands: List<Text>,  // Their names, from the worst to the best.
  measures: List<Measure>,
}

// Returns the best band whose target the ratio meets, or the lowest if it meets none. An undefined
// ratio has no band.
pub fn Measure.band_for(self, ratio: Ratio) -> Band? {
  claim (result is none) == (ratio.denominator == 0)
  claim if result is some(band) { @is_best_band(band, ratio) }
  claim result == @exact_band(ratio.numerator, ratio.denominator)

  if ratio.is_undefined() { return none }

  var best = lowest_band
  for standard in @standards {
    if ratio.meets(standard.target) { best = max(best, standard.band) }
  }

  best
}

pub spec fn Measure.is_best_band(self, band: Int, ratio: Ratio) -> Bool {
  is_earned = any standard in @standards { standard.band == band and standard.is_met_by(ratio) }
  is_beaten = any standard in @standards { standard.band > band and standard.is_met_by(ratio) }
  (is_earned or band == 0) and not is_beaten
}

pub spec fn Standard.is_met_by(self, ratio: Ratio) -> Bool {
  is_within(ratio.numerator, ratio.denominator, @target)
}

// The band of a ratio that's never worked out, and so may be of any size.
pub spec fn Measure.exact_band(self, numerator: Int, denominator: Int) -> Int? {
  if denominator == 0 { none } else { best_met(@standards, numerator, denominator) }
}

pub spec fn best_met(standards: [Standard], numerator: Int, denominator: Int) -> Int {
  last = standards.last() else return 0
  earned = if is_within(numerator, denominator, last.target) { last.band } else { 0 }
  max(best_met(standards[..standards.size - 1], numerator, denominator), earned)
}
