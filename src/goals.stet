// A band that one measure, or the cooperative as a whole, should reach.
import ./books { Books }
import ./files/input { find_band, invalid }
import ./grading { Grade, grade, read_measure }
import ./money { Amount }
import ./policy { Band, Measure, Policy, lowest_band }
import ./remedies { Remedy }
import ./search { enough_means_reached, lifted_means_reached }
import ./trials { try_remedy }

// Without a measure, it's the overall band that should reach `band`. They go by name, so that
// neither can be taken from another policy by mistake.
pub data Goal { measure: Text? = none, band: Text }

// A goal whose names have been looked up in a policy.
pub data Aim { measure: Measure?, band: Band } where band > lowest_band

pub fn look_up(goal: Goal, policy: Policy) -> Aim {
  claim if succeeds {
    result.belongs_to(policy)
      and result.measure?.name == goal.measure
      and policy.bands[result.band] == goal.band
  }

  measure = if goal.measure is some(name) { find_measure(policy, name) } else { none }
  band = find_band(policy, goal.band)
  if band == lowest_band {
    fail invalid("{goal.band} is the lowest band, so aim for a better one")
  }

  Aim { measure, band }
}

fn find_measure(policy: Policy, name: Str) -> Measure {
  policy.measures.first_where(measure => measure.name == name)
    else fail invalid("the policy has no measure \"{name}\"")
}

pub fn Aim.belongs_to(self, policy: Policy) -> Bool {
  if @measure is some(measure) and not policy.measures.has(measure) { return false }
  @band < policy.bands.size
}

pub fn Aim.is_met(self, policy: Policy, books: Books) -> Bool {
  require books.chart == policy.chart

  claim if @belongs_to(policy) and grade(policy, books) returns graded {
    result == @is_shown_by(graded)
  }

  match @measure {
    some(measure) => read_measure(measure, books).reaches(@band)
    none => grade(policy, books).reaches(@band)
  }
}

// The grade has the band that's aimed at, or a better one.
pub spec fn Aim.is_shown_by(self, graded: Grade) -> Bool {
  measure = @measure else return graded.overall is some(overall) and overall >= @band
  any reading in graded.readings {
    reading.measure == measure and reading.band is some(band) and band >= @band
  }
}

// Returns the least amount that reaches the band, or none if no available amount does.
pub fn Aim.amount_needed(self, policy: Policy, books: Books, remedy: Remedy) -> Amount? {
  require books.chart == policy.chart, books.chart == remedy.per_hundred.chart

  claim if result is some(found) { remedy.allows(books, found) }

  match @measure {
    some(measure) => search.amount_for_measure(books, remedy, measure, @band)
    none => search.amount_for_overall(policy, books, remedy, @band)
  }
}

// A trial of the amount that was found shows the band that's aimed at.
pub proof fn found_amount_reaches(policy: Policy, books: Books, remedy: Remedy, aim: Aim) {
  require books.chart == policy.chart, books.chart == remedy.per_hundred.chart
  require aim.belongs_to(policy)

  claim if aim.amount_needed(policy, books, remedy) returns some(amount)
      and try_remedy(policy, books, remedy, amount) returns trial {
    aim.is_shown_by(trial.after)
  }

  if aim.amount_needed(policy, books, remedy) returns some(amount)
      and try_remedy(policy, books, remedy, amount) returns trial {
    if aim.measure is some(measure) and policy.measures.find(measure) is some(at) {
      enough_means_reached(amount, books, remedy, measure, aim.band)
      prove trial.after.readings[at].measure == measure
    } else {
      lifted_means_reached(amount, policy, books, remedy, aim.band)
    }
  }
}

// No trial of a smaller amount shows it. If no amount was found, no trial does.
pub proof fn found_amount_is_least(
  policy: Policy,
  books: Books,
  remedy: Remedy,
  aim: Aim,
  amount: Amount,
) {
  require books.chart == policy.chart, books.chart == remedy.per_hundred.chart

  claim if aim.amount_needed(policy, books, remedy) returns needed
      and try_remedy(policy, books, remedy, amount) returns trial
      and aim.is_shown_by(trial.after) {
    needed is some(found) and found <= amount
  }

  match aim.measure {
    some(measure) => enough_means_reached(amount, books, remedy, measure, aim.band)
    none => lifted_means_reached(amount, policy, books, remedy, aim.band)
  }
}
