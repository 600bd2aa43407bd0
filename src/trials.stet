// Tries a remedy on a copy of the books, and finds the bands that it moves.
import ./books { Books }
import ./grading { Grade, grade }
import ./money { Amount }
import ./policy { Band, Policy }
import ./remedies { Remedy }

// What a remedy does to a band.
pub type Effect = unchanged | helped | harmed | becomes_defined | becomes_undefined

pub fn effect_on(before: Band?, after: Band?) -> Effect {
  claim (result is :unchanged) == (before == after)
  claim (result is :helped) == (before is some(from) and after is some(to) and to > from)
  claim (result is :harmed) == (before is some(from) and after is some(to) and to < from)
  claim (result is :becomes_defined) == (before is none and after is not none)

  if before == after { return :unchanged }
  from = before else return :becomes_defined
  to = after else return :becomes_undefined
  if to > from { :helped } else { :harmed }
}

pub data Trial {
  amount: Amount,
  books: Books,  // As they would be after the remedy.
  before: Grade,
  after: Grade,
  effects: List<Effect>,  // One for each of the policy's measures.
}

pub fn try_remedy(policy: Policy, books: Books, remedy: Remedy, amount: Amount) -> Trial {
  claim succeeds == remedy.allows(books, amount)
  claim if succeeds {
    result.amount == amount
      and result.books == remedy.apply(books, amount)
      and result.before == grade(policy, books)
      and result.after == grade(policy, result.books)
  }

  claim if succeeds {
    result.effects.size == policy.measures.size and every at, effect in result.effects {
      effect == effect_on(result.before.readings[at].band, result.after.readings[at].band)
    }
  }

  changed = remedy.apply(books, amount)
  before = grade(policy, books)
  after = grade(policy, changed)
  Trial { amount, books: changed, before, after, effects: effects_between(before, after) }
}

pub fn effects_between(before: Grade, after: Grade) -> List<Effect> {
  List.filled_by(
    before.readings.size,
    at => effect_on(before.readings[at].band, after.readings[at].band),
  )
}
