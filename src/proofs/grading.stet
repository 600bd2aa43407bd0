// The lemmas behind a grade's claims: that the average lies between the measures' bands, that marks
// change no total, and that a sum of margins tells whether the average reaches a band.
part of grading

proof fn points_at_most(readings: [Reading], best: Int) {
  claim if every reading in readings { (reading.band else best) <= best } {
    total_points(readings) <= best * total_weight(readings)
  }

  if readings.size > 0 { points_at_most(readings[..readings.size - 1], best) }
}

proof fn points_at_least(readings: [Reading], worst: Int) {
  claim if every reading in readings { (reading.band else worst) >= worst } {
    total_points(readings) >= worst * total_weight(readings)
  }

  if readings.size > 0 { points_at_least(readings[..readings.size - 1], worst) }
}

proof fn average_is_between_bands(average: Int, readings: [Reading]) {
  about is_nearest_to_average(average, readings)
  claim if is_nearest_to_average(average, readings) { is_between_bands(average, readings) }

  // If all the bands were on one side, the exact average would be a whole band away.
  points_at_most(readings, average - 1)
  points_at_least(readings, average + 1)
}

proof fn same_total(terms: [Term], books: Books, other: Books) {
  require are_same_figures(books, other)

  claim exact_total(terms, other) == exact_total(terms, books)

  if terms.size > 0 { same_total(terms[..terms.size - 1], books, other) }
}

proof fn margin_of_points(readings: [Reading], wanted: Int) {
  claim total_margin(standings_of(readings), wanted)
    == 2 * total_points(readings) - (2 * wanted - 1) * total_weight(readings)

  if readings.size > 0 { margin_of_points(readings[..readings.size - 1], wanted) }
}
