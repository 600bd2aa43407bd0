// Solves linear inequalities in one whole number, n.

// Says that `start + slope * n >= 0`.
pub data Inequality { start: i128, slope: i128 }

pub spec fn Inequality.holds_at(self, n: Int) -> Bool { @start + @slope * n >= 0 }

pub spec fn all_hold_at(inequalities: [Inequality], n: Int) -> Bool {
  n >= 0 and every inequality in inequalities { inequality.holds_at(n) }
}

// The one n at which it holds but didn't at n - 1, or the other way round.
pub fn Inequality.turning_point(self) -> i128? {
  claim every n: Int {
    (@holds_at(n) != @holds_at(n - 1)) == (result is some(turn) and turn == n)
  }

  if @slope > 0 { return -@start.floor_div(@slope) }
  if @slope < 0 { return @start.floor_div(-@slope) + 1 }
  none
}

// Returns the least Int, from 0 up, for which they all hold.
pub fn least_solution(inequalities: [Inequality]) -> Int? {
  claim if result is some(least) { all_hold_at(inequalities, least) }
  claim every n: Int {
    if all_hold_at(inequalities, n) { result is some(least) and least <= n }
  }

  var low: i128 = 0, high: i128 = Int.max_value()
  for done, inequality in inequalities {
    invariant 0 <= low and high <= Int.max_value()
    invariant every n: Int { all_hold_at(inequalities[..done], n) == (low <= n <= high) }

    Inequality { start, slope } = inequality
    if slope > 0 {
      low = max(low, -start.floor_div(slope))
    } else if slope < 0 {
      high = min(high, start.floor_div(-slope))
    } else if start < 0 {
      return none
    }
  }

  if low <= high { Int(low) } else { none }
}

test "it finds what counting up finds" (pairs: List<(i8, i8)>) {
  inequalities = pairs.map(((start, slope)) => Inequality { start, slope })
  counted = List
    .filled_by(130, n => n)
    .first_where(n => pairs.all(((start, slope)) => start + n * slope >= 0))
  expect least_solution(inequalities).map(n => Int(n)) == counted
}

test "an inequality turns just at its turning point" (start: i8, slope: i8) {
  inequality = Inequality { start, slope }
  for n in -130..130 {
    has_turned = (start + n * slope >= 0) != (start + (n - 1) * slope >= 0)
    expect has_turned == (inequality.turning_point() == i128(n))
  }
}
