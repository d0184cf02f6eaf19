// Returns the highest number from `low` to `high` that fits, by bisection. `low` is taken to fit.
pub fn highest_fitting(low: Size, high: Size, fits: pure fn(Size) -> Bool) -> Size {
  require low <= high

  claim low <= result <= high
  claim result == low or fits(result)
  claim result == high or not fits(result + 1)

  var fitting = low, most = high
  while fitting < most {
    invariant low <= fitting <= most <= high
    invariant fitting == low or fits(fitting)

    // Both ends of the search keep what the claims say of the result.
    invariant most == high or not fits(most + 1)

    middle = most - (most - fitting) / 2
    if fits(middle) { fitting = middle } else { most = middle - 1 }
  }

  fitting
}

test "finds the last number that fits" {
  limit = each(0..12)
  expect highest_fitting(2, 9, n => n <= limit) == limit.clamp(2, 9)
}
