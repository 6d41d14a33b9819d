type Small = Int where -99 <= it <= 99

// The two are equal for any numbers, so these needn't come from a real fit.
test "the six terms add up to the inequality at the top of exact_line.stet" (numbers: [Small; 10]) {
  [weights, days, days_squared, determinant, intercept, slope, scale, value, day, beside_fit] =
    numbers
  line = Solution {
    weights: Fraction.whole(weights),
    days: Fraction.whole(days),
    days_squared: Fraction.whole(days_squared),
    determinant: Fraction.whole(determinant),
    intercept: Fraction.whole(intercept),
    slope: Fraction.whole(slope),
    variance_scale: Fraction.whole(scale),
    is_widened: false,
  }

  var sum = Fraction.whole(0)
  for term in Term.all {
    factor = term.factor(Fraction.whole(value), Fraction.whole(day), Fraction.whole(beside_fit))
    sum = sum.plus(term.coefficient(line).times(factor))
  }

  expect sum.float() == F64(
    (determinant * value - intercept - slope * day).pow(2)
      - 4 * determinant.pow(2) * beside_fit
      - 4 * scale * (days_squared - 2 * days * day + weights * day.pow(2))
  )
}
