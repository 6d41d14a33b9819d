// Gives the verdicts. Floats can't: they'd fail about half of the results that are exactly on the
// limit, and a laboratory's round numbers can put it there. This solves the normal equations in
// fractions, from the numbers as they were written.
import ledger/facts { Measurement, Number }
import ledger/fraction { Fraction }
import ledger/parts

// Nothing is divided by the determinant, which would make the denominators grow. So the line is
// (intercept + slope * day) / determinant.
internal type ExactLine {
  weights: Fraction,
  days: Fraction,
  days_squared: Fraction,
  determinant: Fraction,
  intercept: Fraction,
  slope: Fraction,
  // The determinant, times the square of the Birge ratio if that's above 1.
  widened: Fraction,
  pilots_part: Number?,
}

data ExactPoint { day: Fraction, value: Fraction, variance: Fraction }

fn exact_point(measurement: Measurement, part: Number?) -> ExactPoint {
  total = measurement.dates.sum(date => date.day_number())
  ExactPoint {
    day: Fraction.whole(total).times(Fraction.whole(measurement.dates.size).inverse()),
    value: Fraction.of(measurement.value),
    variance: parts.own_variance(measurement, part),
  }
}

fn weighted_sum(points: [ExactPoint], term: fn(ExactPoint) -> Fraction) -> Fraction {
  var sum = Fraction.whole(0)
  for point in points { sum = sum.plus(term(point).times(point.variance.inverse())) }
  sum
}

// The repeats have to be on at least two different days.
internal fn ExactLine.fit(repeats: [Measurement], pilots_part: Number?) -> ExactLine {
  points = repeats.map(repeat => exact_point(repeat, pilots_part))
  weights = weighted_sum(points, _ => Fraction.whole(1))
  days = weighted_sum(points, point => point.day)
  values = weighted_sum(points, point => point.value)
  days_squared = weighted_sum(points, point => point.day.squared())
  products = weighted_sum(points, point => point.day.times(point.value))
  values_squared = weighted_sum(points, point => point.value.squared())

  determinant = weights.times(days_squared).minus(days.squared())
  intercept = days_squared.times(values).minus(days.times(products))
  slope = weights.times(products).minus(days.times(values))

  // This is the determinant times chi-squared, which is 0 for two points.
  misfit =
    determinant.times(values_squared).minus(intercept.times(values)).minus(slope.times(products))
  scatter = misfit.times(Fraction.whole(max(1, points.size - 2)).inverse())
  widened = if scatter.is_at_most(determinant) { determinant } else { scatter }
  ExactLine { weights, days, days_squared, determinant, intercept, slope, widened, pilots_part }
}

// Whether the Birge ratio is above 1.
internal fn ExactLine.is_widened(self) -> Bool { not @widened.is_at_most(@determinant) }

// Whether the deviation is at most twice its uncertainty. Both sides are multiplied by the
// determinant, and squared.
internal fn ExactLine.passes(self, measurement: Measurement, part: Number?) -> Bool {
  ExactPoint { day, value, variance } = exact_point(measurement, part)
  deviation = @determinant.times(value).minus(@intercept).minus(@slope.times(day))
  spread_about_day = @days_squared.minus(@days.times(day).times(Fraction.whole(2)))
    .plus(@weights.times(day.squared()))
  beside_fit = variance.plus(parts.unshared(@pilots_part, part).squared())
  combined = @determinant.squared().times(beside_fit).plus(@widened.times(spread_about_day))
  deviation.squared().is_at_most(combined.times(Fraction.whole(4)))
}
