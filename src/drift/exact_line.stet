// Gives the verdicts. Floats can't: they'd fail about half of the results that are exactly on the
// limit, and a laboratory's round numbers can put it there. This solves the normal equations in
// fractions, from the numbers as they were written.
import big { Integer }
import ledger/comparison { Reported }
import ledger/facts { Measurement, Number }
import ledger/fraction { Fraction }
import ledger/parts

internal type ExactLine {
  // A result's squared deviation less its squared U is, up to a positive factor, the sum of these
  // times the terms in `passes`. They can be very long, so they're only worked out once.
  coefficients: List<Integer>,
  pub readonly is_widened: Bool,  // whether the Birge ratio is above 1
  pilots_part: Number?,
}

data ExactPoint { day: Fraction, value: Fraction, variance: Fraction }

fn exact_point(measurement: Measurement, part: Number?) -> ExactPoint {
  total = measurement.dates.sum(date => date.day_number())
  ExactPoint {
    day: Fraction.whole(total).times(Fraction.whole(measurement.dates.size).inverse()),
    value: Fraction.of(measurement.value),
    variance: parts.own_variance(measurement, part),
  }
}

fn weighted_sum(points: [ExactPoint], term: fn(ExactPoint) -> Fraction) -> Fraction {
  var sum = Fraction.whole(0)
  for point in points { sum = sum.plus(term(point).times(point.variance.inverse())) }
  sum
}

// The repeats have to be on at least two different days.
internal fn ExactLine.fit(repeats: [Reported], pilots_part: Number?) -> ExactLine {
  points = repeats.map(repeat => exact_point(repeat.measurement, pilots_part))
  weights = weighted_sum(points, _ => Fraction.whole(1))
  days = weighted_sum(points, point => point.day)
  values = weighted_sum(points, point => point.value)
  days_squared = weighted_sum(points, point => point.day.squared())
  products = weighted_sum(points, point => point.day.times(point.value))
  values_squared = weighted_sum(points, point => point.value.squared())

  // Nothing is divided by the determinant, which would make the denominators grow. So the line is
  // (intercept + slope * day) / determinant.
  determinant = weights.times(days_squared).minus(days.squared())
  intercept = days_squared.times(values).minus(days.times(products))
  slope = weights.times(products).minus(days.times(values))

  // This is the determinant times chi-squared, which is 0 for two points.
  misfit =
    determinant.times(values_squared).minus(intercept.times(values)).minus(slope.times(products))
  scatter = misfit.times(Fraction.whole(max(1, points.size - 2)).inverse())
  is_widened = not scatter.is_at_most(determinant)

  // Times the determinant squared, the line adds this much to U squared:
  // widening * (days_squared - 2 * days * day + weights * day²).
  widening = (if is_widened { scatter } else { determinant }).times(Fraction.whole(4))
  coefficients = fraction.common_numerators([
    determinant.squared(),
    determinant.times(intercept),
    determinant.times(slope),
    intercept.squared().minus(widening.times(days_squared)),
    intercept.times(slope).plus(widening.times(days)),
    slope.squared().minus(widening.times(weights)),
  ])

  ExactLine { coefficients, is_widened, pilots_part }
}

// Whether the deviation is at most twice its uncertainty.
internal fn ExactLine.passes(self, measurement: Measurement, part: Number?) -> Bool {
  ExactPoint { day, value, variance } = exact_point(measurement, part)
  beside_fit = variance.plus(parts.unshared(@pilots_part, part).squared())
  terms = fraction.common_numerators([
    value.squared().minus(beside_fit.times(Fraction.whole(4))),
    value.times(Fraction.whole(-2)),
    value.times(day).times(Fraction.whole(-2)),
    Fraction.whole(1),
    day.times(Fraction.whole(2)),
    day.squared(),
  ])

  var excess = Integer.from_int(0)
  for at, term in terms { excess = excess.add(@coefficients[at].mul(term)) }
  excess.sign() <= 0
}
