// Gives the verdicts. Floats can't: they'd fail about half of the results that are exactly on the
// limit, and a laboratory's round numbers can put it there. This solves the normal equations in
// fractions, from the numbers as they were written. It shares no arithmetic with fit.stet or
// score.stet, so that each checks the other.
//
// A result passes if its deviation is at most k times that deviation's uncertainty:
//
//   (value - line)² <= k² * (beside_fit + line's variance)
//
// With the names of `Solution`, and D for its determinant, the line on the result's day is
//
//   line = (intercept + slope * day) / D
//   line's variance = variance_scale * (days_squared - 2 * days * day + weights * day²) / D²
//
// D is positive. So, times D² and with everything on one side, a result passes if
//
//   (D * value - intercept - slope * day)²
//     - k² * D² * beside_fit
//     - k² * variance_scale * (days_squared - 2 * days * day + weights * day²) <= 0
//
// Multiplied out, that's a sum of six terms. Each is a coefficient that depends only on the line,
// times a factor that depends only on the result. With A for k² * variance_scale, they are:
//
//   term            coefficient                      factor
//   value_squared   D²                               value² - k² * beside_fit
//   value           D * intercept                    -2 * value
//   value_by_day    D * slope                        -2 * value * day
//   constant        intercept² - A * days_squared    1
//   day             intercept * slope + A * days     2 * day
//   day_squared     slope² - A * weights             day²
//
// The coefficients can be very long, so they're only worked out once.
import big { Integer }
import ledger/comparison { Reported }
import ledger/facts { Measurement, Number }
import ledger/fraction { Fraction }
import ledger/parts

const coverage_factor = 2  // k

type Term = value_squared | value | value_by_day | constant | day | day_squared

fn Term.coefficient(self, line: Solution) -> Fraction {
  Solution { weights, days, days_squared, determinant, intercept, slope, .. } = line
  allowance = k_squared().times(line.variance_scale)  // A
  match self {
    :value_squared => determinant.squared()
    :value => determinant.times(intercept)
    :value_by_day => determinant.times(slope)
    :constant => intercept.squared().minus(allowance.times(days_squared))
    :day => intercept.times(slope).plus(allowance.times(days))
    :day_squared => slope.squared().minus(allowance.times(weights))
  }
}

fn Term.factor(self, value: Fraction, day: Fraction, beside_fit: Fraction) -> Fraction {
  match self {
    :value_squared => value.squared().minus(k_squared().times(beside_fit))
    :value => value.times(Fraction.whole(-2))
    :value_by_day => value.times(day).times(Fraction.whole(-2))
    :constant => Fraction.whole(1)
    :day => day.times(Fraction.whole(2))
    :day_squared => day.squared()
  }
}

fn k_squared() -> Fraction { Fraction.whole(coverage_factor * coverage_factor) }

internal type ExactLine {
  // One for each of `Term.all`. They're all multiplied by one positive number, to make them whole.
  coefficients: List<Integer>,
  pub readonly is_widened: Bool,  // whether the Birge ratio is above 1
  pilots_part: Number?,
}

// The repeats have to be on at least two different days.
internal fn ExactLine.fit(repeats: [Reported], pilots_part: Number?) -> ExactLine {
  line = solve(repeats.map(repeat => exact_point(repeat.measurement, pilots_part)))
  coefficients = fraction.common_numerators(Term.all.map(term => term.coefficient(line)))
  ExactLine { coefficients, is_widened: line.is_widened, pilots_part }
}

internal fn ExactLine.passes(self, measurement: Measurement, part: Number?) -> Bool {
  ExactPoint { day, value, variance } = exact_point(measurement, part)

  // What the deviation's variance has apart from the line's: the own part, and the unshared error.
  beside_fit = variance.plus(parts.unshared(@pilots_part, part).squared())
  factors = fraction.common_numerators(Term.all.map(term => term.factor(value, day, beside_fit)))

  var sum = Integer.from_int(0)
  for at, factor in factors { sum = sum.add(@coefficients[at].mul(factor)) }
  sum.sign() <= 0
}

// A result's mean day number, its value, and the square of its own part.
data ExactPoint { day: Fraction, value: Fraction, variance: Fraction }

fn exact_point(measurement: Measurement, part: Number?) -> ExactPoint {
  total = measurement.dates.sum(date => date.day_number())
  ExactPoint {
    day: Fraction.whole(total).times(Fraction.whole(measurement.dates.size).inverse()),
    value: Fraction.of(measurement.value),
    variance: parts.own_variance(measurement, part),
  }
}

// Nothing here is divided by the determinant, which would make the denominators grow.
data Solution {
  weights: Fraction,         // the sum of the repeats' weights, which are 1 / variance
  days: Fraction,            // the weighted sum of their days
  days_squared: Fraction,    // and of the squares of their days
  determinant: Fraction,     // D
  intercept: Fraction,       // D times the line's value on day 0
  slope: Fraction,           // D times its slope
  variance_scale: Fraction,  // D, times the Birge ratio squared if that's above 1
  is_widened: Bool,
}

fn solve(points: [ExactPoint]) -> Solution {
  weights = weighted_sum(points, _ => Fraction.whole(1))
  days = weighted_sum(points, point => point.day)
  values = weighted_sum(points, point => point.value)
  days_squared = weighted_sum(points, point => point.day.squared())
  products = weighted_sum(points, point => point.day.times(point.value))
  values_squared = weighted_sum(points, point => point.value.squared())

  determinant = weights.times(days_squared).minus(days.squared())
  intercept = days_squared.times(values).minus(days.times(products))
  slope = weights.times(products).minus(days.times(values))

  // `misfit` is D times chi-squared, which is 0 for two points. So `scatter` is D times the Birge
  // ratio squared.
  misfit =
    determinant.times(values_squared).minus(intercept.times(values)).minus(slope.times(products))
  scatter = misfit.times(Fraction.whole(max(1, points.size - 2)).inverse())
  is_widened = not scatter.is_at_most(determinant)
  variance_scale = if is_widened { scatter } else { determinant }
  Solution {
    weights,
    days,
    days_squared,
    determinant,
    intercept,
    slope,
    variance_scale,
    is_widened,
  }
}

fn weighted_sum(points: [ExactPoint], term: fn(ExactPoint) -> Fraction) -> Fraction {
  var sum = Fraction.whole(0)
  for point in points { sum = sum.plus(term(point).times(point.variance.inverse())) }
  sum
}
