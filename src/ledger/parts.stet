// Splits an uncertainty into the part that comes from the pilot's standard, and the result's own.
// The two may agree to more digits than a float has, so they're subtracted as fractions. A shared
// part is none if the laboratory has no entry for one, and then counts as 0.
pub module

import ./facts { Measurement, Number }
import ./fraction { Fraction }

// Compares the numbers exactly.
pub fn is_below(one: Number, other: Number) -> Bool {
  claim if one.float() < other.float() { result }
  claim if result { one.float() <= other.float() }

  // Rounding never swaps two numbers, so only a tie needs the fractions.
  if one.float() != other.float() { return one.float() < other.float() }
  not Fraction.of(other).is_at_most(Fraction.of(one))
}

fn exact_part(part: Number?) -> Fraction {
  if part is some(number) { Fraction.of(number) } else { Fraction.whole(0) }
}

pub fn own_variance(measurement: Measurement, part: Number?) -> Fraction {
  Fraction.of(measurement.uncertainty).squared().minus(exact_part(part).squared())
}

pub fn own_uncertainty(measurement: Measurement, part: Number?) -> F64 {
  claim if part is none { identical(result, measurement.uncertainty.float()) }

  if part is none { return measurement.uncertainty.float() }
  own_variance(measurement, part).float().sqrt()
}

// Whether the result can have that shared part.
pub fn leaves_own_part(measurement: Measurement, part: Number) -> Bool {
  is_below(part, measurement.uncertainty)
    and (is_clearly_resolved(measurement, part) or is_own_part_resolved(measurement, part))
}

// Every replay of a correction checks all of the results again, so floats settle the easy ones. The
// own part lies between the gap and the uncertainty. A gap that's ten times the lower limits, and
// 1e-12 of the uncertainty, is too large for rounding to matter.
fn is_clearly_resolved(measurement: Measurement, part: Number) -> Bool {
  uncertainty = measurement.uncertainty.float()
  gap = uncertainty - part.float()
  uncertainty < 1e30
    and gap > 1e-29
    and gap > 1e-12 * max(uncertainty, measurement.value.float().abs())
}

// Whether the own part is within the limits on an uncertainty. Unlike `facts.is_resolved`, this is
// exact.
fn is_own_part_resolved(measurement: Measurement, part: Number) -> Bool {
  variance = own_variance(measurement, part)
  least_for_value = Fraction.of(measurement.value).times(Fraction.of(Number("1e-13")))
  least_for_value.squared().is_at_most(variance)
    and Fraction.of(Number("1e-30")).squared().is_at_most(variance)
    and variance.is_at_most(Fraction.of(Number("1e30")).squared())
}

// How much of the pilot's shared part a laboratory doesn't have in common with it.
pub fn unshared(pilots: Number?, part: Number?) -> Fraction {
  exact_part(pilots).minus(exact_part(part))
}
