// Compares one measurement with the drift line on that measurement's own day.
pub module

import extra/dual { Dual }
import ./fit { Estimate, Line, Point }

const coverage_factor = 2.0

// One row of an uncertainty budget: an input, and the derivative of the deviation with respect to
// it.
pub data Term { input: Estimate, sensitivity: F64 }

pub fn Term.contribution(self) -> F64 { (@sensitivity * @input.uncertainty).abs() }

pub spec fn Term.variance(self) -> F64 { (@sensitivity * @input.uncertainty).powi(2) }

// The error of the pilot's standard, which is the same in every repeat, so the fit can't see it or
// average it down. What the laboratory shares of it cancels from the deviation, and leaves
// `unshared`.
pub data Standard { uncertainty: F64 = 0.0, unshared: F64 = 0.0 }

pub fn Standard.sensitivity(self) -> F64 { -@unshared / @uncertainty }

pub type Score {
  pub readonly reference: Estimate,  // the line, on the measurement's day
  pub readonly deviation: Estimate,  // the measurement minus the reference
  pub readonly measured: Term,
  pub readonly level: Term,
  pub readonly slope: Term,
  pub readonly standard: Standard,
}

// The uncertainties of the point and the line are those of own parts alone.
pub fn Score.of(point: Point, line: Line, standard: Standard = Standard {}) -> Score {
  spec elapsed = point.day - line.center

  // The line is read on the measurement's own day.
  claim identical(result.reference.value, line.level.value + line.slope.value * elapsed)
  claim identical(result.deviation.value, point.value - result.reference.value)

  // The budget has the laboratory's own uncertainty, and those of the fit's level and slope.
  claim identical(result.measured.input, Estimate {
    value: point.value,
    uncertainty: point.uncertainty,
  })

  claim identical(result.level.input, line.level) and identical(result.slope.input, line.slope)
  claim if elapsed.is_finite() {
    result.measured.sensitivity == 1.0
      and result.level.sensitivity == -1.0
      and result.slope.sensitivity == -elapsed
  }

  claim identical(result.standard, standard)

  // The score's uncertainty includes all three, and the unshared error, whole and once.
  claim identical(
    result.deviation.uncertainty,
    (
      result.measured.variance()
        + result.level.variance()
        + result.slope.variance()
        + standard.unshared.powi(2)
    ).sqrt(),
  )

  claim if standard.unshared == 0.0 {
    identical(
      result.deviation.uncertainty,
      (result.measured.variance() + result.level.variance() + result.slope.variance()).sqrt(),
    )
  }

  [value, level, slope] = Dual.variables([point.value, line.level.value, line.slope.value])
  reference = level + slope * (point.day - line.center)
  deviation = value - reference

  uncertainties = [point.uncertainty, line.level.uncertainty, line.slope.uncertainty]
  Score {
    reference: propagate(reference, uncertainties, standard.uncertainty),
    deviation: propagate(deviation, uncertainties, standard.unshared),
    measured: Term {
      input: Estimate { value: point.value, uncertainty: point.uncertainty },
      sensitivity: deviation.d[0],
    },
    level: Term { input: line.level, sensitivity: deviation.d[1] },
    slope: Term { input: line.slope, sensitivity: deviation.d[2] },
    standard,
  }
}

// The law of propagation of uncertainty, for inputs that are uncorrelated. The standard's
// contribution is passed in, since its derivative, S/P - 1, would lose its digits in floats.
fn propagate(output: Dual<F64, 3>, uncertainties: [F64; 3], from_standard: F64) -> Estimate {
  claim identical(result.value, output.v)
  claim identical(
    result.uncertainty,
    (
      (output.d[0] * uncertainties[0]).powi(2)
        + (output.d[1] * uncertainties[1]).powi(2)
        + (output.d[2] * uncertainties[2]).powi(2)
        + from_standard.powi(2)
    ).sqrt(),
  )

  var variance = 0.0
  for at, uncertainty in uncertainties { variance += (output.d[at] * uncertainty).powi(2) }
  Estimate { value: output.v, uncertainty: (variance + from_standard.powi(2)).sqrt() }
}

pub fn Score.expanded_uncertainty(self) -> F64 { coverage_factor * @deviation.uncertainty }

// The normalized error, En.
pub fn Score.en(self) -> F64 {
  claim identical(result, @deviation.value / (2.0 * @deviation.uncertainty))

  @deviation.value / @expanded_uncertainty()
}

// No laboratory is held to a smaller uncertainty than its own part, the fit's on its day, or the
// error of the pilot's standard that it doesn't share.
pub proof fn uncertainty_is_never_understated(point: Point, line: Line, standard: Standard) {
  require (point.day - line.center).is_finite(), point.uncertainty.is_finite()
  require line.level.uncertainty.is_finite(), line.slope.uncertainty.is_finite()
  require standard.unshared.is_finite()

  spec score = Score.of(point, line, standard)
  claim score.deviation.uncertainty >= score.measured.variance().sqrt()
  claim score.deviation.uncertainty >= (score.level.variance() + score.slope.variance()).sqrt()
  claim score.deviation.uncertainty >= standard.unshared.powi(2).sqrt()

  sum_covers_its_parts(
    score.measured.variance(),
    score.level.variance(),
    score.slope.variance(),
    standard.unshared.powi(2),
  )
}

proof fn sum_covers_its_parts(a: F64, b: F64, c: F64, d: F64) {
  require a >= 0.0, b >= 0.0, c >= 0.0, d >= 0.0

  claim (a + b + c + d).sqrt() >= a.sqrt()
  claim (a + b + c + d).sqrt() >= (b + c).sqrt()
  claim (a + b + c + d).sqrt() >= d.sqrt()

  prove a + b >= b
}
