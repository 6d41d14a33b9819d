// Compares one measurement with the drift line on that measurement's own day.
pub module

import extra/dual { Dual }
import ./fit { Estimate, Line, Point }

const coverage_factor = 2.0

// One row of an uncertainty budget: an input, and the derivative of the deviation with respect to
// it.
pub data Term { input: Estimate, sensitivity: F64 }

pub fn Term.contribution(self) -> F64 { (@sensitivity * @input.uncertainty).abs() }

pub type Score {
  pub readonly reference: Estimate,  // the line, on the measurement's day
  pub readonly deviation: Estimate,  // the measurement minus the reference
  pub readonly measured: Term,
  pub readonly level: Term,
  pub readonly slope: Term,
}

pub fn Score.of(point: Point, line: Line) -> Score {
  [value, level, slope] = Dual.variables([point.value, line.level.value, line.slope.value])
  reference = level + slope * (point.day - line.center)
  deviation = value - reference

  uncertainties = [point.uncertainty, line.level.uncertainty, line.slope.uncertainty]
  Score {
    reference: propagate(reference, uncertainties),
    deviation: propagate(deviation, uncertainties),
    measured: Term {
      input: Estimate { value: point.value, uncertainty: point.uncertainty },
      sensitivity: deviation.d[0],
    },
    level: Term { input: line.level, sensitivity: deviation.d[1] },
    slope: Term { input: line.slope, sensitivity: deviation.d[2] },
  }
}

// The law of propagation of uncertainty, for inputs that are uncorrelated.
fn propagate(output: Dual<F64, 3>, uncertainties: [F64; 3]) -> Estimate {
  var variance = 0.0
  for at, uncertainty in uncertainties { variance += (output.d[at] * uncertainty).powi(2) }
  Estimate { value: output.v, uncertainty: variance.sqrt() }
}

pub fn Score.expanded_uncertainty(self) -> F64 { coverage_factor * @deviation.uncertainty }

// The normalized error, En.
pub fn Score.en(self) -> F64 { @deviation.value / @expanded_uncertainty() }

pub fn Score.passes(self) -> Bool { @en().abs() <= 1.0 }
