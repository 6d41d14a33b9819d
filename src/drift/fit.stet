// Fits a straight line to measurements by weighted least squares.
pub module

import math

// A measurement on a day, which needn't be whole, with its standard uncertainty.
pub data Point { day: F64, value: F64, uncertainty: F64 }

// A value and its standard uncertainty.
pub data Estimate { value: F64, uncertainty: F64 }

// The line passes through `level` on the day `center`, which is the weighted mean of the days. On
// that day alone the level and the slope are uncorrelated, so they need no covariance.
pub type Line {
  internal readonly center: F64,  // counted as the points' days are
  pub readonly level: Estimate,
  pub readonly slope: Estimate,  // per day
  // How much the points scatter about the line, as a multiple of what their uncertainties predict.
  // Two points can't show any scatter.
  pub readonly birge_ratio: F64?,
}

// Returns none unless the points are on at least two different days.
pub fn Line.fit(points: [Point]) -> Line? {
  // The sums are of differences from the weightiest point. Otherwise the rounding of a large value
  // or day, times that weight, could drown the other points.
  origin = try points.min_by(point => point.uncertainty)
  if points.all(point => point.day == origin.day) { return none }

  total_weight = weighted_sum(points, _ => 1.0)
  mean_day = weighted_sum(points, point => point.day - origin.day) / total_weight
  mean_value = weighted_sum(points, point => point.value - origin.value) / total_weight
  centered = points.map(point => Point {
    day: point.day - origin.day - mean_day,
    value: point.value - origin.value - mean_value,
    uncertainty: point.uncertainty,
  })

  spread = weighted_sum(centered, point => point.day.powi(2))
  slope = weighted_sum(centered, point => point.day * point.value) / spread
  chi_squared = weighted_sum(centered, point => (point.value - slope * point.day).powi(2))
  birge_ratio = if points.size > 2 {
    some((chi_squared / F64(points.size - 2)).sqrt())
  } else {
    none
  }

  // Excess scatter makes the line less certain, but a lucky lack of it doesn't make it more so.
  scatter_factor = if birge_ratio is some(ratio) and ratio > 1.0 { ratio } else { 1.0 }
  Line {
    center: origin.day + mean_day,
    level: Estimate {
      value: origin.value + mean_value,
      uncertainty: scatter_factor / total_weight.sqrt(),
    },
    slope: Estimate { value: slope, uncertainty: scatter_factor / spread.sqrt() },
    birge_ratio,
  }
}

fn weighted_sum(points: [Point], term: fn(Point) -> F64) -> F64 {
  math.exact_sum(points.map(point => term(point) / point.uncertainty.powi(2)))
}
