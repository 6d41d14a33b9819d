import ./fit { fitted }

fn is_close(a: F64, b: F64) -> Bool { (a - b).abs() <= 1e-9 * (1.0 + b.abs()) }

// It rises by 1 a day, and is known to 4 on days 0 and 10.
fn rising() -> Line {
  fitted([
    Point { day: 0.0, value: 0.0, uncertainty: 4.0 },
    Point { day: 10.0, value: 10.0, uncertainty: 4.0 },
  ])
}

test "a score combines the laboratory's uncertainty with the line's" {
  score = Score.of(Point { day: 10.0, value: 15.0, uncertainty: 3.0 }, rising())
  expect is_close(score.reference.value, 10.0) and is_close(score.reference.uncertainty, 4.0)
  expect is_close(score.deviation.value, 5.0) and is_close(score.deviation.uncertainty, 5.0)
  expect is_close(score.en(), 0.5)
  expect [score.measured, score.level, score.slope].map(term => term.sensitivity)
    == [1.0, -1.0, -5.0]
}

test "a laboratory that's right on its own day isn't blamed for the drift" (day: i16) {
  score = Score.of(Point { day: F64(day), value: F64(day), uncertainty: 0.001 }, rising())
  expect is_close(score.en(), 0.0)
}

type Small = Int where 1 <= it <= 40
data Sample { day: Small, value: Small, uncertainty: Small }

fn Sample.point(self) -> Point {
  Point { day: F64(@day), value: F64(@value), uncertainty: F64(@uncertainty) / 4.0 }
}

test "scores agree with the normal equations" (repeats: List<Sample>, lab: Sample) {
  expect_agrees(repeats, lab)
}

test "a score that's far from two close and very unequal days agrees with the normal equations" {
  sure = Sample { day: 38, value: 1, uncertainty: 1 }
  repeats = [sure, Sample { day: 39, value: 2, uncertainty: 35 }, sure]
  lab = Sample { day: 1, value: 1, uncertainty: 1 }
  line = fitted(repeats.map(repeat => repeat.point()))
  expect (Score.of(lab.point(), line).reference.value + 36.0).abs() <= 1e-12
  expect_agrees(repeats, lab)
}

// The textbook solution of the normal equations, with its covariance, and with no duals.
fn expect_agrees(repeats: [Sample], lab: Sample) {
  points = repeats.map(repeat => repeat.point())
  line = Line.fit(points) else {
    expect Set.of(repeats.map(repeat => repeat.day)).size < 2
    return
  }

  // Days are counted from a whole one near the middle, or the determinant would cancel.
  weights = points.map(point => point.uncertainty.powi(-2))
  origin = (points.sum(point => point.day * point.uncertainty.powi(-2)) / weights.sum()).round()
  shifted = points.map(point => Point { ..point, day: point.day - origin })

  var s = 0.0, sx = 0.0, sy = 0.0, sxx = 0.0, sxy = 0.0
  for Point { day, value, uncertainty } in shifted {
    weight = 1.0 / (uncertainty * uncertainty)
    s += weight
    sx += weight * day
    sy += weight * value
    sxx += weight * day * day
    sxy += weight * day * value
  }

  determinant = s * sxx - sx * sx
  a = (sxx * sy - sx * sxy) / determinant
  b = (s * sxy - sx * sy) / determinant
  var chi_squared = 0.0
  for point in shifted {
    chi_squared += ((point.value - a - b * point.day) / point.uncertainty).powi(2)
  }

  scale = if points.size > 2 { max(1.0, chi_squared / F64(points.size - 2)) } else { 1.0 }

  Point { day, value, uncertainty } = Point { ..lab.point(), day: F64(lab.day) - origin }
  fit_variance = scale * (sxx - 2.0 * day * sx + day * day * s) / determinant
  variance = uncertainty * uncertainty + fit_variance
  score = Score.of(lab.point(), line)
  expect is_close(score.reference.value, a + b * day)
  expect is_close(score.reference.uncertainty, fit_variance.sqrt())
  expect is_close(score.deviation.uncertainty, variance.sqrt())
  expect is_close(score.en(), (value - a - b * day) / (2.0 * variance.sqrt()))
}
