fn point(day: F64, value: F64, uncertainty: F64 = 1.0) -> Point {
  Point { day, value, uncertainty }
}

pub fn fitted(points: [Point]) -> Line { Line.fit(points) else panic("these points fix a line") }

fn Estimate.is_near(self, value: F64, uncertainty: F64) -> Bool {
  (@value - value).abs() <= 1e-12 and (@uncertainty - uncertainty).abs() <= 1e-12
}

test "a line needs two different days" {
  expect Line.fit([]) is none
  expect Line.fit([point(3.0, 1.0)]) is none
  expect Line.fit([point(3.0, 1.0), point(3.0, 2.0, 0.3), point(3.0, 4.0)]) is none
}

test "two points give the line through them" {
  line = fitted([point(10.0, 7.0), point(0.0, 2.0)])
  expect line.center == 5.0 and line.birge_ratio is none
  expect line.level.is_near(4.5, 0.5.sqrt())
  expect line.slope.is_near(0.5, 2.0.sqrt() / 10.0)
}

test "a point with half the uncertainty counts four times" {
  line = fitted([point(0.0, 0.0, 0.5), point(10.0, 5.0)])
  expect line.center == 2.0
  expect line.level.is_near(1.0, 0.2.sqrt())
}

test "scatter widens the uncertainties, and a lack of it doesn't narrow them" {
  straight = fitted([point(0.0, 0.0), point(1.0, 0.0), point(2.0, 0.0)])
  expect straight.birge_ratio == 0.0
  expect straight.slope.is_near(0.0, 0.5.sqrt())

  // The residuals are -1, 2 and -1, with one degree of freedom.
  bent = fitted([point(0.0, 0.0), point(1.0, 3.0), point(2.0, 0.0)])
  expect bent.birge_ratio == 6.0.sqrt()
  expect bent.level.is_near(1.0, 2.0.sqrt())
  expect bent.slope.is_near(0.0, 3.0.sqrt())
}

test "one very weighty point doesn't drown the others" {
  line = fitted([point(20_010.0, 5.0), point(20_000.1, 0.0, 1e-30)])
  expect line.slope.is_near(5.0 / 9.9, 1.0 / 9.9)
}
