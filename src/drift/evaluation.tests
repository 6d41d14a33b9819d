import ledger/facts { Lab, Movement, Number, Sharing, Start }
import ledger/samples { march }

fn Comparison.measure(edit self, lab: Lab, days: [Int], value: Str, uncertainty: Str = "0.01") {
  @accept(@results.size + 1, Measurement {
    lab,
    dates: days.map(march),
    value: Number(value),
    uncertainty: Number(uncertainty),
  })
}

fn Comparison.declare(edit self, lab: Lab, part: Str) {
  @share(@shares.size + 1, Sharing { lab, part: Number(part) })
}

fn Comparison.hand_to(edit self, lab: Lab, day: Int) {
  @ship(Movement { lab, date: march(day) })
  @receive(Movement { lab, date: march(day) })
}

// The artefact's true value is the day of the month.
fn circulated() -> Comparison {
  var comparison = unmeasured()
  comparison.measure("NPL", [1], "1")
  comparison.measure("NPL", [21, 22], "21.5")
  comparison
}

fn unmeasured(days_early: Int = 0) -> Comparison {
  date = Date.from_day_number(march(1).day_number() - days_early)
  var comparison = Comparison.new(Start { artefact: "K", unit: "g", pilot: "NPL", date })
  for (lab, day) in [("PTB", 2), ("LNE", 10), ("NPL", 20), ("NIM", 25)] {
    comparison.hand_to(lab, day)
  }

  comparison
}

test "each result meets the drift at the mean of its own dates" {
  var comparison = circulated()
  comparison.measure("PTB", [3, 4, 8], "5")
  comparison.measure("LNE", [20], "11.25")  // This is the mean of the pilot's results.
  comparison.measure("NIM", [30], "30")
  evaluation = Evaluation.of(comparison)
  expect evaluation.scored.map(item => item.score.reference.value.to_fixed(9))
    == ["5.000000000", "20.000000000", "30.000000000"]
  expect evaluation.scored.map(item => item.passes) == [true, false, true]
  expect evaluation.scored.map(item => evaluation.is_extrapolated(item.reported.measurement))
    == [false, false, true]
}

test "a result on the mean date of the pilot's first or last one isn't extrapolated" {
  var comparison = unmeasured()
  comparison.measure("NPL", [2, 22], "12")
  comparison.measure("NPL", [1, 21, 23], "15")
  for days in [[11, 12], [12, 12], [13, 14], [14, 16], [15, 16]] {
    comparison.measure("LNE", days, "13")
  }

  evaluation = Evaluation.of(comparison)
  expect evaluation.scored.map(item => evaluation.is_extrapolated(item.reported.measurement))
    == [true, false, false, false, true]
}

test "participants' results can't stand in for the pilot's" {
  var comparison = Comparison.new(Start { artefact: "K", unit: "g", pilot: "NPL", date: march(1) })
  comparison.measure("NPL", [1, 3], "1")
  comparison.measure("NPL", [2], "2")  // It has the same mean date.
  comparison.hand_to("PTB", 5)
  comparison.measure("PTB", [6], "6")
  expect Evaluation.of(comparison) fails TooFewRepeats {}
}

test "no other participant can move my score" (their_value: i32) {
  var alone = circulated()
  alone.measure("PTB", [5], "5.01")
  var together = copy alone
  together.measure("LNE", [15], "{their_value}")
  expect Evaluation.of(together).scored[0].score == Evaluation.of(alone).scored[0].score
}

test "a result fails beyond twice the deviation's uncertainty, on either side" {
  // The level is known to 4, so with the laboratory's 3, the expanded uncertainty is exactly 10.
  var comparison = unmeasured()
  for day in [1, 1, 23, 23] { comparison.measure("NPL", [day], "0", "8") }
  sign = each("-", "+")
  for value in ["9.99", "10", "10.000001", "10.01"] {
    comparison.measure("LNE", [12], "{sign}{value}", "3")
  }

  scored = Evaluation.of(comparison).scored
  expect scored.map(item => item.passes) == [true, true, false, false]
  expect scored[1].score.en().abs() == 1.0
}

// A result's dates, and how many steps its value is from the drift and its uncertainty is.
data Planned { days: List<Int>, steps_off: Int = 0, uncertainty: Int }

// The pilot's results, and a result of LNE's whose deviation equals its expanded uncertainty.
// The shared parts are in steps too, and 0 means that there's no entry.
data Tie { repeats: List<Planned>, result: Planned, pilots_part: Int = 0, part: Int = 0 }

const ties: List<Tie> = [
  // At the line's center, its variance is 16 / 2.
  Tie {
    repeats: [Planned { days: [1], uncertainty: 4 }, Planned { days: [23], uncertainty: 4 }],
    result: Planned { days: [12], steps_off: 6, uncertainty: 1 },
  },
  // On the mean date of one of two repeats, here 15 1/3, the line has that repeat's uncertainty.
  Tie {
    repeats: [Planned { days: [1], uncertainty: 7 }, Planned { days: [1, 22, 23], uncertainty: 4 }],
    result: Planned { days: [14, 15, 17], steps_off: 10, uncertainty: 3 },
  },
  // The Birge ratio is 8, so the variance at the line's center is 64 / 4.
  Tie {
    repeats: [
      Planned { days: [1], steps_off: 8, uncertainty: 1 },
      Planned { days: [1], steps_off: -8, uncertainty: 1 },
      Planned { days: [23], uncertainty: 1 },
      Planned { days: [22, 24], uncertainty: 1 },
    ],
    result: Planned { days: [12], steps_off: 10, uncertainty: 3 },
  },
  // The own parts are 5 and 9, and the line is read on the second's day. The variance is 64 + 81 +
  // 12².
  Tie {
    repeats: [Planned { days: [1], uncertainty: 13 }, Planned { days: [1, 23], uncertainty: 15 }],
    result: Planned { days: [12], steps_off: 34, uncertainty: 8 },
    pilots_part: 12,
  },
  // The repeats' own parts are 3, and the Birge ratio is 8. The variance is 9 + 144 + (4 - 0)².
  Tie {
    repeats: scattered_repeats,
    result: Planned { days: [12], steps_off: 26, uncertainty: 3 },
    pilots_part: 4,
  },
  // Here it's (25 - 4) + 144 + (4 - 2)².
  Tie {
    repeats: scattered_repeats,
    result: Planned { days: [12], steps_off: 26, uncertainty: 5 },
    pilots_part: 4,
    part: 2,
  },
  // All of the pilot's part cancels, and leaves (9² - 7²) + (9² - 7²), which is below u².
  Tie {
    repeats: [Planned { days: [1], uncertainty: 13 }, Planned { days: [1, 23], uncertainty: 9 }],
    result: Planned { days: [12], steps_off: 16, uncertainty: 9 },
    pilots_part: 7,
    part: 7,
  },
]

const scattered_repeats: List<Planned> = [
  Planned { days: [1], steps_off: 24, uncertainty: 5 },
  Planned { days: [1], steps_off: -24, uncertainty: 5 },
  Planned { days: [23], uncertainty: 5 },
  Planned { days: [22, 24], uncertainty: 5 },
]

// Any level and rate of drift, in any unit.
data Scale {
  level: i32,
  third_of_slope: i16,
  step: Int where 1 <= it <= 999,
  exponent: Int where -20 <= it <= 10,
}

// The nudge is far too small for a float to hold, and moves the value up by that many last digits.
fn Scale.measurement(self, lab: Lab, plan: Planned, steepness: Int, nudge: Int = 0) -> Measurement {
  drift = Int(@level) + steepness * Int(@third_of_slope) * (3 * plan.days.sum() / plan.days.size)
  digits = i128(drift + plan.steps_off * @step) * 1_000_000_000_000_000_000 + nudge
  Measurement {
    lab,
    dates: plan.days.map(march),
    value: Number("{digits}e{@exponent - 18}"),
    uncertainty: Number("{plan.uncertainty * @step}e{@exponent}"),
  }
}

// Scores a result that's just inside the limit, one on it and one just outside, on either side.
fn Tie.scored(self, scale: Scale, steepness: Int = 1, days_early: Int = 0) -> List<Scored> {
  var comparison = unmeasured(days_early)
  for (lab, part) in [("NPL", @pilots_part), ("LNE", @part)] {
    if part > 0 {
      comparison.declare(lab, "{part * scale.step}e{scale.exponent}")
    }
  }

  for repeat in @repeats {
    comparison.accept(1, scale.measurement("NPL", repeat, steepness))
  }

  for side in [-1, 1] {
    plan = Planned { ..@result, steps_off: side * @result.steps_off }
    for nudge in [-side, 0, side] {
      comparison.accept(1, scale.measurement("LNE", plan, steepness, nudge))
    }
  }

  Evaluation.of(comparison).scored
}

test "a result passes up to its expanded uncertainty, and no further" (scale: Scale) {
  scored = each(ties).scored(scale)
  expect scored.map(item => item.passes) == [true, true, false, true, true, false]
  expect scored.all(item => (item.score.en().abs() - 1.0).abs() < 1e-5)
}

type DaysEarly = Int where 0 <= it <= 730_000

test "a result passes up to its U, however steep the drift and however early the start" (
  scale: Scale,
  days_early: DaysEarly,
) {
  // The last day's value comes near 1e13 steps, which is all that the limits allow.
  steepness = 130_000_000_000 * scale.step / max(1, Int(scale.third_of_slope).abs())
  tie = each(ties)
  scored = tie.scored(scale, steepness, days_early)
  expect scored.map(item => item.passes) == [true, true, false, true, true, false]
  expect scored.all(item => (item.score.en().abs() - 1.0).abs() < 0.005)
}

type Decades = Int where 0 <= it <= 11

test "an early start moves no figure by more than the values' own rounding does" (
  scale: Scale,
  decades: Decades,
  days_early: DaysEarly,
) {
  steepness = 10.pow(decades) * scale.step / max(1, Int(scale.third_of_slope).abs())
  tie = each(ties)
  early = tie.scored(scale, steepness, days_early)[1].score
  late = tie.scored(scale, steepness)[1].score
  largest = tie.repeats.map(plan => scale.measurement("NPL", plan, steepness).value.float().abs())
  allowed = 1e-8 * late.deviation.uncertainty + 2.0 * F64.epsilon() * largest.sum()
  for (one, other) in [(early.reference, late.reference), (early.deviation, late.deviation)] {
    expect (one.value - other.value).abs() <= allowed
    expect (one.uncertainty - other.uncertainty).abs() <= allowed
  }
}

type Small = Int where 1 <= it <= 9
data Repeat { is_late: Bool, value: Small, uncertainty: Small }

test "the exact line and the one in floats agree, away from the limit" (repeats: List<Repeat>) {
  var comparison = circulated()
  for at, repeat in repeats {
    day = if repeat.is_late { 21 + at % 5 } else { 1 + at % 2 }
    comparison.measure("NPL", [day], "{day}.0{repeat.value}", "0.0{repeat.uncertainty}")
  }

  for (lab, part) in [("NPL", "0.009"), ("LNE", "0.002")][..each(0..3)] {
    comparison.declare(lab, part)
  }

  for step in 0..80 {
    comparison.measure("LNE", [11, 12], "{11_400 + 4 * step}e-3")
  }

  evaluation = Evaluation.of(comparison)
  exact_line = ExactLine.fit(evaluation.repeats, evaluation.pilots_part)
  for Scored { reported, shared_part, score, .. } in evaluation.scored {
    if (score.en().abs() - 1.0).abs() < 1e-9 { continue }
    expect exact_line.passes(reported.measurement, shared_part) == (score.en().abs() < 1.0)
  }
}

type Pairs = Int where 1 <= it <= 200

test "no number of repeats averages down the error that a laboratory doesn't share" (pairs: Pairs) {
  part = each(0, 1, 4)
  var comparison = unmeasured()
  comparison.declare("NPL", "4")
  if part > 0 { comparison.declare("LNE", "{part}") }
  for _ in 0..pairs {
    for day in [1, 23] { comparison.measure("NPL", [day], "0", "5") }
  }

  comparison.measure("LNE", [12], "0", "5")
  score = Evaluation.of(comparison).scored[0].score
  fits = 9.0 / F64(2 * pairs)
  expected = F64(25 - part * part) + fits + F64((4 - part).pow(2))
  expect (score.deviation.uncertainty - expected.sqrt()).abs() < 1e-12
  expect (score.reference.uncertainty - (fits + 16.0).sqrt()).abs() < 1e-12
}
