import ledger/facts { Lab, Movement, Number, Start }

fn march(day: Int) -> Date { Date.of(2026, 3, day) else panic("March has no day {day}") }

fn Comparison.measure(edit self, lab: Lab, days: [Int], value: Str) {
  @accept(@results.size + 1, Measurement {
    lab,
    dates: days.map(march),
    value: Number(value),
    uncertainty: Number("0.01"),
  })
}

fn Comparison.hand_to(edit self, lab: Lab, day: Int) {
  @ship(Movement { lab, date: march(day) })
  @receive(Movement { lab, date: march(day) })
}

// The artefact's true value is the day of the month.
fn circulated() -> Comparison {
  var comparison = unmeasured()
  comparison.measure("NPL", [1], "1")
  comparison.measure("NPL", [21, 22], "21.5")
  comparison
}

fn unmeasured() -> Comparison {
  var comparison = Comparison.new(Start { artefact: "K", unit: "g", pilot: "NPL", date: march(1) })
  for (lab, day) in [("PTB", 2), ("LNE", 10), ("NPL", 20), ("NIM", 25)] {
    comparison.hand_to(lab, day)
  }

  comparison
}

test "each result meets the drift at the mean of its own dates" {
  var comparison = circulated()
  comparison.measure("PTB", [3, 4, 8], "5")
  comparison.measure("LNE", [20], "11.25")  // This is the mean of the pilot's results.
  comparison.measure("NIM", [30], "30")
  evaluation = Evaluation.of(comparison)
  expect evaluation.scored.map(item => item.score.reference.value.to_fixed(9))
    == ["5.000000000", "20.000000000", "30.000000000"]
  expect evaluation.scored.map(item => item.score.passes()) == [true, false, true]
  expect evaluation.scored.map(item => evaluation.is_extrapolated(item.day)) == [false, false, true]
}

test "a result on the mean date of the pilot's first or last one isn't extrapolated" {
  var comparison = unmeasured()
  comparison.measure("NPL", [2, 22], "12")
  comparison.measure("NPL", [1, 21, 23], "15")
  for days in [[11, 12], [12, 12], [13, 14], [14, 16], [15, 16]] {
    comparison.measure("LNE", days, "13")
  }

  evaluation = Evaluation.of(comparison)
  expect evaluation.scored.map(item => evaluation.is_extrapolated(item.day))
    == [true, false, false, false, true]
}

test "participants' results can't stand in for the pilot's" {
  var comparison = Comparison.new(Start { artefact: "K", unit: "g", pilot: "NPL", date: march(1) })
  comparison.measure("NPL", [1, 3], "1")
  comparison.measure("NPL", [2], "2")  // It has the same mean date.
  comparison.hand_to("PTB", 5)
  comparison.measure("PTB", [6], "6")
  expect Evaluation.of(comparison) fails TooFewRepeats {}
}

test "no other participant can move my score" (their_value: i32) {
  var alone = circulated()
  alone.measure("PTB", [5], "5.01")
  var together = copy alone
  together.measure("LNE", [15], "{their_value}")
  expect Evaluation.of(together).scored[0].score == Evaluation.of(alone).scored[0].score
}
