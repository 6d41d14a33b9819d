import ./samples { march, measured, start_at_npl }

// NPL has the artefact from the 2nd through the 5th, and PTB from the 8th.
fn at_ptb() -> Comparison {
  var comparison = Comparison.new(start_at_npl())
  comparison.ship(Movement { lab: "PTB", date: march(5) })
  comparison.receive(Movement { lab: "PTB", date: march(8) })
  comparison
}

test "a result may arrive after the artefact has left" {
  var comparison = at_ptb()
  comparison.accept(4, measured("NPL", [5, 2]))
  expect comparison.results == [Reported { entry: 4, measurement: measured("NPL", [5, 2]) }]
}

test "one date outside the stay refuses the whole result" {
  var comparison = at_ptb()
  expect comparison.accept(4, measured("NPL", [1, 2])) fails NotHeld { holder: none, .. }
  expect comparison.accept(4, measured("PTB", [8, 7, 9])) fails NotHeld { holder: none, .. }
  expect comparison.accept(4, measured("NPL", [5, 8])) fails NotHeld { holder: some("PTB"), .. }
  expect comparison.accept(4, measured("LNE", [9])) fails NotHeld { holder: some("PTB"), .. }
  expect comparison.results.is_empty()
}

test "the artefact can't be shipped from under a result" {
  var comparison = at_ptb()
  comparison.accept(4, measured("PTB", [11, 9]))
  expect comparison.ship(Movement { lab: "NPL", date: march(10) }) fails MeasuredLater {
    entry: 4,
    ..,
  }

  comparison.ship(Movement { lab: "NPL", date: march(11) })
}
