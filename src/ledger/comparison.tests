import ./samples { march, measured, sharing, start_at_npl }

// NPL has the artefact from the 2nd through the 5th, and PTB from the 8th.
fn at_ptb() -> Comparison {
  var comparison = Comparison.new(start_at_npl())
  comparison.ship(Movement { lab: "PTB", date: march(5) })
  comparison.receive(Movement { lab: "PTB", date: march(8) })
  comparison
}

test "a result may arrive after the artefact has left" {
  var comparison = at_ptb()
  comparison.accept(4, measured("NPL", [5, 2]))
  expect comparison.results == [Reported { entry: 4, measurement: measured("NPL", [5, 2]) }]
}

test "one date outside the stay refuses the whole result" {
  var comparison = at_ptb()
  expect comparison.accept(4, measured("NPL", [1, 2])) fails NotHeld { holder: none, .. }
  expect comparison.accept(4, measured("PTB", [8, 7, 9])) fails NotHeld { holder: none, .. }
  expect comparison.accept(4, measured("NPL", [5, 8])) fails NotHeld { holder: some("PTB"), .. }
  expect comparison.accept(4, measured("LNE", [9])) fails NotHeld { holder: some("PTB"), .. }
  expect comparison.results.is_empty()
}

test "the artefact can't be shipped from under a result" {
  var comparison = at_ptb()
  comparison.accept(4, measured("PTB", [11, 9]))
  expect comparison.ship(Movement { lab: "NPL", date: march(10) }) fails MeasuredLater {
    entry: 4,
    ..,
  }

  comparison.ship(Movement { lab: "NPL", date: march(11) })
}

test "a laboratory has one shared part at most" {
  var comparison = at_ptb()
  comparison.share(4, sharing("NPL", "0.04"))
  expect comparison.share(5, sharing("NPL", each("0.04", "4.0e-2"))) fails :already_recorded(4)
  other = sharing("NPL", each("0.05", "0.04000000000000000000001"))
  expect comparison.share(5, other) fails :second_share("NPL", 4)
}

test "a participant can have a shared part from the time that the artefact is shipped to it" {
  var comparison = at_ptb()
  comparison.share(4, sharing("NPL", "0.04"))
  expect comparison.share(5, sharing("LNE", "0.04")) fails :not_on_route("LNE")
  comparison.ship(Movement { lab: "LNE", date: march(9) })
  comparison.share(6, sharing("LNE", "0.04"))
}

test "no participant shares more than the pilot has" {
  var comparison = at_ptb()
  expect comparison.share(4, sharing("PTB", "1e-30")) fails :pilot_has_none("PTB")
  comparison.share(4, sharing("NPL", "0.04"))
  above = sharing("PTB", each("0.05", "0.04000000000000000000001"))
  expect comparison.share(5, above) fails :above_pilots("PTB", Share { entry: 4, .. })
  comparison.share(5, sharing("PTB", each("4e-2", "1e-30")))
}

// The result is 100.2 with an uncertainty of 0.1, so its own part has to be at least 1.002e-11.
test "a result keeps a large enough own part, whether it or the shared part comes first" {
  (part, fits) = each(
    ("0.2", false),
    ("1e-1", false),
    ("0.0{"9".repeat(20)}", true),  // This leaves 1.4e-11.
    ("0.0{"9".repeat(21)}", false),
  )
  var result_first = at_ptb(), share_first = at_ptb()
  result_first.accept(4, measured("NPL", [2]))
  share_first.share(4, sharing("NPL", part))
  share_first.accept(5, measured("PTB", [9]))
  if fits {
    result_first.share(5, sharing("NPL", part))
    share_first.accept(6, measured("NPL", [2]))
  } else {
    expect result_first.share(5, sharing("NPL", part)) fails :too_large_for("NPL", 4)
    expect share_first.accept(6, measured("NPL", [2])) fails :too_small_for("NPL", Share {
      entry: 4,
      ..,
    })
  }
}
