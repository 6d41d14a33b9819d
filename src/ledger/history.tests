import random { Rng }
import ./facts { Change, Correction, Fact, Lab, Movement, Number, Start }
import ./samples { march, measured, sharing, start_at_npl }

fn History.record(edit self, fact: Fact, at: Moment = march(31).start_of_day()) {
  @append(Entry { number: @next_number(), recorded_at: at, change: :record(fact) })
}

fn History.correct(edit self, entry: EntryNumber, fact: Fact?) {
  change = Change.correct(Correction { entry, reason: "a slip", fact })
  @append(Entry { number: @next_number(), recorded_at: march(31).start_of_day(), change })
}

fn History.state(self) -> Comparison { @comparison else panic("it was started") }

fn shipment(lab: Lab, day: Int) -> Fact { :shipment(Movement { lab, date: march(day) }) }
fn receipt(lab: Lab, day: Int) -> Fact { :receipt(Movement { lab, date: march(day) }) }

fn started() -> History {
  var history = History.new()
  history.record(:start(start_at_npl()))
  history
}

test "a comparison is started first, and once" {
  var history = History.new()
  expect history.record(:result(measured("NPL", [2]))) fails Refusal.not_started
  history.record(:start(start_at_npl()))
  expect history.record(:start(start_at_npl())) fails Refusal.already_started
  expect history.entries.size == 1
}

test "an entry can't be skipped or repeated" {
  var history = started()
  change = Change.record(shipment("PTB", 5))
  expect history.append(Entry {
    number: each(1, 3),
    recorded_at: march(9).start_of_day(),
    change,
  }) fails Refusal.out_of_sequence(2)
}

test "a date has to have begun somewhere in the world" {
  var history = started()
  fact = Fact.result(measured("NPL", [2, 10]))
  midnight_in_kiritimati = march(9).start_of_day() + 10h
  expect history.record(fact, midnight_in_kiritimati - 1s) fails Refusal.in_future(_)
  history.record(fact, midnight_in_kiritimati)
}

test "a duplicate isn't recorded" {
  var history = started()
  history.record(:result(measured("NPL", [2])))
  expect history.record(:result(measured("NPL", [2]))) fails Refusal.already_recorded(2)
  history.record(:result(measured("NPL", [2], "100.3")))
}

// The number 0.`digits` times 10 to the `exponent`.
data Drawn { is_negative: Bool, digits: Text, exponent: Int }

fn drawn(edit rng: Rng, is_negative: Bool) -> Drawn {
  var digits = "{1 + rng.below(9)}"
  for _ in 0..rng.below(40) { digits.add_int(rng.below(10)) }
  Drawn { is_negative, digits, exponent: rng.below(9) - 4 }
}

// Writes it with any sign, any zeros at either end, and the point anywhere.
fn Drawn.written(self, edit rng: Rng) -> Number {
  sign = if @is_negative { "-" } else { ["", "+"][rng.below(2)] }
  leading = rng.below(4)
  digits = "0".repeat(leading) + @digits + "0".repeat(rng.below(4))
  point = rng.below(digits.size + 1)
  tail = if point == digits.size and rng.below(2) == 0 { "" } else { ".{digits[point..]}" }
  exponent = @exponent + leading - point
  power = if exponent == 0 { "" } else { "{["e", "E"][rng.below(2)]}{exponent}" }
  Number("{sign}{digits[..point]}{tail}{power}")
}

// Numbers that differ from it in just the size, or in a digit that no float has room for.
fn Drawn.neighbors(self) -> List<Drawn> {
  [
    Drawn { ..self, exponent: @exponent + 1 },
    Drawn { ..self, digits: @digits + "0".repeat(20) + "1" },
  ]
}

fn written_result(edit rng: Rng, value: Drawn, uncertainty: Drawn) -> Fact {
  :result(Measurement {
    ..measured("NPL", [2]),
    value: value.written(edit rng),
    uncertainty: uncertainty.written(edit rng),
  })
}

test "a result is a duplicate exactly when its numbers are equal, however they're written" (
  seed: u32,
) {
  var rng = random.new(seed), history = started()
  is_negative = rng.below(2) == 0
  value = drawn(edit rng, is_negative)
  uncertainty = drawn(edit rng, is_negative: false)
  different = [(value, uncertainty), (Drawn { ..value, is_negative: not is_negative }, uncertainty)]
    + value.neighbors().map(other => (other, uncertainty))
    + uncertainty.neighbors().map(other => (value, other))

  for at, (v, u) in different {
    entry = at + 2
    history.record(written_result(edit rng, v, u))
    expect history.record(written_result(edit rng, v, u)) fails Refusal.already_recorded(entry)
  }

  for at, (v, u) in different[1..] {
    entry = at + 3
    expect history.correct(2, written_result(edit rng, v, u)) fails Refusal.already_recorded(entry)
  }
}

fn round_trip() -> History {
  var history = started()
  history.record(:result(measured("NPL", [3])))      // Entry 2
  history.record(shipment("PTB", 5))                 // Entry 3
  history.record(receipt("PTB", 8))                  // Entry 4
  history.record(:result(measured("PTB", [9, 11])))  // Entry 5
  history.record(shipment("NPL", 12))                // Entry 6
  history.record(receipt("NPL", 14))                 // Entry 7
  history
}

test "a correction is a new entry, and the latest one stands" {
  var history = round_trip()
  history.correct(5, :result(measured("PTB", [9], "100.5")))
  history.correct(5, :result(measured("PTB", [10], "100.6")))
  expect history.entries.size == 9 and history.entries[..7] == round_trip().entries
  expect history.state().results.map(reported => (reported.entry, reported.measurement))
    == [(2, measured("NPL", [3])), (5, measured("PTB", [10], "100.6"))]
}

test "a result can be moved to a stay that was recorded after it" {
  var history = round_trip()
  history.correct(2, :result(measured("NPL", [15])))
  expect history.state().results[0].measurement.dates == [march(15)]
}

test "a correction can't strand a result or make trips overlap" {
  var history = round_trip()
  expect history.correct(4, receipt("PTB", 10)) fails Refusal.would_break(5, _)
  expect history.correct(6, shipment("NPL", 10)) fails Refusal.would_break(5, _)
  expect history.correct(3, shipment("LNE", 5)) fails Refusal.would_break(5, _)
  expect history.correct(4, receipt("PTB", 13)) fails Refusal.would_break(6, _)
  expect history.correct(1, :start(Start {
    ..start_at_npl(),
    date: march(4),
  })) fails Refusal.would_break(2, _)

  expect history.correct(each(1, 3, 4, 6), none) fails Refusal.would_break(_, _)
}

test "a receipt follows its shipment to a corrected destination" {
  var history = round_trip()
  history.correct(5, none)
  history.correct(3, shipment("LNE", 5))
  expect history.state().route.holder(march(9)) == "LNE"
  expect history.state().route.holder(march(14)) == "NPL"
}

test "movements can be withdrawn from the end, and recorded afresh" {
  var history = round_trip()
  history.correct(7, none)
  history.correct(6, none)
  history.record(shipment("LNE", 13))
  expect history.state().route.whereabouts() == :on_way("LNE", march(13))
}

test "a correction names a standing entry of its own kind, and changes it" {
  var history = round_trip()
  expect history.correct(each(Int.min_value(), 0, 8), none) fails Refusal.no_such_entry(_)
  expect history.correct(3, receipt("PTB", 5)) fails Refusal.other_kind(3, "shipment")
  expect history.correct(3, shipment("PTB", 5)) fails Refusal.already_recorded(3)
  expect history.correct(5, :result(measured("NPL", [3]))) fails Refusal.already_recorded(2)
  history.correct(5, none)
  expect history.correct(5, none) fails Refusal.withdrawn(5)
  expect history.correct(8, none) fails Refusal.is_correction(8, 5)
  history.record(:result(measured("PTB", [9, 11])))
}

test "a shared part can be moved to a laboratory that was shipped to after it" {
  var history = round_trip()
  history.record(:shared(sharing("NPL", "0.04")))  // Entry 8
  history.record(:shared(sharing("PTB", "0.03")))  // Entry 9
  history.record(shipment("LNE", 15))
  history.correct(9, :shared(sharing("LNE", "0.03")))
  expect history.state().shares.keys() == ["NPL", "LNE"]
}

test "a corrected start can make a later shared part the pilot's, if no other is above it" {
  var history = started()
  for (lab, day) in [("LNE", 3), ("PTB", 4), ("NPL", 5)] {
    history.record(shipment(lab, day))
    history.record(receipt(lab, day))
  }

  history.record(:shared(sharing("NPL", "0.04")))  // Entry 8
  history.record(:shared(sharing("PTB", "0.03")))  // Entry 9
  piloted_by_ptb = Fact.start(Start { ..start_at_npl(), pilot: "PTB" })
  expect history.correct(1, piloted_by_ptb) fails Refusal.would_break(8, _)
  history.correct(9, :shared(sharing("PTB", "0.04")))
  history.correct(1, piloted_by_ptb)
  expect history.correct(9, none) fails Refusal.would_break(8, _)
  history.correct(8, none)
}
