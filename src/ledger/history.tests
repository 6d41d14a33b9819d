import ./facts { Movement }
import ./samples { march, measured, start_at_npl }

fn History.record(edit self, fact: Fact, at: Moment = march(31).start_of_day()) {
  @append(Entry { number: @next_number(), recorded_at: at, fact })
}

fn started() -> History {
  var history = History.new()
  history.record(:start(start_at_npl()))
  history
}

test "a comparison is started first, and once" {
  var history = History.new()
  expect history.record(:result(measured("NPL", [2]))) fails Refusal.not_started
  history.record(:start(start_at_npl()))
  expect history.record(:start(start_at_npl())) fails Refusal.already_started
  expect history.entries.size == 1
}

test "an entry can't be skipped or repeated" {
  var history = started()
  fact = Fact.shipment(Movement { lab: "PTB", date: march(5) })
  expect history.append(Entry {
    number: each(1, 3),
    recorded_at: march(9).start_of_day(),
    fact,
  }) fails Refusal.out_of_sequence(2)
}

test "a date has to have begun somewhere in the world" {
  var history = started()
  fact = Fact.result(measured("NPL", [2, 10]))
  midnight_in_kiritimati = march(9).start_of_day() + 10h
  expect history.record(fact, midnight_in_kiritimati - 1s) fails Refusal.in_future(_)
  history.record(fact, midnight_in_kiritimati)
}

test "a result isn't recorded twice" {
  var history = started()
  history.record(:result(measured("NPL", [2])))
  expect history.record(:result(measured("NPL", [2]))) fails Refusal.already_recorded(2)
  history.record(:result(measured("NPL", [2], "100.3")))
}
