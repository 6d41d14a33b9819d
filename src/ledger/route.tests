import ./samples { march }

fn round_trip() -> Route {
  var route = Route.new("NPL", march(2))
  route.ship("PTB", march(5))
  route.receive("PTB", march(8))
  route.ship("NPL", march(12))
  route.receive("NPL", march(14))
  route
}

test "a laboratory holds the artefact from its receipt through its shipment" {
  route = round_trip()
  holders = List.filled_by(15, at => route.holder(march(at + 1)) else "-").join(" ")
  expect holders == "- NPL NPL NPL NPL - - PTB PTB PTB PTB PTB - NPL NPL"
}

test "the day of a hand-over is the sender's" {
  var route = Route.new("NPL", march(2))
  route.ship("PTB", march(5))
  route.receive("PTB", march(5))
  expect route.holder(march(5)) == "NPL"
  expect route.holder(march(6)) == "PTB"
}

test "a shipment needs the artefact to be somewhere else by that day" {
  var route = round_trip()
  expect route.ship("NPL", march(20)) fails :already_at("NPL")
  expect route.ship("LNE", march(13)) fails :shipped_before_arrival("NPL", _)
  route.ship("LNE", march(14))
  expect route.ship("PTB", march(20)) fails :in_transit("LNE")
  expect route.holder(march(20)) is none
}

test "a receipt has to match a shipment" {
  var route = round_trip()
  expect route.receive("LNE", march(20)) fails :not_in_transit("NPL")
  route.ship("LNE", march(20))
  expect route.receive("PTB", march(21)) fails :sent_elsewhere("LNE")
  expect route.receive("LNE", march(19)) fails :received_before_shipment(_)
  route.receive("LNE", march(21))
  expect route.whereabouts() == :at("LNE", march(21))
}

test "a laboratory's stays are those that have begun" {
  var route = round_trip()
  first = Stay {
    received: march(8),
    from: :pilot,
    departure: Departure { shipped: march(12), to: :pilot },
  }

  route.ship("PTB", march(20))
  expect route.stays_at("PTB") == [first]
  route.receive("PTB", march(21))
  expect route.stays_at("PTB")
    == [first, Stay { received: march(21), from: :pilot, departure: none }]
  expect route.stays_at("LNE").is_empty()
}
