import ./samples { march }

fn route_through(labs: [Lab]) -> Route {
  var route = Route.new("NMI A", march(1))
  for lab in labs {
    route.ship(lab, march(2))
    route.receive(lab, march(2))
  }

  route
}

test "a name that reads differently is another laboratory" {
  other: Lab = each("NMI B", "NMIA", "NMI-A", "NMI Á", "NMI A2")
  expect known_as(other, route_through([])) == other
}

test "the first spelling is kept, even if it's the odd one" {
  expect known_as("PTB", route_through(["PTB\u{200b}"])) == "PTB\u{200b}"
}

test "if the ledger already has two spellings, each still names its own" {
  lab: Lab = each("NMI A", "NMI\u{a0}A")
  expect known_as(lab, route_through(["NMI\u{a0}A"])) == lab
}
