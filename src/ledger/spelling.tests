import ./samples { march }

fn route_through(labs: [Lab]) -> Route {
  var route = Route.new("NMI A", march(1))
  for lab in labs {
    route.ship(lab, march(2))
    route.receive(lab, march(2))
  }

  route
}

test "a name that reads differently is another laboratory" {
  other: Lab = each("NMI B", "NMIA", "NMI-A", "NMI Á", "NMI A2")
  expect known_as(other, route_through([])) == other
}

test "a name's first spelling is kept, even if it's the odd one" {
  expect known_as("PTB", route_through(["PTB\u{200b}"])) == "PTB\u{200b}"
}

test "if the ledger already has two spellings of a name, each still means its own laboratory" {
  lab: Lab = each("NMI A", "NMI\u{a0}A")
  expect known_as(lab, route_through(["NMI\u{a0}A"])) == lab
}

const dashes: List<Text> = [
  "-",
  "\u{2010}",
  "\u{2013}",
  "\u{2014}",
  "\u{2212}",
  "\u{207b}",
  "\u{ff0d}",
]

const apostrophes: List<Text> = ["'", "\u{2018}", "\u{2019}", "\u{2bc}", "\u{ff07}"]

data Spelling { dash: u8, apostrophe: u8 }

fn Spelling.name(self) -> Lab {
  "L{apostrophes[Int(@apostrophe) % apostrophes.size]}INM{dashes[Int(@dash) % dashes.size]}A"
}

test "any dash and any apostrophe name the first spelling" (first: Spelling, typed: Spelling) {
  route = each(Route.new(first.name(), march(1)), route_through(["PTB", first.name()]))
  expect known_as(typed.name(), route) == first.name()
}

test "look-alike letters of different alphabets differ" {
  other: Lab = each("\u{420}TB", "P\u{3a4}B")
  expect known_as(other, route_through(["PTB"])) == other
}

test "two laboratories that differ in a sign stay two, however the rest is typed" {
  pair: (Lab, Lab) =
    each(("NMI-A", "NMI\u{2212}A"), ("L'INM", "L\u{2019}INM"), ("L\u{2018}INM", "L\u{2bc}INM"))

  route = route_through(each([pair.0, pair.1], [pair.1, pair.0]))
  lab = each(pair.0, pair.1)
  typed: Lab = each(lab, "{lab}\u{200b}", lab.replace("I", "İ"), lab.replace("-", "\u{2013}"))
  expect known_as(typed, route) == lab
}
