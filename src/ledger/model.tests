// Compares the history with a slow model, which judges every proposed ledger from scratch by
// walking through the calendar.
import random { Rng }
import ./facts {
  Change, Correction, Dates, Entry, Fact, Lab, Label, Measurement, Movement, Number, Sharing, Start,
}
import ./comparison { Comparison }
import ./history { History }
import ./route { Departure, Party, Stay }
import ./samples { march, start_at_npl }

type Facts = List<(Int, Fact)>

fn movements(facts: Facts) -> List<(Bool, Movement)> {
  facts.filter_map(((_, fact)) => match fact {
    :shipment(movement) => some((true, movement))
    :receipt(movement) => some((false, movement))
    :start(_) | :result(_) | :shared(_) => none
  })
}

fn start_of(facts: Facts) -> Start? {
  if facts.first() is some((_, :start(start))) { start } else { none }
}

// Whoever wakes up with the artefact has it for the day. If it wakes up on the road, whoever
// receives it that day does.
fn model_holder(facts: Facts, day: Int) -> Lab? {
  start = try start_of(facts)
  if day < start.date.day { return none }
  var holder: Lab? = start.pilot
  for (is_shipment, movement) in movements(facts) {
    if movement.date.day < day {
      holder = if is_shipment { none } else { movement.lab }
    }

    if movement.date.day == day and not is_shipment and holder is none { holder = movement.lab }
  }

  holder
}

// Follows the artefact from hand to hand, and notes each time that `lab` gets it or sends it on.
fn model_stays(facts: Facts, pilot: Lab, lab: Lab) -> List<Stay> {
  var stays = List<Stay>(), sender = pilot
  for (is_shipment, movement) in movements(facts) {
    if not is_shipment {
      if movement.lab == lab {
        stays.push(Stay {
          received: movement.date,
          from: model_party(sender, pilot),
          departure: none,
        })
      }

      sender = movement.lab
    } else if sender == lab {
      stays[stays.size - 1].departure = Departure {
        shipped: movement.date,
        to: model_party(movement.lab, pilot),
      }
    }
  }

  stays
}

fn model_party(lab: Lab, pilot: Lab) -> Party {
  if lab == pilot { :pilot } else { :another_participant }
}

// Each row is one number, in several spellings. So the model needn't read a number to compare it.
const values: List<List<Text>> = [
  ["100.1", "+100.100", "1.001e2"],
  ["100.10000000000000000001", "10010000000000000000001E-20"],
  ["0", "-0.0", "1e-999"],
]

const uncertainties: List<List<Text>> = [["0.004", "4e-3", ".0040"], ["0.04"]]

fn share_a_row(rows: [List<Text>], one: Number, other: Number) -> Bool {
  rows.any(row => row.has(Text(one)) and row.has(Text(other)))
}

fn is_copy(fact: Fact, original: Measurement) -> Bool {
  fact is :result(result)
    and (result.lab, result.dates) == (original.lab, original.dates)
    and share_a_row(values, result.value, original.value)
    and share_a_row(uncertainties, result.uncertainty, original.uncertainty)
}

// These rows are in rising order. The second leaves 0.004 an own part of about 3e-13, which is
// enough only for a value of 0.
const parts: List<List<Text>> = [
  ["0.003", "3e-3"],
  ["0.00399999999999999999999"],
  ["0.004", "+4.0e-3"],
  ["0.04"],
]

fn row_of(rows: [List<Text>], number: Number) -> Int {
  rows.find_where(row => row.has(Text(number))) else panic("it came from these rows")
}

fn has_room_for(result: Measurement, part: Number) -> Bool {
  is_wide = row_of(uncertainties, result.uncertainty) == 1
  match row_of(parts, part) {
    0 => true
    1 => is_wide or row_of(values, result.value) == 2
    2 => is_wide
    else => false
  }
}

fn sharings(facts: Facts) -> List<Sharing> {
  facts.filter_map(((_, fact)) => if fact is :shared(sharing) { sharing } else { none })
}

fn is_allowed(sharing: Sharing, pilot: Lab, facts: Facts) -> Bool {
  Sharing { lab, part } = sharing
  all = sharings(facts)
  all.count(other => other.lab == lab) == 1
    and (lab == pilot or facts.any(((_, fact)) => fact is :shipment(to) and to.lab == lab))
    and all.any(other => other.lab == pilot and row_of(parts, part) <= row_of(parts, other.part))
    and not facts.any(((_, fact)) => {
      fact is :result(result) and result.lab == lab and not has_room_for(result, part)
    })
}

fn is_possible(facts: Facts) -> Bool {
  start = start_of(facts) else return facts.is_empty()
  if facts.count(((_, fact)) => fact is :start(_)) > 1 { return false }

  var previous = Movement { lab: start.pilot, date: start.date }
  for at, (is_shipment, movement) in movements(facts) {
    if is_shipment != (at % 2 == 0) or movement.date < previous.date { return false }
    if is_shipment == (movement.lab == previous.lab) { return false }
    previous = movement
  }

  for (_, fact) in facts {
    :result(result) = fact else continue
    if result.dates.any(date => model_holder(facts, date.day) != result.lab) { return false }
    if facts.count(((_, other)) => is_copy(other, result)) > 1 { return false }
  }

  sharings(facts).all(sharing => is_allowed(sharing, start.pilot, facts))
}

// Returns none if the change has to be refused.
fn model_change(facts: Facts, number: Int, change: Change) -> Facts? {
  var changed = copy facts
  match change {
    :record(fact) => changed.push((number, fact))
    :correct(correction) => {
      at = try facts.find_where(((entry, _)) => entry == correction.entry)
      if correction.fact is some(fact) {
        if fact == facts[at].1 or fact.kind() != facts[at].1.kind() { return none }
        changed[at].1 = fact
        if fact is :shipment(shipment)
            and facts[at..].find_where(f => f.1 is :receipt(_)) is some(n)
            and edit changed[at + n].1 is :receipt(receipt) {
          receipt.lab = shipment.lab
        }
      } else {
        _ = changed.remove(at)
      }
    }
  }

  if is_possible(changed) { changed } else { none }
}

const labs: List<Lab> = ["NPL", "PTB", "LNE"]
const labels: List<Label> = ["R-17", "R-18", "ohm"]

fn random_day(edit rng: Rng, near: Int) -> Int { (near - 2 + rng.below(5)).clamp(1, 30) }

fn random_start(edit rng: Rng, near: Int) -> Fact {
  :start(Start {
    artefact: labels[rng.below(3)],
    unit: labels[rng.below(3)],
    pilot: labs[rng.below(3)],
    date: march(random_day(edit rng, near)),
  })
}

fn random_number(edit rng: Rng, rows: [List<Text>]) -> Number {
  row = rows[rng.below(rows.size)]
  Number(row[rng.below(row.size)])
}

fn random_result(edit rng: Rng, lab: Lab, dates: Dates) -> Fact {
  :result(Measurement {
    lab,
    dates,
    value: random_number(edit rng, values),
    uncertainty: random_number(edit rng, uncertainties),
  })
}

fn random_sharing(edit rng: Rng) -> Fact {
  :shared(Sharing { lab: labs[rng.below(3)], part: random_number(edit rng, parts) })
}

fn random_fact(edit rng: Rng, near: Int) -> Fact {
  if rng.below(16) == 0 { return random_start(edit rng, near) }
  if rng.below(6) == 0 { return random_sharing(edit rng) }
  lab = labs[rng.below(3)]
  day = random_day(edit rng, near)
  match rng.below(4) {
    0 => :shipment(Movement { lab, date: march(day) })
    1 => :receipt(Movement { lab, date: march(day) })
    2 => random_result(edit rng, lab, [march(day)])
    else => random_result(edit rng, lab, [march(day + 1), march(day)])
  }
}

// It has the laboratory and the dates of a standing result, so only its numbers can set it apart.
fn random_rival(edit rng: Rng, facts: Facts) -> Fact? {
  some((_, :result(standing))) = rng.choice(facts) else return none
  random_result(edit rng, standing.lab, standing.dates)
}

fn random_replacement(edit rng: Rng, was: Fact, facts: Facts) -> Fact? {
  if rng.below(8) == 0 { return none }
  if was is :result(_) and random_rival(edit rng, facts) is some(rival) { return rival }
  if was is :shared(_) and rng.below(8) > 0 { return random_sharing(edit rng) }
  near = was.dates().first()?.day else 2
  if was is :start(_) and rng.below(4) > 0 { return random_start(edit rng, near) }
  random_fact(edit rng, near)
}

// Most changes are near the route's end or an existing entry, so that many are accepted.
fn random_change(edit rng: Rng, facts: Facts, next_number: Int) -> Change {
  if facts.is_empty() and rng.below(2) == 0 { return :record(random_start(edit rng, 2)) }
  if rng.below(2) == 0 and rng.choice(facts) is some((number, was)) {
    // Some name an entry that's withdrawn, is itself a correction, or doesn't exist.
    entry = if rng.below(16) == 0 { rng.below(next_number + 1) } else { number }
    return :correct(Correction {
      entry,
      reason: "a slip",
      fact: random_replacement(edit rng, was, facts),
    })
  }

  if rng.below(4) == 0 and random_rival(edit rng, facts) is some(rival) { return :record(rival) }
  :record(random_fact(edit rng, movements(facts).last()?.1.date.day else 2))
}

fn expect_agrees(state: Comparison?, facts: Facts) {
  comparison = state else {
    expect facts.is_empty()
    return
  }

  route = comparison.route
  expect start_of(facts) == Start {
    artefact: comparison.artefact,
    unit: comparison.unit,
    pilot: route.pilot,
    date: route.began,
  }

  for day in 1..=31 { expect route.holder(march(day)) == model_holder(facts, day) }

  var travelled = List<(Bool, Movement)>()
  for trip in route.trips {
    travelled.push((true, Movement { lab: trip.to, date: trip.shipped }))
    if trip.received is some(date) { travelled.push((false, Movement { lab: trip.to, date })) }
  }

  expect travelled == movements(facts)
  for lab in labs {
    if lab != route.pilot {
      expect route.stays_at(lab) == model_stays(facts, route.pilot, lab)
    }
  }

  expect comparison.results.map(reported => (reported.entry, Fact.result(reported.measurement)))
    == facts.filter(((_, fact)) => fact is :result(_))
  expect comparison.shares
      .map((lab, share) => (share.entry, Fact.shared(Sharing { lab, part: share.part })))
      .sorted_by(((entry, _)) => entry)
    == facts.filter(((_, fact)) => fact is :shared(_))
}

// Tries random changes on both, and returns what kind each accepted one was.
fn compare_with_model(seed: u32) -> Set<Text> {
  var rng = random.new(seed), history = History.new(), kinds = Set<Text>()
  var facts: Facts = [(1, :start(start_at_npl()))]
  var versions: List<Facts> = [facts]
  recorded_at = march(31).start_of_day()
  history.append(Entry { number: 1, recorded_at, change: :record(:start(start_at_npl())) })
  for _ in 0..320 {
    number = history.next_number()
    change = random_change(edit rng, facts, number)
    expected = model_change(facts, number, change)
    is_accepted = {
      history.append(Entry { number, recorded_at, change })
      true
    } catch _ {
      false
    }

    expect is_accepted == (expected is not none)
    changed = expected else continue
    kinds.add(kind_of(change, facts))
    facts = changed
    versions.push(facts)
    expect_agrees(history.comparison, facts)
  }

  earlier = rng.below(versions.size)
  expect_agrees(history.as_of(earlier + 1).comparison, versions[earlier])
  kinds
}

fn kind_of(change: Change, facts: Facts) -> Text {
  match change {
    :record(fact) => "record a {fact.kind()}"
    :correct(correction) => {
      (_, was) =
        facts.first_where(((number, _)) => number == correction.entry) else panic("it was accepted")
      if correction.fact is none { "withdraw a {was.kind()}" } else { "correct a {was.kind()}" }
    }
  }
}

test "the history accepts just what the model does, and agrees with it" (seed: u32) {
  _ = compare_with_model(seed)
}

test "the random changes record, correct and withdraw every kind of fact" {
  var kinds = Set<Text>()
  for seed in 0..20 { kinds.add_all(compare_with_model(u32(seed))) }
  for verb in ["record", "correct", "withdraw"] {
    for kind in ["start", "shipment", "receipt", "result", "shared part"] {
      expect kinds.has("{verb} a {kind}")
    }
  }
}
