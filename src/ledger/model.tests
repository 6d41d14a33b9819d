// Compares the history with a slow model, which judges every proposed ledger from scratch by
// walking through the calendar.
import random { Rng }
import ./facts { Change, Correction, Entry, Fact, Lab, Movement }
import ./history { History }
import ./samples { march, measured, start_at_npl }

type Facts = List<(Int, Fact)>

fn movements(facts: Facts) -> List<(Bool, Movement)> {
  facts.filter_map(((_, fact)) => match fact {
    :shipment(movement) => some((true, movement))
    :receipt(movement) => some((false, movement))
    :start(_) | :result(_) => none
  })
}

// Whoever wakes up with the artefact has it for the day. If it wakes up on the road, whoever
// receives it that day does.
fn model_holder(facts: Facts, day: Int) -> Lab? {
  if day < 2 { return none }
  var holder: Lab? = "NPL"
  for (is_shipment, movement) in movements(facts) {
    if movement.date.day < day {
      holder = if is_shipment { none } else { movement.lab }
    }

    if movement.date.day == day and not is_shipment and holder is none { holder = movement.lab }
  }

  holder
}

fn is_possible(facts: Facts) -> Bool {
  var previous = Movement { lab: "NPL", date: march(2) }
  for at, (is_shipment, movement) in movements(facts) {
    if is_shipment != (at % 2 == 0) or movement.date < previous.date { return false }
    if is_shipment == (movement.lab == previous.lab) { return false }
    previous = movement
  }

  for (_, fact) in facts {
    :result(result) = fact else continue
    if result.dates.any(date => model_holder(facts, date.day) != result.lab) { return false }
    if facts.count(((_, other)) => other == fact) > 1 { return false }
  }

  true
}

// Returns none if the change has to be refused.
fn model_change(facts: Facts, number: Int, change: Change) -> Facts? {
  var changed = copy facts
  match change {
    :record(fact) => changed.push((number, fact))
    :correct(correction) => {
      at = try facts.find_where(((entry, _)) => entry == correction.entry)
      if correction.fact is some(fact) {
        if fact == facts[at].1 or fact.kind() != facts[at].1.kind() { return none }
        changed[at].1 = fact
        if fact is :shipment(shipment)
            and facts[at..].find_where(f => f.1 is :receipt(_)) is some(n)
            and edit changed[at + n].1 is :receipt(receipt) {
          receipt.lab = shipment.lab
        }
      } else {
        _ = changed.remove(at)
      }
    }
  }

  if is_possible(changed) { changed } else { none }
}

const labs: List<Lab> = ["NPL", "PTB", "LNE"]

fn random_fact(edit rng: Rng, near: Int) -> Fact {
  lab = labs[rng.below(3)]
  day = (near - 2 + rng.below(5)).clamp(1, 30)
  match rng.below(4) {
    0 => :shipment(Movement { lab, date: march(day) })
    1 => :receipt(Movement { lab, date: march(day) })
    2 => :result(measured(lab, [day]))
    else => :result(measured(lab, [day + 1, day]))
  }
}

// Most changes are near the route's end or an existing entry, so that many are accepted.
fn random_change(edit rng: Rng, facts: Facts) -> Change {
  if rng.below(2) == 0 and rng.choice(facts) is some((entry, was)) {
    fact = if rng.below(8) == 0 { none } else { some(random_fact(edit rng, was.dates()[0].day)) }
    return :correct(Correction { entry, reason: "a slip", fact })
  }

  :record(random_fact(edit rng, movements(facts).last()?.1.date.day else 2))
}

test "the history accepts just what the model does, and agrees with it" (seed: u32) {
  var rng = random.new(seed), history = History.new(), facts: Facts = []
  recorded_at = march(31).start_of_day()
  history.append(Entry { number: 1, recorded_at, change: :record(:start(start_at_npl())) })
  for _ in 0..200 {
    entry = Entry {
      number: history.next_number(),
      recorded_at,
      change: random_change(edit rng, facts),
    }

    expected = model_change(facts, entry.number, entry.change)
    is_accepted = {
      history.append(entry)
      true
    } catch _ {
      false
    }

    expect is_accepted == (expected is not none)
    facts = expected else continue

    comparison = history.comparison else panic("it was started")
    for day in 1..=31 {
      expect comparison.route.holder(march(day)) == model_holder(facts, day)
    }

    expect comparison.results.map(reported => (reported.entry, Fact.result(reported.measurement)))
      == facts.filter(((_, fact)) => fact is :result(_))
  }
}
