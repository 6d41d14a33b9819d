// The ledger in memory: every entry in order, and the comparison that they add up to. A new entry
// and a replayed one pass through the same rules.
pub module

import time { Date }
import ./comparison { Comparison }
import ./facts { Entry, EntryNumber, Fact }

pub type History {
  pub readonly entries: List<Entry> = [],
  pub readonly comparison: Comparison? = none,
}
  claim every at, entry in @entries { entry.number == at + 1 }

  // Recorded entries are never reordered or changed.
  claim every method { @entries.starts_with(old @entries) }

pub type Refusal =
  | out_of_sequence(expected: EntryNumber)
  | in_future(Date)
  | not_started
  | already_started
  | already_recorded(EntryNumber)

pub Refusal is Shown {
  fn text(self) -> Text {
    match self {
      :out_of_sequence(expected) => "the next entry has to be number {expected}"
      :in_future(day) => "{day} is in the future"
      :not_started => "the comparison hasn't been started"
      :already_started => "the comparison has already been started"
      :already_recorded(number) => "entry {number} already says that"
    }
  }
}

pub fn History.new() -> History { History {} }

pub fn History.next_number(self) -> EntryNumber { @entries.size + 1 }

pub fn History.append(edit self, entry: Entry) {
  claim if succeeds { @entries == old @entries + [entry] }
  claim if fails { identical(self, old self) }

  if entry.number != @next_number() { fail Refusal.out_of_sequence(@next_number()) }
  check_has_happened(entry.fact, entry.recorded_at)

  // A command may be run again after a crash, and a result that counted twice would bias the fit.
  if entry.fact is :result(_) and @entries.first_where(had => had.fact == entry.fact) is some(had) {
    fail Refusal.already_recorded(had.number)
  }

  apply(edit @comparison, entry.number, entry.fact)
  @entries.push(entry)
}

// The earliest time zone begins each day this long before UTC does.
const earliest_zone = 14h

fn check_has_happened(fact: Fact, now: Moment) {
  for day in fact.dates() {
    if day.start_of_day() > now + earliest_zone { fail Refusal.in_future(day) }
  }
}

fn apply(edit state: Comparison?, number: EntryNumber, fact: Fact) {
  edit comparison = state else {
    :start(start) = fact else fail Refusal.not_started
    state = Comparison.new(start)
    return
  }

  match fact {
    :start(_) => fail Refusal.already_started
    :shipment(shipment) => comparison.ship(shipment)
    :receipt(receipt) => comparison.receive(receipt)
    :result(measurement) => comparison.accept(number, measurement)
  }
}
