// What a list of entries says, once its corrections are taken into account, and which facts may
// come next. This is only for claims.
pub module

import ./comparison { Comparison, Reported, Share }
import ./facts { Correction, Entry, EntryNumber, Fact, Lab, Measurement, Movement, Sharing }
import ./route { Trip }

// A fact, under the number of the entry that first recorded it.
pub type Numbered = MapEntry<EntryNumber, Fact>

// The facts as corrected, without those that were withdrawn, in the order first recorded.
pub spec fn standing_facts(entries: [Entry]) -> [Numbered] {
  last = entries.last() else return []
  before = standing_facts(entries[..entries.size - 1])
  match last.change {
    :record(fact) => before + [Numbered { key: last.number, value: fact }]
    :correct(correction) => corrected(before, correction)
  }
}

pub spec fn corrected(facts: [Numbered], correction: Correction) -> [Numbered] {
  number = correction.entry
  fact = correction.fact else return facts.filter(item => item.key != number)
  replaced =
    facts.map(item => if item.key == number { Numbered { key: number, value: fact } } else { item })
  if fact is :shipment(shipment) { redirected(replaced, number, shipment.lab) } else { replaced }
}

// The first receipt after a shipment is at that shipment's destination.
pub spec fn redirected(facts: [Numbered], shipment: EntryNumber, lab: Lab) -> [Numbered] {
  at = facts.find_where(item => item.key > shipment and item.value is :receipt(_)) else return facts
  :receipt(receipt) = facts[at].value else return facts
  facts.with_item_at(at, Numbered {
    key: facts[at].key,
    value: :receipt(Movement { lab, date: receipt.date }),
  })
}

// Whether the comparison has just these facts, with its movements and its results in this order.
pub spec fn has_exactly(state: Comparison?, facts: [Numbered]) -> Bool {
  itinerary_of(state) == itinerary_in(facts)
    and results_of(state) == results_in(facts)
    and every entry: EntryNumber {
      every sharing: Sharing {
        has_share(state, entry, sharing) == says_shared(facts, entry, sharing)
      }
    }
}

// An itinerary is the start, and then each shipment and receipt.
pub spec fn itinerary_of(state: Comparison?) -> [Fact] {
  comparison = state else return []
  [Fact.start(comparison.start())] + comparison.route.trips.flat_map(movements_of)
}

pub spec fn movements_of(trip: Trip) -> [Fact] {
  shipment = Fact.shipment(Movement { lab: trip.to, date: trip.shipped })
  date = trip.received else return [shipment]
  [shipment, :receipt(Movement { lab: trip.to, date })]
}

pub spec fn itinerary_in(facts: [Numbered]) -> [Fact] {
  facts.filter(item => item.value is :start(_) | :shipment(_) | :receipt(_)).map(item => item.value)
}

pub spec fn results_of(state: Comparison?) -> [Reported] {
  if state is some(comparison) { comparison.results } else { [] }
}

pub spec fn results_in(facts: [Numbered]) -> [Reported] {
  facts.filter_map(item => if item.value is :result(measurement) {
    Reported { entry: item.key, measurement }
  } else {
    none
  })
}

pub spec fn has_share(state: Comparison?, entry: EntryNumber, sharing: Sharing) -> Bool {
  state is some(comparison)
    and comparison.shares.get(sharing.lab) == Share { entry, part: sharing.part }
}

pub spec fn says_shared(facts: [Numbered], entry: EntryNumber, sharing: Sharing) -> Bool {
  facts.has(Numbered { key: entry, value: :shared(sharing) })
}

// What was said last about an entry: by the latest correction of it, or else by the entry itself.
pub spec fn last_word(entries: [Entry], number: EntryNumber) -> Fact? {
  last = entries.last() else return none
  match last.change {
    :record(fact) if last.number == number => fact
    :correct(correction) if correction.entry == number => correction.fact
    else => last_word(entries[..entries.size - 1], number)
  }
}

pub spec fn measurement_in(fact: Fact?) -> Measurement? {
  if fact is some(:result(measurement)) { measurement } else { none }
}

// This doesn't use `duplicates.key_of`, so that a slip there is caught.
pub spec fn same_result(one: Measurement, other: Measurement) -> Bool {
  (one.lab, one.dates, one.value.exact(), one.uncertainty.exact())
    == (other.lab, other.dates, other.value.exact(), other.uncertainty.exact())
}

// Whether two different entries both stand, and give the same result.
pub spec fn are_duplicates(entries: [Entry], one: EntryNumber, other: EntryNumber) -> Bool {
  first = measurement_in(last_word(entries, one)) else return false
  second = measurement_in(last_word(entries, other)) else return false
  one != other and same_result(first, second)
}

// Whether the fact could come next in the comparison, which is none until it's started.
pub spec fn fits(state: Comparison?, fact: Fact) -> Bool {
  comparison = state else return fact is :start(_)
  match fact {
    :start(_) => false
    :shipment(shipment) => comparison.can_ship(shipment)
    :receipt(receipt) => comparison.route.can_arrive_at(receipt.lab, receipt.date)
    :result(measurement) => comparison.can_accept(measurement)
    :shared(sharing) => comparison.can_share(sharing)
  }
}

pub spec fn is_duplicate(state: Comparison?, fact: Fact) -> Bool {
  :result(measurement) = fact else return false
  any reported in results_of(state) { same_result(reported.measurement, measurement) }
}

pub spec fn is_verbatim_duplicate(state: Comparison?, fact: Fact) -> Bool {
  any reported in results_of(state) { fact == :result(reported.measurement) }
}

// This doesn't use `checks.earliest_zone` or `Fact.dates`, so that a slip in either is caught.
pub spec fn has_begun_somewhere(fact: Fact, now: Moment) -> Bool {
  match fact {
    :start(start) => start.date.start_of_day() <= now + 14h
    :shipment(movement) | :receipt(movement) => movement.date.start_of_day() <= now + 14h
    :result(measurement) => every day in measurement.dates { day.start_of_day() <= now + 14h }
    :shared(_) => true
  }
}
