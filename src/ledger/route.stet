// Where the artefact has been. It starts at the pilot laboratory, and then makes one trip after
// another.
pub module

import time { Date }
import ./facts { Lab }

// A journey to a laboratory, from wherever the artefact was before.
pub data Trip { to: Lab, shipped: Date, received: Date? = none }

pub type Route {
  pub readonly pilot: Lab,
  pub readonly began: Date,
  pub readonly trips: List<Trip> = [],
}
  claim every trip in @trips { @began <= trip.shipped }
  claim every trip in @trips {
    if trip.received is some(day) { trip.shipped <= day }
  }

  // Trips never overlap: each one has ended by the time that any later one begins.
  claim every later in 0..@trips.size {
    every earlier in 0..later {
      @trips[earlier].received is some(day) and day <= @trips[later].shipped
    }
  }

  claim every method { @pilot == old @pilot and @began == old @began }

// Why a shipment or a receipt doesn't fit the route.
pub type Conflict =
  | in_transit(to: Lab)
  | not_in_transit(at: Lab)
  | already_at(Lab)
  | sent_elsewhere(to: Lab)
  | shipped_before_arrival(lab: Lab, arrived: Date)
  | received_before_shipment(shipped: Date)

pub Conflict is Shown {
  fn text(self) -> Text {
    match self {
      :in_transit(to) => "the artefact is still on its way to {to}"
      :not_in_transit(at) => "the artefact is at {at}, and hasn't been shipped"
      :already_at(lab) => "the artefact can't be shipped from {lab} to {lab}"
      :sent_elsewhere(to) => "the artefact was shipped to {to}"
      :shipped_before_arrival(lab, arrived) =>
        "the artefact can't leave {lab} before it was there, on {arrived}"
      :received_before_shipment(shipped) =>
        "the artefact can't arrive before it was shipped, on {shipped}"
    }
  }
}

pub type Whereabouts = at(lab: Lab, since: Date) | on_way(to: Lab, since: Date)

pub fn Route.new(pilot: Lab, began: Date) -> Route { Route { pilot, began } }

pub fn Route.whereabouts(self) -> Whereabouts {
  trip = @trips.last() else return :at(@pilot, @began)
  if trip.received is some(day) { :at(trip.to, day) } else { :on_way(trip.to, trip.shipped) }
}

// Whether the laboratory is the pilot, or a shipment goes to it.
pub fn Route.includes(self, lab: Lab) -> Bool {
  lab == @pilot or @trips.any(trip => trip.to == lab)
}

pub spec fn Route.can_leave_for(self, to: Lab, day: Date) -> Bool {
  trip = @trips.last() else return to != @pilot and @began <= day
  to != trip.to and trip.received is some(received) and received <= day
}

pub spec fn Route.can_arrive_at(self, lab: Lab, day: Date) -> Bool {
  @trips.last() is some(trip) and trip.received is none and trip.to == lab and trip.shipped <= day
}

// The same trips, with the last one ending on `day`.
pub spec fn with_arrival(trips: [Trip], day: Date) -> [Trip] {
  last = trips.last() else return trips
  trips[..trips.size - 1] + [Trip { ..last, received: day }]
}

pub fn Route.ship(edit self, to: Lab, day: Date) {
  claim succeeds == (old self).can_leave_for(to, day)
  claim if succeeds { @trips == old @trips + [Trip { to, shipped: day }] }
  claim if fails { self == old self }

  match @whereabouts() {
    :on_way(destination, _) => fail Conflict.in_transit(destination)
    :at(sender, arrived) => {
      if sender == to { fail Conflict.already_at(sender) }
      if day < arrived { fail Conflict.shipped_before_arrival(sender, arrived) }
    }
  }

  @trips.push(Trip { to, shipped: day })
}

pub fn Route.receive(edit self, lab: Lab, day: Date) {
  claim succeeds == (old self).can_arrive_at(lab, day)
  claim if succeeds { @whereabouts() == :at(lab, day) }
  claim if succeeds { @trips == with_arrival(old @trips, day) }
  claim if fails { self == old self }

  match @whereabouts() {
    :at(holder, _) => fail Conflict.not_in_transit(holder)
    :on_way(destination, shipped) => {
      if destination != lab { fail Conflict.sent_elsewhere(destination) }
      if day < shipped { fail Conflict.received_before_shipment(shipped) }
    }
  }

  @trips[@trips.size - 1].received = day
}

// A laboratory holds the artefact from the day that it arrives through the day that it leaves. If
// a trip begins and ends on one day, that day is the sender's.
pub spec fn Route.held(self, lab: Lab, day: Date) -> Bool {
  (lab == @pilot and @began <= day and @had_not_left(0, day)) or any at in 0..@trips.size {
    @trips[at].to == lab and @trips[at].had_ended(day) and @had_not_left(at + 1, day)
  }
}

spec fn Trip.had_ended(self, day: Date) -> Bool {
  @shipped < day and @received is some(received) and received <= day
}

spec fn Route.had_not_left(self, next_trip: Int, day: Date) -> Bool {
  if 0 <= next_trip < @trips.size { day <= @trips[next_trip].shipped } else { true }
}

// Returns none if the artefact was in transit, or the comparison hadn't begun.
pub fn Route.holder(self, day: Date) -> Lab? {
  claim every lab: Lab { (result == lab) == @held(lab, day) }

  if day < @began { return none }
  trips_begun = @trips.partition_point(trip => trip.shipped < day)
  if trips_begun == 0 { return @pilot }
  trip = @trips[trips_begun - 1]
  if trip.received is some(received) and received <= day { trip.to } else { none }
}

// Who sent the artefact to a participant, or was sent it next. A stay goes in that participant's
// report, so it has no place for another's name.
pub type Party = pilot | another_participant

pub data Departure { shipped: Date, to: Party }

// From a receipt at a laboratory until the next shipment, if there has been one.
pub data Stay { received: Date, from: Party, departure: Departure? }

pub fn Route.stays_at(self, lab: Lab) -> List<Stay> {
  claim result == range_list(0, @trips.size).filter_map(at => @stay_after(at, lab))

  var stays = List<Stay>()
  for at, trip in @trips {
    if trip.to != lab { continue }
    received = trip.received else continue
    sender = if at == 0 { @pilot } else { @trips[at - 1].to }
    departure =
      @trips.get(at + 1).map(next => Departure { shipped: next.shipped, to: @party(next.to) })
    stays.push(Stay { received, from: @party(sender), departure })
  }

  stays
}

fn Route.party(self, lab: Lab) -> Party {
  if lab == @pilot { :pilot } else { :another_participant }
}

// The stay that a trip began, if it ended at `lab`.
pub spec fn Route.stay_after(self, at: Int, lab: Lab) -> Stay? {
  trip = try @trips.get(at)
  if trip.to != lab { return none }
  received = try trip.received
  from: Party = if at > 0 and @trips[at - 1].to != @pilot { :another_participant } else { :pilot }
  next = @trips.get(at + 1) else return Stay { received, from, departure: none }
  to: Party = if next.to != @pilot { :another_participant } else { :pilot }
  Stay { received, from, departure: Departure { shipped: next.shipped, to } }
}

// Whatever the other participants are called, a laboratory's stays are the same.
pub proof fn stays_name_no_others(lab: Lab, one: Route, other: Route) {
  require one.pilot == other.pilot and one.trips.size == other.trips.size
  require every at, trip in one.trips {
    trip == other.trips[at]
      or (trip.to != lab
        and trip.to != one.pilot
        and other.trips[at].to != lab
        and other.trips[at].to != one.pilot
        and trip == Trip { ..other.trips[at], to: trip.to })
  }

  claim one.stays_at(lab) == other.stays_at(lab)
}

pub proof fn never_in_two_places(route: Route, day: Date, one: Lab, other: Lab) {
  claim if route.held(one, day) and route.held(other, day) { one == other }
}

pub proof fn nobody_holds_it_in_transit(route: Route, day: Date, lab: Lab) {
  claim every trip in route.trips {
    if trip.shipped < day and (trip.received is not some(received) or day < received) {
      not route.held(lab, day)
    }
  }
}
