// The state of a comparison: the artefact's route, and the results and shared parts that stand.
pub module

import time { Date }
import ./facts {
  EntryNumber, Label, Lab, Measurement, Movement, Number, SharedPart, Sharing, Start,
}
import ./parts { is_below, leaves_own_part }
import ./refusal { Refusal }
import ./route { Route, Trip, with_arrival }

// A result, with the entry that first recorded it.
pub data Reported { entry: EntryNumber, measurement: Measurement }

// A laboratory's shared part, with the entry that first recorded it.
pub data Share { entry: EntryNumber, part: SharedPart }

pub type Comparison {
  pub readonly artefact: Label,
  pub readonly unit: Label,
  pub readonly route: Route,
  pub readonly results: List<Reported> = [],
  pub readonly shares: Map<Lab, Share> = Map(),
}
  // Every result is for dates when its laboratory held the artefact.
  claim every reported in @results {
    every day in reported.measurement.dates { @route.held(reported.measurement.lab, day) }
  }

  // Only a laboratory on the route has a shared part, and no participant's is above the pilot's.
  claim every lab, _ in @shares { @route.includes(lab) }
  claim every lab, share in @shares {
    lab == @route.pilot
      or (@shares.get(@route.pilot) is some(pilots) and not is_below(pilots.part, share.part))
  }

  // Every result has an uncertainty above its shared part, and an own part within the limits.
  claim every reported in @results {
    if @shares.get(reported.measurement.lab) is some(share) {
      leaves_own_part(reported.measurement, share.part)
    }
  }

  claim every method { @start() == (old self).start() }

pub data NotHeld { lab: Lab, day: Date, holder: Lab? }

pub NotHeld is Shown {
  fn text(self) -> Text {
    reason = if @holder is some(holder) { "it was at {holder}" } else { "no laboratory had it" }
    "{@lab} didn't hold the artefact on {@day}, when {reason}"
  }
}

pub data MeasuredLater { entry: EntryNumber, lab: Lab, day: Date }

pub MeasuredLater is Shown {
  fn text(self) -> Text {
    "entry {@entry} says that {@lab} measured the artefact later than that, on {@day}"
  }
}

// Why a shared part, or a result, doesn't fit the rest. Each entry is the one that's in the way.
pub type ShareConflict =
  | second_share(lab: Lab, entry: EntryNumber)
  | not_on_route(Lab)
  | pilot_has_none(Lab)
  | above_pilots(lab: Lab, pilots: Share)
  | too_large_for(lab: Lab, entry: EntryNumber)
  | too_small_for(lab: Lab, share: Share)

const own_part_rule = "a result's uncertainty has to be above its shared part, and leave an own part from 1e-30 to 1e30 that's at least 1e-13 of the value"

pub ShareConflict is Shown {
  fn text(self) -> Text {
    match self {
      :second_share(lab, entry) => "entry {entry} already gives {lab} a shared part"
      :not_on_route(lab) => "{lab} isn't the pilot, and no shipment goes to it"
      :pilot_has_none(lab) => "{lab} can't have a shared part while the pilot has none"
      :above_pilots(lab, pilots) =>
        "{lab} can't share more than the pilot's {pilots.part}, in entry {pilots.entry}"
      :too_large_for(lab, entry) =>
        "that's too much for {lab}'s result in entry {entry}: {own_part_rule}"
      :too_small_for(lab, share) =>
        "entry {share.entry} says that {lab} shares {share.part}, and {own_part_rule}"
    }
  }
}

pub spec fn Comparison.start(self) -> Start {
  Start { artefact: @artefact, unit: @unit, pilot: @route.pilot, date: @route.began }
}

pub fn Comparison.new(start: Start) -> Comparison {
  claim result.start() == start and result.route.trips.is_empty() and result.results.is_empty()
  claim result.shares.is_empty()

  Comparison {
    artefact: start.artefact,
    unit: start.unit,
    route: Route.new(start.pilot, start.date),
  }
}

pub spec fn Comparison.can_ship(self, shipment: Movement) -> Bool {
  @route.can_leave_for(shipment.lab, shipment.date) and every reported in @results {
    every day in reported.measurement.dates { day <= shipment.date }
  }
}

pub fn Comparison.ship(edit self, shipment: Movement) {
  claim succeeds == (old self).can_ship(shipment)
  claim if succeeds { @route.whereabouts() == :on_way(shipment.lab, shipment.date) }
  claim if succeeds {
    @route.trips == old @route.trips + [Trip { to: shipment.lab, shipped: shipment.date }]
  }

  claim @results == old @results and identical(@shares, old @shares)
  claim if fails { identical(self, old self) }

  for reported in @results {
    if reported.measurement.dates.first_where(day => day > shipment.date) is some(day) {
      fail MeasuredLater { entry: reported.entry, lab: reported.measurement.lab, day }
    }
  }

  @route.ship(shipment.lab, shipment.date)
}

pub fn Comparison.receive(edit self, receipt: Movement) {
  claim succeeds == (old @route).can_arrive_at(receipt.lab, receipt.date)
  claim if succeeds { @route.whereabouts() == :at(receipt.lab, receipt.date) }
  claim if succeeds { @route.trips == with_arrival(old @route.trips, receipt.date) }
  claim @results == old @results and identical(@shares, old @shares)
  claim if fails { identical(self, old self) }

  @route.receive(receipt.lab, receipt.date)
}

pub spec fn Comparison.can_accept(self, measurement: Measurement) -> Bool {
  (every day in measurement.dates { @route.held(measurement.lab, day) })
    and if @shares.get(measurement.lab) is some(share) { leaves_own_part(measurement, share.part) }
}

pub fn Comparison.accept(edit self, entry: EntryNumber, measurement: Measurement) {
  claim succeeds == (old self).can_accept(measurement)
  claim if succeeds { @results == old @results + [Reported { entry, measurement }] }
  claim @route == old @route and identical(@shares, old @shares)
  claim if fails { identical(self, old self) }

  for day in measurement.dates {
    holder = @route.holder(day)
    if holder != measurement.lab { fail NotHeld { lab: measurement.lab, day, holder } }
  }

  if @shares.get(measurement.lab) is some(share) and not leaves_own_part(measurement, share.part) {
    fail ShareConflict.too_small_for(measurement.lab, share)
  }

  @results.push(Reported { entry, measurement })
}

pub spec fn Comparison.can_share(self, sharing: Sharing) -> Bool {
  not @shares.has(sharing.lab)
    and @route.includes(sharing.lab)
    and (sharing.lab == @route.pilot
      or (@shares.get(@route.pilot) is some(pilots) and not is_below(pilots.part, sharing.part)))
    and every reported in @results {
      if reported.measurement.lab == sharing.lab {
        leaves_own_part(reported.measurement, sharing.part)
      }
    }
}

pub fn Comparison.share(edit self, entry: EntryNumber, sharing: Sharing) {
  claim succeeds == (old self).can_share(sharing)
  claim if succeeds {
    @shares.get(sharing.lab) == Share { entry, part: sharing.part }
  }

  claim every other: Lab {
    if other != sharing.lab { @shares.get(other) == (old @shares).get(other) }
  }

  claim @route == old @route and @results == old @results
  claim if fails { identical(self, old self) }

  Sharing { lab, part } = sharing
  @check_has_no_share(sharing)
  if not @route.includes(lab) { fail ShareConflict.not_on_route(lab) }
  if lab != @route.pilot {
    pilots = @shares.get(@route.pilot) else fail ShareConflict.pilot_has_none(lab)
    if is_below(pilots.part, part) { fail ShareConflict.above_pilots(lab, pilots) }
  }

  for reported in @results {
    if reported.measurement.lab == lab and not leaves_own_part(reported.measurement, part) {
      fail ShareConflict.too_large_for(lab, reported.entry)
    }
  }

  @shares[lab] = Share { entry, part }
}

// Refuses a second shared part for a laboratory. The one in entry `except` doesn't count.
internal fn Comparison.check_has_no_share(self, sharing: Sharing, except: EntryNumber? = none) {
  known = @shares.get(sharing.lab) else return
  if known.entry == except { return }
  if known.part.exact() == sharing.part.exact() { fail Refusal.already_recorded(known.entry) }
  fail ShareConflict.second_share(sharing.lab, known.entry)
}

pub fn Comparison.shared_part(self, lab: Lab) -> Number? { @shares.get(lab)?.part }

// Leaves out the results and the shared part of every participant but `lab`.
pub fn Comparison.with_results_for(self, lab: Lab) -> Comparison {
  claim result.start() == @start() and result.route == @route
  claim result.results == @results_for(lab)
  claim identical(result.shares, @shares_for(lab))

  results = @results.filter(reported => {
    reported.measurement.lab == lab or reported.measurement.lab == @route.pilot
  })

  Comparison { ..self, results, shares: @shares_for(lab) }
}

// A laboratory's own shared part, and the pilot's.
pub fn Comparison.shares_for(self, lab: Lab) -> Map<Lab, Share> {
  claim every name: Lab {
    result.get(name) == if name == lab or name == @route.pilot { @shares.get(name) } else { none }
  }

  var shares = Map<Lab, Share>()
  if @shares.get(@route.pilot) is some(pilots) { shares[@route.pilot] = pilots }
  if @shares.get(lab) is some(own) { shares[lab] = own }
  shares
}

// A laboratory's own results, and the pilot's.
pub spec fn Comparison.results_for(self, lab: Lab) -> [Reported] {
  @results.filter(item => item.measurement.lab == lab or item.measurement.lab == @route.pilot)
}
