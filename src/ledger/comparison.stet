// The state of a comparison: the artefact's route, and the results that stand.
pub module

import time { Date }
import ./facts { EntryNumber, Label, Lab, Measurement, Movement, Start }
import ./route { Route, Trip, with_arrival }

// A result, with the entry that first recorded it.
pub data Reported { entry: EntryNumber, measurement: Measurement }

pub type Comparison {
  pub readonly artefact: Label,
  pub readonly unit: Label,
  pub readonly route: Route,
  pub readonly results: List<Reported> = [],
}
  // Every result is for dates when its laboratory held the artefact.
  claim every reported in @results {
    every day in reported.measurement.dates { @route.held(reported.measurement.lab, day) }
  }

  claim every method { @start() == (old self).start() }

pub data NotHeld { lab: Lab, day: Date, holder: Lab? }

pub NotHeld is Shown {
  fn text(self) -> Text {
    reason = if @holder is some(holder) { "it was at {holder}" } else { "no laboratory had it" }
    "{@lab} didn't hold the artefact on {@day}, when {reason}"
  }
}

pub data MeasuredLater { entry: EntryNumber, lab: Lab, day: Date }

pub MeasuredLater is Shown {
  fn text(self) -> Text {
    "entry {@entry} says that {@lab} measured the artefact later than that, on {@day}"
  }
}

pub spec fn Comparison.start(self) -> Start {
  Start { artefact: @artefact, unit: @unit, pilot: @route.pilot, date: @route.began }
}

pub fn Comparison.new(start: Start) -> Comparison {
  claim result.start() == start and result.route.trips.is_empty() and result.results.is_empty()

  Comparison {
    artefact: start.artefact,
    unit: start.unit,
    route: Route.new(start.pilot, start.date),
  }
}

pub spec fn Comparison.can_ship(self, shipment: Movement) -> Bool {
  @route.can_leave_for(shipment.lab, shipment.date) and every reported in @results {
    every day in reported.measurement.dates { day <= shipment.date }
  }
}

pub fn Comparison.ship(edit self, shipment: Movement) {
  claim succeeds == (old self).can_ship(shipment)
  claim if succeeds { @route.whereabouts() == :on_way(shipment.lab, shipment.date) }
  claim if succeeds {
    @route.trips == old @route.trips + [Trip { to: shipment.lab, shipped: shipment.date }]
  }

  claim @results == old @results
  claim if fails { self == old self }

  for reported in @results {
    if reported.measurement.dates.first_where(day => day > shipment.date) is some(day) {
      fail MeasuredLater { entry: reported.entry, lab: reported.measurement.lab, day }
    }
  }

  @route.ship(shipment.lab, shipment.date)
}

pub fn Comparison.receive(edit self, receipt: Movement) {
  claim succeeds == (old @route).can_arrive_at(receipt.lab, receipt.date)
  claim if succeeds { @route.whereabouts() == :at(receipt.lab, receipt.date) }
  claim if succeeds { @route.trips == with_arrival(old @route.trips, receipt.date) }
  claim @results == old @results
  claim if fails { self == old self }

  @route.receive(receipt.lab, receipt.date)
}

pub fn Comparison.accept(edit self, entry: EntryNumber, measurement: Measurement) {
  claim succeeds == every day in measurement.dates { (old @route).held(measurement.lab, day) }
  claim if succeeds { @results == old @results + [Reported { entry, measurement }] }
  claim @route == old @route
  claim if fails { self == old self }

  for day in measurement.dates {
    holder = @route.holder(day)
    if holder != measurement.lab { fail NotHeld { lab: measurement.lab, day, holder } }
  }

  @results.push(Reported { entry, measurement })
}

// Leaves out the results of every participant but `lab`.
pub fn Comparison.with_results_for(self, lab: Lab) -> Comparison {
  claim result.start() == @start() and result.route == @route
  claim result.results == @results_for(lab)

  results = @results.filter(reported => {
    reported.measurement.lab == lab or reported.measurement.lab == @route.pilot
  })

  Comparison { ..self, results }
}

// A laboratory's own results, and the pilot's.
pub spec fn Comparison.results_for(self, lab: Lab) -> [Reported] {
  @results.filter(item => item.measurement.lab == lab or item.measurement.lab == @route.pilot)
}
