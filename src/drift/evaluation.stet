// Fits the drift to the pilot's results, and scores everyone else's against it.
//
// The fit counts its days from an origin that suits the arithmetic. Those days are plain floats,
// and never leave this folder. A view only gets a `ShownDay`, which counts from the start.
pub module

import time { Date }
import ledger/comparison { Comparison, Reported }
import ledger/facts { Measurement, Number }
import ledger/parts
import ./exact_line { ExactLine }
import ./fit { Line, Point }
import ./mean_date { MeanDate }
import ./score { Score, Standard }

// A number of days since the comparison's start.
pub type ShownDay = distinct F64

pub data Scored { reported: Reported, shared_part: Number?, score: Score, passes: Bool }

pub type Evaluation {
  pub readonly began: Date,
  origin: MeanDate,  // the fit's day 0, which needn't be `began`
  pub readonly pilots_part: Number?,
  pub readonly line: Line,
  // Whether the Birge ratio is above 1, and so has widened the line's uncertainties. That's decided
  // exactly, since a verdict can rest on a ratio that a float can't tell from 1.
  pub readonly is_widened: Bool,
  pub readonly repeats: List<Reported>,
  pub readonly scored: List<Scored>,
}

pub data TooFewRepeats {}

pub TooFewRepeats is Shown {
  fn text(self) -> Text {
    "a drift line needs results from the pilot on two different dates"
  }
}

pub fn Evaluation.of(comparison: Comparison) -> Evaluation {
  spec declared = comparison.shared_part(comparison.route.pilot)
  spec pilots = comparison.results.filter(item => item.measurement.lab == comparison.route.pilot)
  spec chosen_origin = origin_for(pilots, declared, comparison.route.began)
  claim succeeds == (line_through(pilots, declared, chosen_origin) is not none)

  claim if succeeds {
    result.began == comparison.route.began
      and result.pilots_part == declared
      and result.origin == chosen_origin
  }

  // The line comes from the pilot's results, with their own parts, and from no others.
  claim if succeeds {
    result.repeats == pilots
      and identical(line_through(pilots, declared, result.origin), some(result.line))
  }

  // Every other result is scored, once, on its own day, and with its own laboratory's shared part.
  claim if succeeds {
    result.scored.map(item => item.reported)
      == comparison.results.filter(item => item.measurement.lab != comparison.route.pilot)
  }

  claim if succeeds {
    every item in result.scored {
      part = comparison.shared_part(item.reported.measurement.lab)
      point = own_point_of(item.reported.measurement, part, result.origin)
      item.shared_part == part
        and identical(item.score, Score.of(point, result.line, standard_for(declared, part)))
    }
  }

  // With no shared parts, the line and the scores come from the whole uncertainties alone.
  claim if succeeds and comparison.shares.is_empty() {
    identical(line_through(pilots, none, result.origin), some(result.line))
      and every item in result.scored {
        identical(
          item.score,
          Score.of(point_of(item.reported.measurement, result.origin), result.line),
        )
      }
  }

  // Every verdict is the one in exact fractions, from the numbers as they were written.
  claim if succeeds {
    exact = ExactLine.fit(pilots, declared)
    every item in result.scored {
      item.passes == exact.passes(item.reported.measurement, item.shared_part)
    }
  }

  // The figures bear the verdicts out.
  tested claim if succeeds {
    every item in result.scored {
      (if -0.9 <= item.score.en() <= 0.9 { item.passes })
        and (if item.passes { -1.1 <= item.score.en() <= 1.1 })
    }
  }

  began = comparison.route.began
  pilot = comparison.route.pilot
  repeats = comparison.results.filter(reported => reported.measurement.lab == pilot)
  others = comparison.results.filter(reported => reported.measurement.lab != pilot)
  pilots_part = comparison.shared_part(pilot)
  origin = origin_for(repeats, pilots_part, began)
  line = line_through(repeats, pilots_part, origin) else fail TooFewRepeats {}
  exact_line = ExactLine.fit(repeats, pilots_part)

  // The closure is kept from the route, so that a report can be proved not to depend on it.
  shares = comparison.shares
  scored = others.map(reported => {
    shared_part = shares.get(reported.measurement.lab)?.part
    point = own_point_of(reported.measurement, shared_part, origin)
    score = Score.of(point, line, standard_for(pilots_part, shared_part))
    passes = exact_line.passes(reported.measurement, shared_part)
    Scored { reported, shared_part, score, passes }
  })

  Evaluation {
    began,
    origin,
    pilots_part,
    line,
    is_widened: exact_line.is_widened,
    repeats,
    scored,
  }
}

fn line_through(repeats: [Reported], pilots_part: Number?, origin: MeanDate) -> Line? {
  claim identical(
    result,
    Line.fit(repeats.map(item => own_point_of(item.measurement, pilots_part, origin))),
  )
  claim if pilots_part is none {
    identical(result, Line.fit(repeats.map(item => point_of(item.measurement, origin))))
  }

  Line.fit(repeats.map(repeat => own_point_of(repeat.measurement, pilots_part, origin)))
}

// The share of the level's uncertainty that a day's rounding may add to a figure. No point on the
// line is more certain than the level, and a figure is printed to a hundredth of its uncertainty or
// so. An error of a billionth can thus only tip one that's all but halfway between two roundings.
// Yet a stable artefact stays far below it: ten years after the start, it would have to drift by a
// thousand times that uncertainty each day. Another limit would move some ledgers' origins.
const harmless_error = 1e-9

// The slope magnifies a day's rounding. Counted from the weightiest repeat, that comes to no more
// than the rounding of the values themselves, which the limits keep far below their uncertainties.
// But any other origin than the start could tip the last digit of a figure that has been sent out,
// so the start is kept wherever it does no harm.
fn origin_for(repeats: [Reported], pilots_part: Number?, began: Date) -> MeanDate {
  start = MeanDate.of([began])
  weightiest = repeats.min_by(repeat => parts.own_uncertainty(repeat.measurement, pilots_part))
    else return start
  nearest = MeanDate.of(weightiest.measurement.dates)
  line = line_through(repeats, pilots_part, nearest) else return nearest

  day_error = F64.epsilon() * (nearest.days_since(start) + line.center)
  value_error = day_error * (line.slope.value.abs() + line.slope.uncertainty)
  if value_error <= harmless_error * line.level.uncertainty { start } else { nearest }
}

fn standard_for(pilots_part: Number?, part: Number?) -> Standard {
  // Nothing but the two shared parts has a say, so neither the repeats nor their scatter do.
  claim if pilots_part is some(pilots) {
    identical(result.uncertainty, pilots.float())
      and identical(result.unshared, parts.unshared(pilots, part).float())
  }

  pilots = pilots_part else return Standard {}
  Standard { uncertainty: pilots.float(), unshared: parts.unshared(pilots, part).float() }
}

// The result, with its own part in place of its whole uncertainty.
fn own_point_of(measurement: Measurement, part: Number?, origin: MeanDate) -> Point {
  spec whole = point_of(measurement, origin)
  claim identical(result.day, whole.day) and identical(result.value, whole.value)
  claim identical(result.uncertainty, parts.own_uncertainty(measurement, part))

  Point { ..point_of(measurement, origin), uncertainty: parts.own_uncertainty(measurement, part) }
}

// A result is a mean over its dates, and a line's mean over some days is its value on their mean.
fn point_of(measurement: Measurement, origin: MeanDate) -> Point {
  claim identical(result.day, MeanDate.of(measurement.dates).days_since(origin))
  claim identical(result.value, measurement.value.float())
  claim identical(result.uncertainty, measurement.uncertainty.float())

  Point {
    day: MeanDate.of(measurement.dates).days_since(origin),
    value: measurement.value.float(),
    uncertainty: measurement.uncertainty.float(),
  }
}

pub fn Evaluation.shown_day(self, measurement: Measurement) -> ShownDay {
  @shown(MeanDate.of(measurement.dates))
}

// The day on which the line has its `level`.
pub fn Evaluation.shown_center(self) -> ShownDay { @shown(@origin) + ShownDay(@line.center) }

fn Evaluation.shown(self, date: MeanDate) -> ShownDay {
  ShownDay(date.days_since(MeanDate.of([@began])))
}

// One of the pilot's results, minus the line on that result's own day.
pub fn Evaluation.residual(self, repeat: Measurement) -> F64 {
  Score.of(point_of(repeat, @origin), @line).deviation.value
}

// Whether the pilot's repeats are all on one side of the result's day.
pub fn Evaluation.is_extrapolated(self, measurement: Measurement) -> Bool {
  spec own = point_of(measurement, @origin).day
  claim if every repeat in @repeats { point_of(repeat.measurement, @origin).day < own } { result }
  claim if every repeat in @repeats { own < point_of(repeat.measurement, @origin).day } { result }

  // A day that's between two of the repeats, or is the day of one, is never marked.
  claim every before in @repeats {
    every after in @repeats {
      if point_of(before.measurement, @origin).day
          <= own
          <= point_of(after.measurement, @origin).day {
        not result
      }
    }
  }

  day = MeanDate.of(measurement.dates).days_since(@origin)
  @repeats.all(repeat => point_of(repeat.measurement, @origin).day < day)
    or @repeats.all(repeat => point_of(repeat.measurement, @origin).day > day)
}

// Whenever the comparison started, the same results get the same verdicts.
pub proof fn start_changes_no_verdict(one: Comparison, other: Comparison) {
  require one.route.pilot == other.route.pilot
  require one.results == other.results, identical(one.shares, other.shares)

  claim if Evaluation.of(one) returns first and Evaluation.of(other) returns second {
    first.scored.size == second.scored.size
      and every at, item in first.scored { item.passes == second.scored[at].passes }
  }
}

// The line is read between a result's first and last dates.
pub proof fn day_is_within_own_dates(
  measurement: Measurement,
  origin: MeanDate,
  first: Date,
  last: Date,
) {
  require every date in measurement.dates {
    first.day_number() <= date.day_number() <= last.day_number()
  }

  require point_of(measurement, origin) returns _

  // That's so of the exact mean, which is days / size.
  spec size = measurement.dates.size
  spec days = measurement.dates.sum(date => date.day_number())
  claim first.day_number() * size <= days <= last.day_number() * size

  // Exactly, `first` is low / count days after the origin, and `last` is high / count. Rounding
  // keeps the day between the two. They fit in 64 bits if no result has over half a million dates.
  spec count = size * origin.count
  spec low = size * (first.day_number() * origin.count - origin.total)
  spec high = size * (last.day_number() * origin.count - origin.total)
  spec is_small = count < 1 << 63 and low.abs() < 1 << 63 and high.abs() < 1 << 63
  claim if is_small {
    F64(low) / F64(count) <= point_of(measurement, origin).day <= F64(high) / F64(count)
  }

  spec total = days * origin.count - origin.total * size
  prove first.day_number() * size <= days <= last.day_number() * size
  if is_small { rounding_keeps_order(low, total, high, count) }
}

proof fn rounding_keeps_order(low: Int, total: Int, high: Int, count: Int) {
  require low <= total <= high, 1 <= count < 1 << 63
  require low.abs() < 1 << 63, total.abs() < 1 << 63, high.abs() < 1 << 63

  claim F64(low) / F64(count) <= F64(total) / F64(count) <= F64(high) / F64(count)

  prove F64(low) <= F64(total) <= F64(high)
  prove F64(count) >= 1.0
}
