// A participant's report. It's sent to that laboratory, so it shows no other participant's name or
// result.
pub module

import unicode
import drift/evaluation { Evaluation, Scored }
import drift/score { Score }
import ledger/facts { Lab, Measurement }
import ledger/route { Route }
import ./entry_text { list_dates }
import ./figures { fixed, rounded, rounded_uncertainty }
import ./score_text

pub type NoReport = is_pilot(Lab) | no_result(Lab)

pub NoReport is Shown {
  fn text(self) -> Text {
    match self {
      :is_pilot(lab) => "{lab} is the pilot, whose results aren't scored (see `drift`)"
      :no_result(lab) => "{lab} has no result"
    }
  }
}

internal fn report(lab: Lab, route: Route, evaluation: Evaluation) -> Text {
  own = evaluation.scored.filter(scored => scored.reported.measurement.lab == lab)
  if own.is_empty() {
    fail if lab == route.pilot { NoReport.is_pilot(lab) } else { NoReport.no_result(lab) }
  }

  var text = "\nReport for {lab}\n"
  for stay in stays(lab, route) { text += "  {stay}\n" }
  text += "\n" + score_text.describe_line(evaluation)
  for scored in own { text += "\n" + describe_result(evaluation, scored) }
  text
}

fn stays(lab: Lab, route: Route) -> List<Text> {
  var lines = List<Text>()
  for at, trip in route.trips {
    if trip.to != lab { continue }
    received = trip.received else continue
    departure = if route.trips.get(at + 1) is some(next) {
      "shipped {next.shipped}"
    } else {
      "still there"
    }

    lines.push("received {received}, {departure}")
  }

  lines
}

fn describe_result(evaluation: Evaluation, scored: Scored) -> Text {
  Measurement { dates, value, uncertainty, .. } = scored.reported.measurement
  score = scored.score
  expanded = rounded(score.expanded_uncertainty(), score.deviation.uncertainty)
  summary = """
    Entry {scored.reported.entry}, measured on {list_dates(dates)} (day {fixed(scored.day, 2)})
      result     {value} (u = {uncertainty})
      drift      {score_text.describe(score.reference)}
      deviation  {score_text.describe(score.deviation)}, U(k=2) = {expanded}
      En         {fixed(score.en(), 2)}, {score_text.verdict(evaluation, scored)}

    """
  summary + "\n" + budget(score)
}

fn budget(score: Score) -> Text {
  var rows: List<List<Text>> = [["  source", "u", "sensitivity", "contribution"]]
  for (source, term) in [
    ("result", score.measured),
    ("drift level", score.level),
    ("drift slope", score.slope),
  ] {
    rows.push([
      "  {source}",
      rounded_uncertainty(term.input.uncertainty),
      fixed(term.sensitivity, 2),
      rounded(term.contribution(), score.deviation.uncertainty),
    ])
  }

  unicode.format_table(rows, [:left, :right, :right, :right])
}
