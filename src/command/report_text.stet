// A participant's report. It's sent to that laboratory, so it shows no other participant's name,
// result or shared part.
pub module

import unicode
import drift/evaluation { Evaluation, Scored, TooFewRepeats }
import drift/score { Score }
import ledger/comparison { Comparison }
import ledger/facts { Lab, Measurement }
import ledger/route { Party, Stay }
import ./entry_text { list_dates }
import ./figures { fixed, rounded, rounded_day, rounded_uncertainty }
import ./score_text

pub type NoReport = is_pilot(Lab) | no_result(Lab)

pub NoReport is Shown {
  fn text(self) -> Text {
    match self {
      :is_pilot(lab) => "{lab} is the pilot, whose results aren't scored (see `drift`)"
      :no_result(lab) => "{lab} has no result"
    }
  }
}

internal fn report(lab: Lab, comparison: Comparison) -> Text {
  evaluation = Evaluation.of(comparison.with_results_for(lab))
  if lab == comparison.route.pilot { fail NoReport.is_pilot(lab) }
  if evaluation.scored.is_empty() { fail NoReport.no_result(lab) }
  write_report(lab, comparison.route.pilot, comparison.route.stays_at(lab), evaluation)
}

fn write_report(lab: Lab, pilot: Lab, stays: [Stay], evaluation: Evaluation) -> Text {
  var text = "\nReport for {lab}\n"
  for stay in stays { text += "  {describe_stay(stay, pilot)}\n" }
  text += "\n" + score_text.describe_line(evaluation)
  for scored in evaluation.scored { text += "\n" + describe_result(evaluation, scored) }
  text
}

fn describe_stay(stay: Stay, pilot: Lab) -> Text {
  arrival = "received {stay.received} from {describe_party(stay.from, pilot)}"
  departure = stay.departure else return "{arrival}, still there"
  "{arrival}, shipped {departure.shipped} to {describe_party(departure.to, pilot)}"
}

fn describe_party(party: Party, pilot: Lab) -> Text {
  match party {
    :pilot => pilot
    :another_participant => "another participant"
  }
}

fn describe_result(evaluation: Evaluation, scored: Scored) -> Text {
  Measurement { dates, value, uncertainty, .. } = scored.reported.measurement
  score = scored.score
  day = evaluation.shown_day(scored.reported.measurement)
  expanded = rounded(score.expanded_uncertainty(), score.deviation.uncertainty)
  of_which = if scored.shared_part is some(part) { ", of which {part} is shared" } else { "" }
  summary = """
    Entry {scored.reported.entry}, measured on {list_dates(dates)} (day {rounded_day(day)})
      result     {value} (u = {uncertainty}{of_which})
      drift      {score_text.describe(score.reference)}
      deviation  {score_text.describe(score.deviation)}, U(k=2) = {expanded}
      En         {fixed(score.en(), 2)}, {score_text.verdict(evaluation, scored)}

    """
  summary + "\n" + budget(score, has_standard: evaluation.pilots_part is not none)
}

fn budget(score: Score, has_standard: Bool) -> Text {
  var rows: List<List<Text>> = [["  source", "u", "sensitivity", "contribution"]]
  for (source, term) in [
    ("result", score.measured),
    ("drift level", score.level),
    ("drift slope", score.slope),
  ] {
    rows.push([
      "  {source}",
      rounded_uncertainty(term.input.uncertainty),
      fixed(term.sensitivity, 2),
      rounded(term.contribution(), score.deviation.uncertainty),
    ])
  }

  if has_standard {
    rows.push([
      "  pilot's standard",
      rounded_uncertainty(score.standard.uncertainty),
      fixed(score.standard.sensitivity(), 2),
      rounded(score.standard.unshared, score.deviation.uncertainty),
    ])
  }

  unicode.format_table(rows, [:left, :right, :right, :right])
}

// Whoever else took part, and whatever they measured or share, a laboratory gets the same report,
// or the same refusal.
pub proof fn shows_nothing_of_others(lab: Lab, one: Comparison, other: Comparison) {
  require one.start() == other.start()
  require one.results_for(lab) == other.results_for(lab)
  require one.shares.get(lab) == other.shares.get(lab)
  require one.shares.get(one.route.pilot) == other.shares.get(other.route.pilot)
  require one.route.stays_at(lab) == other.route.stays_at(lab)

  claim if outcome(lab, one) returns first and outcome(lab, other) returns second {
    first == second
  }

  prove identical(one.shares_for(lab), other.shares_for(lab))
}

type Outcome = written(Text) | too_few(TooFewRepeats) | refused(NoReport)

fn outcome(lab: Lab, comparison: Comparison) -> Outcome {
  :written(report(lab, comparison)) catch e {
    match e {
      TooFewRepeats(reason) => :too_few(reason)
      NoReport(reason) => :refused(reason)
    }
  }
}
