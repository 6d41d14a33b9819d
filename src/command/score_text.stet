// Shows the drift line and the scores.
import unicode
import drift/evaluation { Evaluation, Scored }
import drift/fit { Estimate }
import ledger/duplicates { Duplicate }
import ./figures { fixed, rounded, rounded_day, rounded_uncertainty }

internal fn drift(evaluation: Evaluation) -> Text {
  var rows: List<List<Text>> = [["entry", "day", "value", "u", "residual"]]
  for repeat in evaluation.repeats {
    rows.push([
      "{repeat.entry}",
      rounded_day(evaluation.shown_day(repeat.measurement)),
      "{repeat.measurement.value}",
      "{repeat.measurement.uncertainty}",
      rounded(evaluation.residual(repeat.measurement), repeat.measurement.uncertainty.float()),
    ])
  }

  describe_line(evaluation) + "\n" + unicode.format_table(rows, [:right; 5])
}

internal fn describe_line(evaluation: Evaluation) -> Text {
  line = evaluation.line
  scatter = match line.birge_ratio {
    none => "unknown, with only two results"
    some(ratio) if evaluation.is_widened =>
      "Birge ratio {fixed(ratio, 2)}, which has widened both uncertainties"
    some(ratio) => "Birge ratio {fixed(ratio, 2)}"
  }

  text = """
    The drift is fitted to {evaluation.repeats.size} results from the pilot. Day 0 is {evaluation.began}.
      level    {describe(line.level)} on day {rounded_day(evaluation.shown_center())}
      slope    {describe(line.slope)} per day
      scatter  {scatter}

    """
  part = evaluation.pilots_part else return text
  text + "  shared   u = {part}, from the pilot's standard\n"
}

internal fn describe(estimate: Estimate) -> Text {
  "{rounded(estimate.value, estimate.uncertainty)} (u = {rounded_uncertainty(estimate.uncertainty)})"
}

internal fn scores(evaluation: Evaluation, duplicates: [Duplicate]) -> Text {
  if evaluation.scored.is_empty() { return "No participant has a result yet.\n" }
  var rows: List<List<Text>> = [
    ["entry", "lab", "day", "value", "drift", "deviation", "U(k=2)", "En", "verdict"],
  ]
  for scored in evaluation.scored {
    score = scored.score
    rows.push([
      "{scored.reported.entry}",
      scored.reported.measurement.lab,
      rounded_day(evaluation.shown_day(scored.reported.measurement)),
      "{scored.reported.measurement.value}",
      rounded(score.reference.value, score.deviation.uncertainty),
      rounded(score.deviation.value, score.deviation.uncertainty),
      rounded(score.expanded_uncertainty(), score.deviation.uncertainty),
      fixed(score.en(), 2),
      verdict(evaluation, scored),
    ])
  }

  scores_table =
    unicode.format_table(rows, [:right, :left, :right, :right, :right, :right, :right, :right])
  "\n" + scores_table + cautions(evaluation, duplicates)
}

// What the verdicts rest on that their table doesn't show.
fn cautions(evaluation: Evaluation, duplicates: [Duplicate]) -> Text {
  var text = ""
  if evaluation.is_widened and evaluation.line.birge_ratio is some(ratio) {
    text += "The pilot's results scatter with a Birge ratio of {fixed(ratio, 2)}, which has widened every U.\n"
  }

  for Duplicate { entry, first } in duplicates {
    text += "Entry {entry} is the same result as entry {first}, and both count.\n"
  }

  if text.is_empty() { "" } else { "\n" + text }
}

internal fn verdict(evaluation: Evaluation, scored: Scored) -> Text {
  word = if scored.passes { "pass" } else { "FAIL" }
  if evaluation.is_extrapolated(scored.reported.measurement) {
    "{word} (extrapolated)"
  } else {
    word
  }
}
