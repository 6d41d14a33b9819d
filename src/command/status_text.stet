// Shows where the artefact is, where it has been, and the results and shared parts that stand.
import unicode
import ledger/comparison { Comparison, Reported, Share }
import ledger/facts { Lab, Measurement }
import ledger/route { Route }
import ./entry_text { list_dates }

internal fn heading(comparison: Comparison, last_entry: Int) -> Text {
  pilot = comparison.route.pilot
  "{comparison.artefact}, piloted by {pilot}, as of entry {last_entry}. Unit: {comparison.unit}.\n"
}

internal fn status(comparison: Comparison) -> Text {
  var text = match comparison.route.whereabouts() {
    :at(lab, since) => "The artefact has been at {lab} since {since}.\n"
    :on_way(lab, since) => "The artefact has been on its way to {lab} since {since}.\n"
  }

  if not comparison.route.trips.is_empty() { text += "\n" + trip_table(comparison.route) }
  if not comparison.results.is_empty() { text += "\n" + result_table(comparison.results) }
  if not comparison.shares.is_empty() { text += "\n" + share_table(comparison.shares) }
  text
}

fn trip_table(route: Route) -> Text {
  var rows: List<List<Text>> = [["from", "to", "shipped", "received"]]
  for at, trip in route.trips {
    sender = if at == 0 { route.pilot } else { route.trips[at - 1].to }
    received = if trip.received is some(day) { "{day}" } else { "not yet" }
    rows.push([sender, trip.to, "{trip.shipped}", received])
  }

  unicode.format_table(rows, [])
}

fn result_table(results: [Reported]) -> Text {
  var rows: List<List<Text>> = [["entry", "lab", "value", "u", "dates"]]
  for Reported { entry, measurement } in results {
    Measurement { lab, dates, value, uncertainty } = measurement
    rows.push(["{entry}", lab, "{value}", "{uncertainty}", list_dates(dates)])
  }

  unicode.format_table(rows, [:right, :left, :right, :right])
}

fn share_table(shares: Map<Lab, Share>) -> Text {
  var rows: List<List<Text>> = [["entry", "lab", "shared"]]
  for MapEntry { key: lab, value: share } in shares.entry_list()
      .sorted_by(item => item.value.entry) {
    rows.push(["{share.entry}", lab, "{share.part}"])
  }

  unicode.format_table(rows, [:right, :left, :right])
}
