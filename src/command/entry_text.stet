// Puts the ledger's entries into words.
import time { Date }
import ledger/facts { Change, Entry, Fact }
import ledger/store { Loaded }

internal fn confirmation(entry: Entry) -> Text {
  "entry {entry.number}: {describe(entry.change)}\n"
}

internal fn audit(loaded: Loaded) -> Text {
  history = loaded.history
  var text = ""
  for entry in history.entries {
    text.add("{entry.number}  {time.format_ms(entry.recorded_at)}  {describe(entry.change)}\n")
  }

  text += "Replayed {history.entries.size.with_noun("entry", "entries")} by the ledger's rules.\n"
  if loaded.is_length_noted { return text }
  text + "The ledger's length wasn't noted in this folder, so later entries may be missing.\n"
}

internal fn list_dates(dates: [Date]) -> Text { dates.map(date => "{date}").join(", ") }

fn describe(change: Change) -> Text {
  match change {
    :record(fact) => describe_fact(fact)
    :correct(correction) => if correction.fact is some(fact) {
      "corrects entry {correction.entry} ({correction.reason}): {describe_fact(fact)}"
    } else {
      "withdraws entry {correction.entry} ({correction.reason})"
    }
  }
}

fn describe_fact(fact: Fact) -> Text {
  match fact {
    :start(start) => "{start.artefact}, in {start.unit}, starts at {start.pilot} on {start.date}"
    :shipment(shipment) => "shipped to {shipment.lab} on {shipment.date}"
    :receipt(receipt) => "received at {receipt.lab} on {receipt.date}"
    :result(result) => "{result.lab} measured {result.value} (u = {result.uncertainty}) on {list_dates(result.dates)}"
    :shared(sharing) => "{sharing.lab} has u = {sharing.part} from the pilot's standard"
  }
}
