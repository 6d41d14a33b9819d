// Carries out a command, and returns what it prints.
pub module

import drift/evaluation { Evaluation }
import ledger/comparison { Comparison }
import ledger/duplicates
import ledger/facts { Change, Correction }
import ledger/refusal { Refusal }
import ledger/spelling { known_as }
import ledger/store
import ./arguments { Command, Recording, Viewing, lab_named }
import ./entry_text
import ./report_text
import ./score_text
import ./status_text

pub fn run(folder: Path, command: Command) -> Text {
  match command {
    :start(starting) => record(folder, :start(starting))
    :ship(lab, moving) => record(folder, :ship(lab, moving))
    :receive(lab, moving) => record(folder, :receive(lab, moving))
    :result(lab, measuring) => record(folder, :result(lab, measuring))
    :shared(lab, declaring) => record(folder, :shared(lab, declaring))
    :correct(entry, correcting) => {
      fact = correcting.replacement.fact()
      append(folder, :correct(Correction { entry, reason: correcting.reason, fact }))
    }
    :withdraw(entry, withdrawing) =>
      append(folder, :correct(Correction { entry, reason: withdrawing.reason, fact: none }))
    :status(viewing) => view(folder, viewing, comparison => status_text.status(comparison))
    :drift(viewing) =>
      view(folder, viewing, comparison => score_text.drift(Evaluation.of(comparison)))
    :scores(viewing) => view(folder, viewing, comparison => {
      score_text.scores(Evaluation.of(comparison), duplicates.among(comparison.results))
    })
    :report(lab, viewing) => view(folder, viewing, comparison => {
      report_text.report(known_as(lab_named(lab), comparison.route), comparison)
    })
    :audit => entry_text.audit(store.load(folder))
  }
}

fn record(folder: Path, recording: Recording) -> Text { append(folder, :record(recording.fact())) }

fn append(folder: Path, change: Change) -> Text {
  entry_text.confirmation(store.append(folder, change))
}

// Every view names the entry that it's as of, so that an auditor can make it again later.
fn view<E>(folder: Path, viewing: Viewing, show: fn(Comparison) -> Text fails E) -> Text {
  var history = store.load(folder).history
  if viewing.as_of is some(last) { history = history.as_of(last) }
  comparison = history.comparison else fail Refusal.not_started
  status_text.heading(comparison, history.entries.size) + show(comparison)
}
