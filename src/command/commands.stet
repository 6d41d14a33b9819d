// Carries out a command, and returns what it prints.
pub module

import ledger/facts { Change, Correction }
import ledger/store
import ./arguments { Command }
import ./entry_text

pub fn run(folder: Path, command: Command) -> Text {
  match command {
    :start(starting) => record(folder, :record(starting.fact()))
    :ship(lab, moving) => record(folder, :record(:shipment(moving.movement(lab))))
    :receive(lab, moving) => record(folder, :record(:receipt(moving.movement(lab))))
    :result(lab, measuring) => record(folder, :record(measuring.fact(lab)))
    :correct(entry, correcting) => {
      fact = correcting.replacement.fact()
      record(folder, :correct(Correction { entry, reason: correcting.reason, fact }))
    }
    :withdraw(entry, withdrawing) =>
      record(folder, :correct(Correction { entry, reason: withdrawing.reason, fact: none }))
    :audit => entry_text.audit(store.load(folder))
  }
}

fn record(folder: Path, change: Change) -> Text {
  entry_text.confirmation(store.append(folder, change))
}
