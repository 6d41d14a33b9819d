// The command line. The comments on its fields and cases are the text of --help.
pub module

import cli
import time { Date }
import unicode
import ledger/facts {
  Dates, EntryNumber, Fact, Lab, Label, Measurement, Movement, Number, SharedPart, Sharing, Start,
}

// Records an artefact's trips between laboratories, and scores their results against its drift.
pub data Arguments {
  ledger: cli.File,  // the ledger's folder
  command: Command,
}

pub Arguments is cli.Cli { ledger as "LEDGER", command as "COMMAND" }

pub type Command =
  | start(Starting)  // begin a comparison, with the artefact at the pilot
  | ship(lab: Label, Moving)  // record that it was shipped to a laboratory
  | receive(lab: Label, Moving)  // record that it arrived there
  | result(lab: Label, Measuring)  // record a participant's result, or a repeat by the pilot
  | shared(lab: Label, Declaring)  // record the part of its uncertainty from the pilot's standard
  | correct(entry: EntryNumber, Correcting)  // put a new entry in place of an earlier one
  | withdraw(entry: EntryNumber, Withdrawing)  // strike out an earlier entry
  | status(Viewing)  // show the trips, and the results and shared parts that stand
  | drift(Viewing)  // fit a line to the pilot's results
  | scores(Viewing)  // score every participant's result against that line
  | report(lab: Label, Viewing)  // write one participant's report
  | audit  // replay the ledger, and print every entry

pub type Recording =
  | start(Starting)                // correct the start
  | ship(lab: Label, Moving)       // correct a shipment
  | receive(lab: Label, Moving)    // correct a receipt
  | result(lab: Label, Measuring)  // correct a result
  | shared(lab: Label, Declaring)  // correct a shared part

pub data Starting {
  artefact: Label,  // what travels
  unit: Label,      // the unit of every value and uncertainty
  pilot: Label,     // the laboratory that follows the drift
  on: Date,         // the first day that the pilot holds it
}

pub data Moving {
  on: Date,  // the day, as in 2026-03-31
}

pub data Measuring {
  on: Dates,            // a day of measurement (give one for each)
  value: Number,        // the mean of the measurements
  uncertainty: Number,  // its standard uncertainty (k = 1)
}
  where facts.is_resolved(value, uncertainty),
    "--uncertainty has to be at least 1e-30, and at least 1e-13 of the value"

pub data Declaring {
  uncertainty: SharedPart,  // the part (k = 1) that comes from the pilot's standard
}

pub data Correcting {
  reason: Label,  // why the entry was wrong
  replacement: Recording,
}

pub data Withdrawing {
  reason: Label,  // why the entry was wrong
}

pub data Viewing {
  as_of: EntryNumber?,  // leave out the entries after this one
}

pub Starting is cli.Cli {
  artefact as "--artefact NAME", unit as "--unit UNIT", pilot as "--pilot LAB", on as "--on DATE"
}

pub Moving is cli.Cli { on as "--on DATE" }

pub Measuring is cli.Cli {
  on as "--on DATE", value as "--value NUMBER", uncertainty as "--uncertainty NUMBER"
}

pub Declaring is cli.Cli { uncertainty as "--uncertainty NUMBER" }
pub Correcting is cli.Cli { replacement as "COMMAND" }
pub Withdrawing is cli.Cli
pub Viewing is cli.Cli { as_of as "--as-of ENTRY" }

// A new name is kept in capitals. One that the ledger already has is matched in ledger/spelling.
internal fn lab_named(typed: Label) -> Lab { unicode.upper(unicode.name_key(typed)) }

// The five commands that give a fact come here, whether they stand alone or follow `correct`.
// They're declared in both places only because --help describes them differently.
internal fn Recording.fact(self) -> Fact {
  match self {
    :start(Starting { artefact, unit, pilot, on }) =>
      :start(Start { artefact, unit, pilot: lab_named(pilot), date: on })
    :ship(lab, moving) => :shipment(Movement { lab: lab_named(lab), date: moving.on })
    :receive(lab, moving) => :receipt(Movement { lab: lab_named(lab), date: moving.on })
    :result(lab, Measuring { on, value, uncertainty }) =>
      :result(Measurement { lab: lab_named(lab), dates: on.sorted(), value, uncertainty })
    :shared(lab, declaring) => :shared(Sharing { lab: lab_named(lab), part: declaring.uncertainty })
  }
}
