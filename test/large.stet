// Runs each command on a ledger about a hundred times the size of a large comparison's. The log is
// written directly, since recording it a command at a time would be slow.
import exec
import io
import json
import tasks
import time { Date }
import ledger/facts {
  Change, Correction, Entry, Fact, Lab, Measurement, Movement, Number, Sharing, Start,
}
import server/wal

pub const full_size = 3000  // round trips

fn date(day: Int) -> Date { Date.from_day_number(day - 30_000) }

// Each uncertainty has 16 digits, as from a spreadsheet, which makes the exact fractions very long.
fn measured(lab: Lab, day: Int, value: Int) -> Fact {
  :result(Measurement {
    lab,
    dates: [date(day)],
    value: Number("{value}"),
    uncertainty: Number("1.{123_456_789_012_345 + 7919 * day}"),
  })
}

fn sharing(lab: Lab, part: Str) -> Change { :record(:shared(Sharing { lab, part: Number(part) })) }

// The artefact's true value is the number of the day. Every tenth result is wrong, and corrected.
fn changes(round_trips: Int, all_share: Bool) -> List<Change> {
  var all: List<Change> = [
    :record(:start(Start { artefact: "K", unit: "g", pilot: "NPL", date: date(0) })),
  ]
  for trip in 0..round_trips {
    participant: Lab = "LAB{trip}"
    for (lab, day) in [(participant, 10 * trip), ("NPL", 10 * trip + 5)] {
      all.push(:record(:shipment(Movement { lab, date: date(day) })))
      all.push(:record(:receipt(Movement { lab, date: date(day + 1) })))
      is_wrong = trip % 10 == 0
      all.push(:record(measured(lab, day + 2, if is_wrong { -1 } else { day + 2 })))
      if is_wrong {
        all.push(:correct(Correction {
          entry: all.size,
          reason: "typo",
          fact: measured(lab, day + 2, day + 2),
        }))
      }
    }

    if all_share {
      if trip == 0 { all.push(sharing("NPL", "0.8")) }
      all.push(sharing(participant, "0.6"))
    }
  }

  all
}

fn write_log(all: [Change]) {
  var log = wal.open("book", "entries", _ => false)
  log.disable_checkpoints()
  with wal.Wal = edit log {
    tasks.cancel_when(
      () => {
        for at, change in all {
          _ = wal.write(json.encode(Entry { number: at + 1, recorded_at: Clock.now(), change }))
        }

        if not wal.wait_synced(wal.last_seq()) { panic("the log wasn't saved") }
      },
      () => wal.run_writer(_ => false, _ => false),
    )
  }
}

fn check(command: Command, expected: Str, times: Int = 1) {
  output = exec.output(command, timeout: 60s)
  if output.count(expected) != times { panic("`{expected}` wasn't printed {times} times") }
}

pub fn check_commands(round_trips: Int, all_share: Bool) {
  program = Env.get("PROGRAM") else panic("PROGRAM isn't set")
  all = changes(round_trips, all_share)
  write_log(all)
  check("{program} book audit", "Replayed {all.size.with_commas()} entries")
  check("{program} book status", "has been at NPL")
  check("{program} book drift", "fitted to {round_trips} results")
  check("{program} book scores", " 0.00  pass", round_trips)
  check("{program} book report LAB70", "0.00, pass")
  check("{program} book report LAB70", "received {date(701)} from NPL, shipped {date(705)} to NPL")
  check("{program} book ship PTB --on 2020-01-01", "entry {all.size + 1}:")
  check("{program} book withdraw 4 --reason noisy", "entry {all.size + 2}:")
  check(
    "{program} book result NPL --on 2020-01-01 --value 1 --uncertainty 1",
    "entry {all.size + 3}:",
  )
  check(
    "{program} book correct {all.size + 3} --reason digits result NPL --on 2020-01-01 --value 1.0 --uncertainty 1",
    "entry {all.size + 4}:",
  )
  if all_share {
    check("{program} book shared PTB --uncertainty 0.8", "entry {all.size + 5}:")
  }
}

fn main() {
  check_commands(full_size, all_share: false)
  io.remove_tree("book")
  check_commands(500, all_share: true)  // slow/large_shared.stet runs this at full size.
}
