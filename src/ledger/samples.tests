// Values that several tests share, here and in other folders.
import time { Date }
import ./facts { Lab, Measurement, Number, Sharing, Start }

pub fn march(day: Int) -> Date { Date.of(2026, 3, day) else panic("March has no day {day}") }

pub fn start_at_npl() -> Start {
  Start { artefact: "R-17", unit: "ohm", pilot: "NPL", date: march(2) }
}

pub fn measured(lab: Lab, days: [Int], value: Str = "100.2") -> Measurement {
  Measurement { lab, dates: days.map(march), value: Number(value), uncertainty: Number("0.1") }
}

pub fn sharing(lab: Lab, part: Str) -> Sharing { Sharing { lab, part: Number(part) } }
