// Values that the tests in this folder share.
import time { Date }

pub fn march(day: Int) -> Date { Date.of(2026, 3, day) else panic("March has no day {day}") }
