// The things that the coordinator records.
pub module

import decimal
import json { Json }
import time { Date }
import unicode

// One line that's safe to print.
pub type Label = Text where is_label(it), "has to be one line of text, and can't be blank"

fn is_label(text: Str) -> Bool {
  not unicode.trim(text).is_empty() and not text.chars.any(char => char.is_unsafe_to_print())
}

// A laboratory's name.
pub type Lab = Label

// An entry's position in the ledger, counting from 1.
pub type EntryNumber = Int

// A decimal number, kept exactly as the laboratory wrote it. Within this range, no square or weight
// in the drift fit can overflow.
pub type Number = distinct Text
  where it.to_float() is some(number) and number.abs() <= 1e30,
    "has to be a number from -1e30 to 1e30, such as 0.25 or 2.5e-7"

pub fn Number.float(self) -> F64 { Text(self).to_float() else panic("a Number is a number") }

// `digits` times 10 to the `exponent`. There's no zero at either end of `digits`, so equal numbers
// have equal fields.
pub data ExactValue { is_negative: Bool, digits: Text, exponent: Int }

// A number that's too small for a float, such as 1e-999999999, counts as 0 here as it does there.
pub fn Number.exact(self) -> ExactValue {
  if @float() == 0.0 {
    return ExactValue { is_negative: false, digits: "", exponent: 0 }
  }

  written = decimal.split(Text(self)) else panic("a Number is a decimal")
  (digits, exponent) = written.significant()
  ExactValue { is_negative: written.is_negative, digits, exponent }
}

// The days on which measurements were made.
pub type Dates = List<Date> where it.size > 0, "needs at least one date"

pub data Start { artefact: Label, unit: Label, pilot: Lab, date: Date }

// A shipment to `lab`, or a receipt at it.
pub data Movement { lab: Lab, date: Date }

// A laboratory's result: the mean of its measurements on `dates`, with its standard uncertainty.
pub data Measurement { lab: Lab, dates: Dates, value: Number, uncertainty: Number }
  where is_resolved(value, uncertainty),
    "the uncertainty has to be at least 1e-30, and at least 1e-13 of the value"

// Scores are computed in floats of about 16 digits. With a smaller uncertainty, their rounding
// would show in the score. The second limit leaves room for its own rounding, so that an
// uncertainty that's exactly on it is accepted.
pub fn is_resolved(value: Number, uncertainty: Number) -> Bool {
  least = 1e-13 * value.float().abs() * (1.0 - 4.0 * F64.epsilon())
  uncertainty.float() >= 1e-30 and uncertainty.float() >= least
}

// A standard uncertainty that comes from the pilot's standard.
pub type SharedPart = Number where is_shared_part(it), "has to be from 1e-30 to 1e30"

// This goes by the digits, since a float would round a number that's just outside onto a limit.
fn is_shared_part(number: Number) -> Bool {
  ExactValue { is_negative, digits, exponent } = number.exact()
  if is_negative or digits.is_empty() { return false }
  power_of_first_digit = exponent + digits.size - 1
  -30 <= power_of_first_digit < 30 or (digits == "1" and exponent == 30)
}

// Says that `part` of the uncertainty of each of a laboratory's results, earlier or later, comes
// from the pilot's standard.
pub data Sharing { lab: Lab, part: SharedPart }

pub type Fact =
  | start(Start)
  | shipment(Movement)
  | receipt(Movement)
  | result(Measurement)
  | shared(Sharing)

pub fn Fact.kind(self) -> Str {
  match self {
    :start(_) => "start"
    :shipment(_) => "shipment"
    :receipt(_) => "receipt"
    :result(_) => "result"
    :shared(_) => "shared part"
  }
}

pub fn Fact.dates(self) -> List<Date> {
  match self {
    :start(start) => [start.date]
    :shipment(movement) | :receipt(movement) => [movement.date]
    :result(measurement) => measurement.dates
    :shared(_) => []
  }
}

// The facts as corrected, without those that were withdrawn, in the order first recorded.
internal type Standing = Map<EntryNumber, Fact>

// Puts `fact` in place of what an earlier entry recorded, or withdraws that if there's no `fact`.
pub data Correction { entry: EntryNumber, reason: Label, fact: Fact? }

pub type Change = record(Fact) | correct(Correction)

pub data Entry { number: EntryNumber, recorded_at: Moment, change: Change }

// An entry is saved as JSON, so that it can still be read without this program.
pub Entry is Json { is_saved = true }
