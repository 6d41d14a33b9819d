// A duplicate is a result that's the same as another standing one, however their numbers are
// written. Both would count, which biases the fit, so each is dealt with in one of three ways:
//
// - A new entry may not make one. `find` looks for it.
// - Earlier builds compared numbers as text, and their ledgers still have to open. So replay only
//   refuses one that's verbatim, which no build has recorded. `find_verbatim` looks for that.
// - The scores name any that an earlier build did record. `among` lists those.
pub module

import ./comparison { Reported }
import ./facts { Dates, EntryNumber, ExactValue, Lab, Measurement }
import ./meaning { same_result }

// Two results are the same exactly when their keys are equal.
data ResultKey { lab: Lab, dates: Dates, value: ExactValue, uncertainty: ExactValue }

fn key_of(measurement: Measurement) -> ResultKey {
  Measurement { lab, dates, value, uncertainty } = measurement
  ResultKey { lab, dates, value: value.exact(), uncertainty: uncertainty.exact() }
}

// Returns the first entry that has the same result. A correction leaves out the entry that it
// corrects, so that it may just write that one's numbers another way.
internal fn find(
  results: [Reported],
  measurement: Measurement,
  except: EntryNumber?,
) -> EntryNumber? {
  claim (result is not none) == any other in results {
    other.entry != except and same_result(other.measurement, measurement)
  }

  key = key_of(measurement)
  for other in results {
    if other.entry != except and key_of(other.measurement) == key { return other.entry }
  }

  none
}

// Returns the first entry that has the same result, written in the same way.
internal fn find_verbatim(results: [Reported], measurement: Measurement) -> EntryNumber? {
  claim (result is not none) == any other in results { other.measurement == measurement }

  results.first_where(other => other.measurement == measurement)?.entry
}

// The result in `entry` is the same as the one in an earlier entry, `first`.
pub data Duplicate { entry: EntryNumber, first: EntryNumber }

pub fn among(results: [Reported]) -> List<Duplicate> {
  // No duplicate is left out.
  claim every at, later in results {
    every earlier in results[..at] {
      if key_of(earlier.measurement) returns _
          and same_result(earlier.measurement, later.measurement) {
        any duplicate in result { duplicate.entry == later.entry }
      }
    }
  }

  var firsts = Map<ResultKey, EntryNumber>(), found = List<Duplicate>()
  for done, reported in results {
    invariant every earlier in results[..done] {
      if key_of(earlier.measurement) returns known { firsts.has(known) }
    }

    invariant every at, later in results[..done] {
      every earlier in results[..at] {
        if key_of(earlier.measurement) returns _
            and same_result(earlier.measurement, later.measurement) {
          any duplicate in found { duplicate.entry == later.entry }
        }
      }
    }

    key = key_of(reported.measurement)
    prove every earlier in results[..done] {
      if key_of(earlier.measurement) returns _
          and same_result(earlier.measurement, reported.measurement) {
        firsts.has(key)
      }
    }

    if firsts.get(key) is some(first) {
      found.push(Duplicate { entry: reported.entry, first })
    } else {
      firsts[key] = reported.entry
    }
  }

  found
}
