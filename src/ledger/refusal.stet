// Why an entry doesn't fit among the others, and how that's put to the coordinator. The route and
// the comparison word their own conflicts.
pub module

import time { Date }
import ./facts { EntryNumber }

pub type Refusal =
  | out_of_sequence(expected: EntryNumber)
  | in_future(Date)
  | not_started
  | already_started
  | already_recorded(EntryNumber)
  | no_such_entry(EntryNumber)
  | is_correction(entry: EntryNumber, original: EntryNumber)
  | withdrawn(EntryNumber)
  | other_kind(entry: EntryNumber, kind: Text)
  | would_break(entry: EntryNumber, reason: Text)

pub Refusal is Shown {
  fn text(self) -> Text {
    match self {
      :out_of_sequence(expected) => "the next entry has to be number {expected}"
      :in_future(day) => "{day} is in the future"
      :not_started => "the comparison hasn't been started"
      :already_started => "the comparison has already been started"
      :already_recorded(number) => "entry {number} already says that"
      :no_such_entry(number) => "there's no entry {number}"
      :is_correction(number, original) =>
        "entry {number} is itself a correction, so name the original, entry {original}"
      :withdrawn(number) => "entry {number} has been withdrawn"
      :other_kind(number, kind) => "entry {number} is a {kind}, and has to stay one"
      :would_break(number, reason) => "entry {number} would then be wrong: {reason}"
    }
  }
}
