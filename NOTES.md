# Notes

## Rules that must always hold
1. The artefact is never in two places at once, and its trips never overlap.
2. A result is only accepted for dates when that laboratory held the artefact, and no later entry
   can make that untrue.
3. A recorded entry is never reordered or changed. My result stands as I gave it until a new entry
   corrects or withdraws it.
4. An entry that was confirmed, or that a view showed after a kill, survives a crash or a power loss,
   however many crashes came before. Replay gives the same ledger.
5. Every ledger that opened before still opens, with the same scores, except where rounding had made them
   wrong.
6. No result that I record or correct becomes a duplicate of another, however I write its numbers. If an
   older ledger has a duplicate, `scores` never shows a verdict without saying so.
7. No standing result ever has a shared part as large as its uncertainty, whatever is recorded,
   corrected or withdrawn later.
8. My laboratory is compared only with the drift at my own dates, and that drift comes only from
   the pilot's measurements.
9. The uncertainty of my score includes the drift fit's contribution. It also includes the part of the
   pilot's standard's error that I don't share, whole and once, however many repeats the pilot makes.
10. My verdict is exact for the numbers as they were written, however steep the drift, and whenever the
    comparison started. So an En of exactly 1 passes, and one of 1.001 fails, though both print as 1.00.
11. `scores` never shows a verdict that rests on widened uncertainties without saying so.
12. My report shows no other participant's name, result or `shared` entry. It names the pilot as `status`
    does, and any other laboratory is `another participant`, even one that has no result or is the pilot's
    name mistyped. It may show entry numbers, which only tell how many other entries there are.
13. What my report says about a stay is never at odds with the shipments and receipts that stand.

## Other rules that a user would notice

### Trips and results
- A laboratory holds the artefact from the day of its receipt through the day of the next shipment. If
  it's shipped and received on one day, the sender holds it, so that no date belongs to two laboratories.
- Shipments and receipts are recorded in the order that they happened. A result may come at any time.
- A date is refused until it has begun somewhere in the world.
- A shipment is refused if a standing result has a later date. Correct or withdraw that result first.
- A date that's given twice in one result counts twice toward its mean date.
- Numbers are kept and printed as they were written.

### Names
- A laboratory's name is kept in capitals, and as it was first spelled. A later name means the same
  laboratory if it differs only in case, invisible characters, the kind or number of spaces, the kind of
  dash or apostrophe, the width of letters, or the dot on a Turkish İ. The minus sign is a dash, and the
  apostrophes are the straight one, U+2018, U+2019 and U+02BC.
- An older ledger may have two such spellings, which stay two laboratories. A typed name means the one that
  it matches exactly, or else the first with the same minus signs and apostrophes, or else the first.

### Corrections
- A correction names the original entry, even if that was corrected before. Results keep their original
  numbers in tables and reports.
- A correction may just change how a result's numbers or a shared part are written, or move a shared part
  to another laboratory. One that changes nothing at all is refused.
- A correction or a withdrawal is refused if another standing entry would become wrong. So movements can
  only be withdrawn from the latest backward.
- Correcting the unit converts no value.
- A withdrawal is final, but the same fact can be recorded afresh.
- A refusal gives one reason, even if there are several. A refused correction may name the corrected entry
  as well as the one in its way.

### Duplicates
- A result is a duplicate of another if they have the same laboratory and dates, and their values and their
  uncertainties are equal as numbers. So 100.0, +100.00 and 1e2 are one number, and so are 0, -0.0 and a
  value that counts as 0. Other numbers that differ in any digit, however far along, are different.
- Both the refusal of a duplicate and the line about one in `scores` name the lowest other entry that has
  that result. While an older ledger has such a pair, neither can just be spelled another way.

### Shared parts
- Any entry, correction or withdrawal is refused if it would leave one of these untrue. They're exact, with
  no allowance for rounding, and a new `shared` entry is refused for the first that it breaks.
  1. A laboratory has one standing `shared` entry at most. An equal S gives "entry N already says that".
  2. That laboratory is the pilot, or a standing shipment goes to it.
  3. No participant's S is above P.
  4. Each of its standing results has u above S, and an own part within the limits on an uncertainty.
- The `level` and `slope` lines leave P out, and the `drift` line of a report's result has all of it.
- The tables of `status` and `drift` show each result's whole u, and a residual is rounded to suit that.

### Views
- Whether the Birge ratio is above 1 is decided exactly, so one that's printed as 1.00 may or may not be
  said to widen.
- The lines below the table of `scores` come after one blank line: the Birge ratio's, and then one for each
  duplicate, of any laboratory, in entry order. They follow `--as-of`. There are none if there's no table,
  and none in a report.
- The start's date changes the days that a view shows. It can only change another figure that's all but
  halfway between two roundings.
- An `entries.end` that isn't a file, or is a link that can't be followed, counts as missing in an audit.
