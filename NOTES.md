# Notes

## Rules that must always hold
1. The artefact is never in two places at once, and its trips never overlap.
2. A result is only accepted for dates when that laboratory held the artefact, and no later entry
   can make that untrue.
3. My laboratory is compared only with the drift at my own dates, and that drift comes only from
   the pilot's measurements.
4. The uncertainty of my score includes the drift fit's contribution.
5. A recorded entry is never reordered or changed. A correction is a new entry.
6. An entry that was confirmed survives a crash, and replay gives the same ledger.
7. My result stands as I gave it until an entry corrects or withdraws it.
8. My report shows no other participant's name, result or `shared` entry.
9. No result that I record or correct comes to count twice, however I write its numbers.
10. Every ledger that opened before still opens, with the same scores, except where rounding had made them
    wrong.
11. An entry that a view showed after a kill survives a power loss, however many crashes came before.
12. However many repeats the pilot makes, the part of its standard's error that I don't share is in my
    score's uncertainty, whole and once.
13. No standing result ever has a shared part as large as its uncertainty, whatever is recorded,
    corrected or withdrawn later.
14. A ledger with no standing `shared` entry gives the same scores and budgets as before there were any.
15. What my report says about a stay is never at odds with the shipments and receipts that stand.
16. `scores` never shows a verdict that rests on widened uncertainties, or on a result counted twice,
    without saying so.
17. My verdict is the exact one, however steep the drift, and whenever the comparison started.

## Other rules that a user would notice
- A laboratory holds the artefact from the day of its receipt through the day of the next shipment. If
  it's shipped and received on one day, the sender holds it, so that no date belongs to two laboratories.
- The artefact may go straight from one participant to another.
- Shipments and receipts are recorded in the order that they happened. A result may come at any time.
- A date is refused until it has begun somewhere in the world.
- A shipment is refused if a standing result has a later date. Correct or withdraw that result first.
- Participants aren't declared, so any new name is a new laboratory.
- A laboratory's name is kept in capitals, and as it was first spelled. A later name means the same
  laboratory if it differs only in case, invisible characters, the kind or number of spaces, the kind of
  dash or apostrophe, the width of letters, or the dot on a Turkish İ. The minus sign is a dash, and the
  apostrophes are the straight one, U+2018, U+2019 and U+02BC.
- An older ledger may have two such spellings, which stay two laboratories. A typed name means the one that
  it matches exactly, or else the first with the same minus signs and apostrophes, or else the first.
- A laboratory may have several results, and each is scored alone. The pilot's aren't scored.
- Two results are the same if they have the same laboratory and dates, and their values and their
  uncertainties are equal as numbers. So 100.0, +100.00 and 1e2 are one number, and so are 0, -0.0 and a
  value that counts as 0. Other numbers that differ in any digit, however far along, are different.
- A new or corrected result that's the same as another standing one is refused, with "entry N already
  says that" for the lowest such entry. So a command can safely be run again after a crash.
- A correction may just change how its own result's numbers are written, since reports print them as
  written. One that changes nothing at all is refused.
- An older ledger may have the same result twice, in two spellings. Both count until one is withdrawn, or
  corrected to something different. Until then neither can just be spelled another way, since the
  corrected result would count twice.
- The lines below the table of `scores` come after one blank line: the Birge ratio's, and then one for each
  standing result that's the same as an earlier one, of any laboratory, in entry order. Each names the lowest
  such entry. They follow `--as-of`. There are none if there's no table, and none in a report.
- If the disk didn't confirm an entry, run the same command again. It either records the entry or is
  refused because the entry is there, and in both cases the entry is then safe.
- A date that's given twice in one result counts twice toward its mean date.
- Numbers are kept as they were written. They can't exceed 1e30 in size, and an uncertainty has to be at
  least 1e-30, and 1e-13 of its value, or rounding would show in the scores. For a finer result, record
  differences from a nominal value. A value below about 1e-323 in size counts as 0.
- A correction names the original entry, even if that was corrected before, and gives all of its fields
  again. Results keep their original numbers in tables and reports.
- A correction or a withdrawal is refused if another standing entry would become wrong. So movements can
  only be withdrawn from the latest backward.
- Correcting a shipment's destination changes its receipt's too. Correcting the unit converts no value.
- A withdrawal is final, but the same fact can be recorded afresh.
- A `shared` entry gives the part S of each of a laboratory's uncertainties u that comes from the pilot's
  standard. S is from 1e-30 to 1e30, or 0 if there's no entry. P is the pilot's S, and a result's own part
  is √(u² − S²).
- Any entry, correction or withdrawal is refused if it would leave one of these untrue:
  1. A laboratory has one standing `shared` entry at most. An equal S gives "entry N already says that".
  2. That laboratory is the pilot, or a standing shipment goes to it.
  3. No participant's S is above P.
  4. Each of its standing results has u above S, and an own part within the limits on an uncertainty.
- Those rules and the range of S are exact, with no allowance for rounding.
- A refusal gives one reason, even if there are several. A new `shared` entry gets the first of those four
  that it breaks. A refused correction may name the corrected entry as well as the one in its way.
- A correction may just change how S is written, or move the entry to another laboratory.
- A score is En, with k = 2.
- The pilot's repeats are weighted by their own parts, which are taken as independent.
- If the repeats scatter more than those allow, the fit's uncertainty is multiplied by the Birge ratio.
  Scatter never narrows it. Whether the ratio is above 1 is decided exactly, so one that's printed as 1.00
  may or may not be said to widen.
- A deviation's variance is the result's own part squared, plus the fit's variance, plus (P − S)². The
  Birge ratio never widens that last term.
- The `level` and `slope` lines leave P out, and the `drift` line of a report's result has all of it.
- The tables of `status` and `drift` show each result's whole u, and a residual is rounded to suit that.
- Scores need results from the pilot on two different mean dates. A result whose mean date is outside
  the pilot's is still scored, and is marked as extrapolated.
- The verdict is exact, for the numbers as they were written. So an En of exactly 1 passes, and one of
  1.001 fails, though both are printed as 1.00.
- The start's date changes the days that a view shows, and no verdict. It can only change another figure
  that's all but halfway between two roundings.
- A report has a line for each stay, earliest first, with the sender of the shipment that began it and the
  destination of the one that ended it. The destination shows once that shipment is recorded, even if it
  hasn't arrived. Until then the line says `still there`.
- That line names the pilot as `status` spells it. Any other laboratory is `another participant`, even if
  it has no result, or is the pilot's name mistyped.
- A report may show entry numbers: its own, and the last one. They show how many other entries there
  are, but not whose they are or what they say.
- A view never repairs the ledger, so an auditor's copy is never changed. It only syncs the files.
- An `entries.end` that isn't a file, or is a link that can't be followed, counts as missing in an audit.
- The ledger's files are private to the user who made them. Give an auditor a copy of the whole folder.
