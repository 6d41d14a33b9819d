# Reviews

## 2027-01-07, at d441909
One bug was found. It needs a drift that no stable artefact has, and nothing went wrong on realistic input.

### Bug: a steep drift, long after the start, can give the wrong verdict

    artefact-ledger z start --artefact A --unit g --pilot NPL --on 2014-01-01
    artefact-ledger z result NPL --on 2020-03-01 --on 2020-03-01 --on 2020-03-02 --value 0 --uncertainty 1e-13
    artefact-ledger z ship PTB --on 2020-03-02
    artefact-ledger z receive PTB --on 2020-03-03
    artefact-ledger z result PTB --on 2020-03-03 --value 5.0000000000015 --uncertainty 6e-13
    artefact-ledger z result PTB --on 2020-03-03 --value 4.9999999999982 --uncertainty 6e-13
    artefact-ledger z ship NPL --on 2020-03-04
    artefact-ledger z receive NPL --on 2020-03-05
    artefact-ledger z result NPL --on 2020-03-05 --value 11 --uncertainty 1.1e-12
    artefact-ledger z scores

- **The right answer:** the line rises by 3 a day, and is exactly 5 on 2020-03-03, where U is 1.566e-12.
  So entry 5 passes with an En of 0.96, and entry 6 fails with -1.15. Every number is within the limits,
  and NOTES.md says "The verdict is exact, for the numbers as they were written."
- **What it did:** it gave the drift as 4.99999999999945, entry 5 as `1.31  FAIL`, and entry 6 as
  `-0.80  pass`, with no warning. If the start is on 2020-03-01 and nothing else changes, it's right.

### For the owner to decide
README.md or NOTES.md names each of these gaps. Each was tried, and could hurt a user.
1. **A report doesn't name a participant that sent or received the artefact directly.** After NPL → PTB →
   LNE, PTB's line ends `to another participant`. The ticket asks for the name, for customs papers, and
   rule 8 forbids it. This is NOTES.md's open question.
2. **A mistyped pilot can change another laboratory's verdict, and the slip can be hard to see.** Pilot
   `NMI-A` measures 10.000 on 2020-01-01, 01-03 and 03-01, and PTB measures 10.020 on 02-01, all with
   u = 0.001. PTB fails with an En of 8.51. If the return and the last result have `NMI−A`, with the minus
   sign U+2212 that text copied from a PDF may have, PTB passes with 0.47, and its report says `shipped
   2020-02-02 to another participant`. An en dash does match the hyphen, and NOTES.md's "kind of dash"
   could be read to cover this sign too. A curly apostrophe for a straight one, or a Cyrillic Р for P,
   also makes a new laboratory.
3. **A copy that was cut short can pass an audit.** Take a ledger of 4 entries, cut `entries.0` to 400
   bytes, and empty the other two files, as a full disk might. `audit` says "Replayed 2 entries" and exits
   with 0, and a recording command uses the lost numbers again. README.md warned of a missing
   `entries.end`. An empty or damaged one is ignored too, which it now says.

### What else was tried, with no bug found
- 300 random ledgers of 130 commands each, against a separate model in exact fractions. It checked which
  entries, corrections and withdrawals are accepted, with shared parts and same-day trips, and then 19,000
  scores, 3,400 reports' stays and names, and `--as-of`.
- Each file removed, cut short or with a bit flipped, before and after real kills and their recovery. With
  `entries.end` whole, no confirmed entry was lost without an error.
- Six starts at once, 40 writers among readers, a folder swapped while a writer waited, links to the folder
  and its files, one ledger inside another, and unrelated files with the ledger's names.
- Odd numbers, dates, names and entry numbers, a value of 100,000 digits, and a result with 40,000 dates.
- 2,000 repeats with 15-digit uncertainties, and 500 repeats that were all corrected. Both score in under
  half a second.

Power losses and failing disks weren't tried.

## 2027-01-07, second review, at 129c0c3
No new bug was found. The code hasn't changed since the review above, so its bug and its three gaps are
still open.

### For the owner to decide
README.md or NOTES.md names each of these too. Each was tried, and could hurt a user.
1. **One mistyped repeat can turn a FAIL into a pass, and `scores` gives no sign of it.** The pilot measures
   10.000 on 2020-01-01, 03-03 and 03-04, and PTB measures 10.020 on 02-01, all with u = 0.001. PTB fails
   with an En of 8.52. With 10.100 for the repeat on 03-03, it passes with -0.06, since a Birge ratio of 71
   widens the fit's uncertainty. Only `drift` and a report show that ratio.
2. **A result that an earlier build recorded twice still decides a verdict, with no warning.** In
   test/retyped_pair, entries 8 and 9 are one repeat, as 100.100 and 100.1. PTB fails with 1.13, and passes
   with 1.00 once entry 9 is withdrawn. Rule 10 keeps that score, but no view points out the pair.
3. **An older copy passes for the ledger.** Back up a ledger of 9 entries, correct PTB's result from a FAIL
   to a pass as entry 10, and copy the backup over the folder. `audit` passes, PTB fails again, and the next
   entry is also number 10. So two reports "as of entry 10" can differ.
4. **After a failed sync, a view shows the unconfirmed entry like any other.** With every `fdatasync`
   failing, `ship PTB` exits with 3, and `audit` then lists the shipment. Running the command again is
   refused with "the artefact is still on its way to PTB", which doesn't say that the entry is now safe.

### What else was tried, with no bug found
- Failing disks and power losses: 2,400 runs of ten recording commands, with kills and disk errors injected
  into the built program's system calls. 72,000 states after a power loss were rebuilt from its writes and
  syncs, with torn sectors, and with the data of a failed sync lost. Each kept every confirmed entry, and
  each run could go on once the disk worked. This takes a file's truncation to happen whole or not at all.
  A first model let half of one reach the disk, and 17 of 1,550 runs then ended in "the journal is
  damaged". None of those gave a wrong answer. No real power was cut.
- A failure at each read, open, sync and lock of `audit` and `result`, on a clean ledger, after a kill, and
  with `entries.end` out of date. None shortened an audit or lost an entry.
- Every computed figure of `drift`, `scores` and `report`, budgets included, against exact fractions: 4,300
  ledgers with uncertainties from 1e-28 to 1e30, some of them 1e14 apart, with shared parts and without.
  One ledger's uncertainties were off in their seventh digit, and no verdict was wrong.
- 400 ledgers written by four earlier builds (81a493b, 2b075e4, 72bc5cc and e5ca47a). Every view is as it
  was, but for the stays' `from` and `to`, and for a few reports that 81a493b refused. It didn't yet match
  names that only read the same.
- Every Unicode character in a name, typed back as printed, in other cases and in both normal forms.
- Odd folder names and paths, closed standard streams, `audit` appended to its own log, option-like reasons,
  dates from year 0 to 9999, a refused or withdrawn start, and README.md's repair of a mistyped pilot.
- 1,000 repeats with 16-digit uncertainties and a shared part, against 300 results of which 20 were close
  calls. They score in 0.3 s.
