# Notes

## Open questions about the spec
1. **What is a score?** The spec doesn't say. It's the En number: the deviation from the drift,
   divided by twice the deviation's standard uncertainty. A result passes if |En| is at most 1.
2. **Are the pilot's repeats independent?** They're taken to be, and are weighted by their stated
   uncertainties. An error that all of them share, such as that of the pilot's own standard, would
   wrongly average down, since the ledger has no field for it.
3. **What if the repeats scatter more than their uncertainties allow?** The fit's uncertainty is
   multiplied by the Birge ratio when that's above 1, so that no participant fails because the
   artefact was unsteady. It's never reduced.
4. **Must the artefact return to the pilot after every laboratory?** No. A shipment from one
   participant straight to another is accepted, since the ledger has to record what happened.
5. **Who holds the artefact on the day that it's both shipped and received?** The sender, so that no
   date belongs to two laboratories.

## Rules that must always hold
1. The artefact is never in two places at once, and its trips never overlap.
2. A result is only accepted for dates when that laboratory held the artefact, and no later entry
   can make that untrue.
3. My laboratory is compared only with the drift at my own dates, and that drift comes only from
   the pilot's measurements.
4. The uncertainty of my score includes the drift fit's contribution.
5. A recorded entry is never reordered or changed. A correction is a new entry.
6. An entry that was confirmed survives a crash, and replay gives the same ledger.
