# Notes

## Open questions
**What is the imbalance when the phases differ by less than 1%?** SPEC.md says that it's rounded down, and also that it's zero exactly when all phases read the same. For 1000, 1000 and 1001 mA those can't both hold, since 0.09% rounds down to 0. The report says `<1%` there. So `0%` always means equal phases, and every plain percentage is the formula's.

**How do several samples make one report?** SPEC.md doesn't say. A phase's load is the mean of its totals in the accepted samples, rounded down to a milliamp. The imbalance comes from those three loads as they're printed, so a technician can check it by hand. A short peak on one phase is averaged away.

## Rules that must always hold
1. A sample is accepted exactly when, on each phase, the outlets add up to no more than the phase's total plus the tolerance.
2. A discarded sample never changes any figure in the report.
3. Every outlet is listed under exactly one phase, the one that it's wired to.
4. The imbalance is the largest phase minus the smallest, times 100, divided by the mean and rounded down.
5. The imbalance reads 0% exactly when all phases read the same.
6. A damaged dump, or one with no accepted sample, never gives a report.

## Other rules
- The mean in the imbalance is exact. Only the percentage is rounded.
- Three phases with no load are even, at 0%.
- Outlets and samples are numbered from 1, in the order of the registers and of the dump. Discarded samples have numbers too.
- A phase's total may be any amount above its outlets' sum, and a phase with no outlets still counts in the imbalance.
- A discard's message names only the first phase that's over.
- Damage anywhere refuses the whole dump. Only the first damage that's found is reported, and no discards are. Within the setup or one sample, that needn't be on the earliest line: an unreadable line or a repeated register is found first, then a register that's missing or out of range, and then one that doesn't belong. A missing register is reported at the line where its sample or the setup begins.
- A dump has no end marker, so one that's cut off exactly between two samples reads as a shorter dump.
