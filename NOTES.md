# Notes

## Open questions
**What is the imbalance when the phases differ by less than 1%?** SPEC.md says that it's rounded down, and also that it's zero exactly when all phases read the same. For 1000, 1000 and 1001 mA those can't both hold, since 0.09% rounds down to 0. The report says `<1%` there. So `0%` always means equal loads, and every plain percentage is the formula's. The alternative is to print a whole number there too, 0% or 1%, and give up one of the two rules.

**How do several samples make one report?** SPEC.md doesn't say. A phase's load is the mean of its totals in the accepted samples, rounded down to a milliamp. The imbalance comes from those three loads as they're printed, so a technician can check it by hand. So `0%` says that the loads are equal, and not that any sample's phases were:
- A peak is averaged away. Samples of 3000, 1000, 2000 and of 1000, 3000, 2000 mA are each at 100%, and together give `0%`. The alternative is to show the worst sample's imbalance as well.
- Less than a milliamp is lost. Samples of 1000, 1000, 1001 and of 1000, 1000, 1000 mA give `0%`. The alternative is to use the exact means, which would show `<1%` beside three equal loads.

**Should a dump have to say where it ends?** It has no end marker. One that's cut off after a sample's last value and before the next `sample`, even inside a comment, reads as a shorter dump, and exits with 0. That can happen if a pipe's writer dies, and only the count of accepted samples shows it. The alternative is to require a last line such as `end`, which would refuse every dump made so far.

## Rules that must always hold
1. A sample is accepted exactly when, on each phase, the outlets add up to no more than the phase's total plus the tolerance.
2. A discarded sample never changes any figure in the report.
3. Every outlet is listed under exactly one phase, the one that it's wired to.
4. The imbalance is the largest load minus the smallest, times 100, divided by their mean and rounded down.
5. The imbalance reads 0% exactly when the three loads are the same.
6. A damaged dump, or one with no accepted sample, never gives a report.

## Other rules
- The mean in the imbalance is exact. Only the percentage is rounded.
- Three phases with no load are even, at 0%.
- Outlets and samples are numbered from 1, in the order of the registers and of the dump. Discarded samples have numbers too.
- A phase's total may be any amount above its outlets' sum, and a phase with no outlets still counts in the imbalance.
- A discard's message names only the first phase that's over.
- Damage anywhere refuses the whole dump. Only the first damage that's found is reported, and no discards are. Within the setup or one sample, that needn't be on the earliest line: an unreadable line or a repeated register is found first, then a register that's missing or out of range, and then one that doesn't belong. A missing register is reported at the line where its sample or the setup begins.
- A dump that starts with a byte-order mark is refused as damaged.
