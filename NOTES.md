# Notes

## Open questions
None.

## Rules that must always hold
1. A sample is accepted exactly when, on each phase, the outlets add up to no more than the phase's total plus the tolerance.
2. A discarded sample never changes any figure in the report, nor any peak, idle outlet or plan.
3. Every outlet is listed under exactly one phase, the one that it's wired to.
4. The imbalance is the largest load minus the smallest, times 100, divided by their mean and rounded down.
5. The imbalance reads 0% exactly when the three loads are the same.
6. A damaged dump, or one with no accepted sample, never gives a report.
7. A plan puts every device on an idle outlet of its own, and never on a phase whose peak plus new devices would exceed the limit.
8. It says "No room" only if no plan fits, and no plan that fits is more even than the one printed.
9. With `--last`, a sample older than those used changes no load, peak, idle outlet or plan.
10. `--last` changes nothing on standard error, and damage anywhere still refuses the dump.
11. A report is of one whole version of the dump's file, as far as a change can be seen. Appending to it, or renaming over it, never counts as a change.
12. A current that's written with a thousands comma is never taken for two devices.
13. With `--limit`, no report comes from a dump with a discarded sample unless the warning was written.
14. No report is printed unless every discard's message was written.

## Other rules
- The imbalance comes from the three loads as they're printed, so `0%` doesn't say that any one sample's phases were equal. No worst sample is shown.
- The mean in the imbalance is exact. Only the percentage is rounded.
- Three phases with no load are even, at 0%.
- Outlets and samples are numbered from 1, in the order of the registers and of the dump. Discarded samples have numbers too.
- A phase's total may be any amount above its outlets' sum, and a phase with no outlets still counts in the imbalance.
- A discard's message names only the first phase that's over.
- Damage anywhere refuses the whole dump. Only the first damage that's found is reported, and no discards are. Within the setup or one sample, that needn't be on the earliest line: an unreadable line or a repeated register is found first, then a register that's missing or out of range, and then one that doesn't belong. A missing register is reported at the line where its sample or the setup begins.
- A dump has no end marker. One that's cut off between samples, even inside a comment, reads as a shorter dump.
- A dump that's being appended to is read up to where it ends when the reading gets there.
- A dump whose time changes during the read, but which doesn't grow within 0.1 seconds, is refused as changed, even if it was only touched.
- A dump that starts with a byte-order mark is refused as damaged.
- A peak can be above 65,535 mA, since the tolerance lets a phase's outlets add up to more than its total.
- The numbers in `--add` are digits alone, with no sign. Leading zeros are allowed, and aren't printed. They count as digits in the rule against a thousands comma, so `1,050` is refused and `1,0800` is two devices.
- The lists of a repeated `--add` are joined in order, and may have 12 devices in all. A repeated `--tolerance`, `--limit` or `--last` takes its last value.
- Whatever COUNT is, a run with `--last` takes at most about twice as long as one without.
- A wrong option is reported before the dump is read.
- Once a discard's message can't be written, the later ones aren't tried. Standard error that's sent to /dev/null counts as written, and one that's closed doesn't.
- If no plan fits and the report or a message can't be written, the exit code is 3 and not 4.
