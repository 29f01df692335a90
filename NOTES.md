# Notes

## Open questions
None.

## Rules that must always hold
1. A sample is accepted exactly when, on each phase, the outlets add up to no more than the phase's total plus the tolerance.
2. A discarded sample, or one that's older than those that `--last` uses, never changes any figure in the report, nor any peak, idle outlet or plan.
3. Every outlet is listed under exactly one phase, the one that it's wired to.
4. The imbalance is the largest load minus the smallest, times 100, divided by their mean and rounded down. It reads 0% exactly when the three loads are the same.
5. A dump that's damaged anywhere, or that has no accepted sample, never gives a report.
6. A plan puts every device on an idle outlet of its own, and never on a phase whose peak plus new devices would exceed the limit.
7. The report says "No room" only if no plan fits, and no plan that fits is more even than the one printed.
8. A report is of one whole version of the dump's file, as far as a change can be seen. Appending to it, or renaming over it, never counts as a change.
9. A current that's written with a thousands comma is never taken for two devices.
10. If any sample of the dump was discarded, no report is printed unless every discard's message was written, and with `--limit` the warning too. Standard error is the same with or without `--last`.

## Other rules
**The report**
- The imbalance comes from the three loads as they're printed, so `0%` doesn't say that any one sample's phases were equal. No worst sample is shown.
- The mean in the imbalance is exact. Only the percentage is rounded.
- Outlets and samples are numbered from 1, in the order of the registers and of the dump. Discarded samples have numbers too.
- A phase with no outlets still counts in the imbalance.
- A peak can be above 65,535 mA, since the tolerance lets a phase's outlets add up to more than its total.

**The dump**
- Only the first damage that's found is reported. Within the setup or one sample, that needn't be on the earliest line: an unreadable line or a repeated register is found first, then a register that's missing or out of range, and then one that doesn't belong. A missing register is reported at the line where its sample or the setup begins.
- A dump that starts with a byte-order mark is refused as damaged.
- A dump that's cut off inside a comment between samples isn't damaged.
- A dump that's being appended to is read up to where it ends when the reading gets there.
- A dump whose time changes during the read, but which doesn't grow within 0.1 seconds, is refused as changed, even if it was only touched.

**Options**
- A wrong option is reported before the dump is read.
- The numbers in `--add` are digits alone, with no sign. Leading zeros are allowed, and aren't printed. They count as digits in the rule against a thousands comma, so `1,050` is refused and `1,0800` is two devices.
- The lists of a repeated `--add` are joined in order, and may have 12 devices in all. A repeated `--tolerance`, `--limit` or `--last` takes its last value.
- Whatever COUNT is, a run with `--last` takes at most about twice as long as one without.

**Lost output**
- Once a discard's message can't be written, the later ones aren't tried. Standard error that's sent to /dev/null counts as written, and one that's closed doesn't.
- If no plan fits and the report or a message can't be written, the exit code is 3 and not 4.
