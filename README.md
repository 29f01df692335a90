# Metering Chip Phase Readout
Shows how evenly a power strip's three phases are loaded. It reads the strip's metering chip through a C driver, and discards any sample in which a phase's outlets add up to more than that phase's total plus a tolerance. The chip is invented, so the driver reads a register dump.

## Running it
Build it with `stet build`, which needs a C compiler. That writes tmp/main, and the folder main.foreign that has to stay beside it.

    $ tmp/main --tolerance 50 examples/rack.dump
    phase-readout: sample 2 discarded: L2's outlets add up to 3600 mA, over its total of 100 mA plus 50 mA
    Phase     Load  Outlets
    L1     4250 mA  1 2
    L2     3600 mA  3 4
    L3     2950 mA  5 6

    Imbalance: 36%
    Accepted samples: 2

- The tolerance is in milliamps, and is 0 unless you give one. Name the dump `-` to read standard input.
- A load is the mean of the phase's totals in the accepted samples, rounded down.
- The imbalance is the largest load minus the smallest, times 100, divided by their mean and rounded down. `0%` means that the loads are equal, and a difference that would round down to 0 is shown as `<1%`.
- Discards are explained on standard error, and are no part of the report.

It exits with 0 if it printed a report, 1 if no sample was accepted, 2 for a wrong option or a dump that's unreadable or damaged, and 3 if the report couldn't be written.

## The dump
A dump is text, like [examples/rack.dump](examples/rack.dump). A line such as `0200: 1068 0E10` gives values to the registers from that address up. Every number has exactly four hex digits, and `#` starts a comment. The setup comes first, and a line that says `sample` starts each sample.

| In | Register | Holds |
|-|-|-|
| the setup | 0000 | the chip's id, 4D33 |
| the setup | 0001 | the number of outlets, from 1 to 256 |
| the setup | 0100 and up | each outlet's phase: 1, 2 or 3 |
| each sample | 0200 to 0202 | the totals of L1, L2 and L3, in milliamps |
| each sample | 0300 and up | each outlet's milliamps |

Registers have 16 bits, so the most that one reads is 65,535 mA. A dump is damaged if a register is missing, out of range, out of place or given twice. The whole dump is held in memory, and 100 MB of it takes about a second.

## What's proved
These hold for whatever the driver returns.
- A sample is accepted exactly when each phase's outlets add up to no more than its total plus the tolerance.
- The loads and the count come from all of the accepted samples, and from no discarded one. There are figures to report exactly when a sample was accepted.
- Each outlet is listed once, under the phase that the driver gave for it, and under no other.
- The imbalance follows the formula above, and counts as zero exactly when the three loads are equal.
- Reading the samples fails exactly when the driver reports damage in one.

That the driver gives one current for each outlet is checked on every sample, and the program stops if it doesn't.

The C code in driver/ and src/chip.c is only tested, so reading the registers and finding damage are too. It runs in a sandbox, with no access to your files or the network. Also only tested are the options, the exit codes, the messages, and turning the proved figures into text, including `0%` and `<1%`.
