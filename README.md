# Metering Chip Phase Readout
Shows how evenly a power strip's three phases are loaded, and where new equipment can go. It reads the strip's metering chip through a C driver, and discards any sample in which a phase's outlets add up to more than that phase's total plus a tolerance. The chip is invented, so the driver reads a register dump.

## Running it
Build it with `stet build`, which needs a C compiler. That writes tmp/main, and the folder main.foreign that has to stay beside it.

    $ tmp/main --tolerance 50 examples/rack.dump
    phase-readout: sample 2 discarded: L2's outlets add up to 3600 mA, over its total of 100 mA plus 50 mA
    Phase     Load  Outlets
    L1     4250 mA  1 2
    L2     3600 mA  3 4
    L3     2950 mA  5 6

    Imbalance: 36%
    Accepted samples: 2

- The tolerance is in milliamps, and is 0 unless you give one. Name the dump `-` to read standard input.
- A load is the mean of the phase's totals in the accepted samples, rounded down.
- The imbalance is the largest load minus the smallest, times 100, divided by their mean and rounded down. `0%` means that the loads are equal, and a difference that would round down to 0 is shown as `<1%`.
- Discards are explained on standard error, and are no part of the report.

It exits with 0 if it printed a report, or 4 if that report says there's no room for new equipment. It exits with 1 if no sample was accepted, 2 for a wrong option or a dump that's unreadable, damaged or changed while it was being read, and 3 if the report couldn't be written. It also exits with 3, and prints no report, if a discard's message or the warning about discards couldn't be written, unless no sample was accepted. If memory runs out or the driver crashes, it stops with 101 or 102.

## Adding equipment
    $ tmp/main --limit 10000 --add 1500 examples/spare.dump
    Phase     Load  Outlets
    L1     9000 mA  1 4
    L2     8500 mA  2 5
    L3     4200 mA  3 6

    Imbalance: 66%
    Accepted samples: 3

    L1: peak 9000 mA, headroom 1000 mA, idle outlets 4
    L2: peak 8500 mA, headroom 1500 mA, idle outlets 5
    L3: peak 8600 mA, headroom 1400 mA, idle outlets 6

    Plug 1500 mA into outlet 5 on L2
    Imbalance after: 75%

`--limit MILLIAMPS` is the most that any one phase may carry, from 1 to 65535. It adds a line for each phase.
- In one sample, a phase draws its total, or its outlets' sum if that's higher. Its peak is its highest draw in any accepted sample.
- Headroom is the limit minus the peak. A peak above the limit shows as `over by`, which doesn't change the exit code.
- An outlet is idle if it reads 0 in every accepted sample.
- If some samples are accepted and some discarded, a warning follows the discards on standard error. Its numbers are of the whole dump, even with `--last`, and it doesn't change the exit code.

      phase-readout: warning: discarded 60 of 61 samples, so a peak may be higher and an idle outlet in use; the latest accepted is sample 1

`--add LIST` gives the milliamps of each new device, such as `1500,800,800`: 1 to 12 whole numbers from 1 to 65535, with only a comma between them. It needs `--limit`, and adds a plan. Twelve devices take about 0.2 seconds more.
- A list is refused if a number written with one or two digits is directly followed by one written with exactly three, as in `1,800` or `12,050`. Leave out a thousands comma, as in `--add 1800`, or give such devices separately, as in `--add 50 --add 800`.
- A plan gives every device an idle outlet of its own. It fits if, on each phase that gets a device, the peak plus the new devices is no more than the limit. So above, L3 has the lightest load but can't take 1500 mA.
- Of the plans that fit, you get the one with the least gap between the largest and smallest load afterwards. That's the printed load plus the new devices.
- A tie puts the first device on the lowest-numbered phase, then the second, and so on. A phase's devices take its idle outlets in ascending order.
- If no plan fits, it says `No room for this equipment`, and places none of the devices.

**Before you plug anything in:**
- The limit is used as given, with no safety margin. Take any margin off it yourself.
- A discarded sample's peak isn't seen, so a phase may have carried more than is shown, and an idle outlet may be in use. That's what the warning is for.
- An idle outlet may hold equipment that's switched off.
- An outlet whose sensor wrongly reads 0 is called idle, even if its phase's total shows the load. A plan may then use an outlet that's in use.
- A dump that's cut between samples reads as a shorter one, with no message. Any load after the cut isn't seen.
- A sample of all zeros, as from a chip that has restarted, is accepted. It lowers the loads.

## Using only the latest samples
    $ tmp/main --last 2 --limit 8000 examples/moved.dump
    Phase     Load  Outlets
    L1     6100 mA  1 4 7
    L2     6000 mA  2 5 8
    L3     6000 mA  3 6 9

    Imbalance: 1%
    Accepted samples: 2

    L1: peak 6201 mA, headroom 1799 mA, idle outlets 4 7
    L2: peak 6100 mA, headroom 1900 mA, idle outlets 5 8
    L3: peak 6000 mA, headroom 2000 mA, idle outlets 9

`--last COUNT` shows the strip as it is after equipment has moved. It bases the report on the COUNT accepted samples nearest the dump's end, where COUNT is from 1 to 1000000.
- The loads, the imbalance, the peaks, the idle outlets and the plan all come from those samples, by the rules above. So outlet 4, which was emptied before them, is idle.
- `Accepted samples:` says how many were used. If there are fewer than COUNT, all of them are.
- A discarded sample doesn't count toward COUNT.
- The whole dump is still read. Damage anywhere refuses it, and every discard is explained, however old it is. A run takes up to about a fifth longer.

**Before you rely on it:**
- An earlier peak isn't seen. Above, L1 had carried 9600 mA, which is over the limit.
- Nor is equipment that only ran earlier, such as a nightly backup. Its outlet shows as idle, and a plan leaves no room for its load.
- If the dump ends with many discards, the samples that are used come from before them, and may be old. Look at the discards' numbers on standard error. With `--limit`, the warning names the latest accepted sample.
- If the dump is cut between samples, older ones pass for the latest. If it ends with samples of all zeros, a loaded strip can show as empty. Either can hide a load from the plan, with no message.

## The dump
A dump is text, like [examples/rack.dump](examples/rack.dump). A line such as `0200: 1068 0E10` gives values to the registers from that address up. Every number has exactly four hex digits, and `#` starts a comment. A line ends with LF, CR LF or CR. The setup comes first, and a line that says `sample` starts each sample.

| In | Register | Holds |
|-|-|-|
| the setup | 0000 | the chip's id, 4D33 |
| the setup | 0001 | the number of outlets, from 1 to 256 |
| the setup | 0100 and up | each outlet's phase: 1, 2 or 3 |
| each sample | 0200 to 0202 | the totals of L1, L2 and L3, in milliamps |
| each sample | 0300 and up | each outlet's milliamps |

Registers have 16 bits, so the most that one reads is 65,535 mA. A dump is damaged if a register is missing, out of range, out of place or given twice. A run needs about three times the dump's size in memory. 100 MB takes about a second with 256 outlets, and 10 seconds with one, since that's many more samples.

**To replace a dump, write the new one under another name and rename it,** as `mv` does. That's safe during a run, and so is appending, though a sample that's half written counts as damage. If a dump is overwritten in place while it's being read, you get a report on one whole version, or exit code 2 and `the dump changed while it was being read`. That goes for `- < FILE` too. To make sure, a dump that was written in the last three seconds is read again and compared, which can add a few percent to a run. But some changes can't be seen, and then the report may be of a dump that's half written:
- An overwrite that began before the run, and writes nothing during the moment that the dump is read.
- An overwrite that only makes the file longer during that moment, which looks like appending. `cp` does that once it has emptied the file.
- A change that the file's times don't show, as through a memory mapping, or on a network disk that hasn't shown it yet.
- Any change to a file that reaches the program through a pipe, or on a standard input that's partly read or open for writing too.

## What's proved
These rules are proved for any options and any readings that the driver gives. Three jobs around them are only tested:
- reading the dump's registers, finding damage in it, and noticing that its file has changed
- reading your options, which includes refusing a thousands comma and joining the lists of a repeated `--add`
- laying out the table, and wording the `--limit` lines, the plan and the messages. That includes putting each of their numbers in the right place.

**Which samples are used**
- A sample is accepted exactly when each phase's outlets add up to no more than its total plus the tolerance.
- Every accepted sample is used. With `--last`, only the latest COUNT accepted ones are, or all of them if there are fewer. Older samples and discarded ones don't change which those are.
- The loads, the count, the peaks, the idle outlets and the plan come from all of the samples that are used, and from no other.
- Unless the dump is refused or a message is lost, each discarded sample gets one message, in order, with or without `--last`. It's made from the sample's number, the first phase that's over, and that phase's sum and total. An accepted sample gets none.

**The report**
- Each phase's row has its own name and load. Each outlet is listed once, in its own phase's row.
- The printed imbalance follows the formula above. It reads `0%` exactly when the three loads are equal, and `<1%` exactly when they differ and it rounds down to 0.
- Peaks, headroom and idle outlets follow the rules above. Idle outlets are in ascending order.

**The plan**
- Each new device gets an idle outlet of its own.
- On each phase that gets a device, the peak plus the new devices is within the limit. So the devices would have fitted in every sample that's used. That says nothing about a discarded sample, or one that `--last` leaves out.
- It says `No room` exactly when no plan fits.
- No plan that fits leaves a smaller gap between the largest and smallest load, and a tie goes to the lower-numbered phases, as said above.
- The imbalance afterwards is that of the loads plus the new devices.

**Output and exit codes**, once the options have been accepted
- If the dump that you named stays as it is, and can be read, the driver is given all of it. It's never refused as changed.
- If the driver finds damage anywhere, there's no report and no discard is explained.
- No report is printed unless every discard's message was written.
- With `--limit`, no report comes from a dump with a discarded sample unless the warning was written. It comes once, after the discards, and only if some samples are accepted and some discarded. It's made from the whole dump's counts and its latest accepted sample.
- If the dump is sound, a sample is accepted and no message is lost, the command tries once to write the report. Nothing else goes to standard output, apart from the help.
- The exit code is 0 or 4 exactly when the report was written, and is then 4 exactly when there's no room. 1, 2 and 3 mean what's said above.
- Besides the discards and the warning, there's one message for standard error with exit code 1, 2 or 3, and none with 0 or 4.

These are about runs that finish. It isn't proved that the program can't crash or run out of memory.

## What's checked as it runs
That the driver gives one current for each outlet is checked on every sample, and the program stops if it doesn't. The driver runs in a sandbox, with no access to your files or the network.

## What's only tested
Nothing is proved about the C code in driver/ and src/chip.c, so reading the registers and finding damage are only tested.
- Strips of every size from 1 to 256 outlets, with irregular wirings and currents, have to read back exactly. So do dumps with any mix of comments and line ends.
- On a small dump with any one byte changed, added or lost, and on larger ones with lines changed, the driver has to agree with a plain reader, src/plain_reader.tests.
- test/sanitizers.sh runs 100,000 mutated dumps through driver/ under the address and undefined-behavior sanitizers. It doesn't cover src/chip.c, and it's skipped where the C compiler has no sanitizers.

Besides the three jobs listed under "What's proved", the order of the outlets in a row is only tested, and so is the order in which a plan takes idle outlets. src/main.tests compares all that the command prints for a sound dump with a model, on small strips and on those of 24 to 48 outlets, and with up to six new devices on strips of up to 24. It does so with `--last` too. test/large.sh runs the built program on four dumps of 80,000 samples or more, one of them with twelve devices and one with `--last 1000000`. Times were measured by hand.

Other tests overwrite, cut, append to or rename over a named dump before each of the command's file operations in turn, and lose each line of standard error in turn. test/full_stderr.sh runs the built program with standard error full or closed.

To check it all, run `stet prove --thorough`, and then `stet test --thorough --scripts`.
