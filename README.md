# Metering Chip Phase Readout
This command shows a technician how evenly a power strip's three phases are loaded, and where new equipment can go. It reads the strip's metering chip through a C driver. The chip is invented, so the driver reads a dump of its registers.

## Running it
Build it with `stet build`, which needs a C compiler. That writes tmp/main, and the folder main.foreign that has to stay beside it. Then give it a dump, or `-` to read standard input.

    $ tmp/main --tolerance 50 examples/rack.dump
    phase-readout: sample 2 discarded: L2's outlets add up to 3600 mA, over its total of 100 mA plus 50 mA
    Phase     Load  Outlets
    L1     4250 mA  1 2
    L2     3600 mA  3 4
    L3     2950 mA  5 6

    Imbalance: 36%
    Accepted samples: 2

- A sample is discarded if a phase's outlets add up to more than that phase's total plus the tolerance, and is otherwise accepted. The tolerance is in milliamps, and is 0 unless you give one. Each discard is explained on standard error, and is no part of the report.
- A load is the mean of the phase's totals in the accepted samples, rounded down.
- The imbalance is the largest load minus the smallest, times 100, divided by their mean and rounded down. `0%` means that the loads are equal, and a difference that would round down to 0 is shown as `<1%`.

| Exit code | Meaning |
|-|-|
| 0 | It printed a report, and there is room for any new equipment. |
| 1 | No sample was accepted. This is the code even if a message is lost. |
| 2 | An option is wrong, or the dump is unreadable, is damaged or changed while it was being read. |
| 3 | The report couldn't be written, or it was withheld because a discard's message or the warning about discards couldn't be. |
| 4 | It printed a report, which says that there's no room for the new equipment. |
| 101, 102 | Memory ran out, or the driver crashed. |

## Adding equipment
Read [the warnings](#warnings) before you plug anything in.

    $ tmp/main --limit 10000 --add 1500 examples/spare.dump
    Phase     Load  Outlets
    L1     9000 mA  1 4
    L2     8500 mA  2 5
    L3     4200 mA  3 6

    Imbalance: 66%
    Accepted samples: 3

    L1: peak 9000 mA, headroom 1000 mA, idle outlets 4
    L2: peak 8500 mA, headroom 1500 mA, idle outlets 5
    L3: peak 8600 mA, headroom 1400 mA, idle outlets 6

    Plug 1500 mA into outlet 5 on L2
    Imbalance after: 75%

`--limit MILLIAMPS` is the most that any one phase may carry, from 1 to 65535. It adds a line for each phase.
- In one sample, a phase draws its total, or its outlets' sum if that's higher. Its peak is its highest draw in any accepted sample.
- Headroom is the limit minus the peak. A peak above the limit shows as `over by`, which doesn't change the exit code.
- An outlet is idle if it reads 0 in every accepted sample.
- If some samples are accepted and some discarded, a warning follows the discards on standard error. Its numbers are of the whole dump, even with `--last`, and it doesn't change the exit code.

      phase-readout: warning: discarded 60 of 61 samples, so a peak may be higher and an idle outlet in use; the latest accepted is sample 1

`--add LIST` gives the milliamps of each new device, such as `1500,800,800`. It takes 1 to 12 whole numbers from 1 to 65535, with only a comma between them. It needs `--limit`, and adds a plan.
- A list is refused if a number written with one or two digits is directly followed by one written with exactly three, as in `1,800` or `12,050`. Leave out a thousands comma, as in `--add 1800`, or give such devices separately, as in `--add 50 --add 800`.
- A plan gives every device an idle outlet of its own. It fits if, on each phase that gets a device, the peak plus the new devices is no more than the limit. So above, L3 has the lightest load but can't take 1500 mA.
- Of the plans that fit, you get the one with the least gap between the largest and smallest load afterwards. That's the printed load plus the new devices.
- A tie puts the first device on the lowest-numbered phase, then the second, and so on. A phase's devices take its idle outlets in ascending order.
- If no plan fits, it says `No room for this equipment`, and places none of the devices.

## Using only the latest samples
    $ tmp/main --last 2 --limit 8000 examples/moved.dump
    Phase     Load  Outlets
    L1     6100 mA  1 4 7
    L2     6000 mA  2 5 8
    L3     6000 mA  3 6 9

    Imbalance: 1%
    Accepted samples: 2

    L1: peak 6201 mA, headroom 1799 mA, idle outlets 4 7
    L2: peak 6100 mA, headroom 1900 mA, idle outlets 5 8
    L3: peak 6000 mA, headroom 2000 mA, idle outlets 9

`--last COUNT` shows the strip as it is after equipment has moved. The whole report, with any plan, then comes from the COUNT accepted samples nearest the dump's end. So above, outlet 4 is idle, since it was emptied before them.
- COUNT is from 1 to 1000000, and a discarded sample doesn't count toward it. If there are fewer accepted samples, all of them are used. `Accepted samples:` says how many were used.
- The whole dump is still read. Damage anywhere refuses it, and every discard is explained, however old it is.

## Warnings
- **The limit has no safety margin.** It's used as given, so take any margin off it yourself.
- **An idle outlet may be in use.** It may hold equipment that's switched off. Or its sensor may wrongly read 0, and then it's called idle even if its phase's total shows the load.
- **A discarded sample isn't seen.** A phase may have carried more than its peak shows, and an idle outlet may have been drawing current. If the dump ends with many discards, even the samples that `--last` uses may be old. So look at the discards' numbers, and at the warning.
- **`--last` hides what came earlier.** In the example above, L1 had carried 9600 mA, which is over the limit. Equipment that only ran earlier, such as a nightly backup, shows as an idle outlet, and a plan leaves no room for its load.
- **A dump that's cut between samples reads as a shorter one,** with no message, since a dump has no end marker. A plan doesn't see any load after the cut, and with `--last`, older samples pass for the latest.
- **A sample of all zeros is accepted,** with no message. A chip that has restarted may give one. It lowers the loads, and with `--last`, a loaded strip can show as empty to a plan.

## The dump
A dump is text, like [examples/rack.dump](examples/rack.dump). A line such as `0200: 1068 0E10` gives values to the registers from that address up. Every number has exactly four hex digits, and `#` starts a comment. A line ends with LF, CR LF or CR. The setup comes first, and a line that says `sample` starts each sample.

| In | Register | Holds |
|-|-|-|
| the setup | 0000 | the chip's id, 4D33 |
| the setup | 0001 | the number of outlets, from 1 to 256 |
| the setup | 0100 and up | each outlet's phase: 1, 2 or 3 |
| each sample | 0200 to 0202 | the totals of L1, L2 and L3, in milliamps |
| each sample | 0300 and up | each outlet's milliamps |

Registers have 16 bits, so the most that one reads is 65,535 mA. A dump is damaged if a register is missing, out of range, out of place or given twice.

### Changing a dump during a run
**To replace a dump, write the new one under another name and rename it,** as `mv` does. That's safe during a run, and so is appending, though a sample that's half written counts as damage.

If a dump is overwritten in place while it's being read, you get a report on one whole version, or else `the dump changed while it was being read`. That goes for `- < FILE` too. To make sure, a dump that was written in the last three seconds is read again and compared. But these changes can't be seen, and then the report may be of a dump that's half written:
- An overwrite that began before the run, and writes nothing during the moment that the dump is read.
- An overwrite that only makes the file longer during that moment, which looks like appending. `cp` does that once it has emptied the file.
- A change that the file's times don't show, as through a memory mapping, or on a network disk that hasn't shown it yet.
- Any change to a file that reaches the program through a pipe, or on a standard input that's partly read or open for writing too.

## Time and memory
A run needs about three times the dump's size in memory. 100 MB takes about a second with 256 outlets, and 10 seconds with one, since that's many more samples. `--last` adds up to about a fifth, reading a fresh dump again adds a few percent, and twelve devices add about 0.2 seconds.

## What's proved
These rules are proved for any options that are accepted, and any readings that the driver gives. They're about runs that finish, so it isn't proved that the program can't crash or run out of memory.

**The samples**
- Samples are accepted, discarded and chosen by `--last` exactly as said above. Every figure in the report, the idle outlets and the plan come from all of the samples that are used, and from no other.
- Unless the dump is refused or a message is lost, each discarded sample gets one message, in order, and an accepted one gets none. It's made from the sample's number, the first phase that's over, and that phase's sum and total.

**The report and the plan**
- Each phase's row has its own name and load. Each outlet is listed once, in its own phase's row.
- The imbalance, with its `0%` and `<1%`, follows the rule above, and so does the imbalance after a plan.
- Peaks, headroom and idle outlets follow the rules above. Idle outlets are in ascending order.
- A plan gives each device an idle outlet of its own, and it fits. So the devices would have fitted in every sample that's used.
- The report says `No room` exactly when no plan fits. No plan that fits leaves a smaller gap, and a tie goes to the lower-numbered phases.

**Input, output and exit codes**
- If the dump that you named stays as it is, and can be read, the driver is given all of it. It's never refused as changed.
- If the driver finds damage anywhere, there's no report and no discard is explained.
- No report is printed unless every discard's message was written, and the warning too if it's due. The warning comes once, after the discards, and only when it's due. It's made from the whole dump's counts and its latest accepted sample.
- If the dump is sound, a sample is accepted and no message is lost, the command tries once to write the report. Nothing else goes to standard output, apart from the help.
- The exit codes from 0 to 4 mean what the table says. Besides the discards and the warning, there's one message for standard error with 1, 2 or 3, and none with 0 or 4.

It's checked on every sample, and not proved, that the driver gives one current for each outlet. The program stops if it doesn't. The driver runs in a sandbox, with no access to your files or the network.

## What's only tested
- **Reading the registers and finding damage,** since nothing is proved about the C code in driver/ and src/chip.c. Strips of every size have to read back exactly, and the driver has to agree with a plain reader on dumps with a byte or some lines changed. test/sanitizers.sh runs 100,000 mutated dumps through driver/ under the address and undefined-behavior sanitizers. It doesn't cover src/chip.c, and it's skipped where the C compiler has no sanitizers.
- **Noticing that the dump's file has changed.** Tests overwrite, cut, append to or rename over a named dump before each of the command's file operations in turn.
- **Reading your options,** which includes refusing a thousands comma and joining the lists of a repeated `--add`.
- **The layout and the wording** of the table, the `--limit` lines, the plan and the messages. That includes putting each number in the right place, the order of the outlets in a row, and the order in which a plan takes idle outlets. Tests compare all that the command prints for a sound dump with a model, on strips of up to 48 outlets. On those of up to 24, they do so with `--last`, and with up to six new devices.
- **Large dumps, and a real standard error that's full or closed.** test/large.sh runs the built program on four dumps of 80,000 samples or more, and test/full_stderr.sh runs it with its messages lost. Times were measured by hand.

To check it all, run `stet prove --thorough`, and then `stet test --thorough --scripts`.
