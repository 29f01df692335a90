# Reviews

## 2027-01-07, at 02ed5e1
**No bug was found in the program's answers.** One figure in README.md was wrong: it said that a run needs about twice the dump's size in memory, and it needs three times. A dump of 985 MB took 2,955 MB of the machine's memory, counting shared pages once, and dumps of 77 MB to 4.5 GB were alike. README.md now says three.

### What was tried
- 5,000 random strips of 1 to 256 outlets, against a new model written from the documents. They mixed all of the options, ties, discards at the tolerance's edge, comments and line ends. Standard output, standard error and the exit code all matched.
- Odd and out-of-range option values, the largest currents, and twelve devices on 255 idle outlets (0.2 seconds).
- A dump cut at every byte, doubled, replaced during a run, and reached through links, pipes and odd names. The report piped back in. Closed or full outputs, a killed driver, a run paused for 15 seconds, and eight runs at once.
- Dumps of up to 4.5 GB (51 seconds), and 500,000 discards. `--last 1` and `--last 1000000` took at most about 1.3 times as long as no option.

### For the owner to decide
These follow the documents, but could hurt a user. The worst is first. The first three use this dump, in which outlet 4 starts to draw 8001 mA, and L1's outlets then read 1 mA over its total:

    0000: 4D33 0004
    0100: 0001 0002 0003 0001
    sample
    0200: 03E8 1388 1388
    0300: 03E8 1388 1388 0000
    sample
    0200: 2328 1388 1388
    0300: 03E8 1388 1388 1F41

1. **A discard of 1 mA can give a plan that overloads a phase.** `--limit 10000 --add 4000` calls outlet 4 idle, says `Plug 4000 mA into outlet 4 on L1` and exits with 0. L1 would carry 13,000 mA. With `--tolerance 1` it says `No room`. SPEC.md requires this, and the discard is on standard error, but the tolerance is 0 unless it's given. Should a plan come with a warning when samples were discarded?
2. **`--last` can report on old samples as if they were the latest.** With the second sample there 60 times, adding `--last 1` gives that same plan, from sample 1 of 61. The report doesn't show its age. This is the open question in NOTES.md.
3. **A dump that's cut between samples gives an older report, with no message.** Cut before the second `sample`, it gives that plan too, with nothing on standard error. You settled that a dump needs no end marker, but that was before `--last`. Until then a smaller `Accepted samples:` gave a cut away, and now that line just says COUNT.
4. **A thousands comma in `--add` makes two small devices.** On examples/spare.dump, `--limit 10000 --add 1800` says `No room`, while `--add 1,800` plans for 1 mA and 800 mA and exits with 0. The plan's lines do show it. `--add 1,050` is taken too, since leading zeros are allowed.
5. **A repeated `--limit` takes the last value, even if it's higher.** `--limit 9000 --limit 60000` uses 60000, with no message, and the report doesn't print the limit.

The other gaps that the documents name behaved as they say, and you've already accepted them: `--last` hides an earlier peak and equipment that ran earlier, and phases that take turns at 9000 mA average out to `0%`.

## 2027-01-07, at bf34fd3
**One bug was found.** This review looked at the program's surroundings, since the last one covered its sums, its options and the dump's content.

### Bug: a dump that's overwritten while it's read can give an unsafe plan, with no message
**Input.** Two dumps of a day at a sample a second, 4 MB each. Outlet 1 draws 9000 mA on L1 in the last sample of `old`, and in the first sample of `new`. This overwrites one with the other just after the program starts, 150 times:

    setup() { printf '0000: 4D33 0003\n0100: 0001 0002 0003\n'; }
    samples() { for i in $(seq $1); do printf 'sample\n0200: %s 03E8 03E8\n0300: %s 03E8 03E8\n' $2 $2; done; }
    { setup; samples 86399 0000; samples 1 2328; } > old
    { setup; samples 1 2328; samples 86399 0000; } > new
    for wait in $(seq 0 0.0001 0.0149); do
      cp old live
      tmp/main --limit 10000 --add 4000 live &
      sleep $wait; dd if=new of=live bs=1M conv=notrunc status=none; wait
    done | grep -e Plug -e 'No room' | sort | uniq -c

**The right answer** is `No room for this equipment` and exit code 4, or else a refusal with 2. Each dump alone gives `No room`, and at every moment the file holds a sample of 9000 mA.

**What it did.** In about one run in six, it printed `L1: peak 0 mA, headroom 10000 mA, idle outlets 1` and `Plug 4000 mA into outlet 1 on L1`, and exited with 0, with nothing on standard error. L1 would carry 13,000 mA. The report is of the start of `old` and the end of `new`, which the file never held. That's against rule 7 in NOTES.md, and README.md's "The driver is given the whole dump that you named".

**How likely it is.** It's rare: the file has to be overwritten in place, with different samples, while it's being read, which here took milliseconds. A plain `cp new live` gave the same wrong plan in 20 of 20 runs that were paused partway through reading, but in none of 150 that weren't. Replacing the dump with `mv` was always safe.

### What else was tried
All of this gave the right answer or a clear refusal.
- A dump that a logger is appending to, up to 154 MB, by name and on standard input. It's refused as damaged while a sample is half written.
- Input, output and standard error that stall for 70 seconds, blocking or not. All 43,208 discards of one run arrived. A terminal that's narrow or hangs up, and a connection that's reset between samples.
- Six signals, during reading and during sampling. None gave a partial report or left the driver running.
- Running through a link on the PATH, from a deleted folder, with no environment, and without main.foreign. UTF-16 and compressed dumps.
- One core, and a busy machine. A day's dump took 0.6 seconds alone, and at most 6.
- Builds from before `--limit` and before `--last`, on five dumps of up to 263 MB. The output was the same, and the time within about 6%. `--last` added at most about 5%, and little memory.

### For the owner to decide
The last review's five points still stand. These also follow the documents, but could hurt a user. The worst is first.
1. **A sample of all zeros is accepted, so `--last` can show a loaded strip as empty.** A chip that has just restarted might give one. Take one outlet on each phase, a sample with 9000 mA on each, and then a sample of zeros. `--last 1 --limit 10000 --add 4000` says `Plug 4000 mA into outlet 1 on L1`. Without `--last` it says `No room`, though the zeros halve the loads. Should such a sample get a warning?
2. **An outlet whose sensor reads 0 is called idle, even when its phase's total shows otherwise.** If L1's total is 5000 mA and its only outlet reads 0, `--limit 10000 --add 4000` plans for that outlet, with no message. The phase stays within its limit, but the outlet may be in use. NOTES.md lets a total be any amount above its outlets' sum.
3. **If standard error can't be written, nothing shows that samples were discarded.** `tmp/main examples/rack.dump 2>/dev/full` reports on one sample of three, and exits with 0. README.md names this gap. It takes away the only warning in the last review's first two points.
