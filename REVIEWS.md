# Reviews

## 2027-01-07, at 02ed5e1
**No bug was found in the program's answers.** One figure in README.md was wrong: it said that a run needs about twice the dump's size in memory, and it needs three times. A dump of 985 MB took 2,955 MB of the machine's memory, counting shared pages once, and dumps of 77 MB to 4.5 GB were alike. README.md now says three.

### What was tried
- 5,000 random strips of 1 to 256 outlets, against a new model written from the documents. They mixed all of the options, ties, discards at the tolerance's edge, comments and line ends. Standard output, standard error and the exit code all matched.
- Odd and out-of-range option values, the largest currents, and twelve devices on 255 idle outlets (0.2 seconds).
- A dump cut at every byte, doubled, replaced during a run, and reached through links, pipes and odd names. The report piped back in. Closed or full outputs, a killed driver, a run paused for 15 seconds, and eight runs at once.
- Dumps of up to 4.5 GB (51 seconds), and 500,000 discards. `--last 1` and `--last 1000000` took at most about 1.3 times as long as no option.

### For the owner to decide
These follow the documents, but could hurt a user. The worst is first. The first three use this dump, in which outlet 4 starts to draw 8001 mA, and L1's outlets then read 1 mA over its total:

    0000: 4D33 0004
    0100: 0001 0002 0003 0001
    sample
    0200: 03E8 1388 1388
    0300: 03E8 1388 1388 0000
    sample
    0200: 2328 1388 1388
    0300: 03E8 1388 1388 1F41

1. **A discard of 1 mA can give a plan that overloads a phase.** `--limit 10000 --add 4000` calls outlet 4 idle, says `Plug 4000 mA into outlet 4 on L1` and exits with 0. L1 would carry 13,000 mA. With `--tolerance 1` it says `No room`. SPEC.md requires this, and the discard is on standard error, but the tolerance is 0 unless it's given. Should a plan come with a warning when samples were discarded?
2. **`--last` can report on old samples as if they were the latest.** With the second sample there 60 times, adding `--last 1` gives that same plan, from sample 1 of 61. The report doesn't show its age. This is the open question in NOTES.md.
3. **A dump that's cut between samples gives an older report, with no message.** Cut before the second `sample`, it gives that plan too, with nothing on standard error. You settled that a dump needs no end marker, but that was before `--last`. Until then a smaller `Accepted samples:` gave a cut away, and now that line just says COUNT.
4. **A thousands comma in `--add` makes two small devices.** On examples/spare.dump, `--limit 10000 --add 1800` says `No room`, while `--add 1,800` plans for 1 mA and 800 mA and exits with 0. The plan's lines do show it. `--add 1,050` is taken too, since leading zeros are allowed.
5. **A repeated `--limit` takes the last value, even if it's higher.** `--limit 9000 --limit 60000` uses 60000, with no message, and the report doesn't print the limit.

The other gaps that the documents name behaved as they say, and you've already accepted them: `--last` hides an earlier peak and equipment that ran earlier, and phases that take turns at 9000 mA average out to `0%`.
