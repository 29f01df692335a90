// The peaks, headroom and idle outlets that --limit shows, and the plans that --add makes.
import server/scenarios { CommandResult, run_command, start_command }
import ../helpers { dump_of, sample_lines, samples_drawing }
import ../main { four_outlets, on_test_machine, over_by_10, refusal, spare_dump }
import ../strip { Phase, Sample }

test "a limit shows each phase's peak, headroom and idle outlets" with scenarios {
  // The second sample is discarded. It has L3's highest total, and uses outlets 4 and 6.
  dump = dump_of(
    [:l1, :l1, :l2, :l2, :l3, :l3, :l2],
    [
      Sample { outlets: [2200, 2040, 3600, 0, 5000, 0, 0], totals: [4200, 3600, 5000] },
      Sample { outlets: [2200, 2000, 3000, 600, 8000, 1000, 0], totals: [4200, 100, 9000] },
      Sample { outlets: [4100, 0, 5100, 0, 3000, 0, 0], totals: [4100, 5100, 3000] },
    ],
  )
  on_test_machine(() => {
    result = run_command("--tolerance 50 --limit 5000 -", input: dump)
    expect result.exit_code == 0 and result.stderr.contains("sample 2 discarded")
    expect result.stdout == """
      Phase     Load  Outlets
      L1     4150 mA  1 2
      L2     4350 mA  3 4 7
      L3     4000 mA  5 6

      Imbalance: 8%
      Accepted samples: 2

      L1: peak 4240 mA, headroom 760 mA, idle outlets none
      L2: peak 5100 mA, over by 100 mA, idle outlets 4 7
      L3: peak 5000 mA, headroom 0 mA, idle outlets 6

      """
  })
}

test "a device avoids the lightest phase if its peak leaves no room" with scenarios {
  stdout = """
    Phase     Load  Outlets
    L1     9000 mA  1 4
    L2     8500 mA  2 5
    L3     4200 mA  3 6

    Imbalance: 66%
    Accepted samples: 3

    L1: peak 9000 mA, headroom 1000 mA, idle outlets 4
    L2: peak 8500 mA, headroom 1500 mA, idle outlets 5
    L3: peak 8600 mA, headroom 1400 mA, idle outlets 6

    Plug 1500 mA into outlet 5 on L2
    Imbalance after: 75%

    """
  on_test_machine(() => {
    expect run_command("--limit 10000 --add 1500 -", input: spare_dump) == CommandResult { stdout }
  })
}

test "devices fill two phases exactly, while the third is over" with scenarios {
  dump = dump_of(
    [:l1, :l1, :l1, :l1, :l2, :l2, :l2, :l2, :l3, :l3],
    [Sample { outlets: [4000, 0, 0, 0, 4000, 0, 0, 0, 10_500, 0], totals: [4000, 4000, 10_500] }],
  )
  stdout = """
    Phase      Load  Outlets
    L1      4000 mA  1 2 3 4
    L2      4000 mA  5 6 7 8
    L3     10500 mA  9 10

    Imbalance: 105%
    Accepted samples: 1

    L1: peak 4000 mA, headroom 6000 mA, idle outlets 2 3 4
    L2: peak 4000 mA, headroom 6000 mA, idle outlets 6 7 8
    L3: peak 10500 mA, over by 500 mA, idle outlets 10

    Plug 3000 mA into outlet 2 on L1
    Plug 3000 mA into outlet 3 on L1
    Plug 2000 mA into outlet 6 on L2
    Plug 2000 mA into outlet 7 on L2
    Plug 2000 mA into outlet 8 on L2
    Imbalance after: 4%

    """
  on_test_machine(() => {
    expect run_command("--limit 10000 --add 3000,3000,2000,2000,2000 -", input: dump)
      == CommandResult { stdout }
  })
}

test "with no room for every device, none is placed and the exit code is 4" with scenarios {
  dump = dump_of(
    [:l1, :l1, :l2, :l3, :l3],
    [Sample { outlets: [2000, 0, 1000, 7500, 0], totals: [2000, 1000, 7500] }],
  )
  stdout = """
    Phase     Load  Outlets
    L1     2000 mA  1 2
    L2     1000 mA  3
    L3     7500 mA  4 5

    Imbalance: 185%
    Accepted samples: 1

    L1: peak 2000 mA, headroom 6000 mA, idle outlets 2
    L2: peak 1000 mA, headroom 7000 mA, idle outlets none
    L3: peak 7500 mA, headroom 500 mA, idle outlets 5

    No room for this equipment

    """
  on_test_machine(() => {
    expect run_command("--limit 8000 --add 600,600 -", input: dump)
      == CommandResult { exit_code: 4, stdout }
  })
}

test "a tie goes by the phases' numbers, and not the outlets'" with scenarios {
  dump = dump_of(
    [:l3, :l2, :l1, :l3, :l2, :l1],
    [Sample { outlets: [3000, 3000, 3000, 0, 0, 0], totals: [3000, 3000, 3000] }],
  )
  stdout = """
    Phase     Load  Outlets
    L1     3000 mA  3 6
    L2     3000 mA  2 5
    L3     3000 mA  1 4

    Imbalance: 0%
    Accepted samples: 1

    L1: peak 3000 mA, headroom 13000 mA, idle outlets 6
    L2: peak 3000 mA, headroom 13000 mA, idle outlets 5
    L3: peak 3000 mA, headroom 13000 mA, idle outlets 4

    Plug 1001 mA into outlet 6 on L1
    Plug 1000 mA into outlet 5 on L2
    Plug 1000 mA into outlet 4 on L3
    Imbalance after: <1%

    """
  on_test_machine(() => {
    expect run_command("--limit 16000 --add 1001,1000,1000 -", input: dump)
      == CommandResult { stdout }
  })
}

test "twelve devices get the most even plan" with scenarios {
  idle = List.filled(18, u16(0))
  devices = "2400,2400,1800,1800,1500,1200,900,900,700,500,400,200"
  dump = dump_of(List.filled_by(24, outlet => Phase.all[outlet % 3]), [
    Sample { outlets: [2100, 1500, 900, 1900, 1300, 800] + idle, totals: [4000, 2800, 1700] },
    Sample { outlets: [2500, 1500, 1100, 1900, 1700, 800] + idle, totals: [4400, 3200, 1900] },
  ])
  stdout = """
    Phase     Load  Outlets
    L1     4200 mA  1 4 7 10 13 16 19 22
    L2     3000 mA  2 5 8 11 14 17 20 23
    L3     1800 mA  3 6 9 12 15 18 21 24

    Imbalance: 80%
    Accepted samples: 2

    L1: peak 4400 mA, headroom 8400 mA, idle outlets 7 10 13 16 19 22
    L2: peak 3200 mA, headroom 9600 mA, idle outlets 8 11 14 17 20 23
    L3: peak 1900 mA, headroom 10900 mA, idle outlets 9 12 15 18 21 24

    Plug 2400 mA into outlet 7 on L1
    Plug 2400 mA into outlet 8 on L2
    Plug 1800 mA into outlet 11 on L2
    Plug 1800 mA into outlet 9 on L3
    Plug 1500 mA into outlet 12 on L3
    Plug 1200 mA into outlet 15 on L3
    Plug 900 mA into outlet 10 on L1
    Plug 900 mA into outlet 18 on L3
    Plug 700 mA into outlet 14 on L2
    Plug 500 mA into outlet 21 on L3
    Plug 400 mA into outlet 13 on L1
    Plug 200 mA into outlet 24 on L3
    Imbalance after: 0%

    """
  on_test_machine(() => {
    expect run_command("--limit 12800 --add {devices} -", input: dump) == CommandResult { stdout }
  })
}

test "the largest device fits beside a peak that's more than a register holds" with scenarios {
  dump = dump_of(
    [:l1, :l1, :l2, :l3],
    [Sample { outlets: [40_000, 40_000, 0, 0], totals: [65_535, 0, 1] }],
  )
  stdout = """
    Phase      Load  Outlets
    L1     65535 mA  1 2
    L2         0 mA  3
    L3         1 mA  4

    Imbalance: 299%
    Accepted samples: 1

    L1: peak 80000 mA, over by 14465 mA, idle outlets none
    L2: peak 0 mA, headroom 65535 mA, idle outlets 3
    L3: peak 1 mA, headroom 65534 mA, idle outlets 4

    Plug 65535 mA into outlet 3 on L2
    Imbalance after: 149%

    """
  on_test_machine(() => {
    expect run_command("--tolerance 20000 --limit 65535 --add 65535 -", input: dump)
      == CommandResult { stdout }
  })
}

test "a discarded sample changes no peak, idle outlet or plan" with scenarios {
  // It would raise every peak, and leave no outlet idle.
  discarded = sample_lines([Sample { outlets: [1, 1, 1, 1, 1, 1], totals: [65_535, 65_535, 0] }])
  dump = each(spare_dump + discarded, spare_dump.replace("sample\n", discarded + "sample\n"))
  on_test_machine(() => {
    without = run_command("--limit 10000 --add 1500,1000 -", input: spare_dump)
    result = run_command("--limit 10000 --add 1500,1000 -", input: dump)
    expect without.exit_code == 0 and result.exit_code == 0
    expect result.stdout == without.stdout and result.stderr.contains("discarded")
  })
}

test "what a dump can't show gives a plan with no message, as README.md warns" with scenarios {
  loaded = Sample { outlets: [9000, 9000, 9000], totals: [9000, 9000, 9000] }
  zeros = Sample { outlets: [0, 0, 0], totals: [0, 0, 0] }
  stuck_sensor = Sample { outlets: [0, 9000, 9000], totals: [5000, 9000, 9000] }
  whole = dump_of(Phase.all, samples_drawing([0, 9000]))
  cut_short = whole[..whole.size - sample_lines(samples_drawing([9000])).size]
  dump: Text =
    each(cut_short, dump_of(Phase.all, [loaded, zeros]), dump_of(Phase.all, [stuck_sensor]))
  on_test_machine(() => {
    result = run_command("--last 1 --limit 10000 --add 4000 -", input: dump)
    expect result.exit_code == 0 and result.stderr == ""
    expect result.stdout.contains("\nPlug 4000 mA into outlet 1 on L1\n")
  })
}

test "the other failures keep their exit codes where there's no room" with scenarios {
  options = "-t 10 --limit 1 --add 65535"
  on_test_machine(() => {
    expect run_command("{options} strip").exit_code == 4
    expect run_command("{options} -", input: dump_of(four_outlets, []))
      == refusal(1, "the dump has no samples")
    expect run_command("{options} -", input: dump_of(four_outlets, [over_by_10]) + "sample\n")
      == refusal(2, "line 6: register 0200 (a phase's total) is missing")

    process = start_command("{options} strip")
    process.close_output()
    expect process.wait_for_exit(1m) == 3
  })
}
