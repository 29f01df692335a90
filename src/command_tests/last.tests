// What --last leaves out. In moved_dump, a server that draws 3000 mA moves from outlet 4 to outlet
// 6 after the third of five samples.
import server/scenarios { CommandResult, run_command }
import ../helpers { dump_of, sample_lines }
import ../main { four_outlets, glitch, moved_dump, on_test_machine, refusal, spare_dump }
import ../plain_reader { read_plainly }
import ../strip { Phase, Sample }

test "--last bases the loads on the latest samples" with scenarios {
  stdout = """
    Phase     Load  Outlets
    L1     6100 mA  1 4 7
    L2     6000 mA  2 5 8
    L3     6000 mA  3 6 9

    Imbalance: 1%
    Accepted samples: 2

    """
  on_test_machine(() => {
    expect run_command("--last 2 -", input: moved_dump) == CommandResult { stdout }
  })
}

test "the oldest sample that's used counts for peaks and idle outlets, and none before it"
    with scenarios {
  stdout = """
    Phase     Load  Outlets
    L1     7067 mA  1 4 7
    L2     6000 mA  2 5 8
    L3     5000 mA  3 6 9

    Imbalance: 34%
    Accepted samples: 3

    L1: peak 9000 mA, headroom 1000 mA, idle outlets 7
    L2: peak 6100 mA, headroom 3900 mA, idle outlets 5 8
    L3: peak 6000 mA, headroom 4000 mA, idle outlets 9

    """
  on_test_machine(() => {
    expect run_command("--last 3 --limit 10000 -", input: moved_dump) == CommandResult { stdout }
  })
}

test "a plan can use an outlet that was emptied before the latest samples" with scenarios {
  stdout = """
    Phase     Load  Outlets
    L1     6100 mA  1 4 7
    L2     6000 mA  2 5 8
    L3     6000 mA  3 6 9

    Imbalance: 1%
    Accepted samples: 2

    L1: peak 6201 mA, headroom 1799 mA, idle outlets 4 7
    L2: peak 6100 mA, headroom 1900 mA, idle outlets 5 8
    L3: peak 6000 mA, headroom 2000 mA, idle outlets 9

    Plug 1500 mA into outlet 4 on L1
    Plug 1500 mA into outlet 5 on L2
    Plug 1500 mA into outlet 9 on L3
    Imbalance after: 1%

    """
  on_test_machine(() => {
    expect run_command("--last 2 --limit 8000 --add 1500,1500 --add 1500 -", input: moved_dump)
      == CommandResult { stdout }
  })
}

test "with fewer samples than --last asks for, all are used" with scenarios {
  stdout = """
    Phase     Load  Outlets
    L1     7960 mA  1 4 7
    L2     6000 mA  2 5 8
    L3     4200 mA  3 6 9

    Imbalance: 62%
    Accepted samples: 5

    L1: peak 9600 mA, over by 1600 mA, idle outlets 7
    L2: peak 6100 mA, headroom 1900 mA, idle outlets 5 8
    L3: peak 6000 mA, headroom 2000 mA, idle outlets 9

    No room for this equipment

    """
  on_test_machine(() => {
    expect run_command("--last 1000000 --limit 8000 --add 1500,1500,1500 -", input: moved_dump)
      == CommandResult { exit_code: 4, stdout }
  })
}

test "a sample older than those used changes no load, peak, idle outlet or plan" with scenarios {
  // It would raise every load and peak, and leave no outlet idle.
  older = sample_lines([Sample { outlets: [1, 1, 1, 1, 1, 1], totals: [65_535; 3] }])
  (head, some(samples)) = spare_dump.cut_text("sample\n") else panic("the dump has samples")
  dump = "{head}{older.repeat(each(1..=7))}sample\n{samples}"
  on_test_machine(() => {
    without = run_command("--limit 10000 --add 1500,1000 -", input: spare_dump)
    expect without.exit_code == 0
    expect run_command("--last 3 --limit 10000 --add 1500,1000 -", input: dump) == without
  })
}

test "a discard before the latest samples is still explained" with scenarios {
  var moved = read_plainly(moved_dump) else panic("the example is sound")
  l2_too_low = Sample {
    outlets: [6000, 6000, 3000, 3000, 0, 0, 0, 0, 0],
    totals: [9000, 5100, 3000],
  }

  moved.samples.insert(1, l2_too_low)
  dump = dump_of(moved.wiring, moved.samples)
  stdout = """
    Phase     Load  Outlets
    L1     6201 mA  1 4 7
    L2     6100 mA  2 5 8
    L3     6000 mA  3 6 9

    Imbalance: 3%
    Accepted samples: 1

    """
  stderr = "phase-readout: sample 2 discarded: L2's outlets add up to 6000 mA,"
    + " over its total of 5100 mA plus 50 mA\n"
  on_test_machine(() => {
    expect run_command("--tolerance 50 --last 1 -", input: dump) == CommandResult { stdout, stderr }
  })
}

test "a discard among the latest samples doesn't count toward --last" with scenarios {
  discarded = sample_lines([Sample { outlets: List.filled(9, 1), totals: [65_535, 65_535, 0] }])
  dump =
    each(moved_dump + discarded.repeat(2), moved_dump.replace("sample\n", discarded + "sample\n"))
  options = "--last 2 --limit 8000 --add 1500,1500"
  on_test_machine(() => {
    without = run_command("{options} -", input: moved_dump)
    result = run_command("{options} -", input: dump)
    expect without.exit_code == 0 and result.exit_code == 0
    expect result.stdout == without.stdout
    expect result.stderr != ""
      and result.stderr == run_command("--limit 8000 -", input: dump).stderr
  })
}

test "damage before the latest samples still refuses the dump" with scenarios {
  dump = moved_dump.replace("0300: 1770", "0300: 17G0")
  on_test_machine(() => {
    expect run_command("--last 1 -", input: dump)
      == refusal(2, "line 8: register 0300 needs four hex digits")
  })
}

test "with no accepted sample, --last gives the same messages and exits with 1" with scenarios {
  dump = dump_of(four_outlets, List.filled(each(0, 2), glitch))
  on_test_machine(() => {
    result = run_command("--last 1 -", input: dump)
    expect result.exit_code == 1 and result == run_command("-", input: dump)
  })
}

test "--last says when the dump has no samples" with scenarios {
  on_test_machine(() => {
    expect run_command("--last 5 -", input: dump_of([:l1, :l2, :l3], []))
      == refusal(1, "the dump has no samples")
  })
}
