// The discards and the warning on standard error, and what happens if they're lost.
import unix { Stderr }
import server/scenarios { CommandResult, run_command }
import ../helpers { dump_of }
import ../main { four_outlets, glitch, on_test_machine, over_by_10, over_by_10_report, rack_dump }
import ../strip { Phase, Sample }

test "a discarded sample is explained, and leaves the report as it was" with scenarios {
  on_test_machine(() => {
    expect run_command("-t 10 -", input: dump_of(four_outlets, [glitch, over_by_10]))
      == CommandResult {
        stdout: over_by_10_report,
        stderr: "phase-readout: sample 1 discarded: L3's outlets add up to 900 mA,"
          + " over its total of 0 mA plus 10 mA\n",
      }
  })
}

test "an ordinary tolerance is kept to the milliamp" with scenarios {
  tolerance = each(0, 13, 50, 250, 999, 1000, 5000, 64_534)
  at_limit = Sample { outlets: [u16(1000 + tolerance)], totals: [1000, 1000, 1000] }
  over = Sample { outlets: [u16(1001 + tolerance)], totals: [9000, 1000, 9000] }
  on_test_machine(() => {
    result = run_command("-t {tolerance} -", input: dump_of([:l2], [at_limit, over]))
    expect result.exit_code == 0
    expect result.stdout.ends_with("\nImbalance: 0%\nAccepted samples: 1\n")
    expect result.stderr
      == "phase-readout: sample 2 discarded: L2's outlets add up to"
        + " {1001 + tolerance} mA, over its total of 1000 mA plus {tolerance} mA\n"
  })
}

// Outlet 4 starts to draw 8001 mA, which puts L1's outlets 1 mA over its total.
const outlet_idle = Sample { outlets: [1000, 5000, 5000, 0], totals: [1000, 5000, 5000] }
const outlet_in_use = Sample { outlets: [1000, 5000, 5000, 8001], totals: [9000, 5000, 5000] }

// What standard error holds if the samples with these numbers are outlet_in_use.
fn warned(numbers: [Int], sample_count: Int, latest_accepted: Int) -> Text {
  discards = numbers.map(
    number => "phase-readout: sample {number} discarded: L1's outlets add up to 9001 mA,"
      + " over its total of 9000 mA plus 0 mA\n"
  )

  "{discards.join("")}phase-readout: warning: discarded {numbers.size} of {sample_count} samples,"
    + " so a peak may be higher and an idle outlet in use;"
    + " the latest accepted is sample {latest_accepted}\n"
}

test "a plan that leaves out a discarded load comes with a warning" with scenarios {
  (option, discard_count) = each(("", 1), ("--last 1", 60))
  stdout = """
    Phase     Load  Outlets
    L1     1000 mA  1 4
    L2     5000 mA  2
    L3     5000 mA  3

    Imbalance: 109%
    Accepted samples: 1

    L1: peak 1000 mA, headroom 9000 mA, idle outlets 4
    L2: peak 5000 mA, headroom 5000 mA, idle outlets none
    L3: peak 5000 mA, headroom 5000 mA, idle outlets none

    Plug 4000 mA into outlet 4 on L1
    Imbalance after: 0%

    """
  stderr = warned(List.filled_by(discard_count, index => index + 2), discard_count + 1, 1)
  dump = dump_of(four_outlets, [outlet_idle] + List.filled(discard_count, outlet_in_use))
  on_test_machine(() => {
    expect run_command("{option} --limit 10000 --add 4000 -", input: dump)
      == CommandResult { stdout, stderr }
  })
}

test "the warning's numbers are of the whole dump, and it needs no --add" with scenarios {
  third = Sample { outlets: [1200, 5000, 5000, 0], totals: [1200, 5000, 5000] }
  dump = dump_of(four_outlets, [outlet_in_use, outlet_idle, third, outlet_in_use, outlet_in_use])
  on_test_machine(() => {
    result = run_command("--last 1 --limit 10000 -", input: dump)
    expect result.exit_code == 0 and result.stderr == warned([1, 4, 5], 5, 3)
    expect result.stdout
      == run_command("--limit 10000 -", input: dump_of(four_outlets, [third])).stdout
  })
}

test "the warning leaves the exit code at 4 where there's no room" with scenarios {
  dump = dump_of(four_outlets, [outlet_in_use, outlet_in_use, outlet_idle])
  on_test_machine(() => {
    result = run_command("--limit 4999 --add 4000 -", input: dump)
    expect result.exit_code == 4 and result.stderr == warned([1, 2], 3, 3)
    expect result.stdout.ends_with("\nNo room for this equipment\n")
  })
}

test "there's no warning if no sample is discarded, or if all are" with scenarios {
  options = "--limit 10000 --add 4000"
  both = dump_of(four_outlets, [outlet_idle, outlet_in_use])
  only_in_use = dump_of(four_outlets, [outlet_in_use])
  on_test_machine(() => {
    tolerated = run_command("--tolerance 1 {options} -", input: both)
    expect tolerated.exit_code == 4 and tolerated.stderr == ""
    expect run_command("{options} -", input: only_in_use) == run_command("-", input: only_in_use)
  })
}

test "with a limit, a dump whose samples are all discarded still exits with 1" with scenarios {
  dump = dump_of(
    [:l1, :l2, :l3],
    [
      Sample { outlets: [1000, 1001, 1002], totals: [1000, 1000, 1000] },
      Sample { outlets: [1000, 1000, 900], totals: [1000, 1000, 0] },
    ],
  )
  stderr = """
    phase-readout: sample 1 discarded: L2's outlets add up to 1001 mA, over its total of 1000 mA plus 0 mA
    phase-readout: sample 2 discarded: L3's outlets add up to 900 mA, over its total of 0 mA plus 0 mA
    phase-readout: every sample was discarded

    """
  on_test_machine(() => {
    expect run_command("--limit 10000 -", input: dump) == CommandResult { exit_code: 1, stderr }
  })
}

test "if the discards can't be written, there's no report" with scenarios {
  on_test_machine(() => {
    Stderr.write.answer_next(:failed(:full))
    result = run_command("-", input: rack_dump)
    expect result.exit_code == 3 and result.stdout == ""
  })
}

test "whichever line of standard error is lost, no report is printed" with scenarios {
  samples = List.filled_by(each(0..=3), _ => each(outlet_idle, outlet_in_use))
  dump = dump_of(four_outlets, samples) + each("", "damage\n")
  options = each("", "--limit 10000", "--last 1 --limit 4999 --add 4000")
  lost_line = each(0..=3)
  on_test_machine(() => {
    usual = run_command("{options} -", input: dump)
    for _ in 0..lost_line { Stderr.write.answer_next(:done) }
    Stderr.write.answer_next(:failed(:full))
    result = run_command("{options} -", input: dump)
    if usual.exit_code is 0 | 4 and lost_line < usual.stderr.count("\n") {
      expect result.exit_code == 3 and result.stdout == ""
    } else {
      expect result.exit_code == usual.exit_code and result.stdout == usual.stdout
    }
  })
}
