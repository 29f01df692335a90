// These tests, and those in command_tests/, run the real main and the real C driver on a simulated
// machine. This file has what they share, and the tests of a plain run and of README.md.
import server/scenarios { CommandResult, run_command, start_command, write_file }
import ./helpers { dump_of, sample_lines }
import ./strip { Sample, Wiring }

const readme: Str = embed "../README.md"
pub const rack_dump: Str = embed "../examples/rack.dump"
pub const spare_dump: Str = embed "../examples/spare.dump"
pub const moved_dump: Str = embed "../examples/moved.dump"

pub const four_outlets: Wiring = [:l1, :l2, :l3, :l1]

// L1's outlets add up to 10 mA more than its total.
pub const over_by_10 = Sample { outlets: [1000, 1000, 900, 110], totals: [1100, 1000, 900] }

// L3 reads 0 mA, though its outlet draws 900.
pub const glitch = Sample { outlets: [1000, 1000, 900, 0], totals: [65_535, 1000, 0] }

pub const over_by_10_report = """
  Phase     Load  Outlets
  L1     1100 mA  1 4
  L2     1000 mA  2
  L3      900 mA  3

  Imbalance: 20%
  Accepted samples: 1

  """

// Lets the scene run the command. The machine has one file, "strip", whose one sample is accepted
// with a tolerance of 10.
pub fn on_test_machine(scene: fn()) {
  scenarios.run(
    main,
    autostart: false,
    files: [("strip", dump_of(four_outlets, [over_by_10]))],
    scene,
  )
}

pub fn refusal(exit_code: u8, message: Str) -> CommandResult {
  CommandResult { exit_code, stderr: "phase-readout: {message}\n" }
}

pub fn expect_wrong_option(arguments: Str, option: Str) {
  on_test_machine(() => {
    result = run_command("-t 10 {arguments} strip")
    expect result.exit_code == 2 and result.stdout == "" and result.stderr.contains(option)
  })
}

test "a dump is read from a file or from standard input" with scenarios {
  on_test_machine(() => {
    expect run_command("--tolerance 10 strip") == CommandResult { stdout: over_by_10_report }
    expect run_command("-t 10 -", input: dump_of(four_outlets, [over_by_10]))
      == CommandResult { stdout: over_by_10_report }
  })
}

test "each load is rounded down, and a phase with no outlets has one too" with scenarios {
  dump = dump_of(
    [:l3, :l1, :l1, :l3],
    [
      Sample { outlets: [1200, 2000, 2001, 1300], totals: [4001, 700, 2500] },
      Sample { outlets: [1300, 2000, 2002, 1300], totals: [4002, 701, 2600] },
    ],
  )
  stdout = """
    Phase     Load  Outlets
    L1     4001 mA  2 3
    L2      700 mA  none
    L3     2550 mA  1 4

    Imbalance: 136%
    Accepted samples: 2

    """
  on_test_machine(() => {
    expect run_command("-", input: dump) == CommandResult { stdout }
  })
}

test "a dump may mix its line ends, and give its registers in any order" with scenarios {
  dump = "# rack 7\r\n0100: 0003 0002 0001 # wiring\r0000:\t4d33 0003\n\n"
    + "  sample # noon\r0301: 2710 2710\r\n0300: 2774\n0200: 2710 2710 2774"
  stdout = """
    Phase      Load  Outlets
    L1     10000 mA  3
    L2     10000 mA  2
    L3     10100 mA  1

    Imbalance: <1%
    Accepted samples: 1

    """
  on_test_machine(() => {
    expect run_command("-", input: dump) == CommandResult { stdout }
  })
}

test "a comment doesn't hide the samples after it, where lines end with CR alone" with scenarios {
  capture = "# the second capture\n" + sample_lines([over_by_10, over_by_10])
  dump = dump_of(four_outlets, [over_by_10]) + capture.replace("\n", "\r")
  on_test_machine(() => {
    result = run_command("-t 10 -", input: dump)
    expect result.exit_code == 0 and result.stdout.ends_with("\nAccepted samples: 3\n")
  })
}

test "with no accepted sample there's no report" with scenarios {
  on_test_machine(() => {
    expect run_command("-", input: dump_of(four_outlets, []))
      == refusal(1, "the dump has no samples")
    expect run_command("strip") == CommandResult {
      exit_code: 1,
      stderr: "phase-readout: sample 1 discarded: L1's outlets add up to 1110 mA,"
        + " over its total of 1100 mA plus 0 mA\nphase-readout: every sample was discarded\n",
    }
  })
}

test "a missing or damaged dump gives no report" with scenarios {
  on_test_machine(() => {
    expect run_command("absent") == refusal(2, "\"absent\": no such file or folder")
    expect run_command(
      "-t 10 -",
      input: dump_of(four_outlets, [over_by_10]) + "sample\n0200: 044C 03",
    ) == refusal(2, "line 7: register 0201 needs four hex digits")
  })
}

test "damage after a discarded sample is all that's reported" with scenarios {
  on_test_machine(() => {
    expect run_command("-t 10 -", input: dump_of(four_outlets, [glitch, over_by_10]) + "sample\n")
      == refusal(2, "line 9: register 0200 (a phase's total) is missing")
  })
}

test "a report that can't be written is an error" with scenarios {
  on_test_machine(() => {
    process = start_command("-t 10 strip")
    process.close_output()
    expect process.wait_for_exit(1m) == 3
  })
}

test "README.md's examples give what they show" with scenarios {
  (options, name, dump) = each(
    ("--tolerance 50", "rack", rack_dump),
    ("--limit 10000 --add 1500", "spare", spare_dump),
    ("--last 2 --limit 8000", "moved", moved_dump),
  )
  on_test_machine(() => {
    write_file("examples/{name}.dump", dump)
    result = run_command("{options} examples/{name}.dump")
    shown = (result.stderr + result.stdout).lines()
      .map(line => if line == "" { "\n" } else { "    {line}\n" })
    expect result.exit_code == 0
    expect readme.contains("{options} examples/{name}.dump\n{shown.join("")}\n")
  })
}

test "the imbalance is that of the printed loads, and not of any one sample" with scenarios {
  (first, second): ([u16; 3], [u16; 3]) =
    each(([3000, 1000, 2000], [1000, 3000, 2000]), ([1000, 1000, 1001], [1000, 1000, 1000]))
  samples = [first, second].map(totals => Sample { outlets: [0], totals })
  on_test_machine(() => {
    result = run_command("-", input: dump_of([:l1], samples))
    expect result.stdout.ends_with("\nImbalance: 0%\nAccepted samples: 2\n")
  })
}
