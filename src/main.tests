// These tests run the real main, and the real C driver, on a simulated machine.
import server/scenarios { CommandResult, run_command, start_command }

const setup = "0000: 4D33 0004\n0100: 0001 0002 0003 0001\n"

// The phases read 1100, 1000 and 900 mA, and L1's outlets add up to 1110.
const close = "sample\n0200: 044C 03E8 0384\n0300: 03E8 03E8 0384 006E\n"

// L3 reads 0 mA, though its outlet draws 900.
const glitch = "sample\n0200: FFFF 03E8 0000\n0300: 03E8 03E8 0384 0000\n"

const close_report = """
  Phase     Load  Outlets
  L1     1100 mA  1 4
  L2     1000 mA  2
  L3      900 mA  3

  Imbalance: 20%
  Accepted samples: 1

  """

fn with_tool(scene: fn()) {
  scenarios.run(main, autostart: false, files: [("strip", setup + close)], scene)
}

fn refusal(exit_code: u8, message: Str) -> CommandResult {
  CommandResult { exit_code, stderr: "phase-readout: {message}\n" }
}

test "a dump is read from a file or from standard input" with scenarios {
  with_tool(() => {
    expect run_command("--tolerance 10 strip") == CommandResult { stdout: close_report }
    expect run_command("-t 10 -", input: setup + close) == CommandResult { stdout: close_report }
  })
}

test "a discarded sample is explained, and leaves the report as it was" with scenarios {
  with_tool(() => {
    expect run_command("-t 10 -", input: setup + glitch + close) == CommandResult {
      stdout: close_report,
      stderr: "phase-readout: sample 1 discarded: L3's outlets add up to 900 mA,"
        + " over its total of 0 mA plus 10 mA\n",
    }
  })
}

test "with no accepted sample there's no report" with scenarios {
  with_tool(() => {
    expect run_command("-", input: setup) == refusal(1, "the dump has no samples")
    expect run_command("strip") == CommandResult {
      exit_code: 1,
      stderr: "phase-readout: sample 1 discarded: L1's outlets add up to 1110 mA,"
        + " over its total of 1100 mA plus 0 mA\nphase-readout: every sample was discarded\n",
    }
  })
}

test "a missing or damaged dump gives no report" with scenarios {
  with_tool(() => {
    expect run_command("absent") == refusal(2, "\"absent\": no such file or folder")
    expect run_command("-t 10 -", input: setup + close + "sample\n0200: 044C 03")
      == refusal(2, "line 7: register 0201 needs four hex digits")
  })
}

test "a tolerance must be a whole number that isn't negative" with scenarios {
  tolerance = each("-1", "1.5", "lots", "9223372036854775808")
  with_tool(() => {
    result = run_command("--tolerance {tolerance} strip")
    expect result.exit_code == 2 and result.stdout == "" and result.stderr.contains("--tolerance")
  })
}

test "a report that can't be written is an error" with scenarios {
  with_tool(() => {
    process = start_command("-t 10 strip")
    process.close_output()
    expect process.wait_for_exit(1m) == 3
  })
}
