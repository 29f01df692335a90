// These tests run the real main, and the real C driver, on a simulated machine.
import server/scenarios { CommandResult, run_command, start_command }
import ./strip { Phase }

const setup = "0000: 4D33 0004\n0100: 0001 0002 0003 0001\n"

// The phases read 1100, 1000 and 900 mA, and L1's outlets add up to 1110.
const close = "sample\n0200: 044C 03E8 0384\n0300: 03E8 03E8 0384 006E\n"

// L3 reads 0 mA, though its outlet draws 900.
const glitch = "sample\n0200: FFFF 03E8 0000\n0300: 03E8 03E8 0384 0000\n"

const close_report = """
  Phase     Load  Outlets
  L1     1100 mA  1 4
  L2     1000 mA  2
  L3      900 mA  3

  Imbalance: 20%
  Accepted samples: 1

  """

fn with_tool(scene: fn()) {
  scenarios.run(main, autostart: false, files: [("strip", setup + close)], scene)
}

fn refusal(exit_code: u8, message: Str) -> CommandResult {
  CommandResult { exit_code, stderr: "phase-readout: {message}\n" }
}

test "a dump is read from a file or from standard input" with scenarios {
  with_tool(() => {
    expect run_command("--tolerance 10 strip") == CommandResult { stdout: close_report }
    expect run_command("-t 10 -", input: setup + close) == CommandResult { stdout: close_report }
  })
}

test "a discarded sample is explained, and leaves the report as it was" with scenarios {
  with_tool(() => {
    expect run_command("-t 10 -", input: setup + glitch + close) == CommandResult {
      stdout: close_report,
      stderr: "phase-readout: sample 1 discarded: L3's outlets add up to 900 mA,"
        + " over its total of 0 mA plus 10 mA\n",
    }
  })
}

test "with no accepted sample there's no report" with scenarios {
  with_tool(() => {
    expect run_command("-", input: setup) == refusal(1, "the dump has no samples")
    expect run_command("strip") == CommandResult {
      exit_code: 1,
      stderr: "phase-readout: sample 1 discarded: L1's outlets add up to 1110 mA,"
        + " over its total of 1100 mA plus 0 mA\nphase-readout: every sample was discarded\n",
    }
  })
}

test "a missing or damaged dump gives no report" with scenarios {
  with_tool(() => {
    expect run_command("absent") == refusal(2, "\"absent\": no such file or folder")
    expect run_command("-t 10 -", input: setup + close + "sample\n0200: 044C 03")
      == refusal(2, "line 7: register 0201 needs four hex digits")
  })
}

test "a tolerance must be a whole number that isn't negative" with scenarios {
  tolerance = each("-1", "1.5", "lots", "9223372036854775808")
  with_tool(() => {
    result = run_command("--tolerance {tolerance} strip")
    expect result.exit_code == 2 and result.stdout == "" and result.stderr.contains("--tolerance")
  })
}

test "a report that can't be written is an error" with scenarios {
  with_tool(() => {
    process = start_command("-t 10 strip")
    process.close_output()
    expect process.wait_for_exit(1m) == 3
  })
}

// Generated readings are small, so that ties, idle phases and near misses are common.
type Small = Int where 0 <= it <= 12
data Reading { outlets: [Small; 4], totals: [Small; 3] }

// Works out the report's words from SPEC.md, with none of the program's code.
fn model_report(wiring: [Phase; 4], readings: [Reading], tolerance: Int) -> Text {
  outlets_of = [0, 1, 2].map(phase => [0, 1, 2, 3].filter(n => Int(wiring[n]) == phase))
  kept = readings.filter(reading => [0, 1, 2].all(phase => {
    outlets_of[phase].sum(n => Int(reading.outlets[n])) <= reading.totals[phase] + tolerance
  }))

  if kept.is_empty() { return "" }

  loads = [0, 1, 2].map(phase => kept.sum(reading => Int(reading.totals[phase])) / kept.size)
  var words = "Phase Load Outlets"
  for phase, load in loads {
    words.add(" L{phase + 1} {load} mA")
    for n in outlets_of[phase] { words.add(" {n + 1}") }
    if outlets_of[phase].is_empty() { words.add(" none") }
  }

  // Count up for as long as that many means fit in 100 times the spread.
  spread = loads.sorted()[2] - loads.sorted()[0]
  var percent = 0
  while spread > 0 and (percent + 1) * loads.sum() <= 3 * 100 * spread { percent += 1 }
  "{words} Imbalance: {percent}% Accepted samples: {kept.size}"
}

test "the report matches a simple model" (
  wiring: [Phase; 4],
  readings: List<Reading>,
  tolerance: Small,
) with scenarios {
  var dump = "0000: 4D33 0004\n0100: {wiring.map(phase => (Int(phase) + 1).hex(4)).join(" ")}\n"
  for reading in readings {
    dump.add("sample\n0200: {reading.totals.map(total => total.hex(4)).join(" ")}\n")
    dump.add("0300: {reading.outlets.map(outlet => outlet.hex(4)).join(" ")}\n")
  }

  expected = model_report(wiring, readings, tolerance)
  with_tool(() => {
    result = run_command("-t {tolerance} -", input: dump)
    expect result.stdout.words().list().join(" ") == expected
    expect result.exit_code == if expected == "" { 1 } else { 0 }
  })
}
