// These tests run the real main, and the real C driver, on a simulated machine.
import file_details
import random { Rng }
import sim
import server/scenarios { CommandResult, main_host, run_command, start_command, write_file }
import ./command_tests/model { model_result }
import ./helpers { dump_of, sample_lines, samples_drawing }
import ./strip { Phase, Sample, Wiring }

const readme: Str = embed "../README.md"
pub const rack_dump: Str = embed "../examples/rack.dump"
pub const spare_dump: Str = embed "../examples/spare.dump"
pub const moved_dump: Str = embed "../examples/moved.dump"

pub const four_outlets: Wiring = [:l1, :l2, :l3, :l1]

// L1's outlets add up to 10 mA more than its total.
pub const over_by_10 = Sample { outlets: [1000, 1000, 900, 110], totals: [1100, 1000, 900] }

// L3 reads 0 mA, though its outlet draws 900.
pub const glitch = Sample { outlets: [1000, 1000, 900, 0], totals: [65_535, 1000, 0] }

pub const over_by_10_report = """
  Phase     Load  Outlets
  L1     1100 mA  1 4
  L2     1000 mA  2
  L3      900 mA  3

  Imbalance: 20%
  Accepted samples: 1

  """

// Lets the scene run the command. The machine has one file, "strip", whose one sample is accepted
// with a tolerance of 10.
pub fn on_test_machine(scene: fn()) {
  scenarios.run(
    main,
    autostart: false,
    files: [("strip", dump_of(four_outlets, [over_by_10]))],
    scene,
  )
}

pub fn refusal(exit_code: u8, message: Str) -> CommandResult {
  CommandResult { exit_code, stderr: "phase-readout: {message}\n" }
}

pub fn expect_wrong_option(arguments: Str, option: Str) {
  on_test_machine(() => {
    result = run_command("-t 10 {arguments} strip")
    expect result.exit_code == 2 and result.stdout == "" and result.stderr.contains(option)
  })
}

test "a dump is read from a file or from standard input" with scenarios {
  on_test_machine(() => {
    expect run_command("--tolerance 10 strip") == CommandResult { stdout: over_by_10_report }
    expect run_command("-t 10 -", input: dump_of(four_outlets, [over_by_10]))
      == CommandResult { stdout: over_by_10_report }
  })
}

test "a comment doesn't hide the samples after it, where lines end with CR alone" with scenarios {
  capture = "# the second capture\n" + sample_lines([over_by_10, over_by_10])
  dump = dump_of(four_outlets, [over_by_10]) + capture.replace("\n", "\r")
  on_test_machine(() => {
    result = run_command("-t 10 -", input: dump)
    expect result.exit_code == 0 and result.stdout.ends_with("\nAccepted samples: 3\n")
  })
}

test "with no accepted sample there's no report" with scenarios {
  on_test_machine(() => {
    expect run_command("-", input: dump_of(four_outlets, []))
      == refusal(1, "the dump has no samples")
    expect run_command("strip") == CommandResult {
      exit_code: 1,
      stderr: "phase-readout: sample 1 discarded: L1's outlets add up to 1110 mA,"
        + " over its total of 1100 mA plus 0 mA\nphase-readout: every sample was discarded\n",
    }
  })
}

test "a missing or damaged dump gives no report" with scenarios {
  on_test_machine(() => {
    expect run_command("absent") == refusal(2, "\"absent\": no such file or folder")
    expect run_command(
      "-t 10 -",
      input: dump_of(four_outlets, [over_by_10]) + "sample\n0200: 044C 03",
    ) == refusal(2, "line 7: register 0201 needs four hex digits")
  })
}

test "damage after a discarded sample is all that's reported" with scenarios {
  on_test_machine(() => {
    expect run_command("-t 10 -", input: dump_of(four_outlets, [glitch, over_by_10]) + "sample\n")
      == refusal(2, "line 9: register 0200 (a phase's total) is missing")
  })
}

test "a report that can't be written is an error" with scenarios {
  on_test_machine(() => {
    process = start_command("-t 10 strip")
    process.close_output()
    expect process.wait_for_exit(1m) == 3
  })
}

test "README.md's examples give what they show" with scenarios {
  (options, name, dump) = each(
    ("--tolerance 50", "rack", rack_dump),
    ("--limit 10000 --add 1500", "spare", spare_dump),
    ("--last 2 --limit 8000", "moved", moved_dump),
  )
  on_test_machine(() => {
    result = run_command("{options} -", input: dump)
    shown = (result.stderr + result.stdout).lines()
      .map(line => if line == "" { "\n" } else { "    {line}\n" })
    expect result.exit_code == 0
    expect readme.contains("{options} examples/{name}.dump\n{shown.join("")}\n")
  })
}

test "the imbalance is that of the printed loads, and not of any one sample" with scenarios {
  (first, second): ([u16; 3], [u16; 3]) =
    each(([3000, 1000, 2000], [1000, 3000, 2000]), ([1000, 1000, 1001], [1000, 1000, 1000]))
  samples = [first, second].map(totals => Sample { outlets: [0], totals })
  on_test_machine(() => {
    result = run_command("-", input: dump_of([:l1], samples))
    expect result.stdout.ends_with("\nImbalance: 0%\nAccepted samples: 2\n")
  })
}

// A comment makes each sample 4 KB long, so that it takes several reads to get a few dozen.
fn long_dump(samples: [Sample]) -> Text {
  dump_of(Phase.all, samples).replace("sample\n", "sample\n#{"-".repeat(4000)}\n")
}

const dump_changed = "the dump changed while it was being read"

// No run in these tests makes this many file operations.
const last_operation = 16

// Plans for 4000 mA from the file "live", and calls `change` just before that file operation.
fn plan_while_changed(dump: Str, operation: Int, change: concurrent fn()) -> CommandResult {
  write_file("live", dump)
  scenarios.wait(each(0s, 1m))  // A dump that has just been written gets more checks.
  (result, changed) = sim.pause_at_file_operation(
    operation,
    1m,
    () => run_command("--limit 10000 --add 4000 live"),
    _ => change(),
  )

  if operation == last_operation { expect changed is none }
  result
}

fn overwrite(dump: Str, keeps_time: Bool) {
  modified = main_host().run_function(() => io.open("live").stat().modified)
  write_file("live", dump)
  if keeps_time {
    main_host().run_function(() => file_details.set_times("live", modified, modified))
  }
}

test "a dump that's overwritten while it's read doesn't hide a load from the plan" with scenarios {
  idle = List.filled(40, u16(0))
  before = long_dump(samples_drawing(idle + [9000]))
  after = long_dump(samples_drawing([9000] + idle))
  keeps_time = each(false, true)
  operation = each(1..=last_operation)
  on_test_machine(() => {
    result = plan_while_changed(before, operation, () => overwrite(after, keeps_time))
    expect result == refusal(2, dump_changed)
      or (result.exit_code == 4 and result.stdout.ends_with("\nNo room for this equipment\n"))
  })
}

// Two versions of a dump, of up to 40 samples each. Either may be the longer. They differ in a few
// samples, so they often begin alike.
fn two_versions(edit rng: Rng) -> (List<Sample>, List<Sample>) {
  var before = List.filled(1 + rng.below(40), u16(0))
  var after = List.filled([before.size, 1 + rng.below(40)][rng.below(2)], u16(0))
  before[rng.below(before.size)] = u16(1 + rng.below(9000))
  after[rng.below(after.size)] = u16(1 + rng.below(9000))
  (samples_drawing(before), samples_drawing(after))
}

fn modeled_plan(samples: [Sample]) -> CommandResult {
  model_result(Phase.all, samples, tolerance: 0, limit: 10_000, devices: [4000], last_count: none)
}

test "an overwritten dump gives the answer for one whole version, or is refused" with scenarios {
  var rng = random.new(each(0..12))
  (before, after) = two_versions(edit rng)
  keeps_time = each(false, true)
  operation = each(1..=last_operation)
  on_test_machine(() => {
    result = plan_while_changed(
      long_dump(before),
      operation,
      () => overwrite(long_dump(after), keeps_time),
    )
    expect [modeled_plan(before), modeled_plan(after), refusal(2, dump_changed)].has(result)
  })
}

// The first two operations open the file and look at it. No program could tell if the overwriting
// had stalled before then, nor tell it from appending once it's past the old dump's end.
test "a dump that's left half overwritten during a run is never reported on" with scenarios {
  var rng = random.new(each(0..12))
  (before, after) = two_versions(edit rng)
  written = after[..rng.below(min(before.size, after.size))]

  // cp empties the file first, while dd conv=notrunc leaves what it hasn't reached.
  left = if rng.below(2) == 0 { [] } else { before[written.size..] }
  half_done = long_dump(written + left)
  operation = each(3..=last_operation)
  on_test_machine(() => {
    result = plan_while_changed(long_dump(before), operation, () => write_file("live", half_done))
    expect result == modeled_plan(before) or result == refusal(2, dump_changed)
  })
}

test "a dump that's appended to, or replaced by renaming, is never refused" with scenarios {
  var rng = random.new(each(0..4))
  (before, other) = two_versions(edit rng)
  is_renamed = each(false, true)
  after = if is_renamed { other } else { before + other }
  operation = each(1..=last_operation)
  on_test_machine(() => {
    result = plan_while_changed(long_dump(before), operation, () => {
      write_file(if is_renamed { "next" } else { "live" }, long_dump(after))
      if is_renamed { main_host().run_function(() => io.rename("next", "live")) }
    })

    expect result == modeled_plan(before) or result == modeled_plan(after)
  })
}

// The file holds `halfway` from just before that file operation, and `after` once `time` is up.
fn plan_while_written_in_two_steps(
  before: [Sample],
  halfway: [Sample],
  after: [Sample],
  operation: Int,
  time: Duration,
) -> CommandResult {
  write_file("live", long_dump(before))
  (result, _) = sim.pause_at_file_operation(
    operation,
    1m,
    () => {
      process = start_command("--limit 10000 --add 4000 live")
      scenarios.wait(time)
      write_file("live", long_dump(after))
      exit_code = process.wait_for_exit(1m) else panic("the command ends")
      CommandResult { exit_code, stdout: process.stdout(), stderr: process.stderr() }
    },
    _ => if scenarios.read_file("live") == long_dump(before) {
      write_file("live", long_dump(halfway))
    },
  )

  result
}

test "an append that has set the dump's time, but not yet its size, isn't refused" with scenarios {
  before = samples_drawing([0])
  after = samples_drawing([0, 9000])
  operation = each(1..=last_operation)
  on_test_machine(() => {
    result = plan_while_written_in_two_steps(before, before, after, operation, 50ms)
    expect result == modeled_plan(before) or result == modeled_plan(after)
  })
}

test "a half-written dump isn't reported on, though it goes on to grow" with scenarios {
  before = samples_drawing([9000, 0])
  halfway = samples_drawing(each<List<u16>>([0], [0, 0]))
  after = samples_drawing([0, 9000, 0])
  operation = each(3..=8)
  time = 1ms * each(1..=12)
  on_test_machine(() => {
    result = plan_while_written_in_two_steps(before, halfway, after, operation, time)
    expect [modeled_plan(before), modeled_plan(after), refusal(2, dump_changed)].has(result)
  })
}
