// Another program writes to the dump, just before each of the command's file operations in turn.
import file_details
import io
import random { Rng }
import sim
import server/scenarios { CommandResult, main_host, start_command, write_file }
import ../helpers { dump_of, samples_drawing }
import ../main { on_test_machine, refusal }
import ../strip { Phase, Sample }
import ./model { model_result }

// A comment makes each sample 4 KB long, so that it takes several reads to get a few dozen.
fn long_dump(samples: [Sample]) -> Text {
  dump_of(Phase.all, samples).replace("sample\n", "sample\n#{"-".repeat(4000)}\n")
}

const dump_changed = "the dump changed while it was being read"

// No run in these tests makes this many file operations.
const last_operation = 16

// Two versions of a dump, of up to 40 samples each. Either may be the longer. They differ in a few
// samples, so they often begin alike.
fn two_versions(edit rng: Rng) -> (List<Sample>, List<Sample>) {
  var before = List.filled(1 + rng.below(40), u16(0))
  var after = List.filled([before.size, 1 + rng.below(40)][rng.below(2)], u16(0))
  before[rng.below(before.size)] = u16(1 + rng.below(9000))
  after[rng.below(after.size)] = u16(1 + rng.below(9000))
  (samples_drawing(before), samples_drawing(after))
}

fn modeled_plan(samples: [Sample]) -> CommandResult {
  model_result(Phase.all, samples, tolerance: 0, limit: 10_000, devices: [4000], last_count: none)
}

// What the other program does to the dump. Each list is all that the file then holds.
type Change =
  | write(List<Sample>)
  | write_keeping_time(List<Sample>)
  | rename_over(List<Sample>)
  // It writes `halfway` at the file operation, and `after` once the command has run for `delay`.
  | write_in_two_steps(halfway: List<Sample>, after: List<Sample>, delay: Duration)

fn begin_change(change: Change, before: [Sample]) {
  match change {
    :write(after) => write_file("live", long_dump(after))
    :write_keeping_time(after) => {
      modified = main_host().run_function(() => io.open("live").stat().modified)
      write_file("live", long_dump(after))
      main_host().run_function(() => file_details.set_times("live", modified, modified))
    }
    :rename_over(after) => {
      write_file("next", long_dump(after))
      main_host().run_function(() => io.rename("next", "live"))
    }
    // The first step is skipped if the second has come already.
    :write_in_two_steps(halfway, _, _) => if scenarios.read_file("live") == long_dump(before) {
      write_file("live", long_dump(halfway))
    }
  }
}

// Plans for 4000 mA from the file "live", and begins the change just before that file operation.
fn plan_while_changed(before: [Sample], change: Change, operation: Int) -> CommandResult {
  write_file("live", long_dump(before))
  scenarios.wait(each(0s, 1m))  // A dump that has just been written gets more checks.
  (result, begun) = sim.pause_at_file_operation(
    operation,
    1m,
    () => {
      process = start_command("--limit 10000 --add 4000 live")
      if change is :write_in_two_steps(_, after, delay) {
        scenarios.wait(delay)
        write_file("live", long_dump(after))
      }

      exit_code = process.wait_for_exit(1m) else panic("the command ends")
      CommandResult { exit_code, stdout: process.stdout(), stderr: process.stderr() }
    },
    _ => begin_change(change, before),
  )

  if operation == last_operation { expect begun is none }
  result
}

test "a dump that's overwritten while it's read doesn't hide a load from the plan" with scenarios {
  idle = List.filled(40, u16(0))
  before = samples_drawing(idle + [9000])
  after = samples_drawing([9000] + idle)
  change = each<Change>(:write(after), :write_keeping_time(after))
  operation = each(1..=last_operation)
  on_test_machine(() => {
    result = plan_while_changed(before, change, operation)
    expect result == refusal(2, dump_changed)
      or (result.exit_code == 4 and result.stdout.ends_with("\nNo room for this equipment\n"))
  })
}

test "an overwritten dump gives the answer for one whole version, or is refused" with scenarios {
  var rng = random.new(each(0..12))
  (before, after) = two_versions(edit rng)
  change = each<Change>(:write(after), :write_keeping_time(after))
  operation = each(1..=last_operation)
  on_test_machine(() => {
    result = plan_while_changed(before, change, operation)
    expect [modeled_plan(before), modeled_plan(after), refusal(2, dump_changed)].has(result)
  })
}

// The first two operations open the file and look at it. No program could tell if the overwriting
// had stalled before then, nor tell it from appending once it's past the old dump's end.
test "a dump that's left half overwritten during a run is never reported on" with scenarios {
  var rng = random.new(each(0..12))
  (before, after) = two_versions(edit rng)
  written = after[..rng.below(min(before.size, after.size))]

  // cp empties the file first, while dd conv=notrunc leaves what it hasn't reached.
  left = if rng.below(2) == 0 { [] } else { before[written.size..] }
  operation = each(3..=last_operation)
  on_test_machine(() => {
    result = plan_while_changed(before, :write(written + left), operation)
    expect result == modeled_plan(before) or result == refusal(2, dump_changed)
  })
}

test "a half-written dump isn't reported on, though it goes on to grow" with scenarios {
  before = samples_drawing([9000, 0])
  halfway = samples_drawing(each<List<u16>>([0], [0, 0]))
  after = samples_drawing([0, 9000, 0])
  operation = each(3..=8)
  delay = 1ms * each(1..=12)
  on_test_machine(() => {
    result = plan_while_changed(before, :write_in_two_steps(halfway, after, delay), operation)
    expect [modeled_plan(before), modeled_plan(after), refusal(2, dump_changed)].has(result)
  })
}

test "a dump that's appended to, or replaced by renaming, is never refused" with scenarios {
  var rng = random.new(each(0..4))
  (before, other) = two_versions(edit rng)
  (change, after) = each<(Change, List<Sample>)>(
    (:write(before + other), before + other),
    (:rename_over(other), other),
  )
  operation = each(1..=last_operation)
  on_test_machine(() => {
    result = plan_while_changed(before, change, operation)
    expect result == modeled_plan(before) or result == modeled_plan(after)
  })
}

test "an append that has set the dump's time, but not yet its size, isn't refused" with scenarios {
  before = samples_drawing([0])
  after = samples_drawing([0, 9000])
  operation = each(1..=last_operation)
  on_test_machine(() => {
    result = plan_while_changed(before, :write_in_two_steps(before, after, 50ms), operation)
    expect result == modeled_plan(before) or result == modeled_plan(after)
  })
}
