// phase-readout [--tolerance MILLIAMPS] [--last COUNT] [--limit MILLIAMPS [--add LIST]] DUMP

import cli
import io
import ./chip { Chip, DamagedDump }
import ./dump_file { DumpChanged }
import ./messages { Failure, MessageLost, Warning, print_discards, print_warning }
import ./options { Options }
import ./report { Report }
import ./run_rules { has_acceptable_sample, is_read_to_end, may_print_report, may_print_warning }
import ./sampling { Outcome, are_discards_of, samples_given, wiring_given }

// The claims give these as README.md's numbers, so that a slip here can't change both.
table Exit           | code: u8 {
  reported           | 0
  no_accepted_sample | 1
  bad_input          | 2
  output_lost        | 3
  no_room            | 4
}

fn give_up(exit: Exit, failure: Failure) -> u8 { io.report(exit.code, failure.message()) }

fn read_chip(options: Options) -> Outcome {
  // The driver gets all of the dump that the user named, and nothing else.
  claim before dump_file.read(path) { path == options.dump.path() }
  claim before Chip.open(dump) { last dump_file.read returned contents and dump == contents }

  claim Chip.open.calls.size <= 1

  // A dump is refused only if it can't be read, it changes meanwhile, or the driver finds damage.
  claim fails == (dump_file.read failed _ or Chip.open failed _ or Chip.next_sample failed _)

  var chip = Chip.open(dump_file.read(options.dump.path()))
  sampling.take_all(edit chip, options.tolerance, options.last_count)
}

fn run(options: Options) -> u8 {
  // The chip is read once, with the user's options.
  claim read_chip.calls.size <= 1
  claim before read_chip(passed) { identical(passed, options) }

  // Nothing but one report goes to standard output.
  claim never uses Stdout except [io.write_stdout]
  claim io.write_stdout.calls.size <= 1
  claim before io.write_stdout(text) { may_print_report(text, options) }

  // Standard error gets the discards exactly when the dump is sound, and at most one warning. It
  // gets one more message exactly when there's no report.
  claim never uses Log except [print_discards, print_warning, io.report]
  claim print_discards.calls.size == if is_read_to_end() { 1 } else { 0 }
  claim before print_discards(discards, tolerance) {
    tolerance == options.tolerance
      and are_discards_of(discards, samples_given(), wiring_given(), tolerance)
  }

  claim print_warning.calls.size <= 1
  claim before print_warning(warning) { may_print_warning(warning, options) }
  claim io.report.calls.size == if result is 0 | 4 { 0 } else { 1 }

  // The exit code says what happened. A sound dump with an acceptable sample always gives a
  // report, unless output is lost.
  claim if not is_read_to_end() {
    result == 2
  } else if has_acceptable_sample(options) {
    result is 0 | 3 | 4
  } else {
    result == 1
  }

  claim (result is 0 | 4) == (io.write_stdout returned _)
  claim (result == 2) == (read_chip failed _)
  claim (result == 3)
    == (io.write_stdout failed _ or (result != 1 and messages.print_message failed _))
  claim after Report.of(_, _) returned some(report) {
    if result is 0 | 4 {
      (result == 4) == (report.limit_results?.plan is some(:no_room))
    }
  }

  outcome = read_chip(options) catch e {
    return match e {
      io.Error(error) => give_up(:bad_input, :unreadable(error))
      DumpChanged(_) => give_up(:bad_input, :changed)
      DamagedDump(damage) => give_up(:bad_input, :damaged(damage))
    }
  }

  report = Report.of(outcome.tally, options.limit_request) else {
    // There's no report either way, so a lost message doesn't change the exit code.
    print_discards(outcome.discards, options.tolerance) catch MessageLost(_) {}
    return give_up(
      :no_accepted_sample,
      if outcome.discards.is_empty() { :no_samples } else { :all_discarded },
    )
  }

  {
    print_discards(outcome.discards, options.tolerance)
    if options.limit_request is not none and Warning.of(outcome) is some(warning) {
      print_warning(warning)
    }
  } catch lost {
    return give_up(:output_lost, :message_lost(lost))
  }

  io.write_stdout(report.to_text()) catch error {
    return give_up(:output_lost, :report_lost(error))
  }

  if report.says_no_room() { Exit.no_room.code } else { Exit.reported.code }
}

fn main() -> u8 {
  // Besides the help or a complaint about the options, all output is run's.
  claim never uses Stdout except [run, cli.read, cli.report]
  claim never uses Log except [run, cli.report]

  // If the options are accepted, there's one run with them, and it gives the exit code.
  claim run.calls.size == if Options.read returned _ { 1 } else { 0 }
  claim before run(passed) {
    last Options.read returned options and identical(passed, options)
  }

  claim every run(_) returned code { result == code }

  options = Options.read() catch e { return cli.report(e) }
  run(options)
}
