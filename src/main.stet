// phase-readout [--tolerance MILLIAMPS] [--last COUNT] [--limit MILLIAMPS [--add LIST]] DUMP

import cli
import io
import unix { Stderr }
import ./chip { Chip, DamagedDump }
import ./dump_file { DumpChanged }
import ./messages { Failure, MessageLost, Warning, print_discards, print_warning }
import ./options { Options }
import ./report { Report }
import ./sampling { Outcome, are_discards_of, is_latest_acceptable, samples_given, samples_to_use }
import ./strip { Phase, is_acceptable }

// The claims give these as README.md's numbers, so that a slip here can't change both.
table Exit           | code: u8 {
  reported           | 0
  no_accepted_sample | 1
  bad_input          | 2
  output_lost        | 3
  no_room            | 4
}

fn give_up(exit: Exit, failure: Failure) -> u8 { io.report(exit.code, failure.message()) }

fn read_chip(options: Options) -> Outcome {
  // The driver gets all of the dump that the user named, and nothing else.
  claim before dump_file.read(path) { path == options.dump.path() }
  claim before Chip.open(dump) { last dump_file.read returned contents and dump == contents }

  claim Chip.open.calls.size <= 1

  // A dump is refused only if it can't be read, it changes meanwhile, or the driver finds damage.
  claim fails == (dump_file.read failed _ or Chip.open failed _ or Chip.next_sample failed _)

  var chip = Chip.open(dump_file.read(options.dump.path()))
  sampling.take_all(edit chip, options.tolerance, options.last_count)
}

// Whether the driver opened the dump and read to its end, and found no damage.
spec fn is_read_to_end() -> Bool {
  Chip.open never failed and Chip.next_sample never failed and last Chip.next_sample returned none
}

// Whether there's a limit, and some samples are acceptable and some aren't.
spec fn needs_warning(options: Options, wiring: [Phase]) -> Bool {
  options.limit_request is not none
    and samples_given().any(sample => is_acceptable(sample, wiring, options.tolerance))
    and samples_given().any(sample => not is_acceptable(sample, wiring, options.tolerance))
}

fn main() -> u8 {
  // Nothing but the help or one report goes to standard output.
  claim never uses Stdout except [io.write_stdout, cli.read, cli.report]
  claim io.write_stdout.calls.size <= 1

  // Besides the discards and the warning, standard error gets one message, and only if there's no
  // report.
  claim never uses Log except [print_discards, print_warning, io.report, cli.report]
  claim if Options.read returned _ {
    io.report.calls.size == if result == 0 or result == 4 { 0 } else { 1 }
  }

  // The chip is read once, with the user's options.
  claim read_chip.calls.size <= 1
  claim before read_chip(passed) {
    last Options.read returned options and identical(passed, options)
  }

  // A damaged dump never gives a report.
  claim before io.write_stdout(_) { is_read_to_end() }

  // The report is of the samples that are acceptable under the tolerance that the user gave, or
  // of as many of the latest as the user asked for. It's for the user's limit and devices.
  claim before io.write_stdout(printed) {
    any Options.read() returned options {
      any Report.of(tally, request) returned some(report) {
        printed == report.to_text().bytes
          and request == options.limit_request
          and last Chip.wiring returned wiring
          and tally.wiring == wiring
          and tally.used
            == samples_to_use(samples_given(), wiring, options.tolerance, options.last_count)
      }
    }
  }

  // The discards are explained exactly when the dump is sound, and by the same tolerance.
  claim print_discards.calls.size == if is_read_to_end() { 1 } else { 0 }
  claim before print_discards(discards, tolerance) {
    last Options.read returned options
      and tolerance == options.tolerance
      and last Chip.wiring returned wiring
      and are_discards_of(discards, samples_given(), wiring, tolerance)
  }

  // With a limit, no report leaves out a discarded sample unless the warning came first.
  claim before io.write_stdout(_) {
    last Options.read returned options
      and last Chip.wiring returned wiring
      and (print_warning returned _) == needs_warning(options, wiring)
  }

  // The warning comes once, after the discards, and its numbers are of the whole dump.
  claim print_warning.calls.size <= 1
  claim before print_warning(warning) {
    print_discards returned _
      and last Options.read returned options
      and last Chip.wiring returned wiring
      and needs_warning(options, wiring)
      and warning.dump_sample_count == samples_given().size
      and warning.discard_count
        == samples_given().count(sample => not is_acceptable(sample, wiring, options.tolerance))
      and is_latest_acceptable(
        warning.latest_accepted_number,
        samples_given(),
        wiring,
        options.tolerance,
      )
  }

  // No report comes before the discards, or after a line that was lost from standard error.
  claim before io.write_stdout(_) {
    print_discards returned _ and not Stderr.write returned :failed(_)
  }

  // A sound dump with an acceptable sample always gives a report, and one without exits with 1.
  claim every Options.read() returned options {
    every Chip.wiring(_) returned wiring {
      if is_read_to_end() {
        if samples_given().any(sample => is_acceptable(sample, wiring, options.tolerance)) {
          result == 0 or result == 3 or result == 4
        } else {
          result == 1
        }
      }
    }
  }

  // Once the options are read, the exit code says what happened.
  claim after Options.read() returned _ {
    (result == 0 or result == 4) == (io.write_stdout returned _)
      and (result == 2) == (read_chip failed _)
      and (result == 3)
        == (io.write_stdout failed _ or (result != 1 and messages.print_message failed _))
      and (result == 2 or is_read_to_end())
  }

  // A report that's written gives 4 exactly when it says that there's no room.
  claim after Report.of(_, _) returned some(report) {
    if result == 0 or result == 4 {
      (result == 4) == (report.limit_results?.plan is some(:no_room))
    }
  }

  options = Options.read() catch e { return cli.report(e) }
  outcome = read_chip(options) catch e {
    return match e {
      io.Error(error) => give_up(:bad_input, :unreadable(error))
      DumpChanged(_) => give_up(:bad_input, :changed)
      DamagedDump(damage) => give_up(:bad_input, :damaged(damage))
    }
  }

  prove every Chip.wiring(_) returned wiring { wiring == outcome.tally.wiring }
  prove outcome.tally.used.is_empty() == not samples_given()
    .any(sample => is_acceptable(sample, outcome.tally.wiring, options.tolerance))

  report = Report.of(outcome.tally, options.limit_request) else {
    // There's no report either way, so a lost message doesn't change the exit code.
    print_discards(outcome.discards, options.tolerance) catch MessageLost(_) {}
    return give_up(
      :no_accepted_sample,
      if outcome.discards.is_empty() { :no_samples } else { :all_discarded },
    )
  }

  {
    print_discards(outcome.discards, options.tolerance)
    if options.limit_request is not none and Warning.of(outcome) is some(warning) {
      print_warning(warning)
    }
  } catch lost {
    return give_up(:output_lost, :message_lost(lost))
  }

  io.write_stdout(report.to_text()) catch error {
    return give_up(:output_lost, :report_lost(error))
  }

  if report.says_no_room() { Exit.no_room.code } else { Exit.reported.code }
}
