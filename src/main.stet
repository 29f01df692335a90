// phase-readout [--tolerance MILLIAMPS] [--last COUNT] [--limit MILLIAMPS [--add LIST]] DUMP

import cli
import io
import system
import unix
import ./chip { Chip, DamagedDump }
import ./dump_file { DumpChanged }
import ./options { Options }
import ./report { Report }
import ./sampling {
  Discard, Outcome, are_discards_of, is_latest_acceptable, samples_given, samples_to_use,
}
import ./strip { Phase, Tolerance, is_acceptable }

fn read_chip(options: Options) -> Outcome {
  // The driver gets all of the dump that the user named, and nothing else.
  claim before dump_file.read(path) { path == options.dump.path() }
  claim before Chip.open(dump) { last dump_file.read returned contents and dump == contents }

  claim Chip.open.calls.size <= 1

  // A dump is refused only if it can't be read, it changes meanwhile, or the driver finds damage.
  claim fails == (dump_file.read failed _ or Chip.open failed _ or Chip.next_sample failed _)

  var chip = Chip.open(dump_file.read(options.dump.path()))
  sampling.take_all(edit chip, options.tolerance, options.last_count)
}

fn explain(discard: Discard, tolerance: Tolerance) -> Text {
  excess = discard.excess
  "phase-readout: sample {discard.number} discarded: {excess.phase.label}'s outlets add up to"
    + " {excess.outlet_sum} mA, over its total of {excess.total} mA plus {tolerance} mA"
}

data MessageLost { reason: system.FsError }

// Writes a line to standard error. io.print_error would ignore a write that fails.
fn print_message(line: Str) {
  claim Stderr.write.calls.size == 1
  claim before Stderr.write(bytes) { bytes == "{line}\n".bytes }
  claim succeeds == (Stderr.write returned :done) and fails == (Stderr.write returned :failed(_))

  if Stderr.write("{line}\n") is :failed(reason) { fail MessageLost { reason } }
}

// These stay out of the report, so that it's the same as if the samples had never been taken.
fn print_discards(discards: [Discard], tolerance: Tolerance) {
  // Each discard gets one line, in order, until one is lost. Nothing else is printed.
  claim never uses Log except [print_message]
  claim fails == (print_message failed _)
  claim if succeeds {
    print_message.calls.size == discards.size and not Stderr.write returned :failed(_)
  }

  claim before print_message(line) {
    discards.get(print_message.calls.size) is some(discard) and line == explain(discard, tolerance)
  }

  for discard in discards { print_message(explain(discard, tolerance)) }
}

fn print_warning(outcome: Outcome, latest_accepted_number: Int) {
  claim never uses Log except [print_message]
  claim print_message.calls.size == 1 and fails == (print_message failed _)

  print_message(
    "phase-readout: warning: discarded {outcome.discards.size} of {outcome.dump_sample_count} samples,"
      + " so a peak may be higher and an idle outlet in use;"
      + " the latest accepted is sample {latest_accepted_number}"
  )
}

// Whether the driver opened the dump and read to its end, and found no damage.
spec fn is_read_to_end() -> Bool {
  Chip.open never failed and Chip.next_sample never failed and last Chip.next_sample returned none
}

// Whether there's a limit, and some samples are acceptable and some aren't.
spec fn needs_warning(options: Options, wiring: [Phase]) -> Bool {
  options.limit_request is not none
    and samples_given().any(sample => is_acceptable(sample, wiring, options.tolerance))
    and samples_given().any(sample => not is_acceptable(sample, wiring, options.tolerance))
}

fn main() -> u8 {
  // Nothing but the help or one report goes to standard output.
  claim never uses Stdout except [io.write_stdout, cli.read, cli.report]
  claim io.write_stdout.calls.size <= 1

  // Besides the discards and the warning, standard error gets one message, and only if there's no
  // report.
  claim never uses Log except [print_discards, print_warning, io.report, cli.report]
  claim if Options.read returned _ {
    io.report.calls.size == if result == 0 or result == 4 { 0 } else { 1 }
  }

  // The chip is read once, with the user's options.
  claim read_chip.calls.size <= 1
  claim before read_chip(passed) {
    last Options.read returned options and identical(passed, options)
  }

  // A damaged dump never gives a report.
  claim before io.write_stdout(_) { is_read_to_end() }

  // The report is of the samples that are acceptable under the tolerance that the user gave, or
  // of as many of the latest as the user asked for. It's for the user's limit and devices.
  claim before io.write_stdout(printed) {
    any Options.read() returned options {
      any Report.of(tally, request) returned some(report) {
        printed == report.to_text().bytes
          and request == options.limit_request
          and last Chip.wiring returned wiring
          and tally.wiring == wiring
          and tally.used
            == samples_to_use(samples_given(), wiring, options.tolerance, options.last_count)
      }
    }
  }

  // The discards are explained exactly when the dump is sound, and by the same tolerance.
  claim print_discards.calls.size == if is_read_to_end() { 1 } else { 0 }
  claim before print_discards(discards, tolerance) {
    last Options.read returned options
      and tolerance == options.tolerance
      and last Chip.wiring returned wiring
      and are_discards_of(discards, samples_given(), wiring, tolerance)
  }

  // With a limit, no report leaves out a discarded sample unless the warning came first.
  claim before io.write_stdout(_) {
    last Options.read returned options
      and last Chip.wiring returned wiring
      and (print_warning returned _) == needs_warning(options, wiring)
  }

  // The warning comes once, after the discards, and its numbers are of the whole dump.
  claim print_warning.calls.size <= 1
  claim before print_warning(outcome, latest_accepted_number) {
    print_discards returned _
      and last Options.read returned options
      and last Chip.wiring returned wiring
      and needs_warning(options, wiring)
      and outcome.dump_sample_count == samples_given().size
      and are_discards_of(outcome.discards, samples_given(), wiring, options.tolerance)
      and is_latest_acceptable(latest_accepted_number, samples_given(), wiring, options.tolerance)
  }

  // No report comes before the discards, or after a line that was lost from standard error.
  claim before io.write_stdout(_) {
    print_discards returned _ and not Stderr.write returned :failed(_)
  }

  // A sound dump with an acceptable sample always gives a report, and one without exits with 1.
  claim every Options.read() returned options {
    every Chip.wiring(_) returned wiring {
      if is_read_to_end() {
        if samples_given().any(sample => is_acceptable(sample, wiring, options.tolerance)) {
          result == 0 or result == 3 or result == 4
        } else {
          result == 1
        }
      }
    }
  }

  // Once the options are read, the exit code says what happened.
  claim after Options.read() returned _ {
    (result == 0 or result == 4) == (io.write_stdout returned _)
      and (result == 2) == (read_chip failed _)
      and (result == 3) == (io.write_stdout failed _ or (result != 1 and print_message failed _))
      and (result == 2 or is_read_to_end())
  }

  // A report that's written gives 4 exactly when it says that there's no room.
  claim after Report.of(_, _) returned some(report) {
    if result == 0 or result == 4 {
      (result == 4) == (report.limit_results?.plan is some(:no_room))
    }
  }

  options = Options.read() catch e { return cli.report(e) }
  outcome = read_chip(options) catch e {
    return match e {
      io.Error(error) => io.report(2, "phase-readout: {error}")
      DumpChanged(_) => io.report(2, "phase-readout: the dump changed while it was being read")
      DamagedDump(damage) =>
        io.report(2, "phase-readout: line {damage.line}: {system.unquoted_line(damage.message)}")
    }
  }

  prove every Chip.wiring(_) returned wiring { wiring == outcome.tally.wiring }
  prove outcome.tally.used.is_empty() == not samples_given()
    .any(sample => is_acceptable(sample, outcome.tally.wiring, options.tolerance))

  report = Report.of(outcome.tally, options.limit_request) else {
    // There's no report either way, so a lost message leaves the exit code at 1.
    print_discards(outcome.discards, options.tolerance) catch MessageLost(_) {}
    if outcome.discards.is_empty() {
      return io.report(1, "phase-readout: the dump has no samples")
    }

    return io.report(1, "phase-readout: every sample was discarded")
  }

  {
    print_discards(outcome.discards, options.tolerance)
    if options.limit_request is not none
        and not outcome.discards.is_empty()
        and outcome.latest_accepted_number is some(number) {
      print_warning(outcome, number)
    }
  } catch e {
    return io.report(3, "phase-readout: a message was lost, so there's no report: {e.reason}")
  }

  io.write_stdout(report.to_text()) catch e {
    return io.report(3, "phase-readout: the report was lost: {e}")
  }

  if report.says_no_room() { 4 } else { 0 }
}
