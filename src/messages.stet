// Words and writes what goes to standard error: the discards, the warning about them, and why a run
// gave no report.

import io
import system
import unix { Stderr }
import ./chip { DamagedDump }
import ./sampling { Discard, Outcome }
import ./strip { Tolerance }

fn explain(discard: Discard, tolerance: Tolerance) -> Text {
  excess = discard.excess
  "phase-readout: sample {discard.number} discarded: {excess.phase.label}'s outlets add up to"
    + " {excess.outlet_sum} mA, over its total of {excess.total} mA plus {tolerance} mA"
}

pub data MessageLost { reason: system.FsError }

// Writes a line to standard error. io.print_error would ignore a write that fails.
fn print_message(line: Str) {
  claim Stderr.write.calls.size == 1
  claim before Stderr.write(bytes) { bytes == "{line}\n".bytes }
  claim succeeds == (Stderr.write returned :done) and fails == (Stderr.write returned :failed(_))

  if Stderr.write("{line}\n") is :failed(reason) { fail MessageLost { reason } }
}

// These stay out of the report, so that it's the same as if the samples had never been taken.
pub fn print_discards(discards: [Discard], tolerance: Tolerance) {
  // Each discard gets one line, in order, until one is lost. Nothing else is printed.
  claim never uses Log except [print_message]
  claim fails == (print_message failed _)
  claim if succeeds {
    print_message.calls.size == discards.size and not Stderr.write returned :failed(_)
  }

  claim before print_message(line) {
    discards.get(print_message.calls.size) is some(discard) and line == explain(discard, tolerance)
  }

  for discard in discards { print_message(explain(discard, tolerance)) }
}

// Its numbers are of the whole dump, even with --last.
pub data Warning { discard_count: Int, dump_sample_count: Int, latest_accepted_number: Int }

// Returns none unless some samples were discarded and some accepted.
pub fn Warning.of(outcome: Outcome) -> Warning? {
  if outcome.discards.is_empty() { return none }

  Warning {
    discard_count: outcome.discards.size,
    dump_sample_count: outcome.dump_sample_count,
    latest_accepted_number: try outcome.latest_accepted_number,
  }
}

pub fn print_warning(warning: Warning) {
  claim never uses Log except [print_message]
  claim print_message.calls.size == 1 and fails == (print_message failed _)

  print_message(
    "phase-readout: warning: discarded {warning.discard_count} of {warning.dump_sample_count}"
      + " samples, so a peak may be higher and an idle outlet in use;"
      + " the latest accepted is sample {warning.latest_accepted_number}"
  )
}

// Why a run gave no report.
pub type Failure =
  | unreadable(io.Error)
  | changed
  | damaged(DamagedDump)
  | no_samples
  | all_discarded
  | message_lost(MessageLost)
  | report_lost(io.Error)

pub fn Failure.message(self) -> LogLine {
  match self {
    :unreadable(error) => "phase-readout: {error}"
    :changed => "phase-readout: the dump changed while it was being read"
    :damaged(damage) => "phase-readout: line {damage.line}: {system.unquoted_line(damage.message)}"
    :no_samples => "phase-readout: the dump has no samples"
    :all_discarded => "phase-readout: every sample was discarded"
    :message_lost(lost) => "phase-readout: a message was lost, so there's no report: {lost.reason}"
    :report_lost(error) => "phase-readout: the report was lost: {error}"
  }
}
