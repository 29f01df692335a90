// The terms for main.stet's claims. They ask about the calls that a run has made so far, and none
// of them is ever run.

import unix { Stderr }
import ./chip { Chip }
import ./messages { Warning, print_discards, print_warning }
import ./options { Options }
import ./report { Report }
import ./sampling { is_latest_acceptable, samples_given, samples_to_use, wiring_given }
import ./strip { is_acceptable }

// Whether the driver opened the dump and read to its end, and found no damage.
pub spec fn is_read_to_end() -> Bool {
  Chip.open never failed and Chip.next_sample never failed and last Chip.next_sample returned none
}

pub spec fn has_acceptable_sample(options: Options) -> Bool {
  samples_given().any(sample => is_acceptable(sample, wiring_given(), options.tolerance))
}

spec fn unacceptable_count(options: Options) -> Int {
  samples_given().count(sample => not is_acceptable(sample, wiring_given(), options.tolerance))
}

spec fn needs_warning(options: Options) -> Bool {
  options.limit_request is not none
    and has_acceptable_sample(options)
    and unacceptable_count(options) > 0
}

// The warning comes after the discards, only if it's needed, and with the whole dump's numbers.
pub spec fn may_print_warning(warning: Warning, options: Options) -> Bool {
  print_discards returned _
    and needs_warning(options)
    and warning.dump_sample_count == samples_given().size
    and warning.discard_count == unacceptable_count(options)
    and is_latest_acceptable(
      warning.latest_accepted_number,
      samples_given(),
      wiring_given(),
      options.tolerance,
    )
}

// Whether the text is a report on the samples that the user's tolerance and --last select, for the
// user's limit and devices.
spec fn is_report_for(text: [u8], options: Options) -> Bool {
  any Report.of(tally, request) returned some(report) {
    text == report.to_text().bytes
      and request == options.limit_request
      and tally.wiring == wiring_given()
      and tally.used
        == samples_to_use(samples_given(), wiring_given(), options.tolerance, options.last_count)
  }
}

// All that must hold before a report is written. The dump is sound, and the report is the one that
// was asked for. The discards have been explained, with the warning if it's needed, and no line of
// standard error was lost.
pub spec fn may_print_report(text: [u8], options: Options) -> Bool {
  is_read_to_end()
    and is_report_for(text, options)
    and print_discards returned _
    and (print_warning returned _) == needs_warning(options)
    and not Stderr.write returned :failed(_)
}
