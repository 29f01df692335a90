// phase-readout [--tolerance MILLIAMPS] DUMP

import cli
import io
import system
import ./chip { Chip, DamagedDump }
import ./report { Report }
import ./sampling { Discard, Outcome }
import ./strip { Tolerance }

// Shows how evenly a power strip's three phases are loaded.
data Options {
  dump: cli.FileOrDash,      // the metering chip's register dump, or - for standard input
  tolerance: Tolerance = 0,  // how far a phase's outlets may exceed its total
}

Options is cli.Cli { dump as "DUMP", tolerance as "-t --tolerance MILLIAMPS" }

fn read_chip(options: Options) -> Outcome {
  var chip = Chip.open(io.reader_or_stdin(options.dump.path()).read_all())
  sampling.take_all(edit chip, options.tolerance)
}

fn explain(discard: Discard, tolerance: Tolerance) -> Text {
  excess = discard.excess
  "sample {discard.number} discarded: {excess.phase.label}'s outlets add up to"
    + " {excess.outlet_sum} mA, over its total of {excess.total} mA plus {tolerance} mA"
}

fn main() -> u8 {
  options = cli.read<Options>("phase-readout") catch e { return cli.report(e) }
  outcome = read_chip(options) catch e {
    return match e {
      io.Error(error) => io.report(2, "phase-readout: {error}")
      DamagedDump(damage) =>
        io.report(2, "phase-readout: line {damage.line}: {system.unquoted_line(damage.message)}")
    }
  }

  // These stay out of the report, so that it's the same as if the samples had never been taken.
  for discard in outcome.discards {
    io.print_error("phase-readout: {explain(discard, options.tolerance)}")
  }

  report = Report.of(outcome.tally) else {
    if outcome.discards.is_empty() {
      return io.report(1, "phase-readout: the dump has no samples")
    }

    return io.report(1, "phase-readout: every sample was discarded")
  }

  io.write_stdout(report.to_text()) catch e {
    return io.report(3, "phase-readout: the report was lost: {e}")
  }

  0
}
