// Reads the command line.

import cli
import ./capacity { Milliamps }
import ./devices
import ./limit { LimitRequest }
import ./strip { Tolerance }
import ./window { SampleCount }

// Shows how evenly a power strip's three phases are loaded, and where new equipment can go.
data Arguments {
  dump: cli.FileOrDash,      // the metering chip's register dump, or - for standard input
  tolerance: Tolerance = 0,  // how far a phase's outlets may exceed its total
  // base the report on only the latest COUNT accepted samples, from 1 to 1000000
  last_count: SampleCount?,
  // the most that any one phase may carry, from 1 to 65535. Shows peaks, headroom and idle outlets
  limit: Milliamps?,
  // the milliamps of 1 to 12 new devices, as in 1500,800,800. Says where they go, and needs --limit
  add: List<Text>,
}

Arguments is cli.Cli {
  dump as "DUMP",
  tolerance as "-t --tolerance MILLIAMPS",
  last_count as "--last COUNT",
  limit as "--limit MILLIAMPS",
  add as "--add LIST"
}

// What the user asked for, once all of it has been checked.
pub data Options {
  dump: cli.FileOrDash,
  tolerance: Tolerance,
  last_count: SampleCount?,
  limit_request: LimitRequest?,
}

// For --help, this prints the help and ends the program.
pub fn Options.read() -> Options {
  // Each option is as the user gave it.
  claim before devices.parse(lists, _) {
    last cli.read<Arguments> returned given and lists == given.add
  }

  claim if succeeds {
    last cli.read<Arguments> returned given
      and identical(result.dump, given.dump)
      and result.tolerance == given.tolerance
      and result.last_count == given.last_count
      and last devices.parse returned added
      and if result.limit_request is some(request) {
        request.limit == given.limit and request.devices == added
      } else {
        given.limit is none and given.add.is_empty()
      }
  }

  given = cli.read<Arguments>("phase-readout")
  added = devices.parse(given.add, has_limit: given.limit is not none) catch refusal {
    fail cli.invalid("phase-readout", devices.message(refusal))
  }

  Options {
    dump: given.dump,
    tolerance: given.tolerance,
    last_count: given.last_count,
    limit_request: given.limit.map(limit => LimitRequest { limit, devices: added }),
  }
}
