// The strip's metering chip. chip.c answers the port by calling the C driver in driver/.

import ./strip { Wiring }

pub data DamagedDump { line: Size, message: Text }

// The driver's handle to an open chip, which is closed when it's dropped.
pub foreign type Chip

pub port Driver {
  // The driver gets the dump's bytes and not its path, so it needs no access to files.
  Chip.open(dump: [u8]) -> Chip fails DamagedDump
  Chip.wiring(self) readonly -> Wiring
}
