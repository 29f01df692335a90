// The strip's metering chip. chip.c answers the port by calling the C driver in driver/.

import ./strip { Sample, Wiring }

pub data DamagedDump { line: Size, message: Text }

// The driver's handle to an open chip, which is closed when it's dropped.
pub foreign type Chip

pub port Driver {
  // The driver gets the dump's bytes and not its path, so it needs no access to files.
  Chip.open(dump: [u8]) -> Chip fails DamagedDump
  Chip.wiring(self) readonly -> Wiring

  // Returns none after the last sample. A broken guarded claim ends the program, so this one only
  // rules out a fault in the driver. A sample that's over the tolerance is for take_all to discard.
  Chip.next_sample(edit self, outlet_count: Size) -> Sample? fails DamagedDump
    guarded claim if succeeds and result is some(sample) { sample.outlets.size == outlet_count }
}
