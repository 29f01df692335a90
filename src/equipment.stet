// The list of new devices that --add takes, such as 1500,800,800.

import ./capacity { Milliamps }

pub const max_devices = 12

pub data Equipment { devices: List<Milliamps> } where 1 <= devices.size <= max_devices

pub Equipment is Shown {
  fn text(self) -> Text { @devices.map(milliamps => "{milliamps}").join(",") }
}

pub Equipment is FromText {
  misfit = "has to be 1 to 12 whole numbers from 1 to 65535, with only a comma between them"

  fn read(text: Str) -> Equipment? {
    var devices = List<Milliamps>()
    for digits in text.split(',') { devices.push(try Milliamps.of(try digits.parse_digits(10))) }

    if 1 <= devices.size <= max_devices { Equipment { devices } } else { none }
  }
}
