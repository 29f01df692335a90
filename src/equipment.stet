// The list of new devices that --add takes, such as 1500,800,800.

import ./capacity { Milliamps }

pub const max_devices = 12

pub type Devices = List<Milliamps> where 1 <= it.size <= max_devices

// A list such as 1,800 is ambiguous. It's kept apart, to be refused with a message of its own.
pub type Equipment = listed(Devices) | ambiguous(Text)

pub fn Equipment.devices(self) -> List<Milliamps> {
  :listed(devices) = self else panic("an ambiguous list has been refused")
  devices
}

// Whether a number that's written with one or two digits is directly followed by one with three.
fn may_have_thousands_comma(list: Str) -> Bool {
  var previous_digits = 0
  for piece in list.split(',') {
    digits = if piece.bytes.all(byte => byte.is_digit()) { piece.size } else { 0 }
    if previous_digits is 1 | 2 and digits == 3 { return true }
    previous_digits = digits
  }

  false
}

pub Equipment is Shown {
  fn text(self) -> Text {
    match self {
      :listed(devices) => devices.map(milliamps => "{milliamps}").join(",")
      :ambiguous(list) => list
    }
  }
}

pub Equipment is FromText {
  misfit = "has to be 1 to 12 whole numbers from 1 to 65535, with only a comma between them"

  fn read(text: Str) -> Equipment? {
    // This comes first, so that 2,000 isn't refused as having a device of 0 mA.
    if may_have_thousands_comma(text) { return :ambiguous(text) }

    var devices = List<Milliamps>()
    for digits in text.split(',') { devices.push(try Milliamps.of(try digits.parse_digits(10))) }

    if 1 <= devices.size <= max_devices { :listed(devices) } else { none }
  }
}
