// All that --add accepts and refuses. It takes lists of new devices' milliamps, as in 1500,800,800.

import ./capacity { Milliamps }

const max_devices = 12

pub type Refusal = malformed | thousands_comma | too_many | no_limit

pub table message(refusal: Refusal) -> LogLine {
  :malformed       => "--add has to be 1 to {max_devices} whole numbers from 1 to 65535, with only a comma between them"
  :thousands_comma => "--add: leave out a thousands comma, or give such devices separately, as in --add 50 --add 800"
  :too_many        => "--add: takes at most {max_devices} devices in all"
  :no_limit        => "--add needs --limit"
}

// Whether a number that's written with one or two digits is directly followed by one with three.
fn may_have_thousands_comma(list: Str) -> Bool {
  var previous_digits = 0
  for piece in list.split(',') {
    digits = if piece.bytes.all(byte => byte.is_digit()) { piece.size } else { 0 }
    if previous_digits is 1 | 2 and digits == 3 { return true }
    previous_digits = digits
  }

  false
}

// Returns none if the list is malformed.
fn parse_list(list: Str) -> List<Milliamps>? {
  var devices = List<Milliamps>()
  for digits in list.split(',') { devices.push(try Milliamps.of(try digits.parse_digits(10))) }

  if devices.size <= max_devices { devices } else { none }
}

// The lists of a repeated --add are joined, since keeping only the last would lose devices.
pub fn parse(lists: [Text], has_limit: Bool) -> List<Milliamps> {
  claim if succeeds {
    result.size <= max_devices and (has_limit or lists.is_empty())
  }

  var devices = List<Milliamps>()
  for list in lists {
    // Such a list is refused below. Parsing 2,000 would blame a device of 0 mA, and not the comma.
    if may_have_thousands_comma(list) { continue }
    devices.append(parse_list(list) else fail Refusal.malformed)
  }

  if lists.any(list => may_have_thousands_comma(list)) { fail Refusal.thousands_comma }
  if devices.size > max_devices { fail Refusal.too_many }
  if not lists.is_empty() and not has_limit { fail Refusal.no_limit }

  devices
}
