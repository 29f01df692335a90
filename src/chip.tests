// These tests call the real C driver.

// Returns what's wrong with a dump, or "nothing".
fn damage_in(dump: [u8]) -> Text {
  _ = Chip.open(dump) catch e { return "{e.line}: {e.message}" }
  "nothing"
}

test "the driver reads each outlet's phase" {
  expect Chip.open("0000: 4D33 0004\n0100: 0003 0001 0002 0001\n").wiring() == [:l3, :l1, :l2, :l1]
}

test "comments, blanks, CR LF, lower case and any order of lines are allowed" {
  dump = "# rack 7, café\r\n\r\n  0101:\t0002# last\r\n0000: 4d33 0002 \r\n0100: 0003"
  expect Chip.open(dump).wiring() == [:l3, :l2]
}

test "a chip has 1 to 256 outlets" {
  expect Chip.open("0000: 4D33 0100\n0100:" + " 0002".repeat(256)).wiring().size == 256
  expect damage_in("0000: 4D33 {each("0000", "0101")}")
    == "1: register 0001 (the number of outlets) must be 0001 to 0100"
}

test "an empty dump or another chip's is refused" {
  expect damage_in("") == "1: register 0000 (the chip's id) is missing"
  expect damage_in("\n0000: 4D34") == "2: register 0000 (the chip's id) must be 4D33"
}

test "an outlet with no phase, or with two, is refused" {
  header = "0000: 4D33 0002\n"
  expect damage_in(header + "0100: 0001") == "1: register 0101 (an outlet's phase) is missing"
  expect damage_in(header + "0100: 0001 {each("0000", "0004")}")
    == "2: register 0101 (an outlet's phase) must be 0001 to 0003"
  expect damage_in(header + "0100: 0001 0002\n0101: 0003") == "3: register 0101 is given twice"
}

test "a register that the chip doesn't have is refused" {
  expect damage_in("0000: 4D33 0001\n0100: 0001 0002") == "2: register 0101 doesn't belong here"
  expect damage_in("03FF: 0001 0002") == "1: register 0400 doesn't belong here"
  expect damage_in("FFFF: 0001") == "1: register FFFF doesn't belong here"
}

test "a value has exactly four hex digits" {
  value = each("", "4D3", "04D33", "4G33", "-001", "0x33", "4D3\0")
  expect damage_in("0000: {value}") == "1: register 0000 needs four hex digits"
}

test "any other line is refused" {
  line = each("0000 4D33", "000: 4D33", ":", "samples", "sample 1", "\0")
  expect damage_in(line) == "1: expected an address such as 0100: or just the word sample"
}
