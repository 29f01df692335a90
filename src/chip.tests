// These tests call the real C driver.
import random
import ./helpers { arbitrary_sample, dump_of, irregular_wiring }
import ./plain_reader { Contents, read_plainly }

const two_outlets = "0000: 4D33 0002\n0100: 0001 0002\n"
const one_sample = "sample\n0200: 0001 0002 0003\n0300: 0004 0005\n"

fn contents_of(dump: [u8]) -> Contents {
  var chip = Chip.open(dump), samples = List<Sample>()
  wiring = chip.wiring()
  while chip.next_sample(wiring.size) is some(sample) { samples.push(sample) }
  Contents { wiring, samples }
}

fn samples_in(dump: [u8]) -> List<Sample> { contents_of(dump).samples }

// Returns what's wrong with a dump, or "nothing".
fn damage_in(dump: [u8]) -> Text {
  _ = samples_in(dump) catch e { return "{e.line}: {e.message}" }
  "nothing"
}

test "the driver reads each outlet's phase" {
  expect Chip.open("0000: 4D33 0004\n0100: 0003 0001 0002 0001\n").wiring() == [:l3, :l1, :l2, :l1]
}

test "comments, blanks, CR LF, lower case and any order of lines are allowed" {
  dump = "# rack 7, café\r\n\r\n  0101:\t0002# last\r\n0000: 4d33 0002 \r\n0100: 0003"
  expect Chip.open(dump).wiring() == [:l3, :l2]
}

test "a chip has 1 to 256 outlets" {
  expect Chip.open("0000: 4D33 0100\n0100:" + " 0002".repeat(256)).wiring().size == 256
  expect damage_in("0000: 4D33 {each("0000", "0101")}")
    == "1: register 0001 (the number of outlets) must be 0001 to 0100"
}

test "an empty dump or another chip's is refused" {
  expect damage_in("") == "1: register 0000 (the chip's id) is missing"
  expect damage_in("\n0000: 4D34") == "2: register 0000 (the chip's id) must be 4D33"
}

test "an outlet with no phase, or with two, is refused" {
  header = "0000: 4D33 0002\n"
  expect damage_in(header + "0100: 0001") == "1: register 0101 (an outlet's phase) is missing"
  expect damage_in(header + "0100: 0001 {each("0000", "0004")}")
    == "2: register 0101 (an outlet's phase) must be 0001 to 0003"
  expect damage_in(header + "0100: 0001 0002\n0101: 0003") == "3: register 0101 is given twice"
}

test "a register that the chip doesn't have is refused" {
  expect damage_in("0000: 4D33 0001\n0100: 0001 0002") == "2: register 0101 doesn't belong here"
  expect damage_in("03FF: 0001 0002") == "1: register 0400 doesn't belong here"
  expect damage_in("FFFF: 0001") == "1: register FFFF doesn't belong here"
}

test "a value has exactly four hex digits" {
  value = each("", "4D3", "04D33", "4G33", "-001", "0x33", "4D3\0")
  expect damage_in("0000: {value}") == "1: register 0000 needs four hex digits"
}

test "any other line is refused" {
  line = each("0000 4D33", "000: 4D33", ":", "samples", "sample 1", "\0", "\u{feff}0000: 4D33")
  expect damage_in(line) == "1: expected an address such as 0100: or just the word sample"
}

test "one handle gives each sample in turn, and then none" {
  var chip = Chip.open(two_outlets + one_sample + "sample\n0300: FFFF 0000\n0200: 03E8 00ff ABCD")
  expect chip.next_sample(2) == Sample { outlets: [4, 5], totals: [1, 2, 3] }
  expect chip.next_sample(2) == Sample { outlets: [65_535, 0], totals: [1000, 255, 0xabcd] }
  expect chip.next_sample(2) is none
  expect chip.next_sample(2) is none
}

test "two open chips don't share their place" {
  var first = Chip.open(two_outlets + one_sample), second = Chip.open(two_outlets + one_sample)
  expect first.next_sample(2) is not none and second.next_sample(2) is not none
}

test "a sample can't borrow a value from the one before" {
  start = two_outlets + one_sample + "sample\n"
  expect damage_in(start + "0200: 0001 0002 0003\n0300: 0004")
    == "6: register 0301 (an outlet's current) is missing"
  expect damage_in(start + "0300: 0004 0005") == "6: register 0200 (a phase's total) is missing"
}

test "a sample can't move an outlet, add one or run into the next sample" {
  start = two_outlets + one_sample
  expect damage_in(start + "0100: 0003") == "6: register 0100 doesn't belong here"
  expect damage_in(start + "0302: 0003") == "6: register 0302 doesn't belong here"
  expect damage_in(start + "0200: 0001 0002 0003") == "6: register 0200 is given twice"
}

test "a damaged chip stays damaged" {
  var chip = Chip.open(two_outlets + "sample\n?\n" + one_sample)
  expect chip.next_sample(2) fails DamagedDump { line: 4, .. }
  expect chip.next_sample(2) fails DamagedDump { line: 4, .. }
}

test "a dump that's cut off inside a sample is refused" {
  kept = each(1..one_sample.size - 1)
  expect damage_in(two_outlets + one_sample + one_sample[..kept]) != "nothing"
}

test "a dump that's cut off anywhere between two samples reads as a shorter one" {
  between = "  # the last outlet\n\n# a minute later\n"
  kept = each(0..=between.size)
  expect samples_in(two_outlets + one_sample.trim_end() + between[..kept]).size == 1
}

test "any readings come through unchanged" (readings: List<([u16; 2], [u16; 3])>) {
  var dump = "{two_outlets}"
  for (outlets, totals) in readings {
    dump.add("sample\n0200: {totals.map(total => total.hex(4)).join(" ")}\n")
    dump.add("0300: {outlets.map(outlet => outlet.hex(4)).join(" ")}\n")
  }

  expect samples_in(dump)
    == readings.map(((outlets, totals)) => Sample { outlets: copy outlets[..], totals })
}

test "no changed byte crashes the driver or loses a sample" (position: u8, byte: u8) {
  var dump = concat([two_outlets, one_sample, one_sample])
  dump[Int(position) % dump.size] = byte
  if damage_in(dump) == "nothing" { expect samples_in(dump).size == 2 }
}

test "on a strip of any size, each outlet keeps its own phase and its own currents" {
  outlet_count = each(1..=256)
  var rng = random.new(outlet_count)
  wiring = irregular_wiring(edit rng, outlet_count)
  samples = List.filled_by(3, _ => arbitrary_sample(edit rng, outlet_count))
  dump = dump_of(wiring, samples, per_line: each(8, 256))
  expect Chip.open(dump).wiring() == wiring
  expect samples_in(dump) == samples
}

table LineEnd | text: Str {
  lf          | "\n"
  cr_lf       | "\r\n"
  cr          | "\r"
}

// What comes between one line's last word and the next line's first.
data Gap { comment: Text?, end: LineEnd, spare_line: (Text, LineEnd)? }

fn comment_of(words: Str) -> Text { "#" + words.replace("\n", "").replace("\r", "") }

fn Gap.text(self) -> Text {
  var text = (@comment.map(words => comment_of(words)) else "") + @end.text
  if @spare_line is some((words, end)) { text.add(comment_of(words) + end.text) }
  text
}

test "whatever its comments and line ends, a dump gives every sample that was written" (
  seed: Int,
  gaps: [Gap; 11],
) {
  var rng = random.new(seed), dump = ""
  wiring = irregular_wiring(edit rng, 4)
  samples = List.filled_by(3, _ => arbitrary_sample(edit rng, 4))
  for at, line in dump_of(wiring, samples).lines() { dump.add(line + gaps[at].text()) }

  expect contents_of(dump) == Contents { wiring, samples }
}

test "each kind of line end counts as one line" {
  dump = "# rack 7\n\n{two_outlets}\n{one_sample}?\n".replace("\n", each(LineEnd.all).text)
  expect damage_in(dump) == "9: expected an address such as 0100: or just the word sample"
}

test "every value that a register can hold comes through" {
  var samples = List<Sample>()
  for high in 0..256 {
    outlets = List.filled_by(256, low => u16(high * 256 + low))
    samples.push(Sample { outlets, totals: [outlets[0], outlets[high], outlets[255]] })
  }

  expect samples_in(dump_of(List.filled(256, strip.Phase.l1), samples)) == samples
}

test "on the largest strip, any one register that's missing or repeated is found" {
  var rng = random.new(1)
  wiring = irregular_wiring(edit rng, 256)
  lines =
    dump_of(wiring, [arbitrary_sample(edit rng, 256)], per_line: 1).lines().map(line => "{line}\n")
  sample_at = lines.find("sample\n") else panic("the dump has a sample")

  for at, line in lines {
    if at == sample_at { continue }

    register = "register {line[..4].upper_ascii()}"
    block_line = if at < sample_at { 1 } else { sample_at + 1 }
    without = damage_in(lines[..at].join("") + lines[at + 1..].join(""))
    expect without.starts_with("{block_line}: {register} (") and without.ends_with(") is missing")
    expect damage_in(lines[..at + 1].join("") + lines[at..].join(""))
      == "{at + 2}: {register} is given twice"
  }
}

test "of damage in several samples, the earliest is reported" {
  bad_value = "sample\n0200: 0001 0002 003\n"
  stray = one_sample + "0302: 0001\n"
  expect damage_in(two_outlets + bad_value + stray) == "4: register 0202 needs four hex digits"
  expect damage_in(two_outlets + stray + bad_value) == "6: register 0302 doesn't belong here"
}

test "within a sample, a bad line is found first, then a missing register, then a stray one" {
  start = two_outlets + "sample\n0302: 0001\n0200: 0001 0002 0003\n"
  expect damage_in(start + "0300: 004") == "6: register 0300 needs four hex digits"
  expect damage_in(start + "0300: 0004") == "3: register 0301 (an outlet's current) is missing"
  expect damage_in(start + "0300: 0004 0005") == "4: register 0302 doesn't belong here"
}

// Returns none if the driver finds damage.
fn read_by_driver(dump: [u8]) -> Contents? {
  contents_of(dump) catch _ { return none }
}

test "with any one byte changed, added or lost, the driver agrees with a plain reader" {
  set_time_limit(120s)
  sound = concat([
    two_outlets,
    "# ok\r\n",
    one_sample,
    "sample\n0300: aBcD\t00F9 #\n0200: 0001 0002 0003",
  ])
  expect read_plainly(sound) is not none

  at = each(0..sound.size)
  (before, after) = (sound[..at], sound[at + 1..])
  expect read_by_driver(before) == read_plainly(before)
  expect read_by_driver(before + after) == read_plainly(before + after)
  for byte in 0..256 {
    for dump in [before + [u8(byte)] + after, before + [u8(byte)] + sound[at..]] {
      expect read_by_driver(dump) == read_plainly(dump)
    }
  }
}

type LineEdit = lose(u8) | repeat(u8, u8) | move(u8, u8) | add_register(u8, u16)
type LineEdits = List<LineEdit> where it.size <= 3
type OutletCount = Int where 1 <= it <= 48

test "with lines lost, repeated, moved or added, the driver agrees with a plain reader" (
  seed: Int,
  outlet_count: OutletCount,
  edits: LineEdits,
) {
  var rng = random.new(seed)
  wiring = irregular_wiring(edit rng, outlet_count)
  samples = List.filled_by(3, _ => arbitrary_sample(edit rng, outlet_count))
  var lines = dump_of(wiring, samples, per_line: 8).lines().map(line => "{line}\n")
  for line_edit in edits {
    count = lines.size
    match line_edit {
      :lose(at) => _ = lines.remove(Int(at) % count)
      :repeat(from, to) => lines.insert(Int(to) % count, copy lines[Int(from) % count])
      :move(from, to) => {
        line = lines.remove(Int(from) % count)
        lines.insert(Int(to) % count, line)
      }
      :add_register(at, address) => lines.insert(Int(at) % count, "{address.hex(4)}: 0001\n")
    }
  }

  dump = lines.join("")
  expect read_by_driver(dump) == read_plainly(dump)
}
