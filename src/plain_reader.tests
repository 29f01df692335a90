// A slow, plain reader of dumps, written from README.md, for the C driver to be compared with.
import ./strip { Phase, Sample, Wiring }

pub data Contents { wiring: Wiring, samples: List<Sample> }

type Registers = Map<Int, u16>

fn four_digits(word: [u8]) -> u16? {
  if word.size != 4 { return none }
  u16(try word.parse_digits(16))
}

// Returns the registers of the setup, and then those of each sample.
fn blocks_in(dump: [u8]) -> List<Registers>? {
  var blocks: List<Registers> = [Map()]
  for line in dump.replace("\r", "\n").split('\n') {
    spaced = line.cut('#').0.replace("\t", " ")
    words = spaced.split(' ').filter(word => not word.is_empty())
    if words.is_empty() { continue }

    if words.size == 1 and words[0] == "sample".bytes {
      blocks.push(Map())
      continue
    }

    if words.size == 1 { return none }

    start = try four_digits(try words[0].strip_suffix(":"))
    edit registers = blocks[blocks.size - 1]
    for offset, word in words[1..] {
      if registers.has(start + offset) { return none }
      registers[start + offset] = try four_digits(word)
    }
  }

  blocks
}

fn values_from(registers: Registers, start: Int, count: Int) -> List<u16>? {
  var values = List<u16>()
  for address in start..start + count { values.push(try registers.get(address)) }
  values
}

// Returns none if the dump is damaged.
pub fn read_plainly(dump: [u8]) -> Contents? {
  blocks = try blocks_in(dump)
  setup = blocks[0]
  outlet_count = Int(try setup.get(1))
  if setup.get(0) != 0x4d33 or not (1 <= outlet_count <= 256) { return none }
  if setup.size != 2 + outlet_count { return none }

  var wiring = List<Phase>(), samples = List<Sample>()
  for phase in try values_from(setup, 0x100, outlet_count) {
    wiring.push(try Phase.all.get(Int(phase) - 1))
  }

  for registers in blocks[1..] {
    if registers.size != 3 + outlet_count { return none }
    totals = try values_from(registers, 0x200, 3)
    outlets = try values_from(registers, 0x300, outlet_count)
    samples.push(Sample { outlets, totals: [totals[0], totals[1], totals[2]] })
  }

  Contents { wiring, samples }
}
