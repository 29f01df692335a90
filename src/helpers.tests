// Makes up strips, and writes their dumps.
import random { Rng }
import ./strip { Phase, Sample, Wiring }

// It follows no pattern, so an outlet that's mistaken for another shows.
pub fn irregular_wiring(edit rng: Rng, outlet_count: Size) -> Wiring {
  List.filled_by(outlet_count, _ => Phase.all[rng.below(3)])
}

// A sample with any readings at all, which needn't be acceptable.
pub fn arbitrary_sample(edit rng: Rng, outlet_count: Size) -> Sample {
  outlets = List.filled_by(outlet_count, _ => u16(rng.below(65_536)))
  Sample {
    outlets,
    totals: [u16(rng.below(65_536)), u16(rng.below(65_536)), u16(rng.below(65_536))],
  }
}

// One sample for each of these currents, which outlet 1 draws on L1. Each phase has one outlet.
pub fn samples_drawing(currents: [u16]) -> List<Sample> {
  currents.map(current => Sample { outlets: [current, 1000, 1000], totals: [current, 1000, 1000] })
}

fn register_lines(address: Int, values: [u16], per_line: Int) -> Text {
  var lines = "", next_address = address
  for chunk in values.chunks(per_line) {
    lines.add("{next_address.hex(4)}: {chunk.map(value => value.hex(4)).join(" ")}\n")
    next_address += chunk.size
  }

  lines
}

// The part of a dump that holds these samples. It puts at most `per_line` values on a line.
pub fn sample_lines(samples: [Sample], per_line: Int = 256) -> Text {
  var lines = ""
  for sample in samples {
    lines.add("sample\n")
    lines.add(register_lines(0x200, sample.totals, per_line))
    lines.add(register_lines(0x300, sample.outlets, per_line))
  }

  lines
}

pub fn dump_of(wiring: [Phase], samples: [Sample], per_line: Int = 256) -> Text {
  register_lines(0x000, [0x4d33, u16(wiring.size)], per_line)
    + register_lines(0x100, wiring.map(phase => u16(Int(phase) + 1)), per_line)
    + sample_lines(samples, per_line)
}
