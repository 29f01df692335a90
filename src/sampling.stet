// Takes every sample from a chip.

import ./chip { Chip }
import ./strip { Excess, Sample, Tolerance, is_acceptable }
import ./tally { Tally }

// A sample that was left out. Samples are numbered from 1.
pub data Discard { number: Int, excess: Excess }

pub data Outcome { tally: Tally, discards: List<Discard> }

spec fn listed(answer: Sample??) -> [Sample] {
  if answer is some(some(sample)) { [sample] } else { [] }
}

pub fn take_all(edit chip: Chip, tolerance: Tolerance) -> Outcome {
  // Damage anywhere in the dump fails the reading, and nothing else does.
  claim fails == (Chip.next_sample failed _)

  // The tally has exactly the driver's acceptable samples, and the driver has no more to give.
  claim if succeeds {
    result.tally.accepted == Chip.next_sample.calls
      .flat_map(call => listed(call.result))
      .filter(sample => is_acceptable(sample, result.tally.wiring, tolerance))
  }

  claim if succeeds { last Chip.next_sample returned none }
  claim if succeeds {
    last Chip.wiring returned wiring and result.tally.wiring == wiring
  }

  var tally = Tally(chip.wiring(), tolerance), discards = List<Discard>()
  while chip.next_sample(tally.wiring.size) is some(sample) {
    number = tally.count + discards.size + 1
    if tally.add(sample) is some(excess) { discards.push(Discard { number, excess }) }
  }

  Outcome { tally, discards }
}
