// Takes every sample from a chip.

import ./chip { Chip }
import ./strip { Excess, Phase, Sample, Tolerance, is_acceptable, is_first_excess }
import ./tally { Tally }

// A sample that was left out. Samples are numbered from 1.
pub data Discard { number: Int, excess: Excess }

pub data Outcome { tally: Tally, discards: List<Discard> }

spec fn listed(answer: Sample??) -> [Sample] {
  if answer is some(some(sample)) { [sample] } else { [] }
}

// The samples that the driver has given so far, in order.
pub spec fn samples_given() -> [Sample] {
  Chip.next_sample.calls.flat_map(call => listed(call.result))
}

// The numbers of the samples that aren't acceptable, in order.
spec fn unacceptable_numbers(samples: [Sample], wiring: [Phase], tolerance: Int) -> [Int] {
  newest = samples.last() else return []
  earlier = unacceptable_numbers(samples[..samples.size - 1], wiring, tolerance)
  if is_acceptable(newest, wiring, tolerance) { earlier } else { earlier + [samples.size] }
}

// Whether the discards are exactly the samples that aren't acceptable, each once and in order, with
// its own number and reason.
pub spec fn are_discards_of(
  discards: [Discard],
  samples: [Sample],
  wiring: [Phase],
  tolerance: Int,
) -> Bool {
  discards.map(discard => discard.number) == unacceptable_numbers(samples, wiring, tolerance)
    and every discard in discards {
      1 <= discard.number <= samples.size
        and is_first_excess(discard.excess, samples[discard.number - 1], wiring, tolerance)
    }
}

pub fn take_all(edit chip: Chip, tolerance: Tolerance) -> Outcome {
  // Damage anywhere in the dump fails the reading, and nothing else does.
  claim fails == (Chip.next_sample failed _)

  // The tally has exactly the driver's acceptable samples, and the driver has no more to give.
  claim if succeeds {
    result.tally.accepted
      == samples_given().filter(sample => is_acceptable(sample, result.tally.wiring, tolerance))
  }

  claim if succeeds {
    are_discards_of(result.discards, samples_given(), result.tally.wiring, tolerance)
  }

  // No sample is dropped without a word, or counted twice.
  claim if succeeds {
    result.tally.count + result.discards.size == samples_given().size
  }

  claim if succeeds { last Chip.next_sample returned none }
  claim if succeeds {
    last Chip.wiring returned wiring and result.tally.wiring == wiring
  }

  var tally = Tally(chip.wiring(), tolerance), discards = List<Discard>()
  while chip.next_sample(tally.wiring.size) is some(sample) {
    invariant tally.count + discards.size == samples_given().size
    invariant are_discards_of(discards, samples_given(), tally.wiring, tolerance)
    invariant tally.accepted
      == samples_given().filter(given => is_acceptable(given, tally.wiring, tolerance))

    number = tally.count + discards.size + 1
    if tally.add(sample) is some(excess) { discards.push(Discard { number, excess }) }
  }

  Outcome { tally, discards }
}
