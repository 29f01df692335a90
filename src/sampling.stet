// Takes every sample from a chip, and accepts or discards it.

import ./chip { Chip }
import ./strip { Excess, Phase, Sample, Tolerance, is_acceptable, is_first_excess }
import ./tally { Tally }
import ./window { SampleCount, Window }

// A sample that was left out. Samples are numbered from 1.
pub data Discard { number: Int, excess: Excess }

// The tally has only the samples that are used. The other fields are of the whole dump.
pub data Outcome {
  tally: Tally,
  discards: List<Discard>,
  dump_sample_count: Int,
  latest_accepted_number: Int?,
}

spec fn listed(answer: Sample??) -> [Sample] {
  if answer is some(some(sample)) { [sample] } else { [] }
}

// The samples that the driver has given so far, in order.
pub spec fn samples_given() -> [Sample] {
  Chip.next_sample.calls.flat_map(call => listed(call.result))
}

// The wiring that the driver has given.
pub spec fn wiring_given() -> [Phase] {
  if Chip.wiring.calls.last() is some(call) and call.result is some(wiring) { wiring } else { [] }
}

// The samples that a report is of: the latest acceptable ones, or with no count, all of them.
pub spec fn samples_to_use(
  samples: [Sample],
  wiring: [Phase],
  tolerance: Int,
  last_count: SampleCount?,
) -> [Sample] {
  claim result.is_empty() == not samples.any(sample => is_acceptable(sample, wiring, tolerance))

  acceptable = samples.filter(sample => is_acceptable(sample, wiring, tolerance))
  if last_count is some(count) { acceptable.last_items(count) } else { acceptable }
}

// Once there are enough later samples, it doesn't matter what came before them.
pub proof fn older_samples_change_nothing(
  older: [Sample],
  later: [Sample],
  wiring: [Phase],
  tolerance: Int,
  count: SampleCount,
) {
  require later.count(sample => is_acceptable(sample, wiring, tolerance)) >= count
  claim samples_to_use(older + later, wiring, tolerance, count)
    == samples_to_use(later, wiring, tolerance, count)
}

// Wherever it is in the dump, a discarded sample isn't used, and doesn't push out another.
pub proof fn a_discard_changes_nothing(
  earlier: [Sample],
  discarded: Sample,
  later: [Sample],
  wiring: [Phase],
  tolerance: Int,
  last_count: SampleCount?,
) {
  require not is_acceptable(discarded, wiring, tolerance)
  claim samples_to_use(earlier + [discarded] + later, wiring, tolerance, last_count)
    == samples_to_use(earlier + later, wiring, tolerance, last_count)
}

// The numbers of the samples that aren't acceptable, in order.
spec fn unacceptable_numbers(samples: [Sample], wiring: [Phase], tolerance: Int) -> [Int] {
  claim result.size == samples.count(sample => not is_acceptable(sample, wiring, tolerance))

  newest = samples.last() else return []
  earlier = unacceptable_numbers(samples[..samples.size - 1], wiring, tolerance)
  if is_acceptable(newest, wiring, tolerance) { earlier } else { earlier + [samples.size] }
}

// Whether the discards are exactly the samples that aren't acceptable, each once and in order, with
// its own number and reason.
pub spec fn are_discards_of(
  discards: [Discard],
  samples: [Sample],
  wiring: [Phase],
  tolerance: Int,
) -> Bool {
  discards.map(discard => discard.number) == unacceptable_numbers(samples, wiring, tolerance)
    and every discard in discards {
      1 <= discard.number <= samples.size
        and is_first_excess(discard.excess, samples[discard.number - 1], wiring, tolerance)
    }
}

// Whether the sample with this number is acceptable, and no later one is. With no number, none is.
pub spec fn is_latest_acceptable(
  number: Int?,
  samples: [Sample],
  wiring: [Phase],
  tolerance: Int,
) -> Bool {
  found = number else return samples.all(sample => not is_acceptable(sample, wiring, tolerance))
  1 <= found <= samples.size
    and is_acceptable(samples[found - 1], wiring, tolerance)
    and every later in found..samples.size { not is_acceptable(samples[later], wiring, tolerance) }
}

pub fn take_all(edit chip: Chip, tolerance: Tolerance, last_count: SampleCount?) -> Outcome {
  // Damage anywhere in the dump fails the reading, and nothing else does.
  claim fails == (Chip.next_sample failed _)

  // The tally has exactly the samples to use, and the driver has no more to give.
  claim if succeeds {
    result.tally.used == samples_to_use(samples_given(), result.tally.wiring, tolerance, last_count)
  }

  claim if succeeds {
    are_discards_of(result.discards, samples_given(), result.tally.wiring, tolerance)
  }

  // No sample is counted twice, or dropped without a word unless there are enough later ones.
  claim if succeeds {
    accepted = samples_given().size - result.discards.size
    result.tally.count == if last_count is some(count) { min(accepted, count) } else { accepted }
  }

  claim if succeeds {
    result.dump_sample_count == samples_given().size
      and is_latest_acceptable(
        result.latest_accepted_number,
        samples_given(),
        result.tally.wiring,
        tolerance,
      )
  }

  claim if succeeds { last Chip.next_sample returned none }
  claim if succeeds {
    Chip.wiring returned _ and result.tally.wiring == wiring_given()
  }

  var tally = Tally(chip.wiring(), tolerance), discards = List<Discard>()
  var window = last_count.map(count => Window(count))
  var number = 0, latest_accepted_number: Int? = none
  while chip.next_sample(tally.wiring.size) is some(sample) {
    invariant number == samples_given().size
    invariant are_discards_of(discards, samples_given(), tally.wiring, tolerance)
    invariant is_latest_acceptable(latest_accepted_number, samples_given(), tally.wiring, tolerance)
    invariant window.map(held => held.size) == last_count
    invariant if window is not none { tally.count == 0 }
    invariant {
      acceptable = samples_given().filter(given => is_acceptable(given, tally.wiring, tolerance))
      acceptable.size + discards.size == number
        and acceptable == if window is some(held) { held.pushed } else { tally.used }
    }

    number += 1
    if sample.first_excess(tally.wiring, tally.tolerance) is some(excess) {
      discards.push(Discard { number, excess })
    } else {
      latest_accepted_number = number
      if edit window is some(held) { held.push(sample) } else { tally.add(sample) }
    }
  }

  // Only now is it known which accepted samples are the latest.
  if take window is some(held) {
    samples = held.into_samples()
    for index, sample in samples {
      invariant tally.used == samples[..index]

      tally.add(sample)
    }
  }

  Outcome { tally, discards, dump_sample_count: number, latest_accepted_number }
}
