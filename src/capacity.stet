// How much more a phase can take.

import ./strip { Phase }
import ./tally { Tally, is_ascending, is_idle_on, peak_of }

// A phase's limit, or a new device's current.
pub type Milliamps = Int where 1 <= it <= 65_535, "has to be from 1 to 65535"

// The headroom is negative if the phase is over the limit.
pub data Capacity { peak: Int, headroom: Int, idle_outlets: List<Int> }

// Whether the capacity is that of this phase, in the samples that the tally has used.
pub spec fn is_capacity_of(capacity: Capacity, phase: Phase, tally: Tally, limit: Int) -> Bool {
  capacity.peak == peak_of(phase, tally.used, tally.wiring)
    and capacity.headroom == limit - capacity.peak
    and is_ascending(capacity.idle_outlets)
    and every number: Int {
      capacity.idle_outlets.has(number) == is_idle_on(phase, number, tally)
    }
}

fn Capacity.of(phase: Phase, tally: Tally, limit: Milliamps) -> Capacity {
  claim is_capacity_of(result, phase, tally, limit)

  peak = tally.peaks[Int(phase)]
  Capacity { peak, headroom: limit - peak, idle_outlets: tally.idle_outlets(phase) }
}

pub fn of_each_phase(tally: Tally, limit: Milliamps) -> [Capacity; 3] {
  claim every phase: Phase { is_capacity_of(result[Int(phase)], phase, tally, limit) }

  [Capacity.of(:l1, tally, limit), Capacity.of(:l2, tally, limit), Capacity.of(:l3, tally, limit)]
}
