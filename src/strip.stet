// A power strip's phases and samples, and the rule for which samples to believe.

pub table Phase | label: Str {
  l1            | "L1"
  l2            | "L2"
  l3            | "L3"
}

// Each outlet's phase, in the outlets' order. So no outlet can have two phases, or none.
pub type Wiring = List<Phase>

// The milliamps at one moment, for each outlet and for each phase as a whole.
pub data Sample { outlets: List<u16>, totals: [u16; 3] }

// By how many milliamps a phase's outlets may exceed its total.
pub type Tolerance = Int where it >= 0, "can't be negative"

// A phase whose outlets add up to more than its total plus the tolerance.
pub data Excess { phase: Phase, outlet_sum: Int, total: u16 }

pub spec fn drawn_on(phase: Phase, wiring: [Phase], outlets: [u16]) -> Int {
  range_list(0, min(wiring.size, outlets.size))
    .sum(outlet => if wiring[outlet] == phase { Int(outlets[outlet]) } else { 0 })
}

spec fn is_within(phase: Phase, sample: Sample, wiring: [Phase], tolerance: Int) -> Bool {
  drawn_on(phase, wiring, sample.outlets) <= sample.totals[Int(phase)] + tolerance
}

pub spec fn is_acceptable(sample: Sample, wiring: [Phase], tolerance: Int) -> Bool {
  is_within(:l1, sample, wiring, tolerance)
    and is_within(:l2, sample, wiring, tolerance)
    and is_within(:l3, sample, wiring, tolerance)
}

// Whether this names the first phase that's over, and has that phase's own figures.
pub spec fn is_first_excess(
  excess: Excess,
  sample: Sample,
  wiring: [Phase],
  tolerance: Int,
) -> Bool {
  excess.outlet_sum == drawn_on(excess.phase, wiring, sample.outlets)
    and excess.total == sample.totals[Int(excess.phase)]
    and excess.outlet_sum > excess.total + tolerance
    and every earlier: Phase {
      if Int(earlier) < Int(excess.phase) { is_within(earlier, sample, wiring, tolerance) }
    }
}

fn Sample.outlet_sum(self, phase: Phase, wiring: [Phase]) -> Int {
  require @outlets.size == wiring.size
  claim result == drawn_on(phase, wiring, @outlets)

  var sum = 0
  for outlet, milliamps in @outlets {
    if wiring[outlet] == phase { sum += milliamps }
  }

  sum
}

// What a phase draws in one sample: its total, or its outlets' sum if that's higher.
pub spec fn draw_of(phase: Phase, sample: Sample, wiring: [Phase]) -> Int {
  max(Int(sample.totals[Int(phase)]), drawn_on(phase, wiring, sample.outlets))
}

pub fn Sample.draw(self, phase: Phase, wiring: [Phase]) -> Int {
  require @outlets.size == wiring.size
  claim result == draw_of(phase, self, wiring)

  max(Int(@totals[Int(phase)]), @outlet_sum(phase, wiring))
}

// Returns the first phase that rules this sample out, or none if the sample is acceptable.
pub fn Sample.first_excess(self, wiring: [Phase], tolerance: Tolerance) -> Excess? {
  require @outlets.size == wiring.size
  claim (result is none) == is_acceptable(self, wiring, tolerance)
  claim if result is some(excess) { is_first_excess(excess, self, wiring, tolerance) }

  for phase in Phase.all {
    outlet_sum = @outlet_sum(phase, wiring)
    total = @totals[Int(phase)]

    // Adding the tolerance to the total could overflow.
    if outlet_sum - total > tolerance { return Excess { phase, outlet_sum, total } }
  }

  none
}
