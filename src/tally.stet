// Adds up the accepted samples, and keeps the discarded ones out.

import ./strip { Excess, Sample, Tolerance, Wiring, is_acceptable, is_first_excess }

pub type Tally {
  pub readonly wiring: Wiring,
  pub readonly tolerance: Tolerance,
  pub readonly count: Int = 0,
  sums: [Int; 3] = [0; 3],
  pub readonly accepted: ProofOnly<List<Sample>> = proof_only([]),
}
  // The figures come from acceptable samples, and from nothing else.
  claim every sample in @accepted { is_acceptable(sample, @wiring, @tolerance) }
  claim @count == @accepted.size
  claim every phase in 0..3 { @sums[phase] == sum_of_totals(@accepted, phase) }

pub spec fn sum_of_totals(samples: [Sample], phase: Int) -> Int {
  samples.sum(sample => sample.totals.get(phase) else 0)
}

pub fn Tally.new(take wiring: Wiring, tolerance: Tolerance) -> Tally { Tally { wiring, tolerance } }

// Counts the sample, or else discards it and returns the reason.
pub fn Tally.add(edit self, sample: Sample) -> Excess? {
  require sample.outlets.size == @wiring.size
  claim (result is none) == is_acceptable(sample, @wiring, @tolerance)
  claim if result is some(excess) { is_first_excess(excess, sample, @wiring, @tolerance) }
  claim if result is none {
    @accepted == old @accepted + [sample]
  } else {
    identical(self, old self)
  }

  claim @wiring == old @wiring and @tolerance == old @tolerance

  if sample.first_excess(@wiring, @tolerance) is some(excess) { return excess }

  for phase in 0..3 { @sums[phase] += sample.totals[phase] }
  @count += 1
  @accepted = proof_only(@accepted + [sample])
  none
}

// Returns each phase's mean milliamps, rounded down, or none if no sample has been accepted.
pub fn Tally.loads(self) -> [u16; 3]? {
  claim never panics
  claim (result is none) == @accepted.is_empty()
  claim if result is some(loads) {
    every phase in 0..3 {
      loads[phase] == sum_of_totals(@accepted, phase) / @accepted.size
    }
  }

  if @count == 0 { return none }
  [u16(@sums[0] / @count), u16(@sums[1] / @count), u16(@sums[2] / @count)]
}
