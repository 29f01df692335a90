// Adds up the samples that a report uses. Those are all that were accepted, or with --last, the
// latest of them.

import ./strip { Phase, Sample, Tolerance, Wiring, draw_of, is_acceptable }

pub type Tally {
  pub readonly wiring: Wiring,
  pub readonly tolerance: Tolerance,
  pub readonly count: Int = 0,
  sums: [Int; 3] = [0; 3],
  pub readonly peaks: [Int; 3] = [0; 3],
  outlet_peaks: List<u16>,
  pub readonly used: ProofOnly<List<Sample>> = proof_only([]),
}
  // The figures come from acceptable samples, and from nothing else.
  claim every sample in @used { is_acceptable(sample, @wiring, @tolerance) }
  claim @count == @used.size
  claim every phase in 0..3 { @sums[phase] == sum_of_totals(@used, phase) }
  claim every phase: Phase { @peaks[Int(phase)] == peak_of(phase, @used, @wiring) }
  claim @outlet_peaks.size == @wiring.size
  claim every outlet, peak in @outlet_peaks { (peak == 0) == is_always_zero(outlet, @used) }

pub spec fn sum_of_totals(samples: [Sample], phase: Int) -> Int {
  samples.sum(sample => sample.totals.get(phase) else 0)
}

// A phase's highest draw in any of the samples.
pub spec fn peak_of(phase: Phase, samples: [Sample], wiring: [Phase]) -> Int {
  claim every sample in samples { draw_of(phase, sample, wiring) <= result }
  claim samples.is_empty() or any sample in samples { draw_of(phase, sample, wiring) == result }

  newest = samples.last() else return 0
  max(peak_of(phase, samples[..samples.size - 1], wiring), draw_of(phase, newest, wiring))
}

spec fn is_always_zero(outlet: Int, samples: [Sample]) -> Bool {
  every sample in samples { sample.outlets.get(outlet) == 0 }
}

// Whether the outlet with this number is on the phase, and reads 0 in every sample that's used.
pub spec fn is_idle_on(phase: Phase, number: Int, tally: Tally) -> Bool {
  1 <= number <= tally.wiring.size
    and tally.wiring[number - 1] == phase
    and is_always_zero(number - 1, tally.used)
}

pub spec fn is_ascending(numbers: [Int]) -> Bool {
  every later in 0..numbers.size, earlier in 0..later { numbers[earlier] < numbers[later] }
}

pub fn Tally.new(take wiring: Wiring, tolerance: Tolerance) -> Tally {
  outlet_peaks = List.filled(wiring.size, u16(0))
  Tally { wiring, tolerance, outlet_peaks }
}

pub fn Tally.add(edit self, sample: Sample) {
  require sample.outlets.size == @wiring.size
  proved require is_acceptable(sample, @wiring, @tolerance)
  claim @used == old @used + [sample]
  claim @wiring == old @wiring and @tolerance == old @tolerance

  for phase in 0..3 { @sums[phase] += sample.totals[phase] }
  for phase in Phase.all {
    @peaks[Int(phase)] = max(@peaks[Int(phase)], sample.draw(phase, @wiring))
  }

  for outlet, milliamps in sample.outlets {
    @outlet_peaks[outlet] = max(@outlet_peaks[outlet], milliamps)
  }

  @count += 1
  @used = proof_only(@used + [sample])
}

// Returns each phase's mean milliamps, rounded down, or none if no sample has been added.
pub fn Tally.loads(self) -> [u16; 3]? {
  claim never panics
  claim (result is none) == @used.is_empty()
  claim if result is some(loads) {
    every phase in 0..3 { loads[phase] == sum_of_totals(@used, phase) / @used.size }
  }

  if @count == 0 { return none }
  [u16(@sums[0] / @count), u16(@sums[1] / @count), u16(@sums[2] / @count)]
}

// Returns the numbers of a phase's idle outlets, which are counted from 1.
pub fn Tally.idle_outlets(self, phase: Phase) -> List<Int> {
  claim every number: Int { result.has(number) == is_idle_on(phase, number, self) }
  claim is_ascending(result)

  var numbers = List<Int>()
  for index, wired_to in @wiring {
    if wired_to == phase and @outlet_peaks[index] == 0 { numbers.push(index + 1) }
  }

  numbers
}
