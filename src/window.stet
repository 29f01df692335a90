// Holds the latest samples, since which those are isn't known until the dump ends.

import ./strip { Sample }

pub type SampleCount = Int where 1 <= it <= 1_000_000, "has to be from 1 to 1000000"

pub type Window {
  pub readonly size: SampleCount,
  samples: Deque<Sample> = Deque(),
  pub readonly pushed: ProofOnly<List<Sample>> = proof_only([]),
}
  claim @samples.items() == @pushed.last_items(@size)

pub fn Window.new(size: SampleCount) -> Window { Window { size } }

// If the window is full, this drops its oldest sample.
pub fn Window.push(edit self, take sample: Sample) {
  claim @pushed == old @pushed + [old sample] and @size == old @size

  @pushed = proof_only(@pushed + [sample])
  if @samples.size == @size { @samples.pop_front() }
  @samples.push_back(sample)
}

// The oldest comes first.
pub fn Window.into_samples(take self) -> List<Sample> {
  claim result == (old @pushed).last_items(old @size)

  @samples.into_list()
}
