// Chooses a phase for each new device, by trying every choice. Twelve devices have 531,441.

import ./capacity { Capacity, Milliamps }
import ./strip { Phase }

// The new devices, and each phase as it is before they're added.
pub data Problem { devices: List<Milliamps>, loads: [u16; 3], capacities: [Capacity; 3] }

// Each device's phase, and the gap between the largest and smallest load that results.
pub data Choice { phases: List<Phase>, gap: Int }

pub spec fn added_to(phase: Phase, phases: [Phase], devices: [Milliamps]) -> Int {
  range_list(0, min(phases.size, devices.size))
    .sum(device => if phases[device] == phase { Int(devices[device]) } else { 0 })
}

// Whether every device has a phase, and each phase that gets any has the outlets and the headroom.
pub spec fn is_fitting(phases: [Phase], problem: Problem) -> Bool {
  phases.size == problem.devices.size and every phase: Phase {
    if phases.has(phase) {
      phases.count_of(phase) <= problem.capacities[Int(phase)].idle_outlets.size
        and added_to(phase, phases, problem.devices) <= problem.capacities[Int(phase)].headroom
    }
  }
}

pub spec fn load_after(
  phase: Phase,
  phases: [Phase],
  devices: [Milliamps],
  loads: [u16; 3],
) -> Int {
  loads[Int(phase)] + added_to(phase, phases, devices)
}

pub spec fn gap_after(phases: [Phase], devices: [Milliamps], loads: [u16; 3]) -> Int {
  a = load_after(:l1, phases, devices, loads)
  b = load_after(:l2, phases, devices, loads)
  c = load_after(:l3, phases, devices, loads)
  max(a, max(b, c)) - min(a, min(b, c))
}

// Whether `phases` has the lower phase for the first device on which the two differ, if any.
spec fn wins_tie(phases: [Phase], other: [Phase]) -> Bool {
  every device in 0..min(phases.size, other.size) {
    if phases[..device] == other[..device] { Int(phases[device]) <= Int(other[device]) }
  }
}

pub spec fn is_preferred(
  phases: [Phase],
  other: [Phase],
  devices: [Milliamps],
  loads: [u16; 3],
) -> Bool {
  gap_after(phases, devices, loads) < gap_after(other, devices, loads)
    or (gap_after(phases, devices, loads) == gap_after(other, devices, loads)
      and wins_tie(phases, other))
}

fn Problem.added(self, phase: Phase, phases: [Phase]) -> Int {
  require phases.size == @devices.size
  claim result == added_to(phase, phases, @devices)

  var sum = 0
  for device, milliamps in @devices {
    if phases[device] == phase { sum += milliamps }
  }

  sum
}

fn Problem.fits(self, phases: [Phase]) -> Bool {
  require phases.size == @devices.size
  claim result == is_fitting(phases, self)

  Phase.all.all(phase => {
    room = @capacities[Int(phase)]
    count = phases.count(chosen => chosen == phase)

    // A phase that's already over only rules out the plans that give it something.
    count == 0 or (count <= room.idle_outlets.size and @added(phase, phases) <= room.headroom)
  })
}

pub fn Problem.load(self, phase: Phase, phases: [Phase]) -> Int {
  require phases.size == @devices.size
  claim result == load_after(phase, phases, @devices, @loads)

  @loads[Int(phase)] + @added(phase, phases)
}

fn Problem.gap(self, phases: [Phase]) -> Int {
  require phases.size == @devices.size
  claim result == gap_after(phases, @devices, @loads)

  (a, b, c) = (@load(:l1, phases), @load(:l2, phases), @load(:l3, phases))
  max(a, max(b, c)) - min(a, min(b, c))
}

// Returns the first on a tie.
fn more_even(take first: Choice?, take second: Choice?) -> Choice? {
  if first is some(a) and second is some(b) and b.gap < a.gap { return second }
  first else second
}

// Returns the best choice that puts the first devices on the phases in `start`, if any fits.
pub fn Problem.best_choice(self, start: [Phase] = []) -> Choice? {
  require start.size <= @devices.size
  claim if result is some(best) {
    start.is_prefix_of(best.phases)
      and is_fitting(best.phases, self)
      and best.gap == gap_after(best.phases, @devices, @loads)
  }

  claim every other: List<Phase> {
    if start.is_prefix_of(other) and is_fitting(other, self) {
      result is some(best) and is_preferred(best.phases, other, @devices, @loads)
    }
  }

  if start.size == @devices.size {
    return if @fits(start) { Choice { phases: start, gap: @gap(start) } } else { none }
  }

  on_l1 = @best_choice(start + [:l1])
  on_l2 = @best_choice(start + [:l2])
  on_l3 = @best_choice(start + [:l3])
  more_even(more_even(on_l1, on_l2), on_l3)
}
