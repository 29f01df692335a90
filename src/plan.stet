// Where to plug in each new device.

import ./capacity { Capacity, Milliamps }
import ./imbalance { Imbalance }
import ./search { Problem, added_to, is_preferred, load_after }
import ./strip { Phase }
import ./tally { Tally, is_idle_on, peak_of }

// Outlets are counted from 1.
pub data Placement { milliamps: Milliamps, phase: Phase, outlet: Int }

// The imbalance is that of the loads afterwards.
pub type Plan = no_room | plug(placements: List<Placement>, imbalance: Imbalance)

spec fn phases_of(placements: [Placement]) -> [Phase] {
  placements.map(placement => placement.phase)
}

// Whether every device, in order, has an idle outlet of its own, on a phase whose peak plus its new
// devices is within the limit.
spec fn is_safe(placements: [Placement], devices: [Milliamps], tally: Tally, limit: Int) -> Bool {
  placements.map(placement => placement.milliamps) == devices
    and placements.all_distinct(placement => placement.outlet)
    and every placement in placements {
      is_idle_on(placement.phase, placement.outlet, tally)
        and peak_of(placement.phase, tally.accepted, tally.wiring)
            + added_to(placement.phase, phases_of(placements), devices)
          <= limit
    }
}

// A phase's devices take its idle outlets in order.
fn placements_on(phases: [Phase], problem: Problem) -> List<Placement> {
  List.filled_by(phases.size, device => {
    phase = phases[device]
    outlet = problem.capacities[Int(phase)].idle_outlets[
      phases[..device].count(earlier => earlier == phase)
    ]
    Placement { milliamps: problem.devices[device], phase, outlet }
  })
}

pub fn Plan.of(devices: [Milliamps], loads: [u16; 3], tally: Tally, limit: Milliamps) -> Plan {
  require tally.loads() == loads
  claim if result is :plug(placements, _) { is_safe(placements, devices, tally, limit) }

  // There's a plan if any is safe, and no safe one is more even or wins the tie.
  claim every other: List<Placement> {
    if is_safe(other, devices, tally, limit) {
      result is :plug(placements, _)
        and is_preferred(phases_of(placements), phases_of(other), devices, loads)
    }
  }

  problem = Problem { devices, loads, capacities: capacity.of_each_phase(tally, limit) }
  best = problem.best_choice() else return :no_room

  // A load is at most its phase's peak, so one that grows stays within the limit, and fits a u16.
  after = [
    u16(problem.load(:l1, best.phases)),
    u16(problem.load(:l2, best.phases)),
    u16(problem.load(:l3, best.phases)),
  ]
  :plug(placements_on(best.phases, problem), Imbalance.of(after))
}
