// Where to plug in each new device.

import ./capacity { Milliamps, is_capacity_of }
import ./imbalance { Imbalance }
import ./search { Problem, added_to, is_fitting, is_preferred, load_after }
import ./strip { Phase, drawn_on }
import ./tally { Tally, is_idle_on, peak_of }

// Outlets are counted from 1.
pub data Placement { milliamps: Milliamps, phase: Phase, outlet: Int }

// The imbalance is that of the loads afterwards.
pub type Plan = no_room | plug(placements: List<Placement>, imbalance: Imbalance)

spec fn phases_of(placements: [Placement]) -> [Phase] {
  placements.map(placement => placement.phase)
}

// Whether every device, in order, has an idle outlet of its own, on a phase whose peak plus its new
// devices is within the limit.
spec fn is_safe(placements: [Placement], devices: [Milliamps], tally: Tally, limit: Int) -> Bool {
  placements.map(placement => placement.milliamps) == devices
    and placements.all_distinct(placement => placement.outlet)
    and every placement in placements {
      is_idle_on(placement.phase, placement.outlet, tally)
        and peak_of(placement.phase, tally.used, tally.wiring)
            + added_to(placement.phase, phases_of(placements), devices)
          <= limit
    }
}

// A phase's devices take its idle outlets in order.
spec fn is_in_turn(placements: [Placement], problem: Problem) -> Bool {
  every device, placement in placements {
    problem.capacities[Int(placement.phase)].idle_outlets.get(
      phases_of(placements)[..device].count_of(placement.phase)
    ) == placement.outlet
  }
}

fn placements_on(phases: [Phase], problem: Problem) -> List<Placement> {
  proved require is_fitting(phases, problem)
  claim phases_of(result) == phases
  claim result.map(placement => placement.milliamps) == problem.devices
  claim is_in_turn(result, problem)

  List.filled_by(phases.size, device => {
    phase = phases[device]
    turn = phases[..device].count(earlier => earlier == phase)
    outlet = problem.capacities[Int(phase)].idle_outlets[turn]
    Placement { milliamps: problem.devices[device], phase, outlet }
  })
}

// The tally and the limit are those that the problem was made from. Only the claims need them.
pub fn Plan.of(problem: Problem, tally: ProofOnly<Tally>, limit: ProofOnly<Milliamps>) -> Plan {
  proved require tally.loads() == problem.loads and has_capacities_of(problem, tally, limit)
  claim if result is :plug(placements, _) { is_safe(placements, problem.devices, tally, limit) }

  // In no sample that's used would the new devices have taken a phase over the limit, or shared an
  // outlet with something that was running.
  claim if result is :plug(placements, _) {
    every placement in placements, sample in tally.used {
      added = added_to(placement.phase, phases_of(placements), problem.devices)
      sample.totals[Int(placement.phase)] + added <= limit
        and drawn_on(placement.phase, tally.wiring, sample.outlets) + added <= limit
        and sample.outlets.get(placement.outlet - 1) == 0
    }
  }

  claim if result is :plug(placements, imbalance) {
    any after: [u16; 3] {
      imbalance == Imbalance.of(after) and every phase: Phase {
        after[Int(phase)]
          == load_after(phase, phases_of(placements), problem.devices, problem.loads)
      }
    }
  }

  // There's a plan if any is safe, and no safe one is more even or wins the tie.
  claim every other: List<Placement> {
    if is_safe(other, problem.devices, tally, limit) {
      result is :plug(placements, _)
        and is_preferred(phases_of(placements), phases_of(other), problem.devices, problem.loads)
    }
  }

  prove every other: List<Placement> {
    if is_safe(other, problem.devices, tally, limit) { is_fitting(phases_of(other), problem) }
  } by {
    safe_plans_fit(other, problem, tally, limit)
  }

  best = problem.best_choice() else return :no_room

  // A load is at most its phase's peak, so one that grows stays within the limit, and fits a u16.
  after = [
    u16(problem.load(:l1, best.phases)),
    u16(problem.load(:l2, best.phases)),
    u16(problem.load(:l3, best.phases)),
  ]
  placements = placements_on(best.phases, problem)
  proof turns_are_safe(placements, problem, tally, limit)
  :plug(placements, Imbalance.of(after))
}

spec fn has_capacities_of(problem: Problem, tally: Tally, limit: Int) -> Bool {
  every phase: Phase {
    is_capacity_of(problem.capacities[Int(phase)], phase, tally, limit)
  }
}

// Devices that have outlets of their own can't outnumber their phase's idle outlets.
proof fn safe_plans_fit(placements: [Placement], problem: Problem, tally: Tally, limit: Int) {
  require has_capacities_of(problem, tally, limit)
  require is_safe(placements, problem.devices, tally, limit)
  claim is_fitting(phases_of(placements), problem)

  prove every phase: Phase {
    phases_of(placements).count_of(phase) <= problem.capacities[Int(phase)].idle_outlets.size
  } by {
    spec on_phase = placements.filter(placement => placement.phase == phase)
    pigeonhole(on_phase, placement => placement.outlet, problem.capacities[Int(phase)].idle_outlets)
  }
}

// Two devices on one phase have different turns, and no outlet is on two phases.
proof fn turns_are_safe(placements: [Placement], problem: Problem, tally: Tally, limit: Int) {
  require has_capacities_of(problem, tally, limit)
  require is_fitting(phases_of(placements), problem) and is_in_turn(placements, problem)
  require placements.map(placement => placement.milliamps) == problem.devices
  claim is_safe(placements, problem.devices, tally, limit)

  spec phases = phases_of(placements)
  prove every placement in placements { is_idle_on(placement.phase, placement.outlet, tally) }
  prove every later in 0..phases.size, earlier in 0..later {
    phases[..earlier].count_of(phases[earlier]) < phases[..later].count_of(phases[earlier])
  }
}
