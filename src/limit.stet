// What --limit and --add ask for, and what they add to a report.

import ./capacity { Capacity, Milliamps }
import ./plan { Plan }
import ./search { Problem }
import ./tally { Tally }

// Without --add, there are no devices.
pub data LimitRequest { limit: Milliamps, devices: List<Milliamps> }

// Each phase's capacity, and a plan if there are new devices.
pub data LimitResults { capacities: [Capacity; 3], plan: Plan? }

pub fn LimitResults.of(request: LimitRequest, loads: [u16; 3], tally: Tally) -> LimitResults {
  require tally.loads() == loads
  claim result.capacities == capacity.of_each_phase(tally, request.limit)
  claim if request.devices.is_empty() {
    result.plan is none
  } else {
    problem = Problem { devices: request.devices, loads, capacities: result.capacities }
    result.plan == Plan.of(problem, proof_only(tally), proof_only(request.limit))
  }

  capacities = capacity.of_each_phase(tally, request.limit)
  if request.devices.is_empty() { return LimitResults { capacities, plan: none } }

  problem = Problem { devices: request.devices, loads, capacities }
  LimitResults { capacities, plan: Plan.of(problem, proof_only(tally), proof_only(request.limit)) }
}
