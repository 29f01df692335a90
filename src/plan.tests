import ./strip { Sample, Wiring }

fn plan_for(devices: [Milliamps], wiring: Wiring, sample: Sample, limit: Milliamps) -> Plan {
  var tally = Tally(wiring, 65_535)
  tally.add(sample)
  loads = tally.loads() else panic("the tally has a sample")
  problem = Problem { devices, loads, capacities: capacity.of_each_phase(tally, limit) }
  Plan.of(problem, proof_only(tally), proof_only(limit))
}

test "a phase's devices take its idle outlets in ascending order" {
  sample = Sample { outlets: [0, 5, 0, 0, 0], totals: [1000, 700, 1000] }
  placements: List<Placement> = [
    Placement { milliamps: 100, phase: :l2, outlet: 1 },
    Placement { milliamps: 200, phase: :l2, outlet: 4 },
  ]
  expect plan_for([100, 200], [:l2, :l2, :l1, :l2, :l2], sample, 5000) == :plug(placements, :even)
}

test "the outlets' sum limits a phase, but its total is its load" {
  sample = Sample { outlets: [950, 0], totals: [900, 1000, 1000] }
  expect plan_for([100], [:l1, :l1], sample, 1049) == :no_room
  expect plan_for([100], [:l1, :l1], sample, 1050) is :plug(_, :even)
}

test "no device is placed unless all of them are" {
  sample = Sample { outlets: [0, 0], totals: [0, 0, 0] }
  expect plan_for([1, 1, 1], [:l1, :l2], sample, 65_535) == :no_room
}

test "the largest loads and devices don't overflow" {
  sample = Sample { outlets: [0, 0, 0], totals: [65_535, 0, 65_535] }
  expect plan_for([65_535], [:l1, :l2, :l3], sample, 65_535) is :plug(_, :even)
  expect plan_for([65_535, 1], [:l2, :l2, :l3], sample, 65_535) == :no_room
}
