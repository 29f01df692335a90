const wiring: Wiring = [:l1, :l2, :l1, :l3]

test "a sample is acceptable up to the tolerance, and no further" {
  sample = Sample { outlets: [600, 200, 450, 300], totals: [1000, 200, 300] }
  expect sample.first_excess(wiring, 50) is none
  expect sample.first_excess(wiring, 49) == Excess { phase: :l1, outlet_sum: 1050, total: 1000 }
}

test "each phase is judged alone, whatever room the others have" {
  phase = each(Phase.all)
  var sample = Sample { outlets: [50, 100, 50, 100], totals: [9000, 9000, 9000] }
  sample.totals[Int(phase)] = 99
  expect sample.first_excess(wiring, 0) == Excess { phase, outlet_sum: 100, total: 99 }
}

test "of several phases that are over, the first is named, and not the worst" {
  outlets: List<u16> = [1, 20, 1, 300]
  expect Sample { outlets, totals: [0, 0, 0] }.first_excess(wiring, 0)?.phase == :l1
  expect Sample { outlets, totals: [0, 20, 0] }.first_excess(wiring, 0)?.phase == :l1
  expect Sample { outlets, totals: [2, 0, 0] }.first_excess(wiring, 0)?.phase == :l2
  expect Sample { outlets, totals: [0, 0, 0] }.first_excess(wiring, 20)?.phase == :l3
}

test "a phase may carry more than its outlets, or have no outlets" {
  expect Sample { outlets: [10], totals: [500, 500, 500] }.first_excess([:l2], 0) is none
}

test "the largest readings and tolerance don't overflow" {
  sample = Sample { outlets: List.filled(4, u16(65_535)), totals: [65_535; 3] }
  expect sample.first_excess(wiring, 0) == Excess { phase: :l1, outlet_sum: 131_070, total: 65_535 }
  expect sample.first_excess(wiring, Int.max_value()) is none
}
