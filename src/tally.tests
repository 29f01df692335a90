fn empty_tally() -> Tally { Tally([:l1, :l2, :l3], 10) }

test "a load is the mean of the phase's totals, rounded down" {
  var tally = empty_tally()
  tally.add(Sample { outlets: [0, 0, 0], totals: [100, 1, 65_535] })
  tally.add(Sample { outlets: [0, 0, 0], totals: [200, 2, 65_535] })
  expect tally.count == 2 and tally.loads() == [150, 1, 65_535]
}

test "there are no loads until a sample is added" { expect empty_tally().loads() is none }

test "a peak is the highest total or sum of outlets, in any sample" {
  var tally = empty_tally()
  tally.add(Sample { outlets: [100, 210, 0], totals: [500, 200, 300] })
  tally.add(Sample { outlets: [100, 0, 0], totals: [100, 205, 301] })
  expect tally.peaks == [500, 210, 301]
}

test "a peak can be more than a register holds" {
  var tally = Tally([:l2, :l2], 65_535)
  tally.add(Sample { outlets: [65_535, 65_535], totals: [0, 65_535, 0] })
  expect tally.peaks == [0, 131_070, 0]
}

test "an outlet is idle only if it reads 0 in every sample" {
  var tally = Tally([:l2, :l1, :l2, :l2, :l2], 0)
  tally.add(Sample { outlets: [0, 1, 0, 0, 0], totals: [9, 9, 9] })
  tally.add(Sample { outlets: [0, 0, 0, 1, 0], totals: [9, 9, 9] })
  expect Phase.all.map(phase => tally.idle_outlets(phase)) == [[], [1, 3, 5], []]
}
