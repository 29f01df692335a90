fn empty_tally() -> Tally { Tally([:l1, :l2, :l3], 10) }

test "a load is the mean of the phase's totals, rounded down" {
  var tally = empty_tally()
  expect tally.add(Sample { outlets: [0, 0, 0], totals: [100, 1, 65_535] }) is none
  expect tally.add(Sample { outlets: [0, 0, 0], totals: [200, 2, 65_535] }) is none
  expect tally.count == 2 and tally.loads() == [150, 1, 65_535]
}

test "one bad phase discards the whole sample" {
  var tally = empty_tally()
  expect tally.add(Sample { outlets: [110, 0, 0], totals: [100, 200, 300] }) is none
  expect tally.add(Sample { outlets: [0, 0, 11], totals: [9000, 9000, 0] })
    == Excess { phase: :l3, outlet_sum: 11, total: 0 }
  expect tally.count == 1 and tally.loads() == [100, 200, 300]
}

test "there are no loads until a sample is accepted" {
  var tally = empty_tally()
  expect tally.loads() is none
  expect tally.add(Sample { outlets: [11, 0, 0], totals: [0, 0, 0] }) is not none
  expect tally.loads() is none
}
