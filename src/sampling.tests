import ./helpers { dump_of }

// These are of a strip whose one outlet is on L2.
const good = Sample { outlets: [32], totals: [16, 32, 48] }
const bad = Sample { outlets: [33], totals: [36_864, 32, 36_864] }

fn outcome_of(dump: Str, tolerance: Tolerance = 0, last_count: SampleCount? = none) -> Outcome {
  var chip = Chip.open(dump)
  take_all(edit chip, tolerance, last_count)
}

test "sampling goes on after a discard, and numbers each one" {
  outcome = outcome_of(dump_of([:l2], [bad, good, bad, good]))
  excess = Excess { phase: :l2, outlet_sum: 33, total: 32 }
  expect outcome.discards == [Discard { number: 1, excess }, Discard { number: 3, excess }]
  expect outcome.tally.count == 2 and outcome.tally.loads() == [16, 32, 48]
}

test "one bad phase discards the whole sample" {
  dump = dump_of(Phase.all, [
    Sample { outlets: [110, 0, 0], totals: [100, 200, 300] },
    Sample { outlets: [0, 0, 11], totals: [9000, 9000, 0] },
  ])
  outcome = outcome_of(dump, tolerance: 10, last_count: each<SampleCount?>(none, 2))
  excess = Excess { phase: :l3, outlet_sum: 11, total: 0 }
  expect outcome.discards == [Discard { number: 2, excess }]
  expect outcome.tally.count == 1 and outcome.tally.loads() == [100, 200, 300]
}

test "there are no loads if no sample is accepted" {
  dump = dump_of(Phase.all, [Sample { outlets: [11, 0, 0], totals: [0, 0, 0] }])
  outcome = outcome_of(dump, tolerance: 10, last_count: each<SampleCount?>(none, 2))
  expect outcome.discards.size == 1 and outcome.latest_accepted_number is none
  expect outcome.tally.loads() is none
}

test "a discarded sample changes no peak or idle outlet" {
  dump = dump_of(Phase.all, [
    Sample { outlets: [0, 0, 0], totals: [100, 200, 300] },
    Sample { outlets: [900, 900, 900], totals: [9000, 9000, 0] },
  ])
  outcome = outcome_of(dump, tolerance: 10, last_count: each<SampleCount?>(none, 2))
  expect outcome.discards.map(discard => discard.number) == [2]
  expect outcome.tally.peaks == [100, 200, 300]
  expect Phase.all.map(phase => outcome.tally.idle_outlets(phase)) == [[1], [2], [3]]
}

test "the tolerance applies to every sample" {
  outcome = outcome_of(dump_of([:l2], [bad, good, bad]), tolerance: 1)
  expect outcome.discards.is_empty() and outcome.tally.count == 3
}

test "damage after good samples fails the whole reading" {
  expect outcome_of(dump_of([:l2], [good]) + "sample\n") fails chip.DamagedDump { line: 6, .. }
}

test "discards keep their numbers, and take no place among the latest samples" {
  other = Sample { outlets: [0], totals: [48, 64, 80] }
  dump = dump_of([:l2], [bad, good, good, bad, other, bad])
  outcome = outcome_of(dump, last_count: 2)
  expect outcome.discards.map(discard => discard.number) == [1, 4, 6]
  expect outcome.discards == outcome_of(dump).discards
  expect outcome.tally.count == 2 and outcome.tally.loads() == [32, 48, 64]
}
