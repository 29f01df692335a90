const setup = "0000: 4D33 0001\n0100: 0002\n"
const good = "sample\n0200: 0010 0020 0030\n0300: 0020\n"
const bad = "sample\n0200: 9000 0020 9000\n0300: 0021\n"

fn outcome_of(dump: Str, tolerance: Tolerance = 0, latest: SampleCount? = none) -> Outcome {
  var chip = Chip.open(dump)
  take_all(edit chip, tolerance, latest)
}

test "sampling goes on after a discard, and numbers each one" {
  outcome = outcome_of(setup + bad + good + bad + good)
  excess = Excess { phase: :l2, outlet_sum: 33, total: 32 }
  expect outcome.discards == [Discard { number: 1, excess }, Discard { number: 3, excess }]
  expect outcome.tally.count == 2 and outcome.tally.loads() == [16, 32, 48]
}

test "the tolerance applies to every sample" {
  outcome = outcome_of(setup + bad + good + bad, tolerance: 1)
  expect outcome.discards.is_empty() and outcome.tally.count == 3
}

test "damage after good samples fails the whole reading" {
  expect outcome_of(setup + good + "sample\n") fails chip.DamagedDump { line: 6, .. }
}

test "discards keep their numbers, and take no place among the latest samples" {
  other = "sample\n0200: 0030 0040 0050\n0300: 0000\n"
  dump = setup + bad + good + good + bad + other + bad
  outcome = outcome_of(dump, latest: 2)
  expect outcome.discards.map(discard => discard.number) == [1, 4, 6]
  expect outcome.discards == outcome_of(dump).discards
  expect outcome.tally.count == 2 and outcome.tally.loads() == [32, 48, 64]
}
