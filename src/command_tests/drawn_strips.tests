// Compares all that the command prints with the model, on strips that are drawn at random.
import random { Rng }
import server/scenarios { run_command }
import ../helpers { dump_of, irregular_wiring }
import ../main { on_test_machine }
import ../strip { Phase, Sample }
import ./model { model_result }

fn expect_as_modeled(
  wiring: [Phase],
  samples: [Sample],
  tolerance: Int,
  limit: Int? = none,
  devices: [Int] = [],
  last_count: Int? = none,
) {
  var options = "-t {tolerance}"
  if last_count is some(count) { options.add(" --last {count}") }
  if limit is some(most) { options.add(" --limit {most}") }
  if not devices.is_empty() {
    options.add(" --add {devices.map(device => "{device}").join(",")}")
  }

  on_test_machine(() => {
    expect run_command("{options} -", input: dump_of(wiring, samples))
      == model_result(wiring, samples, tolerance, limit, devices, last_count)
  })
}

// These readings are small, so that ties, idle phases and near misses are common.
type Small = u16 where it <= 12
data Reading { outlets: [Small; 4], totals: [Small; 3] }

test "the command matches a simple model" (
  wiring: [Phase; 4],
  readings: List<Reading>,
  tolerance: Small,
) with scenarios {
  samples = readings.map(reading => Sample {
    outlets: reading.outlets.map(outlet => u16(outlet)),
    totals: [reading.totals[0], reading.totals[1], reading.totals[2]],
  })

  expect_as_modeled(wiring, samples, tolerance)
}

test "the command matches the model on either side of 0% and of 1%" with scenarios {
  third = each(9899, 9900, 9901, 9999, 10_000, 10_001, 10_100, 10_101)
  expect_as_modeled([:l1], [Sample { outlets: [0], totals: [10_000, 10_000, u16(third)] }], 0)
}

// Each phase's outlets share its total plus the tolerance, or a milliamp more or less than that.
fn borderline_sample(edit rng: Rng, wiring: [Phase], totals: [u16; 3], tolerance: Int) -> Sample {
  var outlets = List.filled(wiring.size, u16(0))
  for index, phase in Phase.all {
    var left = totals[index] + tolerance + [-1, 0, 0, 0, 1][rng.below(5)]
    var outlets_left = wiring.count(wired_to => wired_to == phase)
    for outlet, wired_to in wiring {
      if wired_to != phase { continue }

      share = if outlets_left == 1 { left } else { rng.below(2 * left / outlets_left + 1) }
      outlets[outlet] = u16(share)
      left -= share
      outlets_left -= 1
    }
  }

  Sample { outlets, totals }
}

type RackSize = Int where 24 <= it <= 48

test "the command matches the model on a strip of real size" (seed: Int, outlet_count: RackSize)
    with scenarios {
  var rng = random.new(seed)
  wiring = irregular_wiring(edit rng, outlet_count)
  tolerance = rng.below(2000)

  // These give equal loads, loads on either side of 1% apart, and loads that are far apart.
  base = 1000 + rng.below(15_000)
  variation = [1, 3, base / 30, 16_000][rng.below(4)]
  samples = List.filled_by(1 + rng.below(8), _ => {
    var totals: [u16; 3] = [0; 3]
    for edit total in totals { total = u16(base + rng.below(variation)) }
    borderline_sample(edit rng, wiring, totals, tolerance)
  })

  expect_as_modeled(wiring, samples, tolerance)
}

// Some outlets are idle, and some are used now and then. One sample in four is a glitch, in which
// any outlet may be used. In the others, a phase's total is just above or below its outlets' sum.
fn partly_idle_samples(edit rng: Rng, wiring: [Phase], unit: Int) -> List<Sample> {
  is_used = wiring.map(_ => rng.below(3) == 0)
  List.filled_by(1 + rng.below(4), _ => {
    is_glitch = rng.below(4) == 0
    outlets = is_used.map(used => u16(if used or is_glitch { rng.below(3) * unit } else { 0 }))
    var totals: [u16; 3] = [0; 3]
    for outlet, phase in wiring { totals[Int(phase)] += outlets[outlet] }
    for edit total in totals { total = u16(max(0, total + (rng.below(4) - 1) * unit)) }
    if is_glitch { totals[rng.below(3)] = 0 }
    Sample { outlets, totals }
  })
}

// Currents are small multiples of one of the units, so that ties and exact fits are common.
data RunKind { units: List<Int>, max_devices: Int, uses_last: Bool }

const whole_dump = RunKind { units: [1, 1, 100, 1000], max_devices: 6, uses_last: false }
const latest_samples = RunKind { units: [1, 100], max_devices: 3, uses_last: true }

fn expect_plan_as_modeled(kind: RunKind, seed: Int) {
  var rng = random.new(seed)
  unit = kind.units[rng.below(kind.units.size)]
  wiring = irregular_wiring(edit rng, 1 + rng.below(24))

  // Each stretch of samples has its equipment on other outlets.
  stretch_count = if kind.uses_last { 1 + rng.below(5) } else { 1 }
  var samples = List<Sample>()
  for _ in 0..stretch_count { samples.append(partly_idle_samples(edit rng, wiring, unit)) }

  limit = (1 + rng.below(16)) * unit
  devices = List.filled_by(rng.below(kind.max_devices + 1), _ => (1 + rng.below(4)) * unit)
  last_count: Int? = if kind.uses_last { 1 + rng.below(samples.size + 1) } else { none }
  expect_as_modeled(wiring, samples, tolerance: unit, limit, devices, last_count)
}

test "peaks and plans match the model" (seed: Int) with scenarios {
  expect_plan_as_modeled(whole_dump, seed)
}

// A scenario gets few generated inputs, and those can miss a plan beside a phase that's over.
test "peaks and plans match the model on 300 fixed strips" with scenarios {
  expect_plan_as_modeled(whole_dump, each(0..300))
}

test "--last matches the model" (seed: Int) with scenarios {
  expect_plan_as_modeled(latest_samples, seed)
}

test "--last matches the model on 200 fixed strips" with scenarios {
  expect_plan_as_modeled(latest_samples, each(0..200))
}
