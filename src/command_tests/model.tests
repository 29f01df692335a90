// A slow, plain model of the whole command. It's kept apart from the program's code, since a slip
// would otherwise change both.
import server/scenarios { CommandResult }
import ../strip { Phase, Sample }

fn model_imbalance(loads: [Int]) -> Text {
  spread = loads.sorted()[2] - loads.sorted()[0]
  if spread == 0 { return "0%" }

  // Count up for as long as that many means fit in 100 times the spread.
  var percent = 0
  while (percent + 1) * loads.sum() <= 3 * 100 * spread { percent += 1 }
  if percent == 0 { "<1%" } else { "{percent}%" }
}

fn model_report(outlets_of: [List<Int>], kept: [Sample]) -> Text {
  loads = [0, 1, 2].map(phase => kept.sum(sample => Int(sample.totals[phase])) / kept.size)
  width = "{loads.sorted()[2]}".size
  var report = "Phase  {"Load".pad_start(width + 3)}  Outlets\n"
  for phase, load in loads {
    report.add("L{phase + 1}     {"{load}".pad_start(width)} mA ")
    for outlet in outlets_of[phase] { report.add(" {outlet + 1}") }
    report.add(if outlets_of[phase].is_empty() { " none\n" } else { "\n" })
  }

  "{report}\nImbalance: {model_imbalance(loads)}\nAccepted samples: {kept.size}\n"
}

data ModelPhase { load: Int, peak: Int, idle: List<Int> }

fn model_phase(phase: Int, outlets: [Int], kept: [Sample]) -> ModelPhase {
  totals = kept.map(sample => Int(sample.totals[phase]))
  sums = kept.map(sample => outlets.sum(outlet => Int(sample.outlets[outlet])))
  idle = outlets.filter(outlet => kept.all(sample => sample.outlets[outlet] == 0))
  ModelPhase {
    load: totals.sum() / kept.size,
    peak: (totals + sums).sorted().reversed()[0],
    idle: idle.map(outlet => outlet + 1),
  }
}

fn model_headroom(phases: [ModelPhase], limit: Int) -> Text {
  var lines = ""
  for index, phase in phases {
    lines.add("L{index + 1}: peak {phase.peak} mA, ")
    if phase.peak > limit {
      lines.add("over by {phase.peak - limit} mA, idle outlets")
    } else {
      lines.add("headroom {limit - phase.peak} mA, idle outlets")
    }

    for number in phase.idle { lines.add(" {number}") }
    lines.add(if phase.idle.is_empty() { " none\n" } else { "\n" })
  }

  lines
}

data ModelPlan { gap: Int, targets: List<Int>, lines: Text }

// Plugs the devices in one at a time, and returns none if one doesn't fit.
fn model_plugging(
  take phases: List<ModelPhase>,
  limit: Int,
  devices: [Int],
  targets: [Int],
) -> ModelPlan? {
  var lines = ""
  for device, milliamps in devices {
    edit phase = phases[targets[device]]
    phase.load += milliamps
    phase.peak += milliamps
    if phase.idle.is_empty() or phase.peak > limit { return none }
    lines.add("Plug {milliamps} mA into outlet {phase.idle.remove(0)} on L{targets[device] + 1}\n")
  }

  loads = phases.map(phase => phase.load).sorted()
  lines.add("Imbalance after: {model_imbalance(loads)}\n")
  ModelPlan { gap: loads[2] - loads[0], targets, lines }
}

fn model_plan(phases: [ModelPhase], limit: Int, devices: [Int]) -> ModelPlan? {
  var plans = List<ModelPlan>()
  for code in 0..3.pow(devices.size) {
    targets = List.filled_by(devices.size, device => code / 3.pow(device) % 3)
    if model_plugging(phases, limit, devices, targets) is some(plan) { plans.push(plan) }
  }

  plans.sorted_by(plan => (plan.gap, plan.targets[..])).first()
}

// Works out all that the command prints from its requirements, with none of the program's code.
pub fn model_result(
  wiring: [Phase],
  samples: [Sample],
  tolerance: Int,
  limit: Int?,
  devices: [Int],
  last_count: Int?,
) -> CommandResult {
  if samples.is_empty() {
    return CommandResult { exit_code: 1, stderr: "phase-readout: the dump has no samples\n" }
  }

  var outlets_of = List.filled(3, List<Int>()), kept = List<Sample>(), stderr = ""
  var latest_kept = 0
  for outlet, phase in wiring { outlets_of[Int(phase)].push(outlet) }

  for index, sample in samples {
    sums = outlets_of.map(outlets => outlets.sum(outlet => Int(sample.outlets[outlet])))
    if [0, 1, 2].find_where(phase => sums[phase] > sample.totals[phase] + tolerance) is some(over) {
      stderr.add("phase-readout: sample {index + 1} discarded: L{over + 1}'s outlets add up to")
      stderr.add(
        " {sums[over]} mA, over its total of {sample.totals[over]} mA plus {tolerance} mA\n"
      )
    } else {
      kept.push(sample)
      latest_kept = index + 1
    }
  }

  if kept.is_empty() {
    return CommandResult {
      exit_code: 1,
      stderr: "{stderr}phase-readout: every sample was discarded\n",
    }
  }

  if limit is not none and kept.size < samples.size {
    stderr.add("phase-readout: warning: discarded {samples.size - kept.size} of {samples.size}")
    stderr.add(" samples, so a peak may be higher and an idle outlet in use;")
    stderr.add(" the latest accepted is sample {latest_kept}\n")
  }

  if last_count is some(count) {
    while kept.size > count { _ = kept.remove(0) }
  }

  var stdout = model_report(outlets_of, kept)
  most = limit else return CommandResult { stdout, stderr }
  phases = [0, 1, 2].map(phase => model_phase(phase, outlets_of[phase], kept))
  stdout.add("\n{model_headroom(phases, most)}")
  if devices.is_empty() { return CommandResult { stdout, stderr } }

  plan = model_plan(phases, most, devices) else return CommandResult {
    exit_code: 4,
    stdout: "{stdout}\nNo room for this equipment\n",
    stderr,
  }

  CommandResult { stdout: "{stdout}\n{plan.lines}", stderr }
}
