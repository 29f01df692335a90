// What the technician reads. It's made from a Tally alone, so no discarded sample can reach it.

import unicode
import ./capacity { Capacity }
import ./imbalance { Imbalance }
import ./limit { LimitRequest, LimitResults }
import ./plan { Placement, Plan }
import ./strip { Phase }
import ./tally { Tally }

// The arrays have an item for each phase.
pub type Report {
  loads: [u16; 3],
  outlets: [List<Int>; 3],
  imbalance: Imbalance,
  used_count: Int,
  pub readonly limit_results: LimitResults?,
}

spec fn times_wired(number: Int, phase: Phase, wiring: [Phase]) -> Int {
  if 1 <= number <= wiring.size and wiring[number - 1] == phase { 1 } else { 0 }
}

// Returns the numbers of a phase's outlets, which are counted from 1.
fn outlets_on(phase: Phase, wiring: [Phase]) -> List<Int> {
  claim every number: Int {
    result.count(listed => listed == number) == times_wired(number, phase, wiring)
  }

  var numbers = List<Int>()
  for index, wired_to in wiring {
    if wired_to == phase { numbers.push(index + 1) }
  }

  numbers
}

// Returns none if the tally has no samples.
pub fn Report.of(tally: Tally, request: LimitRequest? = none) -> Report? {
  claim (result is none) == tally.used.is_empty()
  claim if result is some(report) {
    report.loads == tally.loads()
      and report.imbalance == Imbalance.of(report.loads)
      and report.used_count == tally.used.size
  }

  // Each outlet is listed once under its own phase, and under no other. Nothing else is listed.
  claim if result is some(report) {
    every phase: Phase, number: Int {
      report.outlets[Int(phase)].count(listed => listed == number)
        == times_wired(number, phase, tally.wiring)
    }
  }

  claim if result is some(report) {
    if request is some(asked) {
      report.limit_results == LimitResults.of(asked, report.loads, tally)
    } else {
      report.limit_results is none
    }
  }

  loads = try tally.loads()
  outlets = [
    outlets_on(:l1, tally.wiring),
    outlets_on(:l2, tally.wiring),
    outlets_on(:l3, tally.wiring),
  ]
  imbalance = Imbalance.of(loads)
  limit_results = request.map(asked => LimitResults.of(asked, loads, tally))
  Report { loads, outlets, imbalance, used_count: tally.count, limit_results }
}

pub fn Report.says_no_room(self) -> Bool {
  @limit_results is some(results) and results.plan is some(:no_room)
}

fn outlet_list(numbers: [Int]) -> Text {
  claim if numbers.is_empty() {
    result == "none"
  } else {
    result == numbers.map(number => "{number}").join(" ")
  }

  if numbers.is_empty() { "none" } else { numbers.map(number => "{number}").join(" ") }
}

// The cells of a phase's row in the table.
fn Report.row(self, phase: Phase) -> List<Text> {
  claim result.size == 3
  claim result[0] == "L{Int(phase) + 1}" and result[1] == "{@loads[Int(phase)]} mA"
  claim if @outlets[Int(phase)].is_empty() {
    result[2] == "none"
  } else {
    result[2] == @outlets[Int(phase)].map(number => "{number}").join(" ")
  }

  [phase.label, "{@loads[Int(phase)]} mA", outlet_list(@outlets[Int(phase)])]
}

fn capacity_line(phase: Phase, room: Capacity) -> Text {
  margin = if room.headroom < 0 { "over by" } else { "headroom" }
  "{phase.label}: peak {room.peak} mA, {margin} {room.headroom.abs()} mA,"
    + " idle outlets {outlet_list(room.idle_outlets)}\n"
}

fn placement_line(placement: Placement) -> Text {
  "Plug {placement.milliamps} mA into outlet {placement.outlet} on {placement.phase.label}\n"
}

fn plan_section(plan: Plan?) -> Text {
  claim (result == "") == (plan is none)
  claim (result == "\nNo room for this equipment\n") == (plan is some(:no_room))

  match plan {
    none => ""
    some(:no_room) => "\nNo room for this equipment\n"
    some(:plug(placements, imbalance)) =>
      "\n{placements.map(placement_line).join("")}Imbalance after: {imbalance}\n"
  }
}

fn Report.limit_section(self) -> Text {
  claim if @limit_results is some(results) {
    result
      == "\n"
        + capacity_line(:l1, results.capacities[0])
        + capacity_line(:l2, results.capacities[1])
        + capacity_line(:l3, results.capacities[2])
        + plan_section(results.plan)
  } else {
    result == ""
  }

  results = @limit_results else return ""
  lines = Phase.all.map(phase => capacity_line(phase, results.capacities[Int(phase)]))
  "\n" + lines.join("") + plan_section(results.plan)
}

pub fn Report.to_text(self) -> Text {
  claim any unicode.format_table(rows, _) returned table {
    rows.size == 4
      and rows[1] == @row(:l1)
      and rows[2] == @row(:l2)
      and rows[3] == @row(:l3)
      and result
        == "{table}\nImbalance: {@imbalance}\nAccepted samples: {@used_count}\n" + @limit_section()
  }

  rows: List<List<Text>> = [["Phase", "Load", "Outlets"], @row(:l1), @row(:l2), @row(:l3)]
  unicode.format_table(rows, [:left, :right])
    + "\nImbalance: {@imbalance}\nAccepted samples: {@used_count}\n"
    + @limit_section()
}
