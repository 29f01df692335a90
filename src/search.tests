fn room(headroom: Int, idle_count: Size = 12) -> Capacity {
  Capacity {
    peak: 20_000 - headroom,
    headroom,
    idle_outlets: List.filled_by(idle_count, i => i + 1),
  }
}

fn best_phases(devices: [Milliamps], loads: [u16; 3], capacities: [Capacity; 3]) -> List<Phase>? {
  Problem { devices, loads, capacities }.best_choice()?.phases
}

test "a device goes on the lightest phase that has the headroom, to the milliamp" {
  expect best_phases([500], [30, 20, 10], [room(500), room(500), room(500)]) == [:l3]
  expect best_phases([500], [30, 20, 10], [room(500), room(500), room(499)]) == [:l2]
  expect best_phases([500], [30, 20, 10], [room(499), room(499), room(499)]) is none
}

test "a phase gets no more devices than it has idle outlets" {
  expect best_phases([1, 2], [90, 80, 0], [room(9), room(9), room(9, 2)]) == [:l3, :l3]
  expect best_phases([1, 2], [90, 80, 0], [room(9), room(9), room(9, 1)]) == [:l2, :l3]
  expect best_phases([1, 2], [90, 80, 0], [room(9, 0), room(9, 0), room(9, 1)]) is none
}

test "a phase that's over gets nothing, but the others may" {
  expect best_phases([100], [0, 500, 400], [room(-1), room(100), room(100)]) == [:l3]
}

test "devices fit even where placing the largest first would leave no room" {
  expect best_phases([3, 3, 2, 2, 2], [0, 0, 0], [room(6), room(6), room(0)])
    == [:l1, :l1, :l2, :l2, :l2]
}

test "a tie puts the first device on the lowest phase, and then the second" {
  expect best_phases([1, 9, 5], [0, 0, 0], [room(99), room(99), room(99)]) == [:l1, :l2, :l3]
  expect best_phases([1, 9, 5], [0, 0, 0], [room(8), room(8), room(99)]) == [:l1, :l3, :l2]
}

test "twelve devices that fit anywhere are shared evenly" {
  expect best_phases(List.filled(12, 100), [0, 0, 0], [room(9000), room(9000), room(9000)])
    == [:l1, :l1, :l1, :l1, :l2, :l2, :l2, :l2, :l3, :l3, :l3, :l3]
}
