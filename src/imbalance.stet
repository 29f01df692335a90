// How unevenly three phases are loaded, in exact integers.

// The most is 300%, when one phase carries everything.
pub type Percent = Int where 1 <= it <= 300

// Rounding down would show a small difference as 0%, which SPEC.md keeps for equal phases. So that
// has a case of its own, which is shown as <1%.
pub type Imbalance = even | under_one_percent | percent(Percent)

// Whether `percent` is (largest - smallest) * 100 / mean, rounded down. It's multiplied through by
// three, so that the mean isn't rounded.
spec fn is_rounded_down(percent: Int, a: Int, b: Int, c: Int) -> Bool {
  spread = max(a, max(b, c)) - min(a, min(b, c))
  percent * (a + b + c) <= 3 * spread * 100 < (percent + 1) * (a + b + c)
}

pub fn Imbalance.of(loads: [u16; 3]) -> Imbalance {
  claim never panics
  claim (result is :even) == (loads[0] == loads[1] and loads[1] == loads[2])
  claim if result is :under_one_percent { is_rounded_down(0, loads[0], loads[1], loads[2]) }
  claim if result is :percent(percent) { is_rounded_down(percent, loads[0], loads[1], loads[2]) }

  // A strip with one phase idle and another in use never looks nearly balanced.
  claim if loads.has(0) and loads.any(load => load > 0) {
    result is :percent(percent) and percent >= 150
  }

  (a, b, c) = (Int(loads[0]), Int(loads[1]), Int(loads[2]))
  spread = max(a, max(b, c)) - min(a, min(b, c))
  if spread == 0 { return :even }

  // Dividing by the mean is multiplying by three and dividing by the sum.
  rounded = spread * 300 / (a + b + c)
  if rounded == 0 { :under_one_percent } else { :percent(rounded) }
}

pub Imbalance is Shown {
  fn text(self) -> Text {
    claim (result == "0%") == (self is :even)
    claim (result == "<1%") == (self is :under_one_percent)
    claim if self is :percent(percent) { result == "{percent}%" }

    match self {
      :even => "0%"
      :under_one_percent => "<1%"
      :percent(percent) => "{percent}%"
    }
  }
}

// What the technician sees is 0% exactly when all three phases read the same.
pub proof fn zero_means_equal(loads: [u16; 3]) {
  claim ("{Imbalance.of(loads)}" == "0%") == (loads[0] == loads[1] and loads[1] == loads[2])
}
