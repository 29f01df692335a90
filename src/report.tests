import ./strip { Sample, Wiring }

fn text_for(wiring: Wiring, totals: [u16; 3]) -> Text {
  var tally = Tally(wiring, 0)
  tally.add(Sample { outlets: List.filled(wiring.size, u16(0)), totals })
  (Report.of(tally) else panic("the tally has a sample")).to_text()
}

test "the report has each phase's load and outlets, and the imbalance" {
  expect text_for([:l3, :l1, :l2, :l1], [12_000, 900, 2100]) == """
    Phase      Load  Outlets
    L1     12000 mA  2 4
    L2       900 mA  3
    L3      2100 mA  1

    Imbalance: 222%
    Accepted samples: 1

    """
}

test "a phase with no outlets is still reported" {
  expect text_for([:l2], [0, 0, 0]) == """
    Phase  Load  Outlets
    L1     0 mA  none
    L2     0 mA  1
    L3     0 mA  none

    Imbalance: 0%
    Accepted samples: 1

    """
}

test "there's no report without an accepted sample" { expect Report.of(Tally([:l1], 0)) is none }
