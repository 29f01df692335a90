fn shown(a: u16, b: u16, c: u16) -> Text { "{Imbalance.of([a, b, c])}" }

test "equal phases are at 0%, even with no load" {
  load: u16 = each(0, 1, 4000, 65_535)
  expect shown(load, load, load) == "0%"
}

test "the percentage is rounded down" {
  expect shown(900, 1000, 1100) == "20%"
  expect shown(901, 1000, 1099) == "19%"
}

test "the mean isn't rounded first" {
  // The mean is 4/3. Rounding it to 1 would give 100%.
  expect shown(1, 1, 2) == "75%"
}

test "a difference of less than 1% isn't shown as 0%" {
  expect shown(1000, 1000, 1001) == "<1%"
  expect shown(996, 999, 1005) == "<1%"
  expect shown(995, 1000, 1005) == "1%"
}

test "one phase that carries everything is at 300%" {
  expect shown(0, each(1, 65_535), 0) == "300%"
}

test "the order of the phases doesn't matter" (a: u16, b: u16, c: u16) {
  expect shown(a, b, c) == shown(b, c, a)
  expect shown(a, b, c) == shown(b, a, c)
}
