// Pushes samples that are numbered from 1, and returns the numbers of those that are left.
fn numbers_left(size: SampleCount, pushed: Int) -> List<Int> {
  var window = Window(size)
  for number in 1..=pushed {
    window.push(Sample { outlets: [u16(number)], totals: [0, 0, 0] })
  }

  window.into_samples().map(sample => Int(sample.outlets[0]))
}

test "a window keeps every sample until it's full" {
  expect numbers_left(size: 3, pushed: 0) == []
  expect numbers_left(size: 3, pushed: 3) == [1, 2, 3]
  expect numbers_left(size: 1_000_000, pushed: 2) == [1, 2]
}

test "a full window keeps the latest samples, in order" {
  pushed = each(3..40)
  expect numbers_left(size: 1, pushed) == [pushed]
  expect numbers_left(size: 3, pushed) == [pushed - 2, pushed - 1, pushed]
}
