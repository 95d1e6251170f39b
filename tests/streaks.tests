// Checks rows that are inserted one at a time into a full histogram.

import histogram { Histogram, Span }
import ./examples { expect_within, line }

// Has a full budget, with 59,500 records at 0 to 999 and none at 1,000 to 9,999.
fn full() -> Histogram {
  var histogram = Histogram.new(line(0, 9999), budget: 100)
  for at in 0..100 { histogram.learn(line(10 * at, 10 * at + 9), 100 + 10 * at) }
  histogram
}

test "rows that are inserted one at a time end up where they were put" {
  (low, high, rows_each) = each((1000, 1099, 100), (5000, 5000, 10_000), (1000, 1999, 1))
  var histogram = full()
  for day in low..=high {
    for _ in 0..rows_each { histogram.insert(line(day, day), 1) }
  }

  rows = (high - low + 1) * rows_each
  expect histogram.total() == 59_500 + rows
  expect_within(histogram, line(low, high), rows, percent: 10)
  expect_within(histogram, line(0, 999), 59_500, percent: 1)
}
