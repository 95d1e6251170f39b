// Checks changes that are taught a row at a time.

import histogram { Histogram, Span }
import ./examples { expect_within, line }

// Has 5,000 records at 0 to 999, and none at 1,000 to 9,999.
fn mostly_empty() -> Histogram {
  var histogram = Histogram.new(line(0, 9999), budget: 100)
  histogram.learn(line(0, 999), 5000)
  histogram.learn(line(1000, 9999), 0)
  histogram
}

test "a count that wobbles doesn't fill an empty part" {
  var histogram = mostly_empty()
  for _ in 0..5000 {
    histogram.learn(line(0, 9999), 5001)
    histogram.learn(line(0, 9999), 5000)
  }

  expect histogram.predict(line(1000, 9999)).count <= 20
}

test "growth that's taught a row at a time doesn't go to an empty part" {
  var histogram = mostly_empty()
  for count in 5001..=7000 { histogram.learn(line(0, 9999), count) }
  expect histogram.predict(line(1000, 9999)).count <= 20
}

fn thousand(at: Int) -> List<Span> { line(1000 * at, 1000 * at + 999) }

test "ten equal ranges share a change that's taught a row at a time" {
  (step, left) = each((-1, 1500), (1, 2500))
  var histogram = Histogram.new(line(0, 9999), budget: 100)
  for at in 0..10 { histogram.learn(thousand(at), 2000) }
  for _ in 0..128 { histogram.learn(line(0, 9999), 20_000) }

  for rows in 1..=5000 { histogram.learn(line(0, 9999), 20_000 + step * rows) }
  for at in 0..10 { expect_within(histogram, thousand(at), left, percent: 3) }
}

test "under a known size, one range's growth isn't taken from just one of the others" {
  var histogram = Histogram.new(line(0, 3999), budget: 100)
  for at in 0..3 { histogram.learn(thousand(at), 10_000) }
  for rows in 1..=6000 {
    histogram.set_size(30_000 + rows)
    histogram.learn(thousand(3), rows)
  }

  expect histogram.predict(thousand(3)).count == 6000
  for at in 0..3 { expect_within(histogram, thousand(at), 10_000, percent: 3) }
}
