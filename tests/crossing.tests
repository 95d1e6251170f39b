// Checks answers whose box crosses more buckets than a full budget can carve it from.

import histogram { Histogram, Span }
import ./examples { line }

fn slice(at: Int) -> List<Span> { line(10 * at, 10 * at + 9) + line(0, 999) }

// Has a full budget, and only remembers answers for the first slice, which has 5,000 records.
fn sliced(slices: Int = 99, memory: Int = 128) -> Histogram {
  var histogram = Histogram.new(line(0, 999) + line(0, 999), budget: slices + 1, memory)
  for at in 0..slices { histogram.learn(slice(at), 5000 * (1 + at % 3)) }
  for _ in 0..memory { histogram.learn(slice(0), 5000) }
  histogram
}

// This is thought to hold a tenth of the 990,000 records.
const band: List<Span> = [Span { low: 0, high: 999 }, Span { low: 450, high: 549 }]

test "answers about another box don't make an empty search drain the table" {
  var histogram = sliced()
  histogram.learn(band, 0)
  for count in 5001..=5100 { histogram.learn(slice(0), count) }
  expect 850_000 <= histogram.total() <= 1_000_000
}

test "repeating an empty search doesn't drain the table" {
  var histogram = sliced()
  for _ in 0..100 { histogram.learn(band, 0) }
  expect 850_000 <= histogram.total() <= 1_000_000
}

test "an empty search doesn't drain the table during a run" {
  var histogram = sliced()
  histogram.learn(slice(0), 55_000)
  histogram.learn(band, 0)
  for count in 55_001..=55_100 { histogram.learn(slice(0), count) }
  expect 900_000 <= histogram.total() <= 1_050_000
}
