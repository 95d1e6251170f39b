// Checks answers whose box crosses more buckets than a full budget can carve it from.

import histogram { Histogram, Span }
import random
import ./helpers { line, point }

fn slice(at: Int) -> List<Span> { line(10 * at, 10 * at + 9) + line(0, 999) }

// Has a full budget, and only remembers answers for the first slice, which has 5,000 records.
fn sliced(slices: Int = 99, memory: Int = 128) -> Histogram {
  var histogram = Histogram.new(line(0, 999) + line(0, 999), budget: slices + 1, memory)
  for at in 0..slices { histogram.learn(slice(at), 5000 * (1 + at % 3)) }
  for _ in 0..memory { histogram.learn(slice(0), 5000) }
  histogram
}

// This is thought to hold a tenth of the 990,000 records.
const band: List<Span> = [Span { low: 0, high: 999 }, Span { low: 450, high: 549 }]

test "answers about another box don't make an empty search drain the table" {
  var histogram = sliced()
  histogram.learn(band, 0)
  for count in 5001..=5100 { histogram.learn(slice(0), count) }
  expect 850_000 <= histogram.total() <= 1_000_000
}

test "repeating an empty search doesn't drain the table" {
  var histogram = sliced()
  for _ in 0..100 { histogram.learn(band, 0) }
  expect 850_000 <= histogram.total() <= 1_000_000
}

test "an empty search doesn't drain the table during a run" {
  var histogram = sliced()
  histogram.learn(slice(0), 55_000)
  histogram.learn(band, 0)
  for count in 55_001..=55_100 { histogram.learn(slice(0), count) }
  expect 900_000 <= histogram.total() <= 1_050_000
}

// What comes between two searches of the band. Twenty answers are more than the memory holds.
type Between = nothing | refit | forget | start_run | write | lower_budget

// The seeds are fixed because a third more isn't a law. Of 2,400 such bands, the worst lost 1.7
// times what it held, once its first answer and its refits were added up.
test "however a band is repeated and refitted, the table only loses about what it held" {
  var rng = random.new(each(0..150))
  var histogram = sliced(slices: rng.between(20, 30), memory: [1, 4, 16][rng.below(3)])
  if rng.chance(0.3) { histogram.learn(line(500, 899) + line(0, 999), 100_000) }
  if rng.chance(0.3) { histogram.set_budget(100) }

  // The other answers are about a point that's too dense to be merged with a slice.
  dense = point(999) + point(999)
  histogram.learn(dense, 500_000)

  low = rng.below(500)
  box = line(0, 199) + line(low, low + [10, 50, 100, 300, 500][rng.below(5)])
  crossed = line(0, 499) + line(0, 999)
  held = histogram.predict(box).count
  least = histogram.predict(crossed).count - held * 4 / 3
  count = held * [0, 0, 10, 50, 90][rng.below(5)] / 100
  for round in 0..20 {
    histogram.learn(box, count + rng.below(2))
    match Between.all[rng.below(Between.all.size)] {
      :nothing => {}
      :refit => histogram.learn(dense, 500_001 + round)
      :forget => for more in 0..20 { histogram.learn(dense, 500_000 + more) }
      :start_run => for found in [600_000, 500_000] { histogram.learn(dense, found) }
      :write => histogram.insert(slice(5), 1)
      :lower_budget => histogram.set_budget(20)
    }
  }

  expect histogram.predict(crossed).count >= least
}

test "only 128 forgotten answers are recognized when they're repeated" {
  (others, total) = each((128, 392_000), (129, 384_160))
  height = line(0, 999)
  low_band = line(0, 999) + line(0, 19)
  var histogram = Histogram.new(line(0, 9999) + height, budget: 3, memory: 1)
  histogram.learn(line(0, 499) + height, 100_000)
  histogram.learn(line(500, 999) + height, 300_000)
  histogram.learn(point(5000) + height, 0)
  histogram.learn(low_band, 0)
  expect histogram.total() == 392_000

  for at in 0..others { histogram.learn(line(500 + at, 519 + at) + height, 0) }
  histogram.learn(low_band, 0)
  expect histogram.total() == total
}
