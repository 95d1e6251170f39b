// Checks that inserts into a full histogram leave alone the rows that already have a place.

import histogram { Histogram, Span }
import random
import ./helpers { expect_within, full, full_and_uneven, line, point }

fn stray(number: Int) -> List<Span> { point(5100 + 137 * number % 900) }

test "a call far from a key's rows doesn't make the next load take them" {
  is_delete = each(false, true)
  var histogram = full()
  for _ in 0..1000 { histogram.insert(point(5000), 1) }
  if is_delete { histogram.delete(point(950), 1) } else { histogram.learn(line(0, 9), 101) }
  for number in 0..300 { histogram.insert(stray(number), 1) }

  expect_within(histogram, point(5000), 1000, percent: 5)
  expect histogram.predict(line(5100, 5999)).count <= 330
  if is_delete { expect histogram.total() == 60_799 }
}

test "a search far from a range's rows doesn't make the next load take them" {
  var histogram = full()
  for row in 0..3000 { histogram.insert(point(2463 + row % 10), 1) }
  histogram.learn(line(0, 9), 101)
  for row in 0..300 { histogram.insert(point(3310 + 37 * row % 100), 1) }

  expect_within(histogram, line(2463, 2472), 3000, percent: 5)
  expect_within(histogram, line(3310, 3409), 300, percent: 10)
}

// Returns a box within `within`, which is a single row unless `is_batch`.
fn draw_box(edit rng: random.Rng, within: [Span], is_batch: Bool = false) -> List<Span> {
  within.map(span => {
    low = rng.between(span.low, span.high)
    Span { low, high: if is_batch { rng.between(low, span.high) } else { low } }
  })
}

// Each load is worth far more than the ranges that `full` can merge, so none has to lose its
// bucket. The loads are at least 500 apart, and the calls between them are all below 1,000.
test "rows keep their place, whatever is later inserted, deleted or searched far from them" {
  set_time_limit(120s)
  var rng = random.new(each(0..30))
  var histogram = full(memory: 4)
  if rng.chance(0.3) { histogram.set_size(histogram.total()) }
  var starts = List.filled_by(3, at => 4000 + 1000 * at)
  rng.shuffle(edit starts)

  var loads = List<(List<Span>, Int)>()
  for low in starts {
    area = line(low, low + [0, 9, 99, 499][rng.below(4)])
    rows = rng.between(300, 600)
    for _ in 0..rows { histogram.insert(draw_box(edit rng, area), 1) }
    loads.push((area, rows))
    for (loaded, count) in loads { expect_within(histogram, loaded, count, percent: 10) }

    for _ in 0..rng.below(3) {
      far = point(rng.below(1000))
      match rng.below(3) {
        0 => histogram.learn(line(0, 9), rng.between(90, 110))
        1 => histogram.delete(far, 1)
        else => histogram.insert(far, 1)
      }
    }
  }
}

fn with_two_keys() -> Histogram {
  var histogram = full()
  histogram.learn(point(5000), 500)
  histogram.learn(point(5050), 5000)
  histogram
}

test "a busy key keeps its new rows when strays come between them" {
  var histogram = with_two_keys()
  if each(false, true) { histogram.set_size(65_000) }
  for number in 0..300 {
    histogram.insert(stray(number), 1)
    for _ in 0..10 { histogram.insert(point(5000), 1) }
  }

  expect_within(histogram, point(5000), 3500, percent: 1)
  expect_within(histogram, point(5050), 5000, percent: 1)
  expect histogram.total() == 68_300
}

test "a busy key keeps its new rows when strays come before and after them" {
  var histogram = with_two_keys()
  histogram.insert(point(5500), 1)
  for _ in 0..3000 { histogram.insert(point(5000), 1) }
  for number in 0..300 { histogram.insert(stray(number), 1) }

  expect_within(histogram, point(5000), 3500, percent: 1)
  expect_within(histogram, point(5050), 5000, percent: 1)
  expect histogram.total() == 68_301
}

test "a busy range keeps its new rows when strays come between them" {
  var histogram = full()
  histogram.learn(line(5000, 5009), 500)
  histogram.learn(line(5050, 5059), 5000)
  for number in 0..300 {
    histogram.insert(stray(number), 1)
    for key in 5000..=5004 { histogram.insert(point(key), 1) }
  }

  expect_within(histogram, line(5000, 5009), 2000, percent: 1)
  expect_within(histogram, line(5050, 5059), 5000, percent: 1)
  expect histogram.total() == 66_800
}

// Takes in all of a second column.
fn band(low: Int, high: Int) -> List<Span> { line(low, high) + line(0, 99) }

fn full_of_bands(memory: Int = 128) -> Histogram {
  var histogram = Histogram.new(band(0, 9999), budget: 100, memory)
  for at in 0..100 { histogram.learn(band(10 * at, 10 * at + 9), 100 + 10 * at) }
  histogram
}

test "a busy key keeps its new rows in two columns" {
  var histogram = full_of_bands()
  histogram.learn(band(5000, 5000), 500)
  histogram.learn(band(5050, 5050), 5000)
  for number in 0..300 {
    histogram.insert(stray(number) + point(number % 100), 1)
    for row in 0..10 {
      histogram.insert(point(5000) + point((10 * number + row) % 100), 1)
    }
  }

  expect_within(histogram, band(5000, 5000), 3500, percent: 1)
  expect_within(histogram, band(5050, 5050), 5000, percent: 1)
  expect histogram.total() == 68_300
}

// The taught boxes are far denser than what's around them, so no merge has to touch their buckets.
test "a row inside a key or range that has a bucket counts for it, and for no other" {
  set_time_limit(120s)
  var rng = random.new(each(0..40))
  var histogram = if rng.chance(0.5) { full(memory: 4) } else { full_of_bands(memory: 4) }
  others = copy histogram.buckets()[0].box[1..]
  taught = List.filled_by(rng.between(2, 5), at => {
    low = 5000 + 50 * at
    line(low, low + [0, 1, 9][rng.below(3)]) + others
  })

  var counts = taught.map(_ => rng.between(2000, 9000))
  for at, box in taught { histogram.learn(box, counts[at]) }
  if rng.chance(0.3) { histogram.set_size(histogram.total()) }

  strays = line(5300, 5300 + [0, 20, 900][rng.below(3)]) + others
  for _ in 0..100 {
    for _ in 0..rng.below(6) { histogram.insert(draw_box(edit rng, strays), 1) }

    busy = rng.below(taught.size - 1)  // The last never gets a row.
    for _ in 0..rng.below(8) {
      count = if rng.chance(0.1) { rng.between(2, 20) } else { 1 }
      histogram.insert(draw_box(edit rng, taught[busy], is_batch: count > 1), count)
      counts[busy] += count
    }

    expect taught.map(box => histogram.predict(box).count) == counts
  }
}

test "rows that have found their place aren't spread out by later ones elsewhere" {
  is_batch = each(false, true)
  var histogram = full()
  if is_batch {
    histogram.insert(point(5000), 1000)
  } else {
    for _ in 0..1000 { histogram.insert(point(5000), 1) }
  }

  for step in 0..300 { histogram.insert(point(5100 + step * 137 % 900), 1) }
  expect_within(histogram, point(5000), 1000, percent: 5)
}

test "a few rows just beside a load don't spread it out" {
  (low, high) = each((5010, 5019), (5020, 5025), (5100, 5999))
  var histogram = full_and_uneven(others: 0)
  for row in 0..3000 { histogram.insert(point(5000 + row % 10), 1) }
  for row in 0..300 {
    histogram.insert(point(low + row * 37 % (high - low + 1)), 1)
  }

  expect_within(histogram, line(5000, 5009), 3000, percent: 1)
}
