// Checks that the buckets come to agree with true answers, even where that takes records in an area
// that was thought to be empty.

import histogram { Histogram, Span }
import random
import ./helpers { Heap, count_in, expect_within, line, point }

fn widened_to(high: Int) -> Histogram {
  var histogram = Histogram.new(line(0, 999), budget: 100)
  histogram.learn(line(0, 999), 20_000)
  histogram.widen(point(high))
  histogram
}

test "a new area gets the records that the old area can't have" {
  var histogram = widened_to(1499)
  for _ in 0..10 {
    histogram.learn(line(0, 999), 20_000)
    histogram.learn(line(0, 1499), 30_000)
  }

  expect_within(histogram, line(0, 999), 20_000, percent: 1)
  expect_within(histogram, line(1000, 1499), 10_000, percent: 1)
}

test "an area that starts empty fills without widening too" {
  var histogram = Histogram.new(line(0, 1099), budget: 100)
  for _ in 0..100 {
    histogram.learn(line(0, 999), 20_000)
    histogram.learn(line(0, 1099), 22_000)
  }

  expect_within(histogram, line(0, 999), 20_000, percent: 1)
  expect_within(histogram, line(1000, 1099), 2000, percent: 1)
}

test "a small empty area fills under a known size" {
  var histogram = Histogram.new(line(0, 999_999), budget: 100)
  histogram.set_size(1300)
  answers = [(line(0, 999_999), 1300), (line(0, 89), 300), (line(30, 99), 1200)]
  for _ in 0..100 {
    for (box, count) in answers { histogram.learn(box, count) }
  }

  for (box, count) in answers { expect_within(histogram, box, count, percent: 1) }
}

test "open-ended searches find the new days" {
  var histogram = widened_to(1099)
  for i in 0..1000 {
    day = 137 * i % 900
    if i % 2 == 0 {
      histogram.learn(line(day, day + 99), 2000)
    } else {
      histogram.learn([Span { low: day }], 20 * (1100 - day))
    }
  }

  expect_within(histogram, line(1000, 1099), 2000, percent: 10)
}

// The heaps and the ends of the searches are all below this, in every column.
const corner = 20

fn draw_span(edit rng: random.Rng) -> Span {
  a = rng.below(corner)
  b = rng.below(corner)
  var span = Span {}
  if rng.chance(0.8) { span.low = min(a, b) }
  if rng.chance(0.8) { span.high = max(a, b) }
  span
}

// The tables come from seeds, since generated lists were too short and too alike to conflict.
test "while there's room, true answers that are repeated in turn all come to be predicted" {
  var rng = random.new(each(0..300))
  columns = rng.between(1, 3)
  high = [corner - 1, 999_999, Int.max_value()][rng.below(3)]
  domain = List.filled(columns, Span { low: 0, high })
  most = [5, 1000, 1_000_000][rng.below(3)]
  heaps = List.filled_by(rng.between(1, 12), _ => Heap {
    point: List.filled_by(columns, _ => rng.below(corner)),
    records: rng.between(1, most),
  })

  searches = List.filled_by(rng.between(2, 6), _ => domain.map(_ => draw_span(edit rng)))
  var histogram = Histogram.new(domain, budget: 10_000, memory: [8, 128][rng.below(2)])
  if rng.chance(0.5) { histogram.set_size(count_in(heaps, domain)) }
  for _ in 0..30 {
    for box in searches { histogram.learn(box, count_in(heaps, box)) }
  }

  // Each bucket's count is a whole number, so even a small prediction may be 2 out.
  for box in searches {
    count = count_in(heaps, box)
    expect (histogram.predict(box).count - count).abs() <= 2 + count / 100
  }
}
