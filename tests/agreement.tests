// Checks that the buckets come to agree with true answers, even where that takes records in a part
// that was thought to be empty.

import histogram { Histogram, Span }
import ./examples { expect_within, line }

fn widened_to(high: Int) -> Histogram {
  var histogram = Histogram.new(line(0, 999), budget: 100)
  histogram.learn(line(0, 999), 20_000)
  histogram.widen(line(high, high))
  histogram
}

test "a new part gets the records that the old part can't have" {
  var histogram = widened_to(1499)
  for _ in 0..10 {
    histogram.learn(line(0, 999), 20_000)
    histogram.learn(line(0, 1499), 30_000)
  }

  expect_within(histogram, line(0, 999), 20_000, percent: 1)
  expect_within(histogram, line(1000, 1499), 10_000, percent: 1)
}

test "a part that starts empty fills without widening too" {
  var histogram = Histogram.new(line(0, 1099), budget: 100)
  for _ in 0..100 {
    histogram.learn(line(0, 999), 20_000)
    histogram.learn(line(0, 1099), 22_000)
  }

  expect_within(histogram, line(0, 999), 20_000, percent: 1)
  expect_within(histogram, line(1000, 1099), 2000, percent: 1)
}

test "a small empty part fills under a known size" {
  var histogram = Histogram.new(line(0, 999_999), budget: 100)
  histogram.set_size(1300)
  answers = [(line(0, 999_999), 1300), (line(0, 89), 300), (line(30, 99), 1200)]
  for _ in 0..100 {
    for (box, count) in answers { histogram.learn(box, count) }
  }

  for (box, count) in answers { expect_within(histogram, box, count, percent: 1) }
}

test "open-ended searches find the new days" {
  var histogram = widened_to(1099)
  for i in 0..1000 {
    day = 137 * i % 900
    if i % 2 == 0 {
      histogram.learn(line(day, day + 99), 2000)
    } else {
      histogram.learn([Span { low: day }], 20 * (1100 - day))
    }
  }

  expect_within(histogram, line(1000, 1099), 2000, percent: 10)
}
