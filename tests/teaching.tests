// Examples of how one answer changes the buckets and their predictions.

import histogram { Histogram, Span }
import ../core/grid { rectangle, whole }
import ./helpers { counts, line, outline, point }

test "records are spread evenly until more is known" {
  var histogram = Histogram.new(whole(), budget: 10)
  expect histogram.predict(whole()).count == 0

  histogram.learn(whole(), 640)
  expect histogram.total() == 640
  expect histogram.predict(rectangle(0, 3, 0, 7)).count == 320
  expect histogram.predict(rectangle(5, 5, 2, 2)).count == 10

  histogram.learn(whole(), 64)
  expect histogram.predict(rectangle(5, 5, 2, 2)).count == 1
}

test "only the part of a box that's in the domain counts" {
  var histogram = Histogram.new(whole(), budget: 10)
  histogram.learn([Span {}, Span {}], 640)
  expect histogram.predict([Span { low: 6 }, Span {}]).count == 160
  expect histogram.predict(rectangle(8, 20, 0, 7)).count == 0
  expect histogram.predict(rectangle(5, 2, 5, 2)).count == 0
}

test "a wrong estimate carves a bucket, and the rest keep what's left" {
  var histogram = Histogram.new(whole(), budget: 10)
  histogram.learn(whole(), 1000)
  histogram.learn(rectangle(0, 3, 0, 7), 900)
  expect histogram.predict(rectangle(4, 7, 0, 7)).count == 100

  histogram.learn(rectangle(0, 1, 0, 1), 900)
  expect outline(histogram)
    == [(whole(), 100), (rectangle(0, 3, 0, 7), 0), (rectangle(0, 1, 0, 1), 900)]
}

test "a box that crosses a bucket is carved in pieces" {
  var histogram = Histogram.new(whole(), budget: 10)
  histogram.learn(rectangle(0, 3, 0, 3), 160)
  histogram.learn(rectangle(2, 5, 2, 5), 20)
  expect histogram.predict(rectangle(2, 5, 2, 5)).count == 20
  expect histogram.predict(rectangle(0, 3, 0, 3)).count == 160
  expect histogram.buckets().size == 5
}

test "a right estimate carves nothing" {
  var histogram = Histogram.new(whole(), budget: 10)
  histogram.learn(whole(), 100)
  histogram.learn(rectangle(0, 2, 0, 0), 5)  // The estimate is 4.7.
  expect histogram.buckets().size == 1
  histogram.learn(rectangle(0, 2, 0, 0), 4)
  expect histogram.buckets().size == 2
}

test "a sliver of a huge domain keeps its records" {
  var histogram = Histogram.new([Span { low: 0 }, Span {}, Span {}], budget: 10)
  histogram.learn([Span {}, Span {}, Span {}], 1000)
  histogram.learn([Span { low: 100 }, Span {}, Span {}], 900)
  expect histogram.predict([Span { high: 49 }, Span {}, Span {}]).count == 50
}

// Makes two buckets of 10,000 points and 10,000 records each. Then it finds that a box over
// `width` points of each has no records, and returns the total that's left.
fn total_after_emptying(width: Int) -> Int {
  var histogram = Histogram.new(line(0, 19_999), budget: 10, memory: 1)
  histogram.learn(line(0, 9_999), 10_000)
  histogram.learn(line(10_000, 19_999), 10_000)
  histogram.learn(point(0), 1)  // This pushes the others out, so that they aren't refitted.
  histogram.learn(line(10_000 - width, 9_999 + width), 0)
  histogram.total()
}

test "a box that takes in less than 1% of each bucket moves records, and doesn't lose them" {
  expect total_after_emptying(width: 99) == 20_000
  expect total_after_emptying(width: 100) == 19_800
}

test "records that are found among empty buckets are spread evenly" {
  var histogram = Histogram.new(line(0, 99), budget: 10)
  histogram.learn(line(0, 9), 5)
  histogram.learn(line(0, 99), 0)
  expect counts(histogram) == [0, 0]

  histogram.learn(line(0, 99), 1000)
  expect counts(histogram) == [900, 100]
}
