// Examples of a table whose size is known.

import histogram { CountError, Histogram, Span, max_records }
import ./helpers { counts, expect_prediction, line, point, take_orders, two_buckets }

test "a size scales the buckets, and holds the total until it's cleared" {
  var histogram = two_buckets()
  expect histogram.size is none
  histogram.set_size(2000)
  expect histogram.size == 2000
  expect_prediction(histogram, line(0, 9), 800, support: 0.5)
  expect_prediction(histogram, line(10, 99), 1200, support: 0.0)
  expect histogram.recent_error() == two_buckets().recent_error()

  histogram.learn(line(0, 9), 500)
  expect histogram.predict(line(10, 99)).count == 1500
  expect histogram.learn(line(0, 9), 2001) fails CountError.contradicts_size
  expect histogram.learn(line(-5, 200), 1999) fails CountError.contradicts_size

  histogram.clear_size()
  expect histogram.size is none
  expect_prediction(histogram, line(0, 9), 500, support: 1.0)
  histogram.learn(line(0, 99), 1999)
  expect histogram.total() == 1999
}

test "the rest of the domain can be emptied and filled again, and a write moves the size" {
  var histogram = Histogram.new(line(0, 99), budget: 10)
  histogram.set_size(1000)
  expect_prediction(histogram, line(0, 9), 100, support: 0.0)
  expect histogram.recent_error() is none

  histogram.learn(line(0, 9), 1000)
  expect histogram.predict(line(10, 99)).count == 0
  histogram.learn(line(0, 9), 100)
  expect histogram.predict(line(10, 99)).count == 900

  histogram.delete(line(10, 99), 300)
  expect histogram.size == 700
  expect_prediction(histogram, line(0, 9), 100, support: 1.0)
}

test "with a known size, new orders aren't taken from the old ones either" {
  var histogram = Histogram.new(line(0, 999), budget: 20)
  histogram.learn(line(0, 999), 10_000)
  histogram.learn(line(0, 499), 10_000)
  histogram.set_size(10_000)
  take_orders(edit histogram)
  expect histogram.total() == 40_000 and histogram.size == 40_000
  expect (histogram.predict(line(0, 499)).count - 10_000).abs() <= 200
}

test "one bucket keeps the size, all the way up to 2^53" {
  place = point(5) + point(5)
  var histogram = Histogram.new(line(0, 999) + line(0, 999), budget: 1)
  histogram.set_size(1000)
  for _ in 0..3 { histogram.learn(place, 900) }
  expect histogram.total() == 1000

  histogram.insert(place, max_records - 1000)
  expect histogram.total() == max_records and histogram.size == max_records
  expect histogram.insert(place, 1) fails CountError.too_many_records
}

test "an answer that fits the largest size isn't refused for making too many records" {
  var histogram = two_buckets()
  histogram.set_size(max_records)
  histogram.learn(line(0, 9), max_records)
  expect counts(histogram) == [0, max_records]
}

test "a size is spread evenly over empty buckets, even in the largest domain" {
  digits = List.filled(299, Span { low: 0, high: 9 })
  var histogram = Histogram.new(line(0, 7) + digits, budget: 10)
  histogram.learn(line(0, 1) + digits, 5)
  histogram.set_size(0)
  expect counts(histogram) == [0, 0]

  histogram.set_size(1 << 40)
  expect counts(histogram) == [3 << 38, 1 << 38]
}

test "an answer is outdated as soon as a delete elsewhere takes the size below it" {
  var histogram = two_buckets()
  histogram.set_size(1000)
  histogram.delete(line(10, 99), 600)
  expect_prediction(histogram, line(0, 9), 400, support: 1.1)
  histogram.delete(line(10, 99), 1)
  expect_prediction(histogram, line(0, 9), 399, support: 0.1)
}

test "a size that can't be true is refused" {
  var histogram = two_buckets()
  expect histogram.set_size(-1) fails CountError.negative
  expect histogram.set_size(max_records + 1) fails CountError.too_many_records
  expect histogram.size is none and counts(histogram) == [600, 400]
}

test "a gain or loss is made up where nothing was searched, and not by a remembered answer" {
  var histogram = Histogram.new(line(0, 99), budget: 10)
  histogram.set_size(1000)
  histogram.learn(line(0, 9), 400)
  for count in [100, 300, 600, 100] {
    histogram.learn(line(20, 29), count)
    expect counts(histogram) == [600 - count, count, 400]
  }
}

test "the size is reconciled with the answers" {
  var histogram = Histogram.new(line(0, 99), budget: 10)
  histogram.set_size(1000)
  histogram.learn(line(0, 59), 700)
  histogram.learn(line(40, 99), 900)

  // Only this meets all three.
  expect histogram.predict(line(0, 39)).count == 100
  expect (histogram.predict(line(40, 59)).count - 600).abs() <= 2
  expect histogram.predict(line(40, 99)).count == 900
}
