// Examples of inserts and deletes.

import histogram { CountError, Histogram, Span, WrongDimensions, max_records }
import ./helpers { counts, expect_prediction, line, point, take_orders, three_buckets, two_buckets }

test "an insert stays in its box, and moves the answers around it" {
  var histogram = two_buckets()
  histogram.insert(line(0, 4), 50)
  expect histogram.total() == 1050
  expect histogram.predict(line(0, 4)).count == 250
  expect histogram.predict(line(5, 9)).count == 200
  expect histogram.predict(line(10, 99)).count == 600
  expect_prediction(histogram, line(0, 9), 450, support: 1.1)
  expect histogram.recent_error() == two_buckets().recent_error()
}

test "an insert goes where the records are, and outdates the answers inside its box" {
  var histogram = two_buckets()
  histogram.insert(each(line(0, 99), [Span {}]), 500)
  expect_prediction(histogram, line(0, 9), 600, support: 0.1)
  expect histogram.predict(line(10, 99)).count == 900
}

test "an insert among empty buckets is spread evenly" {
  var histogram = Histogram.new(line(0, 99), budget: 10)
  histogram.insert(line(20, 39), 200)
  expect_prediction(histogram, line(20, 24), 50, support: 0.0)
  expect counts(histogram) == [0, 200]
  expect histogram.recent_error() is none
}

test "an insert neither starts a run, nor makes the next answer seem to show a change" {
  var histogram = three_buckets(budget: 3)
  histogram.insert(line(20, 29), 1000)
  expect histogram.total() == 2000
  expect histogram.predict(line(100, 999)).count == 643

  histogram.learn(line(20, 29), 1200)
  histogram.learn(line(0, 9), 150)
  expect histogram.total() == 2000
}

test "a write doesn't use up a run" {
  var histogram = Histogram.new(line(0, 999), budget: 3, memory: 2)
  histogram.learn(line(0, 999), 1000)
  histogram.learn(line(0, 9), 100)
  for count in [200, 200, 300] { histogram.learn(line(20, 29), count) }
  for _ in 0..5 { histogram.insert(line(20, 29), 10) }

  histogram.learn(line(0, 9), 150)
  expect counts(histogram) == [700, 350, 150]
}

test "new orders that are reported aren't taken from the old ones" {
  var histogram = Histogram.new(line(0, 999), budget: 20)
  histogram.learn(line(0, 999), 10_000)
  histogram.learn(line(0, 499), 10_000)
  take_orders(edit histogram)
  expect histogram.total() == 40_000
  expect (histogram.predict(line(0, 499)).count - 10_000).abs() <= 200
}

test "an insert that can't be true is refused, and one of no records is ignored" {
  var histogram = two_buckets()
  expect histogram.insert([], each(0, 1)) fails WrongDimensions { expected: 1, found: 0 }
  expect histogram.insert(line(0, 4), -1) fails CountError.negative
  expect histogram.insert(line(0, 4), Int.max_value()) fails CountError.too_many_records
  expect histogram.insert(line(0, 4), max_records - 999) fails CountError.too_many_records
  expect histogram.insert(line(100, 200), 1) fails CountError.outside_domain
  histogram.insert(line(100, 200), 0)
  histogram.insert(line(5, 14), 0)
  expect counts(histogram) == [600, 400]
  expect_prediction(histogram, line(0, 9), 400, support: 1.1)

  histogram.insert(line(0, 4), max_records - 1000)
  expect histogram.total() == max_records
}

test "a delete stays in its box, and outdates the answers that it crosses" {
  var histogram = two_buckets()
  histogram.delete(line(5, 14), 100)
  expect histogram.total() == 900
  expect histogram.predict(line(0, 4)).count == 200
  expect histogram.predict(line(5, 14)).count == 133
  expect histogram.predict(line(15, 99)).count == 567
  expect (histogram.predict(line(0, 9)).support - 0.1).abs() < 1e-12
}

test "a delete of more than its box holds empties it, and outdates an answer that had fewer" {
  var histogram = two_buckets()
  histogram.delete(line(0, 9), 500)
  expect_prediction(histogram, line(0, 9), 0, support: 0.1)
  expect histogram.predict(line(10, 99)).count == 500
  expect histogram.delete(line(0, 99), 501) fails CountError.more_than_total

  histogram.delete(line(0, 99), 500)
  expect counts(histogram) == [0, 0]
}

test "what a box doesn't hold is deleted from other buckets, whose answers don't move" {
  var histogram = two_buckets()
  histogram.delete(line(10, 39), 700)
  expect counts(histogram) == [0, 0, 300]

  // The answer for 0 to 9 is apart from the delete, so it's still 400.
  expect_prediction(histogram, line(0, 9), 300, support: 0.85)
}

test "purged records that are reported don't move to the rest of the table" {
  is_reported = each(true, false)
  var histogram = Histogram.new(line(0, 1999), budget: 2)
  histogram.learn(line(0, 1999), 20_000)
  histogram.learn(line(0, 999), 9_000)
  if is_reported { histogram.delete(line(0, 999), 9_000) }
  histogram.learn(line(0, 999), 0)

  rest = if is_reported { 11_000 } else { 20_000 }
  expect histogram.predict(line(1000, 1999)).count == rest and histogram.total() == rest
}

test "an answer that an insert would take past 2^53 is outdated" {
  var histogram = Histogram.new(line(0, 99), budget: 10)
  histogram.learn(point(5), max_records - 1)
  histogram.delete(line(50, 99), 10)

  histogram.insert(point(5), 1)
  expect histogram.predict(point(5)).support > 0.99
  histogram.insert(point(5), 1)
  expect histogram.predict(point(5)).support == 0.0
}

test "a delete that can't be true is refused, and one of no records is ignored" {
  var histogram = two_buckets()
  expect histogram.delete([], each(0, 1)) fails WrongDimensions { expected: 1, found: 0 }
  expect histogram.delete(line(0, 4), each(-1, Int.min_value())) fails CountError.negative
  expect histogram.delete(line(0, 4), max_records + 1) fails CountError.too_many_records
  expect histogram.delete(line(0, 4), 1001) fails CountError.more_than_total
  expect histogram.delete(line(4, 0), 1) fails CountError.outside_domain
  histogram.delete(line(4, 0), 0)
  histogram.delete(line(5, 14), 0)
  expect counts(histogram) == [600, 400]
  expect_prediction(histogram, line(0, 9), 400, support: 1.1)
}

// Has 5,000, 3,000 and 2,000 records in 0 to 2,999, and none in 3,000 to 3,999.
fn three_regions() -> Histogram {
  var histogram = Histogram.new(line(0, 3999), budget: 10)
  for at, count in [5000, 3000, 2000] { histogram.learn(line(1000 * at, 1000 * at + 999), count) }
  histogram
}

fn expect_regions_near(histogram: Histogram, expected: [Int]) {
  for at, count in expected {
    expect (histogram.predict(line(1000 * at, 1000 * at + 999)).count - count).abs() <= 10
  }
}

test "records that are deleted one at a time still come from the buckets in proportion" {
  box = each(line(0, 3999), point(3500))
  var histogram = three_regions()
  for _ in 0..2000 { histogram.delete(box, 1) }
  expect_regions_near(histogram, [4000, 2400, 1600, 0])
}

test "records that are inserted one at a time still go to the buckets in proportion" {
  var histogram = three_regions()
  for _ in 0..2000 { histogram.insert(line(0, 3999), 1) }
  expect_regions_near(histogram, [6000, 3600, 2400, 0])
}

test "updates of one record at a time leave the buckets about as they were" {
  var histogram = three_regions()
  for _ in 0..2000 {
    histogram.delete(line(0, 3999), 1)
    histogram.insert(line(0, 3999), 1)
  }

  expect_regions_near(histogram, [5000, 3000, 2000, 0])
}
