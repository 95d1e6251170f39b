// Examples of deletes of more than their box is thought to hold.

import histogram { CountError, Histogram, Span }
import ./helpers { counts, expect_prediction, line, point }

// Has `lower` records in the lower half of a million points, and the rest of 3,000 in the upper.
fn two_halves(budget: Int = 10, lower: Int = 1000) -> Histogram {
  var histogram = Histogram.new(line(0, 999_999), budget)
  histogram.learn(line(0, 999_999), 3000)
  histogram.learn(line(0, 499_999), lower)
  histogram
}

fn halves(histogram: Histogram) -> List<Int> {
  predictions(histogram, [(0, 499_999), (500_000, 999_999)])
}

// Has 300 records at 0 to 9, 100 at 10 to 99, and 600 at 100 to 999.
fn three_deep() -> Histogram {
  var histogram = Histogram.new(line(0, 999), budget: 10)
  histogram.learn(line(0, 999), 1000)
  histogram.learn(line(0, 99), 400)
  histogram.learn(line(0, 9), 300)
  histogram
}

fn predictions(histogram: Histogram, spans: [(Int, Int)]) -> List<Int> {
  spans.map(((low, high)) => histogram.predict(line(low, high)).count)
}

test "rows that are deleted one at a time come out of their own half, and make no bucket" {
  is_size_known = each(false, true)
  var histogram = two_halves()
  if is_size_known { histogram.set_size(3000) }
  for at in 0..500_000 by 500 { histogram.delete(point(at), 1) }

  expect halves(histogram) == [0, 2000] and counts(histogram) == [2000, 0]
  expect_prediction(histogram, line(0, 499_999), 0, support: 1.5)
}

test "rows that are updated within a half stay in it" {
  var histogram = two_halves(budget: each(2, 10, 100))
  for at in 0..500_000 by 500 {
    histogram.delete(point(at), 1)
    histogram.insert(point(at + 1), 1)
  }

  expect halves(histogram) == [1000, 2000]
}

test "a half can be emptied one row at a time when the budget is full" {
  var histogram = two_halves(budget: 2, lower: 2000)
  for at in 0..500_000 by 250 { histogram.delete(point(at), 1) }
  expect halves(histogram) == [0, 1000]
}

test "a purge that's reported row by row thins its whole bucket, unlike one reported by its box" {
  var by_row = two_halves(), by_box = two_halves()
  for at in 0..250_000 by 500 { by_row.delete(point(at), 1) }
  by_box.delete(line(0, 249_999), 500)

  quarters = [(0, 249_999), (250_000, 499_999)]
  expect predictions(by_row, quarters) == [250, 250]
  expect predictions(by_box, quarters) == [0, 500]
}

test "a bucket's own records are used up before those of a bucket inside it" {
  var histogram = two_halves()
  for _ in 0..100 { histogram.delete(point(700_000), 1) }
  expect halves(histogram) == [1000, 1900] and histogram.buckets().size == 2

  histogram.delete(point(700_000), 2000)
  expect halves(histogram) == [900, 0]
  expect histogram.delete(point(700_000), 901) fails CountError.more_than_total
}

test "rows that are deleted one at a time come from a bucket's children in proportion" {
  var histogram = two_halves()
  histogram.learn(line(0, 99_999), 750)
  histogram.learn(line(100_000, 199_999), 250)
  for _ in 0..400 { histogram.delete(point(400_000), 1) }

  expect halves(histogram) == [600, 2000]
  expect (histogram.predict(line(0, 99_999)).count - 450).abs() <= 2
}

test "each bucket around a delete is used up before the next one out" {
  (count, left) = each((200, [100, 100, 600]), (350, [0, 50, 600]), (500, [0, 0, 500]))
  var histogram = three_deep()
  histogram.delete(line(0, 4), count)
  expect predictions(histogram, [(5, 9), (10, 99), (100, 999)]) == left
}

test "the buckets that a delete reaches into give in proportion to what they have left" {
  var histogram = three_deep()
  histogram.delete(line(5, 54), 300)
  expect predictions(histogram, [(5, 54), (0, 4), (55, 99), (100, 999)]) == [0, 75, 25, 600]
}

test "a bucket inside the one around a delete gives before any further out" {
  var histogram = three_deep()
  histogram.delete(line(10, 99), 160)
  expect predictions(histogram, [(0, 9), (100, 999)]) == [240, 600]
}

test "a delete takes from its bucket's parent before a sibling" {
  (count, left) = each((500, [300, 100]), (800, [200, 0]))
  var histogram = Histogram.new(line(0, 999), budget: 10)
  histogram.learn(line(0, 999), 1000)
  histogram.learn(line(0, 99), 400)
  histogram.learn(line(500, 599), 300)
  histogram.delete(line(0, 99), count)
  expect predictions(histogram, [(500, 599), (600, 999)]) == left
}
