// Examples of which buckets merge. grid_model.tests compares the choice with every other.

import histogram { Histogram }
import ../core/grid { rectangle }
import ./helpers { line, outline }

test "when it runs out of room, the bucket that's most like its parent is merged" {
  var histogram = Histogram.new(line(0, 99), budget: 3)
  histogram.learn(line(0, 99), 1000)
  histogram.learn(line(0, 9), 110)
  histogram.learn(line(40, 49), 0)
  histogram.learn(line(80, 89), 300)
  expect outline(histogram) == [(line(0, 99), 700), (line(80, 89), 300), (line(40, 49), 0)]

  histogram.set_budget(1)
  expect outline(histogram) == [(line(0, 99), 1000)]
}

test "a new budget leaves the remembered answers, and any buckets that fit, as they were" {
  var histogram = Histogram.new(line(0, 99), budget: 3)
  histogram.learn(line(0, 9), 50)
  histogram.learn(line(20, 29), 70)
  before = copy histogram

  budget = each(1, 3, 50)
  histogram.set_budget(budget)
  expect histogram.budget == budget
  expect histogram.recent_error() == before.recent_error()

  // A single bucket predicts 12 of the 50.
  expect histogram.predict(line(0, 9)).support == if budget == 1 { 12.0 / 50.0 } else { 1.0 }
  expect (histogram.buckets() == before.buckets()) == (budget >= 3)
}

test "two siblings that are alike become one, along with the gap between them" {
  var histogram = Histogram.new(line(0, 99), budget: 3)
  histogram.learn(line(0, 99), 1079)
  histogram.learn(line(10, 19), 500)
  histogram.learn(line(21, 31), 500)
  histogram.set_budget(2)
  expect outline(histogram) == [(line(0, 99), 78), (line(10, 31), 1001)]
}

test "siblings aren't joined across another bucket" {
  var histogram = Histogram.new(rectangle(0, 99, 0, 99), budget: 4)
  histogram.learn(rectangle(0, 9, 0, 9), 500)
  histogram.learn(rectangle(11, 20, 0, 9), 500)
  histogram.learn(rectangle(10, 10, 0, 50), 9000)
  histogram.set_budget(3)
  expect histogram.buckets().all(bucket => bucket.box != rectangle(0, 20, 0, 9))
  expect histogram.total() == 10_000
}
