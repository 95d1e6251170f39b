// Examples of support. history_model.tests compares it with a model.

import histogram { Histogram, Prediction, Span }
import ../core/grid { rectangle, whole }
import ./helpers { expect_prediction, line, point }

test "support counts the answers that overlap a box, whether or not they were surprises" {
  var histogram = Histogram.new(line(0, 99), budget: 10, memory: 3)
  expect histogram.predict(line(0, 9)).support == 0.0

  histogram.learn(line(0, 9), 50)
  histogram.learn(line(0, 9), 50)
  expect histogram.predict(line(0, 9)) == Prediction { count: 50, support: 2.0 }
  expect histogram.predict(line(0, 4)).support == 1.0
  expect histogram.predict(line(5, 19)).support == 0.5
  expect histogram.predict(line(10, 99)).support == 0.0
  expect histogram.predict(line(6, 3)) == Prediction { count: 0, support: 0.0 }

  for _ in 0..3 { histogram.learn(line(50, 59), 0) }
  expect histogram.predict(line(0, 9)) == Prediction { count: 50, support: 0.0 }
}

test "support is shared volume over joint volume, in all the columns" {
  var histogram = Histogram.new(whole(), budget: 10)
  histogram.learn(rectangle(0, 3, 0, 3), 50)
  expect histogram.predict(rectangle(0, 3, 0, 1)).support == 0.5
  expect histogram.predict(rectangle(2, 5, 2, 5)).support == 4.0 / 28.0
  expect histogram.predict(rectangle(0, 3, 4, 7)).support == 0.0
}

test "what's outside the domain doesn't thin out support" {
  var histogram = Histogram.new(line(0, 99), budget: 10)
  histogram.learn(line(0, 9), 50)
  expect histogram.predict([Span { high: 9 }]).support == 1.0

  histogram.learn([Span { low: 90 }], 50)
  expect histogram.predict(line(90, 99)).support == 1.0
}

test "an answer that a later one contradicts supports nothing" {
  var histogram = Histogram.new(line(0, 99), budget: 10)
  histogram.learn(line(0, 9), 50)
  histogram.learn(line(0, 9), 60)
  expect histogram.predict(line(0, 9)).support == 1.0

  histogram.learn(line(0, 19), 59)
  expect histogram.predict(line(0, 9)).support == 0.5

  // The answer for 0 to 19 still holds, though the refits don't quite reach it.
  histogram.learn(line(10, 19), 59)
  expect histogram.predict(line(0, 19)).count == 60
  expect histogram.predict(line(0, 9)).support == 0.5 * 59.0 / 60.0

  histogram.learn(line(15, 19), 70)
  expect histogram.predict(line(0, 9)).support == 0.0
}

test "an answer that there's no room for gives little support" {
  var histogram = Histogram.new(line(0, 999), budget: 1)
  histogram.learn(line(0, 999), 1000)
  for _ in 0..3 { histogram.learn(point(5), 900) }

  expect_prediction(histogram, point(5), 1, support: 3.0 / 900.0 + 1.0 / 1000.0)
}

test "support follows the buckets when a smaller budget merges them" {
  var histogram = Histogram.new(line(0, 99), budget: 10)
  histogram.learn(line(0, 99), 1000)
  histogram.learn(line(0, 9), 400)
  expect_prediction(histogram, line(0, 9), 400, support: 1.1)

  histogram.set_budget(1)
  expect_prediction(histogram, line(0, 9), 100, support: 0.35)
  expect_prediction(histogram, line(0, 4), 50, support: 0.175)
}

test "a histogram remembers 128 answers unless it's told otherwise" {
  var histogram = Histogram.new(line(0, 99), budget: 10)
  histogram.learn(line(0, 9), 50)
  for _ in 0..127 { histogram.learn(line(50, 59), 0) }
  expect histogram.predict(line(0, 9)).support == 1.0

  histogram.learn(line(50, 59), 0)
  expect histogram.predict(line(0, 9)).support == 0.0
  expect histogram.recent_error()?.answers == 128
}
