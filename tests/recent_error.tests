// Examples of the recent error. history_model.tests compares it with a model.

import histogram { Histogram, RecentError }
import ./helpers { line }

test "the recent error is of predictions made before learning, and forgets old ones" {
  var histogram = Histogram.new(line(0, 99), budget: 10, memory: 2)
  histogram.learn(line(200, 300), 0)
  expect histogram.recent_error() is none

  histogram.learn(line(0, 99), 800)  // This was predicted to be 0.
  expect histogram.recent_error()?.worst_factor == 800.0

  histogram.learn(line(0, 49), 100)   // This was predicted to be 400.
  histogram.learn(line(50, 99), 700)  // This was predicted exactly.
  error = histogram.recent_error() else panic("there are answers")
  expect error.answers == 2 and error.mean_records == 150.0 and error.worst_factor == 4.0
  expect (error.typical_factor - 2.0).abs() < 1e-12

  histogram.learn(line(0, 49), 100)
  expect histogram.recent_error()
    == RecentError { answers: 2, mean_records: 0.0, typical_factor: 1.0, worst_factor: 1.0 }
}

test "a factor treats a count of 0 as 1, whether it was found or predicted" {
  var histogram = Histogram.new(line(0, 99), budget: 10, memory: 1)
  histogram.learn(line(0, 99), 0)
  expect histogram.recent_error()
    == RecentError { answers: 1, mean_records: 0.0, typical_factor: 1.0, worst_factor: 1.0 }

  histogram.learn(line(0, 99), 800)
  expect histogram.recent_error()?.worst_factor == 800.0

  histogram.learn(line(0, 49), 0)  // This was predicted to be 400.
  expect histogram.recent_error()?.worst_factor == 400.0
}

test "an outdated answer stays in the recent error" {
  var histogram = Histogram.new(line(0, 99), budget: 10)
  histogram.learn(line(0, 9), 50)   // This was predicted to be 0.
  histogram.learn(line(0, 9), 100)  // This was predicted to be 50, and contradicts that answer.
  error = histogram.recent_error() else panic("there are answers")
  expect error.answers == 2 and error.mean_records == 50.0 and error.worst_factor == 50.0
  expect (error.typical_factor - 10.0).abs() < 1e-12
}
