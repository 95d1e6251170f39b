// Examples of how the buckets are refitted to the remembered answers.

import histogram { Histogram, Prediction }
import ./helpers { line }

test "a new answer is reconciled with earlier ones" {
  var histogram = Histogram.new(line(0, 99), budget: 10)
  histogram.learn(line(0, 59), 600)
  histogram.learn(line(40, 99), 60)

  // Three regions have to meet both answers, so the overlap can't keep its third of the 600.
  expect histogram.predict(line(40, 99)).count == 60
  expect histogram.predict(line(0, 59)).count == 600

  histogram.learn(line(0, 39), 550)
  expect histogram.predict(line(0, 39)).count == 550
  expect (histogram.predict(line(0, 59)).count - 600).abs() <= 15
}

test "the answer that's about to be forgotten is still refitted" {
  var histogram = Histogram.new(line(0, 99), budget: 10, memory: 1)
  histogram.learn(line(0, 59), 600)
  histogram.learn(line(40, 99), 60)
  expect histogram.predict(line(0, 59)) == Prediction { count: 600, support: 0.2 }
  expect histogram.predict(line(40, 99)) == Prediction { count: 60, support: 1.0 }
  expect histogram.total() == 600
}

test "where answers can't all be true, a newer one wins over an older" {
  var histogram = Histogram.new(line(0, 99), budget: 10)
  histogram.learn(line(0, 49), 100)
  histogram.learn(line(0, 24), 80)
  histogram.learn(line(25, 49), 80)

  // No two of those contradict each other, so this refits to all three.
  histogram.learn(line(90, 99), 7)
  expect histogram.predict(line(0, 24)).count == 80
  expect histogram.predict(line(25, 49)).count == 80
}

test "an answer that's been contradicted doesn't hold the buckets back" {
  var histogram = Histogram.new(line(0, 99), budget: 10)
  histogram.learn(line(0, 99), 1000)
  histogram.learn(line(0, 49), 900)
  histogram.learn(line(0, 49), 5000)
  histogram.learn(line(0, 9), 10)
  expect histogram.predict(line(0, 49)).count == 5000
  expect histogram.predict(line(50, 99)).count == 100
}

test "a remembered size holds the total up after a purge, until the new size is taught" {
  var histogram = Histogram.new(line(0, 1999), budget: each(2, 100))
  histogram.learn(line(0, 1999), 20_000)
  histogram.learn(line(0, 999), 9_000)
  histogram.learn(line(0, 999), 0)
  expect histogram.predict(line(1000, 1999)).count == 20_000

  histogram.learn(line(0, 1999), 11_000)
  expect histogram.predict(line(1000, 1999)).count == 11_000
}
