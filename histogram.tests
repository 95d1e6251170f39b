// The programs in README.md. The other tests are in tests/, with a file for each topic.

import ./tests/helpers { expect_prediction, line, point }

test "the first example in README.md" {
  domain = line(0, 99) + line(0, 999_999)
  var people = Histogram.new(domain, budget: 100)
  people.learn(domain, 10_000)
  people.learn([Span { high: 19 }, Span {}], 4_000)
  expect_prediction(people, [Span { low: 20 }, Span {}], 6000, support: 0.8)
}

test "the planner in README.md" {
  var orders = Histogram.new(line(0, 999), budget: 100)
  orders.set_size(20_000)
  orders.learn(line(0, 499), 20_000)
  orders.insert(point(500), 100)
  orders.delete(line(0, 99), 4_000)
  orders.delete(point(499), 1)
  orders.insert(point(501), 1)
  expect orders.predict([Span { low: 500 }]).count == 101 and orders.total() == 16_100
}

test "the growing table in README.md" {
  var orders = Histogram.new(line(0, 999), budget: 100)
  orders.set_size(20_000)
  orders.widen(line(1_000, 1_364))
  orders.insert(point(1_000), 1)
  expect orders.predict([Span { low: 900 }]).count == 2001 and orders.total() == 20_001
}
