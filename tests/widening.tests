// Examples of widening the domain.

import histogram { CountError, DomainError, Histogram, Span, WrongDimensions }
import ./helpers { counts, expect_prediction, line, point, two_buckets }

fn domain_of(histogram: Histogram) -> [Span] { histogram.buckets()[0].box }

fn widened_to_199() -> Histogram {
  var histogram = two_buckets()
  histogram.widen(point(199))
  histogram
}

test "the new area has no records, and the old area keeps its own" {
  histogram = widened_to_199()
  expect domain_of(histogram) == line(0, 199) and histogram.total() == 1000
  expect histogram.recent_error() == two_buckets().recent_error()
  expect_prediction(histogram, line(0, 9), 400, support: 1.1)
  expect_prediction(histogram, line(100, 199), 0, support: 0.0)
  expect histogram.predict(line(50, 149)).count == 333
  expect_prediction(histogram, line(0, 199), 1000, support: 0.55)
}

test "an insert past the domain is accepted once it's widened" {
  var histogram = two_buckets()
  expect histogram.insert(line(150, 159), 50) fails CountError.outside_domain

  histogram.widen(point(199))
  histogram.insert(line(150, 159), 50)
  expect histogram.predict(line(150, 159)).count == 50
  expect histogram.predict(line(160, 199)).count == 0
  expect_prediction(histogram, line(0, 99), 1000, support: 1.1)
  expect histogram.total() == 1050
}

test "an answer for the new area takes nothing from the old" {
  var histogram = widened_to_199()
  histogram.learn(line(100, 199), 300)
  expect histogram.predict(line(0, 99)).count == 1000 and histogram.total() == 1300
}

test "the low end can grow, and a box that's empty or within the domain changes nothing" {
  var histogram = two_buckets()
  histogram.widen(line(-50, 20))
  expect domain_of(histogram) == line(-50, 99)

  before = copy histogram
  for box in [line(5, 60), line(500, 400), line(-50, 99)] {
    histogram.widen(box)
    expect histogram.buckets() == before.buckets()
    for probe in [line(-50, -1), line(0, 9), line(5, 60), line(400, 500)] {
      expect histogram.predict(probe) == before.predict(probe)
    }
  }
}

test "each column grows at its own end" {
  var histogram = Histogram.new(line(0, 9) + line(0, 9), budget: 10)
  histogram.learn(line(0, 9) + line(0, 9), 100)
  histogram.widen(point(19) + point(-10))
  expect domain_of(histogram) == line(0, 19) + line(-10, 9)
  expect_prediction(histogram, line(5, 14) + line(-5, 4), 25, support: 1.0 / 7.0)
  expect histogram.predict(line(10, 19) + line(-10, 9)).count == 0

  // A box that's empty in one column has no points, however far it reaches in the other.
  histogram.widen(line(0, 999) + line(1, 0))
  expect domain_of(histogram) == line(0, 19) + line(-10, 9)
}

test "a known size stays, and is now that of the new domain" {
  var histogram = two_buckets()
  histogram.set_size(1000)
  expect histogram.learn(line(0, 99), 900) fails CountError.contradicts_size

  histogram.widen(point(199))
  expect histogram.size == 1000
  expect histogram.learn(line(0, 199), 900) fails CountError.contradicts_size
  histogram.learn(line(0, 99), 900)
  expect histogram.predict(line(100, 199)).count == 100 and histogram.total() == 1000
}

test "a remembered answer keeps its box as it was clipped" {
  var histogram = two_buckets()
  histogram.learn(line(90, 150), 100)
  histogram.widen(point(199))
  expect_prediction(histogram, line(90, 99), 100, support: 1.1)
  expect_prediction(histogram, line(100, 150), 0, support: 0.0)
}

test "a box with the wrong number of spans, or too many points, is refused" {
  digits = List.filled(16, Span { low: 0, high: 9 })
  open = List.filled(15, Span {})
  var histogram = Histogram.new(digits, budget: 10)
  histogram.learn(digits, 1000)

  before = copy histogram
  expect histogram.widen(open) fails WrongDimensions { expected: 16, found: 15 }
  expect histogram.widen(line(1, 0)) fails WrongDimensions { expected: 16, found: 1 }
  expect histogram.widen(open + [Span {}]) fails DomainError.too_large
  expect histogram.buckets() == before.buckets()
  expect histogram.predict(digits) == before.predict(digits)

  histogram.widen(open + line(0, 9))
  expect domain_of(histogram) == open + line(0, 9)
  expect histogram.predict(line(0, 4) + digits[1..]).count == 500
}

test "the limit of 10^300 points is on the new domain, and not on the box" {
  digits = List.filled(299, Span { low: 0, high: 9 })
  origin = List.filled(299, Span { low: 0, high: 0 })
  var histogram = Histogram.new(line(0, 4) + digits, budget: 10)
  expect histogram.widen(point(10) + origin) fails DomainError.too_large

  histogram.widen(point(9) + origin)
  expect domain_of(histogram) == line(0, 9) + digits
}

test "a full histogram merges its two most alike buckets, and the new area is still empty" {
  var histogram = two_buckets()
  histogram.learn(line(90, 99), 120)
  histogram.set_budget(3)
  expect counts(histogram) == [480, 120, 400]

  // Sharing the first bucket with a single new point would misplace fewer records.
  high = each(100, 199)
  histogram.widen(point(high))
  expect counts(histogram) == [0, 600, 400]
  expect_prediction(histogram, line(0, 99), 1000, support: 1.1 + 0.1 * 67.0 / 120.0)
}

test "an empty first bucket grows, so that even a full histogram keeps every prediction" {
  var histogram = widened_to_199()
  histogram.set_budget(each(3, 10))
  for high in 200..300 { histogram.widen(point(high)) }

  expect domain_of(histogram) == line(0, 299) and counts(histogram) == [0, 600, 400]
  expect_prediction(histogram, line(0, 9), 400, support: 1.1)
}

test "with a budget of 1, the records are spread over the new domain" {
  var histogram = two_buckets()
  histogram.set_budget(1)
  histogram.widen(point(199))
  expect domain_of(histogram) == line(0, 199) and counts(histogram) == [1000]
  expect_prediction(histogram, line(0, 99), 500, support: 0.5 + 0.1 * 50.0 / 400.0)
}
