// Examples of domains and answers that are refused. Each other call's refusals are with its tests.

import histogram { CountError, DomainError, Histogram, Span, WrongDimensions, max_records }
import ../core/grid { rectangle, whole }
import ./helpers { line, outline }

test "a domain has to have points, but not more than a float can count" {
  expect Histogram.new([], budget: 10) fails :empty
  expect Histogram.new(rectangle(0, 7, 1, 0), budget: 10) fails :empty
  expect Histogram.new(List.filled(16, Span {}), budget: 10) fails :too_large
  expect Histogram.new(List.filled(15, Span {}), budget: 10).total() == 0
}

test "the limits are 10^300 points and 2^53 records" {
  digits = List.filled(300, Span { low: 0, high: 9 })
  expect Histogram.new(digits[1..] + line(0, 10), budget: 10) fails :too_large

  var histogram = Histogram.new(digits, budget: 10)
  expect histogram.learn(digits, 9_007_199_254_740_993) fails CountError.too_many_records
  histogram.learn(digits, 9_007_199_254_740_992)
  expect histogram.predict(digits[1..] + line(0, 4)).count == 4_503_599_627_370_496
}

test "a refusal says what was wrong" {
  wrong_size = WrongDimensions { expected: 2, found: 1 }
  expect "{wrong_size}" == "the box has 1 span, but the domain has 2"
  expect "{DomainError.empty}".contains("at least one span")
  expect "{DomainError.too_large}".contains("10^300 points")
  expect "{CountError.negative}".contains("can't be negative")
  expect "{CountError.too_many_records}".contains("2^53 records")
  expect "{CountError.outside_domain}".contains("no point of the domain")
  expect "{CountError.more_than_total}".contains("more records were deleted")
  expect "{CountError.contradicts_size}".contains("the size that was set")
}

test "feedback that can't be true is refused" {
  var histogram = Histogram.new(whole(), budget: 10)
  expect histogram.predict([Span {}]) fails WrongDimensions { expected: 2, found: 1 }
  expect histogram.learn([Span {}], 1) fails WrongDimensions { expected: 2, found: 1 }
  expect histogram.learn(whole(), -1) fails CountError.negative
  expect histogram.learn(whole(), max_records + 1) fails CountError.too_many_records
  expect histogram.learn(rectangle(8, 9, 0, 7), 1) fails CountError.outside_domain
  expect histogram.learn(rectangle(3, 2, 0, 7), 1) fails CountError.outside_domain
  histogram.learn(rectangle(8, 9, 0, 7), 0)
  expect histogram.total() == 0
}

test "an answer that would take the total too high changes nothing" {
  var histogram = Histogram.new(line(0, 9), budget: 10)
  histogram.learn(line(0, 4), max_records)
  before = outline(histogram)
  expect histogram.learn(line(5, 6), 1) fails CountError.too_many_records
  expect outline(histogram) == before
}
