import ./core/grid { rectangle, whole }

test "records are spread evenly until more is known" {
  var histogram = Histogram.new(whole())
  expect histogram.predict(whole()).count == 0

  histogram.learn(whole(), 640)
  expect histogram.total() == 640
  expect histogram.predict(rectangle(0, 3, 0, 7)).count == 320
  expect histogram.predict(rectangle(5, 5, 2, 2)).count == 10

  histogram.learn(whole(), 64)
  expect histogram.predict(rectangle(5, 5, 2, 2)).count == 1
}

test "only the part of a box that's in the domain counts" {
  var histogram = Histogram.new(whole())
  histogram.learn([Span {}, Span {}], 640)
  expect histogram.predict([Span { low: 6 }, Span {}]).count == 160
  expect histogram.predict(rectangle(8, 20, 0, 7)).count == 0
  expect histogram.predict(rectangle(5, 2, 5, 2)).count == 0
}

test "a domain has to have points, but not more than a float can count" {
  expect Histogram.new([]) fails :empty
  expect Histogram.new(rectangle(0, 7, 1, 0)) fails :empty
  expect Histogram.new(List.filled(16, Span {})) fails :too_large
  expect Histogram.new(List.filled(15, Span {})).total() == 0
}

test "feedback that can't be true is refused" {
  var histogram = Histogram.new(whole())
  expect histogram.predict([Span {}]) fails WrongDimensions { expected: 2, found: 1 }
  expect histogram.learn([Span {}], 1) fails WrongDimensions { expected: 2, found: 1 }
  expect histogram.learn(whole(), -1) fails CountError.negative
  expect histogram.learn(whole(), max_records + 1) fails CountError.too_many_records
  expect histogram.learn(rectangle(8, 9, 0, 7), 1) fails CountError.outside_domain
  expect histogram.learn(rectangle(3, 2, 0, 7), 1) fails CountError.outside_domain
  histogram.learn(rectangle(8, 9, 0, 7), 0)
  expect histogram.total() == 0
}
