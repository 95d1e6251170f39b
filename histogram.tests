import ./core/grid { rectangle, whole }

test "records are spread evenly until more is known" {
  var histogram = Histogram.new(whole(), budget: 10)
  expect histogram.predict(whole()).count == 0

  histogram.learn(whole(), 640)
  expect histogram.total() == 640
  expect histogram.predict(rectangle(0, 3, 0, 7)).count == 320
  expect histogram.predict(rectangle(5, 5, 2, 2)).count == 10

  histogram.learn(whole(), 64)
  expect histogram.predict(rectangle(5, 5, 2, 2)).count == 1
}

test "only the part of a box that's in the domain counts" {
  var histogram = Histogram.new(whole(), budget: 10)
  histogram.learn([Span {}, Span {}], 640)
  expect histogram.predict([Span { low: 6 }, Span {}]).count == 160
  expect histogram.predict(rectangle(8, 20, 0, 7)).count == 0
  expect histogram.predict(rectangle(5, 2, 5, 2)).count == 0
}

test "a domain has to have points, but not more than a float can count" {
  expect Histogram.new([], budget: 10) fails :empty
  expect Histogram.new(rectangle(0, 7, 1, 0), budget: 10) fails :empty
  expect Histogram.new(List.filled(16, Span {}), budget: 10) fails :too_large
  expect Histogram.new(List.filled(15, Span {}), budget: 10).total() == 0
}

test "feedback that can't be true is refused" {
  var histogram = Histogram.new(whole(), budget: 10)
  expect histogram.predict([Span {}]) fails WrongDimensions { expected: 2, found: 1 }
  expect histogram.learn([Span {}], 1) fails WrongDimensions { expected: 2, found: 1 }
  expect histogram.learn(whole(), -1) fails CountError.negative
  expect histogram.learn(whole(), max_records + 1) fails CountError.too_many_records
  expect histogram.learn(rectangle(8, 9, 0, 7), 1) fails CountError.outside_domain
  expect histogram.learn(rectangle(3, 2, 0, 7), 1) fails CountError.outside_domain
  histogram.learn(rectangle(8, 9, 0, 7), 0)
  expect histogram.total() == 0
}

test "a wrong estimate carves a bucket, and the rest keep what's left" {
  var histogram = Histogram.new(whole(), budget: 10)
  histogram.learn(whole(), 1000)
  histogram.learn(rectangle(0, 3, 0, 7), 900)
  expect histogram.predict(rectangle(4, 7, 0, 7)).count == 100

  histogram.learn(rectangle(0, 1, 0, 1), 900)
  expect histogram.buckets().map(bucket => (bucket.box, bucket.count))
    == [(whole(), 100), (rectangle(0, 3, 0, 7), 0), (rectangle(0, 1, 0, 1), 900)]
}

test "a box that crosses a bucket is carved in pieces" {
  var histogram = Histogram.new(whole(), budget: 10)
  histogram.learn(rectangle(0, 3, 0, 3), 160)
  histogram.learn(rectangle(2, 5, 2, 5), 20)
  expect histogram.predict(rectangle(2, 5, 2, 5)).count == 20
  expect histogram.predict(rectangle(0, 3, 0, 3)).count == 160
  expect histogram.buckets().size == 5
}

test "a right estimate carves nothing" {
  var histogram = Histogram.new(whole(), budget: 10)
  histogram.learn(whole(), 100)
  histogram.learn(rectangle(0, 2, 0, 0), 5)  // The estimate is 4.7.
  expect histogram.buckets().size == 1
  histogram.learn(rectangle(0, 2, 0, 0), 4)
  expect histogram.buckets().size == 2
}

test "a sliver of a huge domain keeps its records" {
  var histogram = Histogram.new([Span { low: 0 }, Span {}, Span {}], budget: 10)
  histogram.learn([Span {}, Span {}, Span {}], 1000)
  histogram.learn([Span { low: 100 }, Span {}, Span {}], 900)
  expect histogram.predict([Span { high: 49 }, Span {}, Span {}]).count == 50
}
