// What the tests share: boxes, histograms to start from, and checks of a prediction.

import histogram { Histogram, Span }

pub fn line(low: Int, high: Int) -> List<Span> { [Span { low, high }] }

pub fn point(at: Int) -> List<Span> { line(at, at) }

// Has 400 records at 0 to 9, and 600 at 10 to 99.
pub fn two_buckets() -> Histogram {
  var histogram = Histogram.new(line(0, 99), budget: 10)
  histogram.learn(line(0, 99), 1000)
  histogram.learn(line(0, 9), 400)
  histogram
}

// Makes three buckets: 100 records at 0 to 9, 200 at 20 to 29, and 700 in the rest of 0 to 999. The
// answers that taught it are forgotten.
pub fn three_buckets(budget: Int) -> Histogram {
  var histogram = Histogram.new(line(0, 999), budget, memory: 8)
  histogram.learn(line(0, 999), 1000)
  histogram.learn(line(0, 9), 100)
  for _ in 0..8 { histogram.learn(line(20, 29), 200) }
  histogram
}

// Has a full budget, with 59,500 records at 0 to 999 and none at 1,000 to 9,999.
pub fn full(memory: Int = 128) -> Histogram {
  var histogram = Histogram.new(line(0, 9999), budget: 100, memory)
  for at in 0..100 { histogram.learn(line(10 * at, 10 * at + 9), 100 + 10 * at) }
  histogram
}

// Has a full budget, in which no merge misplaces fewer than 1,000 records. 1,000 to 9,999 has
// `others` records, and no buckets of its own.
pub fn full_and_uneven(others: Int) -> Histogram {
  var histogram = Histogram.new(line(0, 9999), budget: 11, memory: 1)
  histogram.learn(line(1000, 9999), others)
  teach_ten_ranges(edit histogram)
  histogram
}

// Teaches 95,000 records in 0 to 999. `rest` has the spans of any other columns.
pub fn teach_ten_ranges(edit histogram: Histogram, rest: [Span] = []) {
  for at in 0..10 {
    histogram.learn(line(100 * at, 100 * at + 99) + rest, 5000 + 1000 * at)
  }
}

pub fn counts(histogram: Histogram) -> List<Int> { histogram.buckets().map(bucket => bucket.count) }

pub fn outline(histogram: Histogram) -> List<(List<Span>, Int)> {
  histogram.buckets().map(bucket => (bucket.box, bucket.count))
}

pub fn expect_prediction(histogram: Histogram, box: [Span], count: Int, support: F64) {
  prediction = histogram.predict(box)
  expect prediction.count == count
  expect (prediction.support - support).abs() < 1e-12
}

pub fn expect_within(histogram: Histogram, box: [Span], count: Int, percent: Int) {
  margin = count * percent / 100
  expect count - margin <= histogram.predict(box).count <= count + margin
}

// Inserts 100 records on each day from 500 to 799, and then searches the last week of them.
pub fn take_orders(edit histogram: Histogram) {
  for day in 500..800 {
    histogram.insert(line(day, day), 100)
    first = max(day - 6, 500)
    histogram.learn(line(first, day), 100 * (day - first + 1))
  }
}

// Some records that are all at one point.
pub data Heap { point: List<Int>, records: Int }

pub fn count_in(heaps: [Heap], box: [Span]) -> Int {
  heaps.sum(heap => {
    is_inside = every axis, span in box { span.low <= heap.point[axis] <= span.high }
    if is_inside { heap.records } else { 0 }
  })
}
