import ./core/grid { rectangle, whole }
import ./tests/helpers { counts, line, outline, point, three_buckets }

test "records are spread evenly until more is known" {
  var histogram = Histogram.new(whole(), budget: 10)
  expect histogram.predict(whole()).count == 0

  histogram.learn(whole(), 640)
  expect histogram.total() == 640
  expect histogram.predict(rectangle(0, 3, 0, 7)).count == 320
  expect histogram.predict(rectangle(5, 5, 2, 2)).count == 10

  histogram.learn(whole(), 64)
  expect histogram.predict(rectangle(5, 5, 2, 2)).count == 1
}

test "only the part of a box that's in the domain counts" {
  var histogram = Histogram.new(whole(), budget: 10)
  histogram.learn([Span {}, Span {}], 640)
  expect histogram.predict([Span { low: 6 }, Span {}]).count == 160
  expect histogram.predict(rectangle(8, 20, 0, 7)).count == 0
  expect histogram.predict(rectangle(5, 2, 5, 2)).count == 0
}

test "a wrong estimate carves a bucket, and the rest keep what's left" {
  var histogram = Histogram.new(whole(), budget: 10)
  histogram.learn(whole(), 1000)
  histogram.learn(rectangle(0, 3, 0, 7), 900)
  expect histogram.predict(rectangle(4, 7, 0, 7)).count == 100

  histogram.learn(rectangle(0, 1, 0, 1), 900)
  expect outline(histogram)
    == [(whole(), 100), (rectangle(0, 3, 0, 7), 0), (rectangle(0, 1, 0, 1), 900)]
}

test "a box that crosses a bucket is carved in pieces" {
  var histogram = Histogram.new(whole(), budget: 10)
  histogram.learn(rectangle(0, 3, 0, 3), 160)
  histogram.learn(rectangle(2, 5, 2, 5), 20)
  expect histogram.predict(rectangle(2, 5, 2, 5)).count == 20
  expect histogram.predict(rectangle(0, 3, 0, 3)).count == 160
  expect histogram.buckets().size == 5
}

test "a right estimate carves nothing" {
  var histogram = Histogram.new(whole(), budget: 10)
  histogram.learn(whole(), 100)
  histogram.learn(rectangle(0, 2, 0, 0), 5)  // The estimate is 4.7.
  expect histogram.buckets().size == 1
  histogram.learn(rectangle(0, 2, 0, 0), 4)
  expect histogram.buckets().size == 2
}

test "a sliver of a huge domain keeps its records" {
  var histogram = Histogram.new([Span { low: 0 }, Span {}, Span {}], budget: 10)
  histogram.learn([Span {}, Span {}, Span {}], 1000)
  histogram.learn([Span { low: 100 }, Span {}, Span {}], 900)
  expect histogram.predict([Span { high: 49 }, Span {}, Span {}]).count == 50
}

// Makes two buckets of 10,000 points and 10,000 records each. Then it finds that a box over
// `width` points of each has no records, and returns the total that's left.
fn total_after_emptying(width: Int) -> Int {
  var histogram = Histogram.new(line(0, 19_999), budget: 10, memory: 1)
  histogram.learn(line(0, 9_999), 10_000)
  histogram.learn(line(10_000, 19_999), 10_000)
  histogram.learn(point(0), 1)  // This pushes the others out, so that they aren't refitted.
  histogram.learn(line(10_000 - width, 9_999 + width), 0)
  histogram.total()
}

test "a box that takes in less than 1% of each bucket moves records, and doesn't lose them" {
  expect total_after_emptying(width: 99) == 20_000
  expect total_after_emptying(width: 100) == 19_800
}

test "an answer that there's no room for doesn't add up when it's repeated" {
  var histogram = Histogram.new(line(0, 999_999), budget: 1)
  histogram.learn(line(0, 999_999), 1000)
  for _ in 0..500 { histogram.learn(point(7), 900) }
  expect histogram.total() == 1000
}

test "three answers that there's no room for don't add up when they take turns" {
  var histogram = Histogram.new(line(0, 999_999), budget: 2)
  histogram.learn(line(0, 999_999), 2700)
  for _ in 0..200 {
    histogram.learn(point(8), 0)
    histogram.learn(line(5, 6), 1700)
    histogram.learn(line(0, 9), 2700)
  }

  // The table's size is forgotten after 128 answers, and then no search covers the rest.
  expect histogram.total() < 2 * 2700
}

// Fills a memory of up to 8 with answers that change nothing, so that the next contradicts none.
fn forget_answers(edit histogram: Histogram) {
  for _ in 0..8 {
    histogram.learn(point(999), histogram.predict(point(999)).count)
  }
}

test "with a full budget, the bucket around a box makes up its gain or loss, as far as it can" {
  var histogram = three_buckets(budget: 3)
  histogram.learn(line(0, 9), 150)
  expect counts(histogram) == [650, 200, 150]

  forget_answers(edit histogram)
  histogram.learn(line(0, 9), 30)
  expect counts(histogram) == [770, 200, 30]

  forget_answers(edit histogram)
  histogram.learn(line(0, 9), 5000)
  expect counts(histogram) == [0, 200, 5000]

  forget_answers(edit histogram)
  histogram.learn(line(0, 9), 30)
  expect counts(histogram) == [0, 200, 30]
}

test "of the buckets around a box, the fullest makes up its gain" {
  middle = each(300, 800)
  var histogram = Histogram.new(line(0, 999), budget: 3, memory: 1)
  histogram.learn(line(0, 999), 1000)
  histogram.learn(line(0, 499), middle)
  histogram.learn(line(0, 9), 100)
  forget_answers(edit histogram)

  histogram.learn(line(0, 9), 150)
  expect counts(histogram) == if middle == 300 { [650, 200, 150] } else { [200, 650, 150] }
}

test "while there's room, a bucket's gain changes the total" {
  var histogram = three_buckets(budget: 4)
  histogram.learn(line(0, 9), 150)
  expect counts(histogram) == [700, 200, 150]
}

test "a bucket makes up nothing once half of it has been searched, and repeats don't count" {
  var histogram = three_buckets(budget: 3)
  for _ in 0..4 { histogram.learn(line(100, 379), 200) }
  histogram.learn(line(0, 9), 150)
  expect counts(histogram) == [650, 200, 150]

  // That makes 490 of its 980 points. It also pushes out the answers for 20 to 29, so that the next
  // one shows no change.
  for _ in 0..3 {
    histogram.learn(line(400, 609), histogram.predict(line(400, 609)).count)
  }

  histogram.learn(line(20, 29), 300)
  expect histogram.total() >= 1100
}

test "records that are purged don't turn up in the half that was never searched" {
  var histogram = Histogram.new(line(0, 1999), budget: 21)
  histogram.learn(line(0, 1999), 20_000)
  for _ in 0..10 {
    for at in 0..20 {
      histogram.learn(line(at * 50, at * 50 + 49), if at % 2 == 0 { 100 } else { 900 })
    }
  }

  histogram.learn(line(0, 999), 0)
  expect histogram.predict(line(1000, 1999)).count == 10_000
  expect histogram.total() == 10_000
}

test "a remembered size holds the total up after a purge, until the new size is taught" {
  var histogram = Histogram.new(line(0, 1999), budget: each(2, 100))
  histogram.learn(line(0, 1999), 20_000)
  histogram.learn(line(0, 999), 9_000)
  histogram.learn(line(0, 999), 0)
  expect histogram.predict(line(1000, 1999)).count == 20_000

  histogram.learn(line(0, 1999), 11_000)
  expect histogram.predict(line(1000, 1999)).count == 11_000
}

// Returns the prediction for 100 to 999, which starts as 643, and the total.
fn rest_and_total_after(count: Int) -> (Int, Int) {
  var histogram = three_buckets(budget: 3)
  histogram.learn(line(20, 29), count)
  (histogram.predict(line(100, 999)).count, histogram.total())
}

test "a gain or loss that an answer shows stays where it happened" {
  expect rest_and_total_after(1200) == (643, 2000)
  expect rest_and_total_after(0) == (643, 800)
}

test "it takes more than 1% of the total to show a change" {
  expect rest_and_total_after(210) == (634, 1000)
  expect rest_and_total_after(211) == (643, 1011)
}

test "a run has as many answers as the memory holds, counting the one that starts it" {
  repeats = each(7, 8)
  var histogram = three_buckets(budget: 3)
  for _ in 0..repeats { histogram.learn(line(20, 29), 211) }
  histogram.learn(line(0, 9), 150)
  expect histogram.total() == if repeats == 7 { 1061 } else { 1011 }
}

test "a run outlasts the size" {
  (count, total) = each((211, 1050), (210, 1000))
  var histogram = three_buckets(budget: 3)
  histogram.set_size(1000)
  histogram.learn(line(20, 29), count)
  histogram.clear_size()
  histogram.learn(line(0, 9), 150)
  expect histogram.total() == total
}

test "feedback that's refused doesn't start a run" {
  var histogram = three_buckets(budget: 3)
  expect histogram.learn(line(20, 29), 1 << 53) fails CountError.too_many_records
  histogram.learn(line(0, 9), 150)
  expect histogram.total() == 1000
}

test "answers that differ by a record show no change, so they don't add up" {
  var histogram = Histogram.new(line(0, 999_999), budget: 2)
  histogram.learn(line(0, 999_999), 2700)
  for turn in 0..200 {
    histogram.learn(point(8), 0)
    histogram.learn(line(5, 6), 1700)
    histogram.learn(line(0, 9), 2700 + turn % 2)
  }

  expect histogram.total() == 2701
}

test "a new answer is reconciled with earlier ones" {
  var histogram = Histogram.new(line(0, 99), budget: 10)
  histogram.learn(line(0, 59), 600)
  histogram.learn(line(40, 99), 60)

  // Three regions have to meet both answers, so the overlap can't keep its third of the 600.
  expect histogram.predict(line(40, 99)).count == 60
  expect histogram.predict(line(0, 59)).count == 600

  histogram.learn(line(0, 39), 550)
  expect histogram.predict(line(0, 39)).count == 550
  expect (histogram.predict(line(0, 59)).count - 600).abs() <= 15
}

test "the answer that's about to be forgotten is still refitted" {
  var histogram = Histogram.new(line(0, 99), budget: 10, memory: 1)
  histogram.learn(line(0, 59), 600)
  histogram.learn(line(40, 99), 60)
  expect histogram.predict(line(0, 59)) == Prediction { count: 600, support: 0.2 }
  expect histogram.predict(line(40, 99)) == Prediction { count: 60, support: 1.0 }
  expect histogram.total() == 600
}

test "where answers can't all be true, a newer one wins over an older" {
  var histogram = Histogram.new(line(0, 99), budget: 10)
  histogram.learn(line(0, 49), 100)
  histogram.learn(line(0, 24), 80)
  histogram.learn(line(25, 49), 80)

  // No two of those contradict each other, so this refits to all three.
  histogram.learn(line(90, 99), 7)
  expect histogram.predict(line(0, 24)).count == 80
  expect histogram.predict(line(25, 49)).count == 80
}

test "records that are found among empty buckets are spread evenly" {
  var histogram = Histogram.new(line(0, 99), budget: 10)
  histogram.learn(line(0, 9), 5)
  histogram.learn(line(0, 99), 0)
  expect counts(histogram) == [0, 0]

  histogram.learn(line(0, 99), 1000)
  expect counts(histogram) == [900, 100]
}

test "an answer that's been contradicted doesn't hold the buckets back" {
  var histogram = Histogram.new(line(0, 99), budget: 10)
  histogram.learn(line(0, 99), 1000)
  histogram.learn(line(0, 49), 900)
  histogram.learn(line(0, 49), 5000)
  histogram.learn(line(0, 9), 10)
  expect histogram.predict(line(0, 49)).count == 5000
  expect histogram.predict(line(50, 99)).count == 100
}
