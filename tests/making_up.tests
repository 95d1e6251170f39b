// Examples of how an unexplored bucket makes up a gain or loss, once the budget is full.

import histogram { Histogram }
import ./helpers { counts, line, point, three_buckets }

// Fills a memory of up to 8 with answers that change nothing, so that the next contradicts none.
fn forget_answers(edit histogram: Histogram) {
  for _ in 0..8 {
    histogram.learn(point(999), histogram.predict(point(999)).count)
  }
}

test "with a full budget, the bucket around a box makes up its gain or loss, as far as it can" {
  var histogram = three_buckets(budget: 3)
  histogram.learn(line(0, 9), 150)
  expect counts(histogram) == [650, 200, 150]

  forget_answers(edit histogram)
  histogram.learn(line(0, 9), 30)
  expect counts(histogram) == [770, 200, 30]

  forget_answers(edit histogram)
  histogram.learn(line(0, 9), 5000)
  expect counts(histogram) == [0, 200, 5000]

  forget_answers(edit histogram)
  histogram.learn(line(0, 9), 30)
  expect counts(histogram) == [0, 200, 30]
}

test "of the buckets around a box, the fullest makes up its gain" {
  middle = each(300, 800)
  var histogram = Histogram.new(line(0, 999), budget: 3, memory: 1)
  histogram.learn(line(0, 999), 1000)
  histogram.learn(line(0, 499), middle)
  histogram.learn(line(0, 9), 100)
  forget_answers(edit histogram)

  histogram.learn(line(0, 9), 150)
  expect counts(histogram) == if middle == 300 { [650, 200, 150] } else { [200, 650, 150] }
}

test "while there's room, a bucket's gain changes the total" {
  var histogram = three_buckets(budget: 4)
  histogram.learn(line(0, 9), 150)
  expect counts(histogram) == [700, 200, 150]
}

test "a bucket makes up nothing once half of it has been searched, and repeats don't count" {
  var histogram = three_buckets(budget: 3)
  for _ in 0..4 { histogram.learn(line(100, 379), 200) }
  histogram.learn(line(0, 9), 150)
  expect counts(histogram) == [650, 200, 150]

  // That makes 490 of its 980 points. It also pushes out the answers for 20 to 29, so that the next
  // one shows no change.
  for _ in 0..3 {
    histogram.learn(line(400, 609), histogram.predict(line(400, 609)).count)
  }

  histogram.learn(line(20, 29), 300)
  expect histogram.total() >= 1100
}
