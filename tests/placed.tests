// Checks that inserts into a full histogram leave alone the rows that already have a place.

import histogram { Histogram, Span }
import ./examples { expect_within, full, line }

fn point(at: Int) -> List<Span> { line(at, at) }

fn stray(number: Int) -> List<Span> { point(5100 + 137 * number % 900) }

test "a call far from a key's rows doesn't make the next load take them" {
  is_delete = each(false, true)
  var histogram = full()
  for _ in 0..1000 { histogram.insert(point(5000), 1) }
  if is_delete { histogram.delete(point(950), 1) } else { histogram.learn(line(0, 9), 101) }
  for number in 0..300 { histogram.insert(stray(number), 1) }

  expect_within(histogram, point(5000), 1000, percent: 5)
  expect histogram.predict(line(5100, 5999)).count <= 330
  if is_delete { expect histogram.total() == 60_799 }
}

test "a search far from a range's rows doesn't make the next load take them" {
  var histogram = full()
  for row in 0..3000 { histogram.insert(point(2463 + row % 10), 1) }
  histogram.learn(line(0, 9), 101)
  for row in 0..300 { histogram.insert(point(3310 + 37 * row % 100), 1) }

  expect_within(histogram, line(2463, 2472), 3000, percent: 5)
  expect_within(histogram, line(3310, 3409), 300, percent: 10)
}
