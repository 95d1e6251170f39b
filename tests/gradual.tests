// Checks changes that are taught a row at a time.

import histogram { Histogram, Span }
import ../core/grid { Corners, points, rectangle, whole }
import ./helpers { expect_within, line }

// Has 5,000 records at 0 to 999, and none at 1,000 to 9,999.
fn mostly_empty() -> Histogram {
  var histogram = Histogram.new(line(0, 9999), budget: 100)
  histogram.learn(line(0, 999), 5000)
  histogram.learn(line(1000, 9999), 0)
  histogram
}

test "a count that wobbles doesn't fill an empty area" {
  var histogram = mostly_empty()
  for _ in 0..5000 {
    histogram.learn(line(0, 9999), 5001)
    histogram.learn(line(0, 9999), 5000)
  }

  expect histogram.predict(line(1000, 9999)).count <= 20
}

test "growth that's taught a row at a time doesn't go to an empty area" {
  var histogram = mostly_empty()
  for count in 5001..=7000 { histogram.learn(line(0, 9999), count) }
  expect histogram.predict(line(1000, 9999)).count <= 20
}

fn thousand(at: Int) -> List<Span> { line(1000 * at, 1000 * at + 999) }

test "ten equal ranges share a change that's taught a row at a time" {
  (step, left) = each((-1, 1500), (1, 2500))
  var histogram = Histogram.new(line(0, 9999), budget: 100)
  for at in 0..10 { histogram.learn(thousand(at), 2000) }
  for _ in 0..128 { histogram.learn(line(0, 9999), 20_000) }

  for rows in 1..=5000 { histogram.learn(line(0, 9999), 20_000 + step * rows) }
  for at in 0..10 { expect_within(histogram, thousand(at), left, percent: 3) }
}

test "under a known size, one range's growth isn't taken from just one of the others" {
  var histogram = Histogram.new(line(0, 3999), budget: 100)
  for at in 0..3 { histogram.learn(thousand(at), 10_000) }
  for rows in 1..=6000 {
    histogram.set_size(30_000 + rows)
    histogram.learn(thousand(3), rows)
  }

  expect histogram.predict(thousand(3)).count == 6000
  for at in 0..3 { expect_within(histogram, thousand(at), 10_000, percent: 3) }
}

type Count = Int where 0 <= it <= 300

// Returns a histogram of the grid that has room, and only remembers its answer for `box`.
fn taught(stream: [(Corners, Count)], box: [Span], is_size_known: Bool) -> Histogram {
  var histogram = Histogram.new(whole(), budget: 65, memory: 1)
  for (corners, count) in stream { histogram.learn(corners.box(), count) }
  if is_size_known and box != whole() { histogram.set_size(histogram.total() + 300) }
  histogram.learn(box, histogram.predict(box).count)
  histogram
}

// Returns a count for `box` that's one row from its prediction, and fits any size.
fn one_row_off(histogram: Histogram, box: [Span]) -> Int {
  count = histogram.predict(box).count
  if histogram.size == count { count - 1 } else { count + 1 }
}

// A count is rounded as it's carved and as it's changed, so each of the two may be 2 from exact.
fn expect_alike(a: Histogram, b: Histogram, place: [Span]) {
  for (x, y) in points(place) {
    point = rectangle(x, x, y, y)
    expect (a.predict(point).count - b.predict(point).count).abs() <= 4
  }
}

test "a change that's taught a row at a time is shared as it would be in one step" (
  stream: List<(Corners, Count)>,
  corners: Corners,
  count: Count,
  is_size_known: Bool,
  is_carved: Bool,
) {
  box = corners.box()
  var at_once = taught(stream, box, is_size_known)
  if is_carved { at_once.learn(box, one_row_off(at_once, box)) }

  var by_rows = copy at_once
  change = count - at_once.predict(box).count
  for left in reverse 0..change.abs() { by_rows.learn(box, count - left * change.sign()) }
  at_once.learn(box, count)

  // The step that carves a box out of a bucket may take from the rest of that bucket, and later
  // steps don't. So that rest can only be compared if the box was carved before.
  expect_alike(by_rows, at_once, if is_carved { whole() } else { box })
}

test "a count that goes up and down by a row leaves the records where they were" (
  stream: List<(Corners, Count)>,
  corners: Corners,
  is_size_known: Bool,
) {
  box = corners.box()
  before = taught(stream, box, is_size_known)
  var after = copy before
  for _ in 0..200 {
    after.learn(box, one_row_off(before, box))
    after.learn(box, before.predict(box).count)
  }

  expect_alike(after, before, whole())
}

test "records that are found after a purge are spread evenly, whatever fractions it left" {
  var histogram = Histogram.new(line(0, 1999), budget: 100, memory: 1)
  histogram.learn(thousand(0), 10)
  histogram.learn(thousand(1), 5)
  for count in [15, 16] { histogram.learn(line(0, 1999), count) }
  histogram.delete(line(0, 1999), 16)

  histogram.learn(line(0, 1999), 1000)
  expect histogram.predict(thousand(0)).count == 500
}
