// Checks the histogram point by point, on a grid, against what its buckets are said to mean.

import histogram { Bucket, Histogram, Span }
import ../core/grid { Corners, points, rectangle, whole }

type Point = (Int, Int)
type SmallBudget = Int where 1 <= it <= 20
type Few = Int where 0 <= it <= 6

data Feedback { corners: Corners, count: u16 }

// Returns the points of a bucket that aren't in any smaller one.
fn own_points(buckets: [Bucket], bucket: Bucket) -> Set<Point> {
  all = points(bucket.box)
  var own = copy all
  for other in buckets {
    inner = points(other.box)
    if inner.size < all.size { own = own.difference(inner) }
  }

  own
}

fn plain_estimate(buckets: [Bucket], box: [Span]) -> F64 {
  buckets.sum(bucket => {
    own = own_points(buckets, bucket)
    F64(bucket.count) * F64(own.intersection(points(box)).size) / F64(own.size)
  })
}

fn expect_sound(histogram: Histogram, domain: [Span] = whole()) {
  buckets = histogram.buckets()
  regions = buckets.map(bucket => points(bucket.box))
  expect 1 <= buckets.size <= histogram.budget
  expect buckets[0].box == domain

  for index, bucket in buckets {
    expect bucket.count >= 0 and not own_points(buckets, bucket).is_empty()

    var parent: Int? = none
    for at, region in regions[..index] {
      if not region.has_any(regions[index]) { continue }
      expect region.has_all(regions[index]) and region.size > regions[index].size
      parent = at
    }

    expect bucket.parent == parent
  }
}

test "buckets stay sound, and predictions follow from them" (
  budget: SmallBudget,
  stream: List<Feedback>,
  probe: Corners,
) {
  var histogram = Histogram.new(whole(), budget)
  for feedback in stream {
    histogram.learn(feedback.corners.box(), feedback.count)
    expect_sound(histogram)
  }

  predicted = histogram.predict(probe.box()).count
  expect (F64(predicted) - plain_estimate(histogram.buckets(), probe.box())).abs() < 0.500001
}

test "while there's room, an answer is learned exactly" (stream: List<Feedback>) {
  // No bucket's own region is empty, so the grid can't need more than 64.
  var histogram = Histogram.new(whole(), budget: 65)
  for feedback in stream {
    histogram.learn(feedback.corners.box(), feedback.count)
    expect histogram.predict(feedback.corners.box()).count == feedback.count
  }
}

test "feedback that matches the prediction changes no bucket" (
  budget: SmallBudget,
  stream: List<Feedback>,
  probe: Corners,
) {
  var histogram = Histogram.new(whole(), budget)
  for feedback in stream { histogram.learn(feedback.corners.box(), feedback.count) }

  before = copy histogram
  histogram.learn(probe.box(), histogram.predict(probe.box()).count)
  expect histogram.buckets() == before.buckets()
}

test "merging keeps the buckets sound, and the total" (stream: List<Feedback>) {
  var histogram = Histogram.new(whole(), budget: 20)
  for feedback in stream { histogram.learn(feedback.corners.box(), feedback.count) }

  total = histogram.total()
  for budget in reverse 1..histogram.buckets().size {
    histogram.set_budget(budget)
    expect_sound(histogram)
    expect histogram.buckets().size == budget
    expect histogram.buckets().sum(bucket => bucket.count) == total
    expect histogram.predict(whole()).count == total
  }
}

// Returns the records that are thought to be at each point.
fn densities(histogram: Histogram) -> Map<Point, F64> {
  var found = Map<Point, F64>()
  for bucket in histogram.buckets() {
    own = own_points(histogram.buckets(), bucket)
    for point in own { found[point] = F64(bucket.count) / F64(own.size) }
  }

  found
}

fn plain_insert(edit records: Map<Point, F64>, box: Set<Point>, count: F64) {
  inside = box.keys().sum(point => records[point])
  for point in box {
    records[point] += count * (records[point] + 1.0 / F64(box.size)) / (inside + 1.0)
  }
}

// Returns the buckets around a box, smallest first.
fn buckets_around(buckets: [Bucket], box: Set<Point>) -> List<Bucket> {
  around = buckets.filter(bucket => points(bucket.box).has_all(box))
  around.sorted_by(bucket => points(bucket.box).size)
}

// Returns the places that a delete takes from, each of which is used up before the next.
fn sources(buckets: [Bucket], box: Set<Point>) -> List<Set<Point>> {
  var reached = Set<Point>()
  for bucket in buckets {
    own = own_points(buckets, bucket)
    if own.has_any(box) { reached.add_all(own) }
  }

  var found: List<Set<Point>> = [box, reached]
  for bucket in buckets_around(buckets, box) {
    found.push(own_points(buckets, bucket))
    found.push(points(bucket.box))
  }

  found
}

fn plain_delete(edit records: Map<Point, F64>, buckets: [Bucket], box: Set<Point>, count: F64) {
  var owed = count
  for source in sources(buckets, box) {
    held = source.keys().sum(point => records[point])
    if held == 0.0 { continue }
    taken = min(owed, held)
    for point in source { records[point] *= (held - taken) / held }
    owed -= taken
  }
}

// `change` is negative for a delete.
fn expect_plain_write(edit histogram: Histogram, box: [Span], change: Int) {
  var expected = densities(histogram)
  predicted = histogram.predict(box).count
  if change < 0 {
    plain_delete(edit expected, histogram.buckets(), points(box), F64(-change))
    histogram.delete(box, -change)
  } else {
    plain_insert(edit expected, points(box), F64(change))
    histogram.insert(box, change)
  }

  expect_sound(histogram)

  // A prediction that's halfway between two counts may be rounded either way.
  expect (histogram.predict(box).count - max(predicted + change, 0)).abs() <= 1

  // A count is rounded as its part is measured, as it's changed, and as it's carved.
  for point, records in densities(histogram) { expect (records - expected[point]).abs() < 3.0 }
}

test "while there's room, a write changes each point as it would if records could be split" (
  stream: List<Feedback>,
  write: Feedback,
  is_delete: Bool,
) {
  var histogram = Histogram.new(whole(), budget: 65, memory: 4)
  for feedback in stream { histogram.learn(feedback.corners.box(), feedback.count) }

  change = if is_delete { -min(Int(write.count), histogram.total()) } else { Int(write.count) }
  expect_plain_write(edit histogram, write.corners.box(), change)
}

// A drawn count seldom gets past the nearest buckets, so this goes through the total in steps.
test "while there's room, a delete of any size takes the nearest records first" (
  stream: List<Feedback>,
  corners: Corners,
) {
  is_seeded = each(false, true)
  var taught = Histogram.new(whole(), budget: 65, memory: 4)

  // Otherwise a bucket that has others inside it would seldom have records of its own.
  if is_seeded { taught.insert(whole(), 100_000) }
  for feedback in stream { taught.learn(feedback.corners.box(), feedback.count) }

  for eighths in 1..=8 {
    var histogram = copy taught
    expect_plain_write(edit histogram, corners.box(), -(taught.total() * eighths / 8))
  }
}

test "a delete from a box that's predicted as 0 makes no bucket, and spares the rest of the table" (
  budget: SmallBudget,
  stream: List<(Corners, Few)>,
  deletes: List<(Corners, Few)>,
) {
  var histogram = Histogram.new(whole(), budget, memory: 4)
  for (corners, count) in stream { histogram.learn(corners.box(), count) }

  for (corners, count) in deletes {
    box = corners.box()
    if histogram.predict(box).count > 0 or count > histogram.total() { continue }
    before = copy histogram.buckets()
    histogram.delete(box, count)
    expect histogram.buckets().map(bucket => bucket.box) == before.map(bucket => bucket.box)

    for around in buckets_around(before, points(box)) {
      inside = before.filter(bucket => points(around.box).has_all(points(bucket.box)))
      if inside.sum(bucket => bucket.count) < count { continue }
      for at, bucket in before {
        expect inside.has(bucket) or histogram.buckets()[at] == bucket
      }
    }
  }
}

test "a size scales each bucket, and then answers are learned exactly while there's room" (
  before: List<Feedback>,
  size: u16,
  after: List<Feedback>,
) {
  var histogram = Histogram.new(whole(), budget: 65, memory: 8)
  for feedback in before { histogram.learn(feedback.corners.box(), feedback.count) }

  unsized = copy histogram
  histogram.set_size(size)
  for at, bucket in unsized.buckets() {
    share = if unsized.total() > 0 {
      F64(bucket.count) / F64(unsized.total())
    } else {
      F64(own_points(unsized.buckets(), bucket).size) / 64.0
    }

    expect (F64(histogram.buckets()[at].count) - share * F64(size)).abs() < 1.0
  }

  for feedback in after {
    box = feedback.corners.box()
    count = if box == whole() { Int(size) } else { feedback.count % (Int(size) + 1) }
    histogram.learn(box, count)
    expect histogram.predict(box).count == count and histogram.total() == size
  }
}

// A box that's drawn this way is often empty.
fn unordered(corners: Corners) -> List<Span> {
  rectangle(corners.x1, corners.x2, corners.y1, corners.y2)
}

fn expect_plain_widening(edit histogram: Histogram, box: [Span], probe: [Span]) {
  before = copy histogram
  old_domain = before.buckets()[0].box
  domain = box_around(points(old_domain).union(points(box)))
  histogram.widen(box)
  expect_sound(histogram, domain)
  expect histogram.total() == before.total()
  if domain == old_domain {
    expect histogram.buckets() == before.buckets()
    return
  }

  if histogram.budget == 1 { return }

  // Records are only moved by a merge that the budget calls for.
  var kept = copy before
  if before.buckets()[0].count > 0 { kept.set_budget(before.budget - 1) }
  expected = densities(kept)
  for point, records in densities(histogram) { expect records == (expected.get(point) else 0.0) }
  expect histogram.predict(probe).count == kept.predict(probe).count
}

test "widening adds empty points, and leaves the others as they were if the budget allows" (
  budget: SmallBudget,
  start: Corners,
  rounds: List<(Feedback, Feedback, Corners)>,
  probe: Corners,
) {
  var histogram = Histogram.new(start.box(), budget, memory: 4)
  for (write, answer, wider) in rounds {
    domain = points(histogram.buckets()[0].box)
    if domain.has_any(points(write.corners.box())) {
      histogram.insert(write.corners.box(), write.count)
    }

    if domain.has_any(points(answer.corners.box())) {
      histogram.learn(answer.corners.box(), answer.count)
    }

    expect_plain_widening(edit histogram, unordered(wider), probe.box())
  }
}

// Returns how many records move if some regions, each a count and a size, share one density.
fn misplaced(regions: [(F64, F64)]) -> F64 {
  density = regions.sum(region => region.0) / regions.sum(region => region.1)
  regions.sum(((count, size)) => (count - size * density).abs())
}

fn box_around(inside: Set<Point>) -> List<Span> {
  xs = inside.map(point => point.0).sorted()
  ys = inside.map(point => point.1).sorted()
  rectangle(xs[0], xs[xs.size - 1], ys[0], ys[ys.size - 1])
}

fn points_around(a: Bucket, b: Bucket) -> Set<Point> {
  points(box_around(points(a.box).union(points(b.box))))
}

fn points_between(a: Bucket, b: Bucket) -> Int {
  points_around(a, b).size - points(a.box).size - points(b.box).size
}

fn is_nearest_sibling(buckets: [Bucket], from: Bucket, to: Bucket) -> Bool {
  others = buckets.filter(other => other.parent == from.parent and other != from and other != to)
  others.all(other => points_between(from, to) < points_between(from, other))
}

// A merge has to be considered if it's with a parent, or with a bucket's nearest sibling.
data Merge { cost: F64, removed: List<List<Span>>, must_be_considered: Bool }

fn every_merge(buckets: [Bucket]) -> List<Merge> {
  own = buckets.map(bucket => own_points(buckets, bucket))
  regions = List.filled_by(buckets.size, at => (F64(buckets[at].count), F64(own[at].size)))
  var merges = List<Merge>()
  for i, a in buckets {
    parent = a.parent else continue
    cost = misplaced([regions[i], regions[parent]])
    merges.push(Merge { cost, removed: [a.box], must_be_considered: true })

    for j, b in buckets[..i] {
      if b.parent != parent { continue }
      joined = points_around(a, b)
      is_blocked = buckets.any(bucket => {
        other = points(bucket.box)
        other.has_any(joined) and not other.has_all(joined) and not joined.has_all(other)
      })

      if is_blocked or joined.has_all(own[parent]) { continue }
      gap_size = F64(own[parent].intersection(joined).size)
      gap = (regions[parent].0 * gap_size / regions[parent].1, gap_size)
      merges.push(Merge {
        cost: misplaced([regions[i], regions[j], gap]),
        removed: [b.box, a.box],
        must_be_considered: is_nearest_sibling(buckets, a, b) or is_nearest_sibling(buckets, b, a),
      })
    }
  }

  merges
}

test "no parent or nearest sibling is more alike than the two that merge" (stream: List<Feedback>) {
  var histogram = Histogram.new(whole(), budget: 12)
  for feedback in stream { histogram.learn(feedback.corners.box(), feedback.count) }

  for budget in reverse 1..histogram.buckets().size {
    merges = every_merge(histogram.buckets())
    before = histogram.buckets().map(bucket => bucket.box)
    histogram.set_budget(budget)

    removed = before.filter(box => histogram.buckets().all(bucket => bucket.box != box))
    chosen = merges.first_where(merge => merge.removed == removed) else panic("an unknown merge")
    expect merges.all(merge => not merge.must_be_considered or chosen.cost <= merge.cost + 1e-6)
  }
}
