// Checks the histogram point by point, on a grid, against what its buckets are said to mean.

import histogram { Bucket, Histogram, Span }
import ../core/grid { Corners, points, whole }

type Point = (Int, Int)
type SmallBudget = Int where 1 <= it <= 20

data Feedback { corners: Corners, count: u16 }

// Returns the points of a bucket that aren't in any smaller one.
fn own_points(buckets: [Bucket], bucket: Bucket) -> Set<Point> {
  all = points(bucket.box)
  var own = copy all
  for other in buckets {
    inner = points(other.box)
    if inner.size < all.size { own = own.difference(inner) }
  }

  own
}

fn plain_estimate(buckets: [Bucket], box: [Span]) -> F64 {
  buckets.sum(bucket => {
    own = own_points(buckets, bucket)
    F64(bucket.count) * F64(own.intersection(points(box)).size) / F64(own.size)
  })
}

fn expect_sound(histogram: Histogram) {
  buckets = histogram.buckets()
  regions = buckets.map(bucket => points(bucket.box))
  expect 1 <= buckets.size <= histogram.budget
  expect buckets[0].box == whole()

  for index, bucket in buckets {
    expect bucket.count >= 0 and not own_points(buckets, bucket).is_empty()

    var parent: Int? = none
    for at, region in regions[..index] {
      if not region.has_any(regions[index]) { continue }
      expect region.has_all(regions[index]) and region.size > regions[index].size
      parent = at
    }

    expect bucket.parent == parent
  }
}

test "buckets stay sound, and predictions follow from them" (
  budget: SmallBudget,
  stream: List<Feedback>,
  probe: Corners,
) {
  var histogram = Histogram.new(whole(), budget)
  for feedback in stream {
    histogram.learn(feedback.corners.box(), feedback.count)
    expect_sound(histogram)
  }

  predicted = histogram.predict(probe.box()).count
  expect (F64(predicted) - plain_estimate(histogram.buckets(), probe.box())).abs() < 0.500001
}

test "while there's room, an answer is learned exactly" (stream: List<Feedback>) {
  // No bucket's own region is empty, so the grid can't need more than 64.
  var histogram = Histogram.new(whole(), budget: 65)
  for feedback in stream {
    histogram.learn(feedback.corners.box(), feedback.count)
    expect histogram.predict(feedback.corners.box()).count == feedback.count
  }
}

test "feedback that matches the prediction changes no bucket" (
  budget: SmallBudget,
  stream: List<Feedback>,
  probe: Corners,
) {
  var histogram = Histogram.new(whole(), budget)
  for feedback in stream { histogram.learn(feedback.corners.box(), feedback.count) }

  before = copy histogram
  histogram.learn(probe.box(), histogram.predict(probe.box()).count)
  expect histogram.buckets() == before.buckets()
}
