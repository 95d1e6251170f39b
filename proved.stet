// This file is only here for its proofs.

import ./histogram { Histogram, Span }
import ./core/boxes
import ./core/nesting
import ./core/points
import ./core/regions

spec fn holds(box: [Span], point: [Int]) -> Bool {
  point.size == box.size and every axis, span in box { span.low <= point[axis] <= span.high }
}

// This says "nest or stay apart" in terms of points, so that it doesn't rest on `boxes.cross` being
// right. If two buckets share a point, they can't each have a point that the other lacks.
pub proof fn buckets_never_partly_overlap(
  histogram: Histogram,
  first: Size,
  second: Size,
  shared: [Int],
  only_first: [Int],
  only_second: [Int],
) {
  require first < histogram.buckets().size and second < histogram.buckets().size

  spec a = histogram.buckets()[first].box
  spec b = histogram.buckets()[second].box
  claim if holds(a, shared)
      and holds(b, shared)
      and holds(a, only_first)
      and holds(b, only_second) {
    holds(b, only_first) or holds(a, only_second)
  }
}

// Says whether `inner` is within `outer` in each dimension.
spec fn is_around(outer: [Span], inner: [Span]) -> Bool {
  outer.size == inner.size and every axis, span in outer {
    span.low <= inner[axis].low and inner[axis].high <= span.high
  }
}

pub proof fn no_two_buckets_have_the_same_box(histogram: Histogram, first: Size, second: Size) {
  require first < second < histogram.buckets().size

  spec buckets = histogram.buckets()
  claim buckets[first].box != buckets[second].box

  // Not only that, but a bucket comes after all those around it.
  claim not is_around(buckets[second].box, buckets[first].box)

  regions.is_not_inside_later(buckets, first, buckets[first].box)
}

// Every other bucket that's around this one is around its parent too.
pub proof fn a_parent_is_the_smallest_bucket_around(
  histogram: Histogram,
  index: Size,
  other: Size,
) {
  require index < histogram.buckets().size and other < histogram.buckets().size

  spec buckets = histogram.buckets()
  claim (buckets[index].parent is none) == (index == 0)
  claim if buckets[index].parent is some(parent) {
    parent < index
      and is_around(buckets[parent].box, buckets[index].box)
      and if other != index and is_around(buckets[other].box, buckets[index].box) {
        is_around(buckets[other].box, buckets[parent].box)
      }
  }

  nesting.parent_is_right(buckets, index)
  if index < other { no_two_buckets_have_the_same_box(histogram, index, other) }
}

// A bucket has a point that's in no bucket inside it.
pub proof fn no_own_region_is_empty(histogram: Histogram, index: Size) {
  require index < histogram.buckets().size

  spec buckets = histogram.buckets()
  claim any point in points.space(buckets[index].box.size) {
    holds(buckets[index].box, point) and every other in 0..buckets.size {
      if other != index and is_around(buckets[index].box, buckets[other].box) {
        not holds(buckets[other].box, point)
      }
    }
  }

  spec box = buckets[index].box
  count_range(
    points.space(box.size),
    point => points.holds(box, point) and regions.owns(buckets, index, point),
  )
  prove every other in 0..index { not is_around(box, buckets[other].box) } by {
    no_two_buckets_have_the_same_box(histogram, other, index)
  }
}

// Says whether `outer` holds every point that `inner` does.
spec fn covers(outer: [Span], inner: [Span]) -> Bool {
  every point: List<Int> {
    if holds(inner, point) { holds(outer, point) }
  }
}

// The new domain has every point of the old one and of the box, and no point that some other such
// box lacks.
pub fn widening_gives_the_smallest_box_around(
  edit histogram: Histogram,
  box: [Span],
  other: [Span],
) {
  spec before = (old histogram).buckets()[0].box
  claim if succeeds {
    covers(histogram.buckets()[0].box, before) and covers(histogram.buckets()[0].box, box)
  }

  claim if covers(other, before) and covers(other, box) {
    covers(other, histogram.buckets()[0].box)
  }

  proof covering_is_enclosing(other, before)
  proof covering_is_enclosing(other, box)
  histogram.widen(box)
}

proof fn covering_is_enclosing(outer: [Span], inner: [Span]) {
  claim if covers(outer, inner) and points.has_points(inner) { points.encloses(outer, inner) }

  // It's enough to look at two opposite corners.
  if covers(outer, inner) and points.has_points(inner) {
    lowest = inner.map(span => span.low)
    highest = inner.map(span => span.high)
    prove holds(inner, lowest) and holds(inner, highest)
    prove holds(outer, lowest) and holds(outer, highest)
  }
}
