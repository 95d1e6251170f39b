// This file is only here for its proofs.

import ./histogram { Histogram, Span }
import ./core/boxes

spec fn holds(box: [Span], point: [Int]) -> Bool {
  point.size == box.size and every axis, span in box { span.low <= point[axis] <= span.high }
}

// This says "nest or stay apart" in terms of points, so that it doesn't rest on `boxes.cross` being
// right. If two buckets share a point, they can't each have a point that the other lacks.
pub proof fn buckets_never_partly_overlap(
  histogram: Histogram,
  first: Size,
  second: Size,
  shared: [Int],
  only_first: [Int],
  only_second: [Int],
) {
  require first < histogram.buckets().size and second < histogram.buckets().size

  spec a = histogram.buckets()[first].box
  spec b = histogram.buckets()[second].box
  claim if holds(a, shared)
      and holds(b, shared)
      and holds(a, only_first)
      and holds(b, only_second) {
    holds(b, only_first) or holds(a, only_second)
  }
}
