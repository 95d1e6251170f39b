// The geometry of boxes. A box is a list of spans, with one for each dimension.

import ./volume { Volume }

// The whole numbers from `low` to `high`, including both. An end that's left out is open.
pub data Span { low: Int = Int.min_value(), high: Int = Int.max_value() }

pub fn is_empty(box: [Span]) -> Bool { box.any(span => span.low > span.high) }

pub fn contains(outer: [Span], inner: [Span]) -> Bool {
  require outer.size == inner.size

  every axis in 0..outer.size {
    outer[axis].low <= inner[axis].low and inner[axis].high <= outer[axis].high
  }
}

pub fn are_apart(a: [Span], b: [Span]) -> Bool {
  require a.size == b.size

  any axis in 0..a.size { a[axis].high < b[axis].low or b[axis].high < a[axis].low }
}

// Says whether two boxes overlap without either containing the other, as buckets never may.
pub fn cross(a: [Span], b: [Span]) -> Bool {
  require a.size == b.size

  not (are_apart(a, b) or contains(a, b) or contains(b, a))
}

pub fn intersection(a: [Span], b: [Span]) -> List<Span> {
  require a.size == b.size
  claim result.size == a.size

  List.filled_by(a.size, axis => common_span(a[axis], b[axis]))
}

fn common_span(a: Span, b: Span) -> Span {
  Span { low: max(a.low, b.low), high: min(a.high, b.high) }
}

pub fn volume_of(box: [Span]) -> Volume { shared_volume(box, box) }

// Returns the number of points that are in both boxes.
pub fn shared_volume(a: [Span], b: [Span]) -> Volume {
  require a.size == b.size

  var product = Volume.small(1)
  for axis in 0..a.size {
    span = common_span(a[axis], b[axis])
    if span.low > span.high { return volume.empty }
    product = product.times(i128(span.high) - span.low + 1)
  }

  product
}
