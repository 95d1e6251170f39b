// The geometry of boxes. A box is a list of spans, with one for each dimension.

import ./points { disjoint, encloses, has_points, meet_to_make, shared_points }
import ./volume { Volume }

// The whole numbers from `low` to `high`, including both. An end that's left out is open.
pub data Span { low: Int = Int.min_value(), high: Int = Int.max_value() }

fn Span.width(self) -> i128 { i128(@high) - @low + 1 }

// This is much faster than converting an i128. The span can't be empty.
pub fn Span.float_width(self) -> F64 { F64(u64.wrap(@high) -% u64.wrap(@low)) + 1.0 }

pub fn is_empty(box: [Span]) -> Bool {
  claim result == not has_points(box)

  box.any(span => span.low > span.high)
}

pub fn contains(outer: [Span], inner: [Span]) -> Bool {
  require outer.size == inner.size
  claim result == encloses(outer, inner)

  every axis in 0..outer.size {
    outer[axis].low <= inner[axis].low and inner[axis].high <= outer[axis].high
  }
}

pub fn are_apart(a: [Span], b: [Span]) -> Bool {
  require a.size == b.size
  claim result == disjoint(a, b)

  any axis in 0..a.size { a[axis].high < b[axis].low or b[axis].high < a[axis].low }
}

// Says whether two boxes overlap without either containing the other, as buckets never may.
pub fn cross(a: [Span], b: [Span]) -> Bool {
  require a.size == b.size
  claim result == not points.nest_or_stay_apart(a, b)

  not (are_apart(a, b) or contains(a, b) or contains(b, a))
}

pub fn intersection(a: [Span], b: [Span]) -> List<Span> {
  require a.size == b.size
  claim result.size == a.size and encloses(a, result) and encloses(b, result)
  claim every axis in 0..a.size {
    result[axis].low == max(a[axis].low, b[axis].low)
      and result[axis].high == min(a[axis].high, b[axis].high)
  }

  List.filled_by(a.size, axis => common_span(a[axis], b[axis]))
}

// Returns the smallest box that contains both.
pub fn hull(a: [Span], b: [Span]) -> List<Span> {
  require a.size == b.size
  claim result.size == a.size and encloses(result, a) and encloses(result, b)
  claim every other: List<Span> {
    if encloses(other, a) and encloses(other, b) { encloses(other, result) }
  }

  List.filled_by(a.size, axis => covering_span(a[axis], b[axis]))
}

// Returns roughly how much of two boxes' hull is in neither of them. They have to be apart.
pub fn space_between(a: [Span], b: [Span]) -> F64 {
  require a.size == b.size

  var a_volume = 1.0, b_volume = 1.0, hull_volume = 1.0
  for axis in 0..a.size {
    a_volume *= a[axis].float_width()
    b_volume *= b[axis].float_width()
    hull_volume *= covering_span(a[axis], b[axis]).float_width()
  }

  hull_volume - a_volume - b_volume
}

pub fn covering_span(a: Span, b: Span) -> Span {
  Span { low: min(a.low, b.low), high: max(a.high, b.high) }
}

fn common_span(a: Span, b: Span) -> Span {
  Span { low: max(a.low, b.low), high: min(a.high, b.high) }
}

// Cuts a box in two, along the face of `obstacle` that leaves the most of it clear of the obstacle.
// Returns the clear piece and then the other. The boxes have to cross.
pub fn cut_around(box: [Span], obstacle: [Span]) -> (List<Span>, List<Span>) {
  require box.size == obstacle.size
  proved require has_points(box) and not (disjoint(box, obstacle) or encloses(obstacle, box))
  claim encloses(box, result.0) and encloses(box, result.1)

  spec clear_size = shared_points(result.0, result.0)
  spec rest_size = shared_points(result.1, result.1)
  claim clear_size > 0 and rest_size > 0 and clear_size + rest_size == shared_points(box, box)

  var cuts = List<Cut>()
  for axis, span in box {
    invariant every cut in cuts { cut.divides(box) }
    invariant cuts.size > 0 or every at in 0..axis {
      obstacle[at].low <= box[at].low and box[at].high <= obstacle[at].high
    }

    blocked = obstacle[axis]
    if span.low < blocked.low {
      clear = Span { ..span, high: blocked.low - 1 }
      cuts.push(Cut { axis, clear, rest: Span { ..span, low: blocked.low } })
    }

    if blocked.high < span.high {
      clear = Span { ..span, low: blocked.high + 1 }
      cuts.push(Cut { axis, clear, rest: Span { ..span, high: blocked.high } })
    }
  }

  best = cuts.max_by(cut => cut.clear.float_width() / box[cut.axis].float_width())
    else never  // A box sticks out of one that it crosses.
  pieces = (with_span(box, best.axis, best.clear), with_span(box, best.axis, best.rest))
  proof points.cut_divides_points(box, best.axis, pieces.0, pieces.1)
  pieces
}

type Cut { axis: Size, clear: Span, rest: Span }

spec fn Cut.divides(self, box: [Span]) -> Bool {
  box.get(@axis) is some(span)
    and (meet_to_make(span, @clear, @rest) or meet_to_make(span, @rest, @clear))
}

fn with_span(box: [Span], axis: Size, span: Span) -> List<Span> {
  List.filled_by(box.size, at => if at == axis { span } else { box[at] })
}

pub fn volume_of(box: [Span]) -> Volume {
  claim result.value() == shared_points(box, box)

  shared_volume(box, box)
}

// Returns the number of points that are in both boxes.
pub fn shared_volume(a: [Span], b: [Span]) -> Volume {
  require a.size == b.size
  claim result.value() == shared_points(a, b)

  proof points.widths_multiply(a, b)
  var product = Volume.small(1)
  for axis in 0..a.size {
    invariant product.value() == points.width_product(a, b, axis)

    span = common_span(a[axis], b[axis])
    if span.low > span.high { return volume.empty }
    product = product.times(span.width())
  }

  product
}
