// What boxes mean in terms of their points. This is only for claims, and none of it runs.

import ./boxes { Span }

pub spec fn has_points(box: [Span]) -> Bool {
  opaque

  every axis in 0..box.size { box[axis].low <= box[axis].high }
}

pub spec fn encloses(outer: [Span], inner: [Span]) -> Bool {
  opaque

  outer.size == inner.size and every axis in 0..outer.size {
    outer[axis].low <= inner[axis].low and inner[axis].high <= outer[axis].high
  }
}

pub spec fn disjoint(a: [Span], b: [Span]) -> Bool {
  opaque

  a.size == b.size
    and any axis in 0..a.size { a[axis].high < b[axis].low or b[axis].high < a[axis].low }
}

pub spec fn nest_or_stay_apart(a: [Span], b: [Span]) -> Bool {
  disjoint(a, b) or encloses(a, b) or encloses(b, a)
}

pub spec fn holds(box: [Span], point: [Int]) -> Bool {
  opaque

  point.size == box.size and holds_start(box, point)
}

// Says whether a box holds a point in as many dimensions as the point has.
spec fn holds_start(box: [Span], point: [Int]) -> Bool {
  point.size <= box.size
    and every axis in 0..point.size { box[axis].low <= point[axis] <= box[axis].high }
}

// Lists every point that has this many coordinates, once each.
pub spec fn space(dimensions: Int) -> List<List<Int>> {
  opaque

  decreases dimensions

  if dimensions <= 0 { return [[]] }
  space(dimensions - 1).flat_map(start => line_through(start, Int.max_value() + 1))
}

// Extends a point by each coordinate that's below `end`.
spec fn line_through(start: [Int], end: Int) -> List<List<Int>> {
  decreases end - Int.min_value()

  if end <= Int.min_value() { [] } else { line_through(start, end - 1) + [start + [end - 1]] }
}

pub spec fn shared_points(a: [Span], b: [Span]) -> Int {
  opaque

  space(a.size).count(point => holds(a, point) and holds(b, point))
}

pub proof fn encloses_itself(box: [Span]) {
  about encloses(box, box)
  claim encloses(box, box)
}

pub proof fn enclosing_is_transitive(a: [Span], b: [Span], c: [Span]) {
  about encloses(a, b), encloses(b, c)
  claim if encloses(a, b) and encloses(b, c) { encloses(a, c) }
}

pub proof fn enclosing_keeps_size(outer: [Span], inner: [Span]) {
  about encloses(outer, inner)
  claim if encloses(outer, inner) { outer.size == inner.size }
}

pub proof fn disjoint_is_symmetric(a: [Span], b: [Span]) {
  about disjoint(a, b)
  claim disjoint(a, b) == disjoint(b, a)
}

pub proof fn inner_stays_disjoint(other: [Span], outer: [Span], inner: [Span]) {
  about disjoint(other, outer), encloses(outer, inner)
  claim if disjoint(other, outer) and encloses(outer, inner) { disjoint(other, inner) }
}

pub proof fn inner_is_not_disjoint(outer: [Span], inner: [Span]) {
  about encloses(outer, inner)
  claim if encloses(outer, inner) and has_points(inner) { not disjoint(outer, inner) }
}

pub proof fn outer_holds_too(outer: [Span], inner: [Span], point: [Int]) {
  about encloses(outer, inner), holds(inner, point)
  claim if encloses(outer, inner) and holds(inner, point) { holds(outer, point) }
}

pub proof fn disjoint_share_nothing(a: [Span], b: [Span], point: [Int]) {
  about disjoint(a, b), holds(a, point)
  claim not (disjoint(a, b) and holds(a, point) and holds(b, point))
}

pub proof fn counts_add(
  all: [List<Int>],
  whole: fn(List<Int>) -> Bool,
  a: fn(List<Int>) -> Bool,
  b: fn(List<Int>) -> Bool,
) {
  require every point in all { Int(whole(point)) == Int(a(point)) + Int(b(point)) }
  decreases all.size
  claim all.count(whole) == all.count(a) + all.count(b)

  if all.size > 0 { counts_add(all[..all.size - 1], whole, a, b) }
}

// Says whether two spans are the lower and upper parts of a third, and neither is empty.
pub spec fn meet_to_make(whole: Span, lower: Span, upper: Span) -> Bool {
  whole.low == lower.low <= lower.high
    and lower.high + 1 == upper.low
    and upper.low <= upper.high == whole.high
}

// Says whether `a` and `b` are the two pieces of a box that's cut across one axis.
pub spec fn is_cut(box: [Span], axis: Int, a: [Span], b: [Span]) -> Bool {
  0 <= axis < box.size
    and box.size == a.size == b.size
    and (meet_to_make(box[axis], a[axis], b[axis]) or meet_to_make(box[axis], b[axis], a[axis]))
    and every at in 0..box.size { at == axis or (a[at] == box[at] and b[at] == box[at]) }
}

pub proof fn cut_divides_points(box: [Span], axis: Int, a: [Span], b: [Span]) {
  require is_cut(box, axis, a, b), has_points(box)
  claim shared_points(a, a) + shared_points(b, b) == shared_points(box, box)
  claim shared_points(a, a) > 0 and shared_points(b, b) > 0

  widths_multiply(a, a)
  widths_multiply(b, b)
  prove every point in space(box.size) {
    Int(holds(box, point)) == Int(holds(a, point)) + Int(holds(b, point))
  }
}

spec fn shared_width(a: Span, b: Span) -> Int {
  max(min(a.high, b.high) - max(a.low, b.low) + 1, 0)
}

// Multiplies the widths that two boxes share in their first few dimensions.
pub spec fn width_product(a: [Span], b: [Span], dimensions: Int) -> Int {
  decreases dimensions
  claim result >= 0

  if not (0 < dimensions <= min(a.size, b.size)) { return 1 }
  width_product(a, b, dimensions - 1) * shared_width(a[dimensions - 1], b[dimensions - 1])
}

// Multiplying widths gives the same as counting points.
pub proof fn widths_multiply(a: [Span], b: [Span]) {
  require a.size == b.size
  claim shared_points(a, b) == width_product(a, b, a.size)
  claim (shared_points(a, b) > 0) == every axis in 0..a.size { shared_width(a[axis], b[axis]) > 0 }

  count_in_space(a, b, a.size)
  product_is_positive(a, b, a.size)
  space_has_dimensions(a.size)
  count_same(
    space(a.size),
    point => holds(a, point) and holds(b, point),
    point => both_hold(a, b, point),
  )
}

pub proof fn wider_box_has_more(outer: [Span], inner: [Span]) {
  require has_points(inner), encloses(outer, inner), not encloses(inner, outer)
  claim shared_points(outer, outer) > shared_points(inner, inner)

  widths_multiply(outer, outer)
  widths_multiply(inner, inner)
  wider_product_is_larger(outer, inner, outer.size)
}

proof fn wider_product_is_larger(outer: [Span], inner: [Span], dimensions: Int) {
  require has_points(inner), encloses(outer, inner), 0 <= dimensions <= outer.size
  decreases dimensions

  spec wide = width_product(outer, outer, dimensions)
  spec narrow = width_product(inner, inner, dimensions)
  claim wide >= narrow > 0
  claim wide > narrow or every axis in 0..dimensions { outer[axis] == inner[axis] }

  if dimensions > 0 { wider_product_is_larger(outer, inner, dimensions - 1) }
}

spec fn both_hold(a: [Span], b: [Span], point: [Int]) -> Bool {
  holds_start(a, point) and holds_start(b, point)
}

proof fn product_is_positive(a: [Span], b: [Span], dimensions: Int) {
  require 0 <= dimensions <= a.size, a.size == b.size
  decreases dimensions
  claim (width_product(a, b, dimensions) > 0)
    == every axis in 0..dimensions { shared_width(a[axis], b[axis]) > 0 }

  if dimensions > 0 { product_is_positive(a, b, dimensions - 1) }
}

proof fn space_has_dimensions(dimensions: Int) {
  require dimensions >= 0
  decreases dimensions
  claim every point in space(dimensions) { point.size == dimensions }

  if dimensions > 0 {
    space_has_dimensions(dimensions - 1)
    lines_add_dimension(space(dimensions - 1), dimensions - 1)
  }
}

proof fn lines_add_dimension(starts: [List<Int>], axis: Int) {
  require every start in starts { start.size == axis }
  decreases starts.size
  claim every point in starts.flat_map(start => line_through(start, Int.max_value() + 1)) {
    point.size == axis + 1
  }

  if starts.last() is some(last) {
    lines_add_dimension(starts[..starts.size - 1], axis)
    line_adds_dimension(last, Int.max_value() + 1)
  }
}

proof fn line_adds_dimension(start: [Int], end: Int) {
  claim every point in line_through(start, end) { point.size == start.size + 1 }
}

proof fn count_in_space(a: [Span], b: [Span], dimensions: Int) {
  require 0 <= dimensions <= a.size, a.size == b.size
  decreases dimensions
  claim space(dimensions).count(point => both_hold(a, b, point)) == width_product(a, b, dimensions)

  if dimensions > 0 {
    count_in_space(a, b, dimensions - 1)
    space_has_dimensions(dimensions - 1)
    count_on_lines(a, b, space(dimensions - 1), dimensions - 1, Int.max_value() + 1)
  }
}

proof fn count_on_lines(a: [Span], b: [Span], starts: [List<Int>], axis: Int, end: Int) {
  require 0 <= axis < a.size, a.size == b.size, end == Int.max_value() + 1
  require every start in starts { start.size == axis }
  decreases starts.size
  claim starts.flat_map(start => line_through(start, end)).count(point => both_hold(a, b, point))
    == starts.count(point => both_hold(a, b, point)) * shared_width(a[axis], b[axis])

  if starts.last() is some(last) {
    count_on_lines(a, b, starts[..starts.size - 1], axis, end)
    count_on_line(a, b, last, end)
  }
}

proof fn count_on_line(a: [Span], b: [Span], start: [Int], end: Int) {
  require start.size < a.size, a.size == b.size
  decreases end - Int.min_value()

  spec low = max(a[start.size].low, b[start.size].low)
  spec high = min(a[start.size].high, b[start.size].high)
  claim line_through(start, end).count(point => both_hold(a, b, point))
    == if both_hold(a, b, start) { max(min(high + 1, end) - low, 0) } else { 0 }

  if end > Int.min_value() { count_on_line(a, b, start, end - 1) }
}
