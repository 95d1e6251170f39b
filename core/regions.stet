// Which points are in each bucket's own region, and how carving and folding move them. This is only
// for claims.

import ./boxes { Span }
import ./nesting { are_nested, fits_in, is_carving, is_folding, parent_is_right }
import ./points { counts_add, encloses, holds, shared_points, space }
import ./tree { Bucket }

// A point belongs to the last bucket that holds it, which is the smallest.
pub spec fn owns(buckets: [Bucket], index: Int, point: [Int]) -> Bool {
  keeps(buckets, index, buckets.size, point)
}

// Says whether a bucket holds a point that none after it does, up to `end`.
spec fn keeps(buckets: [Bucket], index: Int, end: Int, point: [Int]) -> Bool {
  0 <= index < end <= buckets.size
    and holds(buckets[index].box, point)
    and every later in index + 1..end { not holds(buckets[later].box, point) }
}

// Counts the points of a bucket's own region that are in `box`.
pub spec fn own_points_in(buckets: [Bucket], index: Int, box: [Span]) -> Int {
  opaque

  claim result >= 0

  space(box.size).count(point => holds(box, point) and owns(buckets, index, point))
}

// Counts the same, as if the buckets from `end` on weren't there.
pub spec fn kept_points_in(buckets: [Bucket], index: Int, end: Int, box: [Span]) -> Int {
  opaque

  space(box.size).count(point => holds(box, point) and keeps(buckets, index, end, point))
}

// A region's volume is worked out by starting with its bucket's box, and taking away each child's.
pub proof fn starts_with_whole_box(buckets: [Bucket], index: Int, box: [Span]) {
  require 0 <= index < buckets.size, buckets[index].box.size == box.size
  claim kept_points_in(buckets, index, index + 1, box) == shared_points(buckets[index].box, box)
  claim if encloses(buckets[index].box, box) {
    kept_points_in(buckets, index, index + 1, box) == shared_points(box, box)
  }
}

pub proof fn loses_each_child(buckets: [Bucket], index: Int, next: Int, box: [Span]) {
  require are_nested(buckets), 0 <= index < next < buckets.size, buckets[next].box.size == box.size
  claim kept_points_in(buckets, index, next + 1, box)
    == kept_points_in(buckets, index, next, box)
      - if buckets[next].parent == index { shared_points(buckets[next].box, box) } else { 0 }

  // A child's points were all still the bucket's. Any other bucket's were never its, or are gone.
  prove every point in space(box.size) {
    (keeps(buckets, index, next, point) and holds(buckets[next].box, point))
      == (buckets[next].parent == index and holds(buckets[next].box, point))
  }

  child = buckets[next].box
  if buckets[next].parent == index {
    counts_add(
      space(box.size),
      point => holds(box, point) and keeps(buckets, index, next, point),
      point => holds(box, point) and keeps(buckets, index, next + 1, point),
      point => holds(child, point) and holds(box, point),
    )
  }
}

pub proof fn ends_with_own_region(buckets: [Bucket], index: Int, box: [Span]) {
  claim kept_points_in(buckets, index, buckets.size, box) == own_points_in(buckets, index, box)
}

// A box that has some of a bucket's own region isn't inside any later bucket.
pub proof fn is_not_inside_later(buckets: [Bucket], index: Int, box: [Span]) {
  require own_points_in(buckets, index, box) > 0
  claim points.has_points(box) and 0 <= index < buckets.size
  claim every later in index + 1..buckets.size { not encloses(buckets[later].box, box) }

  // The bucket owns some point of the box, so no later one holds that point.
  count_range(space(box.size), point => holds(box, point) and owns(buckets, index, point))
}

pub proof fn owner_meets_box(buckets: [Bucket], index: Int, box: [Span]) {
  require own_points_in(buckets, index, box) > 0
  claim 0 <= index < buckets.size and not points.disjoint(buckets[index].box, box)
}

// A bucket whose own region has some of a box is within each bucket around that box.
pub proof fn owner_is_within(buckets: [Bucket], index: Int, box: [Span], around: Int) {
  require are_nested(buckets), own_points_in(buckets, index, box) > 0
  require 0 <= around < buckets.size, encloses(buckets[around].box, box)
  claim around <= index < buckets.size and encloses(buckets[around].box, buckets[index].box)
}

pub proof fn larger_box_has_more(buckets: [Bucket], index: Int, outer: [Span], inner: [Span]) {
  require encloses(outer, inner)
  claim own_points_in(buckets, index, inner) <= own_points_in(buckets, index, outer)
}

pub proof fn own_box_has_most(buckets: [Bucket], index: Int, box: [Span]) {
  require 0 <= index < buckets.size, buckets[index].box.size == box.size

  spec all = own_points_in(buckets, index, buckets[index].box)
  claim own_points_in(buckets, index, box) <= all
  claim if encloses(box, buckets[index].box) { own_points_in(buckets, index, box) == all }
}

// Every point of the domain is in some bucket's own region.
pub proof fn has_an_owner(buckets: [Bucket], box: [Span]) {
  require buckets.size >= 1, points.has_points(box), encloses(buckets[0].box, box)
  claim any index in 0..buckets.size { own_points_in(buckets, index, box) > 0 }

  points.widths_multiply(box, box)
  count_range(space(box.size), point => holds(box, point) and holds(box, point))
  if space(box.size).first_where(point => holds(box, point)) is some(found) {
    owner = last_holder(buckets, buckets.size, found)
    prove own_points_in(buckets, owner, box) > 0
  }
}

spec fn last_holder(buckets: [Bucket], end: Int, point: [Int]) -> Int {
  decreases end
  claim if 1 <= end <= buckets.size and holds(buckets[0].box, point) {
    keeps(buckets, result, end, point)
  }

  if not (1 < end <= buckets.size) { return 0 }
  if holds(buckets[end - 1].box, point) { end - 1 } else { last_holder(buckets, end - 1, point) }
}

pub proof fn same_layout_keeps_region(before: [Bucket], after: [Bucket], index: Int, box: [Span]) {
  require nesting.have_same_layout(before, after)
  claim own_points_in(after, index, box) == own_points_in(before, index, box)
}

pub spec fn is_valid_carving(before: [Bucket], after: [Bucket], parent: Int, hole: [Span]) -> Bool {
  are_nested(before) and fits_in(before, parent, hole) and is_carving(before, after, parent, hole)
}

pub proof fn carving_keeps_other_region(
  before: [Bucket],
  after: [Bucket],
  parent: Int,
  hole: [Span],
  index: Int,
  box: [Span],
) {
  require is_valid_carving(before, after, parent, hole), 0 <= index < before.size, index != parent

  spec moved = if index < parent { index } else { index + 1 }
  claim own_points_in(after, moved, box) == own_points_in(before, index, box)

  prove every point in space(box.size) { owns(before, index, point) == owns(after, moved, point) }
}

pub proof fn carving_divides_region(
  before: [Bucket],
  after: [Bucket],
  parent: Int,
  hole: [Span],
  box: [Span],
) {
  require is_valid_carving(before, after, parent, hole), encloses(box, hole)
  claim own_points_in(after, parent + 1, box) == own_points_in(before, parent, hole)
  claim own_points_in(after, parent, box)
    == own_points_in(before, parent, box) - own_points_in(before, parent, hole)

  prove every point in space(box.size) {
    owns(after, parent, point) == (owns(before, parent, point) and not holds(hole, point))
      and owns(after, parent + 1, point) == (owns(before, parent, point) and holds(hole, point))
  }
}

proof fn folding_moves_point(
  before: [Bucket],
  after: [Bucket],
  folded: Int,
  parent: Int,
  index: Int,
  point: [Int],
) {
  require are_nested(before), is_folding(before, after, folded, parent), 0 <= index < before.size
  claim if index < folded and index != parent {
    owns(after, index, point) == owns(before, index, point)
  }

  claim if index > folded { owns(after, index - 1, point) == owns(before, index, point) }
  claim Int(owns(after, parent, point))
    == Int(owns(before, parent, point)) + Int(owns(before, folded, point))
}

pub proof fn folding_keeps_other_region(
  before: [Bucket],
  after: [Bucket],
  folded: Int,
  parent: Int,
  index: Int,
  box: [Span],
) {
  require are_nested(before), is_folding(before, after, folded, parent)
  require 0 <= index < before.size, index != parent, index != folded

  spec moved = if index < folded { index } else { index - 1 }
  claim own_points_in(after, moved, box) == own_points_in(before, index, box)

  prove every point in space(box.size) { owns(before, index, point) == owns(after, moved, point) }
}

pub proof fn folding_joins_regions(
  before: [Bucket],
  after: [Bucket],
  folded: Int,
  parent: Int,
  box: [Span],
) {
  require are_nested(before), is_folding(before, after, folded, parent)
  claim own_points_in(after, parent, box)
    == own_points_in(before, parent, box) + own_points_in(before, folded, box)

  prove every point in space(box.size) {
    Int(owns(after, parent, point))
      == Int(owns(before, parent, point)) + Int(owns(before, folded, point))
  } by {
    folding_moves_point(before, after, folded, parent, parent, point)
  }
}

// Each bucket's `own_volume` is the number of points in its own region, and there's at least one.
pub spec fn have_exact_volumes(buckets: [Bucket]) -> Bool {
  opaque

  every index in 0..buckets.size { has_exact_volume(buckets, index) }
}

pub spec fn has_exact_volume(buckets: [Bucket], index: Int) -> Bool {
  buckets.get(index) is some(bucket)
    and bucket.own_volume.value() == own_points_in(buckets, index, bucket.box)
    and bucket.own_volume.value() > 0
}

pub proof fn volume_is_exact(buckets: [Bucket], index: Int) {
  require have_exact_volumes(buckets), 0 <= index < buckets.size
  claim has_exact_volume(buckets, index)
}

pub proof fn same_layout_keeps_volumes(before: [Bucket], after: [Bucket]) {
  require have_exact_volumes(before), nesting.have_same_layout(before, after)
  require every at in 0..after.size {
    after[at].own_volume.value() == before[at].own_volume.value()
  }

  claim have_exact_volumes(after)

  prove every at in 0..after.size { has_exact_volume(after, at) } by {
    same_layout_keeps_region(before, after, at, after[at].box)
  }
}

pub proof fn carving_keeps_volumes(before: [Bucket], after: [Bucket], parent: Int, hole: [Span]) {
  require have_exact_volumes(before), is_valid_carving(before, after, parent, hole)

  spec taken = own_points_in(before, parent, hole)

  require 0 < taken < before[parent].own_volume.value()
  require after[parent + 1].own_volume.value() == taken
  require after[parent].own_volume.value() == before[parent].own_volume.value() - taken
  require every at in 0..parent {
    after[at].own_volume.value() == before[at].own_volume.value()
  }

  require every at in parent + 2..after.size {
    after[at].own_volume.value() == before[at - 1].own_volume.value()
  }

  claim have_exact_volumes(after)

  prove every at in 0..after.size { has_exact_volume(after, at) } by {
    from = if at <= parent { at } else { at - 1 }
    if from == parent {
      carving_divides_region(before, after, parent, hole, after[at].box)
    } else {
      carving_keeps_other_region(before, after, parent, hole, from, after[at].box)
    }
  }
}

pub proof fn folding_keeps_volumes(before: [Bucket], after: [Bucket], folded: Int, parent: Int) {
  require have_exact_volumes(before), are_nested(before), is_folding(before, after, folded, parent)
  require after[parent].own_volume.value()
    == before[parent].own_volume.value() + before[folded].own_volume.value()
  require every at in 0..folded {
    at == parent or after[at].own_volume.value() == before[at].own_volume.value()
  }

  require every at in folded..after.size {
    after[at].own_volume.value() == before[at + 1].own_volume.value()
  }

  claim have_exact_volumes(after)

  prove every at in 0..after.size { has_exact_volume(after, at) } by {
    from = if at < folded { at } else { at + 1 }
    if at == parent {
      parent_is_right(before, folded)
      own_box_has_most(before, folded, after[at].box)
      folding_joins_regions(before, after, folded, parent, after[at].box)
    } else {
      folding_keeps_other_region(before, after, folded, parent, from, after[at].box)
    }
  }
}

proof fn surrounding_keeps_region(before: [Bucket], after: [Bucket], index: Int, box: [Span]) {
  require nesting.is_surrounding(before, after), 0 <= index < before.size
  claim own_points_in(after, index + 1, box) == own_points_in(before, index, box)
}

proof fn surrounding_owns_the_rest(before: [Bucket], after: [Bucket]) {
  require are_nested(before), nesting.is_surrounding(before, after)

  spec wider = after[0].box
  spec narrower = before[0].box
  claim own_points_in(after, 0, wider)
    == shared_points(wider, wider) - shared_points(narrower, narrower)

  prove every at in 0..before.size { encloses(narrower, before[at].box) } by {
    nesting.first_encloses(before, at)
  }

  prove every point in space(wider.size) {
    owns(after, 0, point) == (holds(wider, point) and not holds(narrower, point))
  }
}

pub proof fn surrounding_keeps_volumes(before: [Bucket], after: [Bucket]) {
  require have_exact_volumes(before), are_nested(before), nesting.is_surrounding(before, after)

  spec wider = after[0].box
  spec narrower = before[0].box

  require not encloses(narrower, wider)
  require after[0].own_volume.value()
    == shared_points(wider, wider) - shared_points(narrower, narrower)
  require every at in 1..after.size {
    after[at].own_volume.value() == before[at - 1].own_volume.value()
  }

  claim have_exact_volumes(after)

  points.wider_box_has_more(wider, narrower)
  surrounding_owns_the_rest(before, after)
  prove every at in 0..after.size { has_exact_volume(after, at) } by {
    if at > 0 {
      surrounding_keeps_region(before, after, at - 1, after[at].box)
    }
  }
}
