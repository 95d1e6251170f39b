// How buckets nest, and why carving and folding keep that so. This is only for claims.

import ./boxes { Span }
import ./points { disjoint, encloses, has_points }
import ./tree { Bucket }

// Each bucket is inside or apart from each one before it, and its parent is the last that it's in.
pub spec fn are_nested(buckets: [Bucket]) -> Bool {
  opaque

  (every inner in 0..buckets.size { has_points(buckets[inner].box) })
    and (every inner in 0..buckets.size {
      every outer in 0..inner { is_inside_or_apart(buckets[outer].box, buckets[inner].box) }
    })
    and (every index in 0..buckets.size { has_right_parent(buckets, index) })
}

pub spec fn is_inside_or_apart(outer: [Span], inner: [Span]) -> Bool {
  encloses(outer, inner) or disjoint(outer, inner)
}

pub spec fn has_right_parent(buckets: [Bucket], index: Int) -> Bool {
  opaque

  bucket = buckets.get(index) else return false
  parent = bucket.parent else return index == 0
  parent < index
    and encloses(buckets[parent].box, bucket.box)
    and every between in parent + 1..index { disjoint(buckets[between].box, bucket.box) }
}

// Says whether `box` could be a bucket that comes right after `parent`.
pub spec fn fits_in(buckets: [Bucket], parent: Int, box: [Span]) -> Bool {
  0 <= parent < buckets.size
    and has_points(box)
    and encloses(buckets[parent].box, box)
    and every later in parent + 1..buckets.size { is_inside_or_apart(box, buckets[later].box) }
}

pub proof fn pair_is_nested(buckets: [Bucket], outer: Int, inner: Int) {
  require are_nested(buckets), 0 <= outer < inner < buckets.size
  claim encloses(buckets[outer].box, buckets[inner].box)
    != disjoint(buckets[outer].box, buckets[inner].box)
}

pub proof fn parent_is_right(buckets: [Bucket], index: Int) {
  require are_nested(buckets), 0 <= index < buckets.size
  claim has_points(buckets[index].box)
  claim (buckets[index].parent is none) == (index == 0)
  claim if buckets[index].parent is some(parent) {
    parent < index
      and encloses(buckets[parent].box, buckets[index].box)
      and every between in parent + 1..index { disjoint(buckets[between].box, buckets[index].box) }
  }
}

// Two lists of buckets have the same boxes and parents, whatever their counts.
pub spec fn have_same_layout(a: [Bucket], b: [Bucket]) -> Bool {
  a.size == b.size
    and every at in 0..a.size { a[at].box == b[at].box and a[at].parent == b[at].parent }
}

pub spec fn parent_after_carving(bucket: Bucket, parent: Int, box: [Span]) -> Int? {
  around = try bucket.parent
  if around > parent or (around == parent and encloses(box, bucket.box)) {
    around + 1
  } else {
    around
  }
}

// Says how `Tree.carve` leaves the boxes and parents.
pub spec fn is_carving(before: [Bucket], after: [Bucket], parent: Int, box: [Span]) -> Bool {
  0 <= parent < before.size
    and after.size == before.size + 1
    and after[parent + 1].box == box
    and after[parent + 1].parent == parent
    and (every at in 0..=parent {
      after[at].box == before[at].box and after[at].parent == before[at].parent
    })
    and (every at in parent + 2..after.size {
      after[at].box == before[at - 1].box
        and after[at].parent == parent_after_carving(before[at - 1], parent, box)
    })
}

pub proof fn carving_keeps_nesting(before: [Bucket], after: [Bucket], parent: Int, box: [Span]) {
  require are_nested(before), fits_in(before, parent, box), is_carving(before, after, parent, box)
  claim are_nested(after)
}

pub spec fn parent_after_folding(bucket: Bucket, index: Int, parent: Int) -> Int? {
  around = try bucket.parent
  if around == index { parent } else if around > index { around - 1 } else { around }
}

// Says how `Tree.fold` leaves the boxes and parents.
pub spec fn is_folding(before: [Bucket], after: [Bucket], index: Int, parent: Int) -> Bool {
  0 <= parent < index < before.size
    and before[index].parent == parent
    and after.size == before.size - 1
    and (every at in 0..index {
      after[at].box == before[at].box and after[at].parent == before[at].parent
    })
    and (every at in index..after.size {
      after[at].box == before[at + 1].box
        and after[at].parent == parent_after_folding(before[at + 1], index, parent)
    })
}

pub proof fn folding_keeps_nesting(before: [Bucket], after: [Bucket], index: Int, parent: Int) {
  require are_nested(before), is_folding(before, after, index, parent)
  claim are_nested(after)
}

// Says how `Tree.surround` leaves the boxes and parents.
pub spec fn is_surrounding(before: [Bucket], after: [Bucket]) -> Bool {
  before.size >= 1
    and after.size == before.size + 1
    and encloses(after[0].box, before[0].box)
    and after[0].parent is none
    and (every at in 1..after.size {
      after[at].box == before[at - 1].box
        and after[at].parent == parent_after_surrounding(before[at - 1])
    })
}

pub spec fn parent_after_surrounding(bucket: Bucket) -> Int {
  if bucket.parent is some(around) { around + 1 } else { 0 }
}

pub proof fn first_encloses(buckets: [Bucket], index: Int) {
  require are_nested(buckets), 0 <= index < buckets.size
  decreases index
  claim encloses(buckets[0].box, buckets[index].box)

  if buckets[index].parent is some(parent) { first_encloses(buckets, parent) }
}

pub proof fn surrounding_keeps_nesting(before: [Bucket], after: [Bucket]) {
  require are_nested(before), is_surrounding(before, after)
  claim are_nested(after)

  prove every at in 0..before.size { encloses(before[0].box, before[at].box) } by {
    first_encloses(before, at)
  }
}
