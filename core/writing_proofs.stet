// The lemmas that prove writing.stet's claims, and their terms. None of this runs.

part of writing

// If only the buckets of a box's parts have gained, each bucket around the box has all of the gain,
// and each that's apart from it has none.
proof fn gains_are_in_place(before: Tree, after: Tree, parts: [Part], box: [Span], count: Int) {
  require every part in parts { before.is_part_of(part, box) }
  require after.has_same_regions(before) and after.exact_total() == before.exact_total() + count
  require every index, bucket in after.buckets {
    bucket.count == before.buckets[index].count or parts.any(part => part.index == index)
  }

  claim every bucket in before.buckets {
    gain = after.records_within(bucket.box) - before.records_within(bucket.box)
    (if encloses(bucket.box, box) { gain == count })
      and (if disjoint(bucket.box, box) { gain == 0 })
  } by {
    parts_are_within(before, parts, box)
    parts_are_outside(before, parts, box)
    changes_fall_on_one_side(before.buckets, after.buckets, bucket.box, encloses(bucket.box, box))
  }
}

// If the counts that changed are all within a box, it has all of the change. If none is, it has
// none.
proof fn changes_fall_on_one_side(before: [Bucket], after: [Bucket], box: [Span], is_within: Bool) {
  decreases before.size
  claim if nesting.have_same_layout(before, after) and every at, bucket in before {
    after[at].count == bucket.count or encloses(box, bucket.box) == is_within
  } {
    records_among(after, box) - records_among(before, box)
      == if is_within {
        after.sum(bucket => bucket.count) - before.sum(bucket => bucket.count)
      } else {
        0
      }
  }

  if 0 < before.size == after.size {
    changes_fall_on_one_side(before[..before.size - 1], after[..after.size - 1], box, is_within)
  }
}

// Says whether counts have only fallen, and none has outside a bucket around `box` unless that
// bucket and those inside it are now empty.
spec fn empties_inside_first(before: Tree, after: Tree, box: [Span]) -> Bool {
  after.has_same_regions(before)
    and (every at, bucket in after.buckets { bucket.count <= before.buckets[at].count })
    and every around in before.buckets {
      every at, bucket in before.buckets {
        if encloses(around.box, box) and not encloses(around.box, bucket.box) {
          after.buckets[at].count == bucket.count or are_empty_within(after.buckets, around.box)
        }
      }
    }
}

spec fn are_empty_within(buckets: [Bucket], box: [Span]) -> Bool {
  every bucket in buckets { bucket.count == 0 or not encloses(box, bucket.box) }
}

proof fn parts_are_within(tree: Tree, parts: [Part], box: [Span]) {
  require every part in parts { tree.is_part_of(part, box) }
  claim every part in parts {
    every at, around in tree.buckets {
      if encloses(around.box, box) { encloses(around.box, tree.buckets[part.index].box) }
    }
  } by {
    regions.owner_is_within(tree.buckets, part.index, box, at)
  }
}

proof fn parts_are_outside(tree: Tree, parts: [Part], box: [Span]) {
  require every part in parts { tree.is_part_of(part, box) }
  claim every part in parts {
    every apart in tree.buckets {
      if disjoint(apart.box, box) { not encloses(apart.box, tree.buckets[part.index].box) }
    }
  } by {
    regions.owner_meets_box(tree.buckets, part.index, box)
  }
}

// A bucket that had enough records can only have been emptied if the delete took nothing else.
proof fn emptying_first_stays_nearby(before: Tree, after: Tree, box: [Span], count: Int) {
  require empties_inside_first(before, after, box)
  require after.exact_total() == before.exact_total() - count
  claim stays_nearby(before, after, box, count)
}
