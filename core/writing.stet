// How an insert or a delete changes the buckets. Either may go over the budget, so
// `Histogram.write` merges afterward.

part writing_proofs

import ./apportion { Rounding, apportion, combine, take_from, take_in_turn }
import ./boxes { Span }
import ./carving
import ./nesting
import ./points { disjoint, encloses }
import ./regions
import ./sharing
import ./tree { Bucket, Part, Tree, are_in_order, max_records, records_among }

// Shares the records among the box's parts, and carves each part out of its bucket.
pub fn insert(edit tree: Tree, box: [Span], count: Int, budget: Int, rounding: Rounding) {
  proved require tree.is_within_domain(box) and 0 <= count <= max_records - tree.exact_total()
  claim tree.exact_total() == (old tree).exact_total() + count
  claim tree.domain() == (old tree).domain()

  // The rows count for each bucket that's around them, and for none that's apart from them.
  claim every bucket in (old tree).buckets {
    gain = tree.records_within(bucket.box) - (old tree).records_within(bucket.box)
    tree.has_bucket(bucket.box)
      and (if encloses(bucket.box, box) { gain == count })
      and (if disjoint(bucket.box, box) { gain == 0 })
  }

  parts = tree.parts(box)
  held = records_in(tree, parts)
  weights = sharing.weights(parts, parts.map(part => tree.estimate_of(part)))
  added = apportion(count, weights, rounding)
  grown = combine(held, added)
  replace_records(edit tree, parts, held, grown)
  proof gains_are_in_place(old tree, tree, parts, box, count)
  carving.carve_parts(edit tree, box, parts, grown, budget)
}

// Says whether a delete took nothing from outside any bucket around `box` that had enough records,
// counting the buckets inside it.
pub spec fn stays_nearby(before: Tree, after: Tree, box: [Span], count: Int) -> Bool {
  every around in before.buckets {
    if encloses(around.box, box) and before.records_within(around.box) >= count {
      after.is_like_outside(before, around.box)
    }
  }
}

// What the box isn't thought to hold comes from the nearest buckets that have any.
pub fn delete(edit tree: Tree, box: [Span], count: Int, budget: Int, rounding: Rounding) {
  proved require tree.is_within_domain(box) and 0 < count <= tree.exact_total() <= max_records
  claim tree.exact_total() == (old tree).exact_total() - count
  claim tree.domain() == (old tree).domain()
  claim stays_nearby(old tree, tree, box, count)

  parts = tree.parts(box)
  held = records_in(tree, parts)
  left = take_from(held, count, rounding)
  replace_records(edit tree, parts, held, left)

  // So far, only the counts of buckets that the box reaches into have changed.
  proof parts_are_within(old tree, parts, box)
  prove empties_inside_first(old tree, tree, box)
  prove every part in parts { tree.is_part_of(part, box) } by {
    regions.same_layout_keeps_region((old tree).buckets, tree.buckets, part.index, box)
  }

  // This comes before carving, which would take the box out of the regions that it reaches into.
  in_box = held.sum()
  if count > in_box {
    take_nearest(edit tree, box, parts, count - in_box, rounding)
  }

  proof emptying_first_stays_nearby(old tree, tree, box, count)
  if in_box > 0 { carving.carve_parts(edit tree, box, parts, left, budget) }
}

// Takes `count` records that a delete's box isn't thought to hold.
fn take_nearest(edit tree: Tree, box: [Span], parts: [Part], count: Int, rounding: Rounding) {
  proved require tree.is_within_domain(box) and 0 < count <= tree.exact_total()
  proved require every part in parts { tree.is_part_of(part, box) }
  claim tree.exact_total() == (old tree).exact_total() - count
  claim empties_inside_first(old tree, tree, box)

  turns = turns_to_give(tree, box, parts)
  tree.set_counts(take_in_turn(tree.counts(), turns, count, rounding))
}

// Says when each bucket gives up its records to a delete. Turn 0 is for those that the box reaches
// into. Then each bucket around the box has a turn, from the smallest outward, and the turn after
// it is for the rest of the buckets inside it.
fn turns_to_give(tree: Tree, box: [Span], parts: [Part]) -> List<Size> {
  proved require tree.is_within_domain(box) and every part in parts { tree.is_part_of(part, box) }
  claim result.size == tree.buckets.size and every turn in result { turn <= 2 * result.size }

  // The buckets within one around the box all have their turns before any outside it.
  claim every at, around in tree.buckets {
    every index, bucket in tree.buckets {
      if encloses(around.box, box) {
        encloses(around.box, bucket.box) == (result[index] <= 2 * (result.size - at))
      }
    }
  }

  proof parts_are_within(tree, parts, box)
  var turns = List<Size>()
  for index, around in common_ancestors(tree, box) {
    // A smaller bucket comes later, so this counts from the end.
    turn_inside = 2 * (tree.buckets.size - around)
    turns.push(if index == around { turn_inside - 1 } else { turn_inside })
  }

  for part in parts { turns[part.index] = 0 }
  turns
}

// Returns, for each bucket, the position of the smallest that contains both it and `box`.
fn common_ancestors(tree: Tree, box: [Span]) -> List<Size> {
  proved require tree.is_within_domain(box)
  claim result.size == tree.buckets.size
  claim every index, smallest in result {
    smallest <= index and every at, around in tree.buckets {
      if encloses(around.box, box) {
        encloses(around.box, tree.buckets[index].box) == (at <= smallest)
      }
    }
  }

  var found = List<Size>()
  for index, bucket in tree.buckets {
    proof nesting.parent_is_right(tree.buckets, index)
    proof regions.is_not_inside_later(tree.buckets, index, bucket.box)
    found.push(if boxes.contains(bucket.box, box) { index } else { found[tree.parent_of(index)] })
  }

  found
}

// Rounds each part's estimate to a whole number. What's rounded off is carried to the next part, so
// that together they make the box's prediction.
fn records_in(tree: Tree, parts: [Part]) -> List<Int> {
  proved require every part in parts { part.index < tree.buckets.size }
  proved require are_in_order(parts)
  claim result.size == parts.size and result.sum() <= tree.exact_total()
  claim every at, part in parts { 0 <= result[at] <= tree.buckets[part.index].count }

  var records = List<Int>(), carried = 0.0
  spec var end = 0
  for part in parts {
    invariant records.sum() <= tree.buckets[..end].sum(bucket => bucket.count)

    proof sum_join(tree.buckets[..end], tree.buckets[end..part.index], bucket => bucket.count)
    spec end = part.index + 1
    in_bucket = tree.buckets[part.index].count
    if tree.is_whole(part) {
      records.push(in_bucket)
      continue
    }

    // What's carried can take this half a record beyond what the bucket could have.
    estimate = tree.estimate_of(part) + carried
    rounded = estimate.round().to_int_clamped(0, in_bucket)
    records.push(rounded)
    carried = estimate - F64(rounded)
  }

  records
}

// Changes each part's records from `before` to `after`, in the count of its bucket.
fn replace_records(edit tree: Tree, parts: [Part], before: [Int], after: [Int]) {
  proved require before.size == parts.size and after.size == parts.size and are_in_order(parts)
  proved require tree.exact_total() <= max_records and after.sum() <= max_records
  proved require every records in after { records >= 0 }
  proved require every at, part in parts {
    part.index < tree.buckets.size and 0 <= before[at] <= tree.buckets[part.index].count
  }

  claim tree.exact_total() == (old tree).exact_total() - before.sum() + after.sum()
  claim tree.has_same_regions(old tree)
  claim every at, part in parts {
    tree.buckets[part.index].count == (old tree).buckets[part.index].count - before[at] + after[at]
  }

  claim every index, bucket in tree.buckets {
    bucket.count == (old tree).buckets[index].count or parts.any(part => part.index == index)
  }

  for at, part in parts {
    invariant tree.exact_total()
      == (old tree).exact_total() - before[..at].sum() + after[..at].sum()
    invariant tree.has_same_regions(old tree)
    invariant every other in 0..parts.size {
      tree.buckets[parts[other].index].count
        == (old tree).buckets[parts[other].index].count
          + if other < at { after[other] - before[other] } else { 0 }
    }

    invariant every index, bucket in tree.buckets {
      bucket.count == (old tree).buckets[index].count
        or parts.any(changed => changed.index == index)
    }

    tree.set_count(part.index, tree.buckets[part.index].count - before[at] + after[at])
  }
}
