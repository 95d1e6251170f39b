// How an insert or a delete changes the buckets. Either may go over the budget.

import ./apportion { Rounding, apportion, combine, take_from, take_in_turn }
import ./boxes { Span }
import ./learning
import ./points { encloses }
import ./tree { Part, Tree, are_in_order, max_records }

pub fn insert(edit tree: Tree, box: [Span], count: Int, budget: Int, rounding: Rounding) {
  proved require tree.is_within_domain(box) and 0 <= count <= max_records - tree.exact_total()
  claim tree.exact_total() == (old tree).exact_total() + count
  claim tree.domain() == (old tree).domain()

  parts = tree.parts(box)
  held = records_in(tree, parts)
  added = apportion(count, learning.weights(tree, parts, is_growing: true), rounding)
  grown = combine(held, added)
  replace_records(edit tree, parts, held, grown)
  carve_parts(edit tree, box, parts, grown, budget)
}

// Says whether a delete took nothing from outside any bucket around `box` that had enough records,
// counting the buckets inside it.
pub spec fn stays_nearby(before: Tree, after: Tree, box: [Span], count: Int) -> Bool {
  every around in before.buckets {
    if encloses(around.box, box) and before.records_within(around.box) >= count {
      after.is_like_outside(before, around.box)
    }
  }
}

// What the box isn't thought to hold comes from the nearest buckets that have any.
pub fn delete(edit tree: Tree, box: [Span], count: Int, budget: Int, rounding: Rounding) {
  proved require tree.is_within_domain(box) and 0 < count <= tree.exact_total() <= max_records
  claim tree.exact_total() == (old tree).exact_total() - count
  claim tree.domain() == (old tree).domain()
  claim stays_nearby(old tree, tree, box, count)

  parts = tree.parts(box)
  held = records_in(tree, parts)
  left = take_from(held, count, rounding)
  replace_records(edit tree, parts, held, left)

  // This comes before carving, which would take the box out of the regions that it reaches into.
  in_box = held.sum()
  if count > in_box {
    turns = turns_to_give(tree, box, parts)
    tree.set_counts(take_in_turn(tree.counts(), turns, count - in_box, rounding))
  }

  if in_box > 0 { carve_parts(edit tree, box, parts, left, budget) }
}

// Says when each bucket gives up its records to a delete. Turn 0 is for those that the box reaches
// into. Then each bucket around the box has a turn, from the smallest outward, and the turn after
// it is for the rest of the buckets inside it.
fn turns_to_give(tree: Tree, box: [Span], parts: [Part]) -> List<Size> {
  var turns = List<Size>()
  for index, around in smallest_around(tree, box) {
    // A smaller bucket comes later, so this counts from the end.
    turn_inside = 2 * (tree.buckets.size - around)
    turns.push(if index == around { turn_inside - 1 } else { turn_inside })
  }

  for part in parts { turns[part.index] = 0 }
  turns
}

// Returns, for each bucket, the position of the smallest that contains both it and `box`.
fn smallest_around(tree: Tree, box: [Span]) -> List<Size> {
  var found = List<Size>()
  for index, bucket in tree.buckets {
    found.push(if boxes.contains(bucket.box, box) { index } else { found[tree.parent_of(index)] })
  }

  found
}

// Rounds each part's estimate to a whole number. What's rounded off is carried to the next part, so
// that together they make the box's prediction.
fn records_in(tree: Tree, parts: [Part]) -> List<Int> {
  proved require every part in parts { part.index < tree.buckets.size }
  proved require are_in_order(parts)
  claim result.size == parts.size and result.sum() <= tree.exact_total()
  claim every at, part in parts { 0 <= result[at] <= tree.buckets[part.index].count }

  var records = List<Int>(), carried = 0.0
  spec var end = 0
  for part in parts {
    invariant records.sum() <= tree.buckets[..end].sum(bucket => bucket.count)

    proof sum_join(tree.buckets[..end], tree.buckets[end..part.index], bucket => bucket.count)
    spec end = part.index + 1
    in_bucket = tree.buckets[part.index].count
    if tree.is_whole(part) {
      records.push(in_bucket)
      continue
    }

    // What's carried can take this half a record beyond what the bucket could have.
    estimate = tree.estimate_of(part) + carried
    rounded = estimate.round().to_int_clamped(0, in_bucket)
    records.push(rounded)
    carried = estimate - F64(rounded)
  }

  records
}

// Changes each part's records from `before` to `after`, in the count of its bucket.
fn replace_records(edit tree: Tree, parts: [Part], before: [Int], after: [Int]) {
  proved require before.size == parts.size and after.size == parts.size and are_in_order(parts)
  proved require tree.exact_total() <= max_records and after.sum() <= max_records
  proved require every records in after { records >= 0 }
  proved require every at, part in parts {
    part.index < tree.buckets.size and 0 <= before[at] <= tree.buckets[part.index].count
  }

  claim tree.exact_total() == (old tree).exact_total() - before.sum() + after.sum()
  claim tree.domain() == (old tree).domain()

  for at, part in parts {
    tree.set_count(part.index, tree.buckets[part.index].count - before[at] + after[at])
  }
}

// Carves each part out of its bucket with its `records`, so that the rest of the bucket keeps its
// own.
fn carve_parts(edit tree: Tree, box: [Span], parts: [Part], records: [Int], budget: Int) {
  proved require box.size == tree.domain().size
  proved require records.size == parts.size and are_in_order(parts)
  proved require every at, part in parts {
    tree.is_part_of(part, box) and 0 <= records[at] <= tree.buckets[part.index].count
  }

  claim tree.exact_total() == (old tree).exact_total() and tree.domain() == (old tree).domain()

  // Carving from a bucket moves only those after it, so going backward keeps the positions right.
  for at, part in reverse parts {
    invariant tree.exact_total() == (old tree).exact_total()
    invariant every left in 0..at {
      tree.is_part_of(parts[left], box) and records[left] <= tree.buckets[parts[left].index].count
    }

    proof tree.has_at_most_own_volume(part.index, box)
    if not tree.is_whole(part) {
      learning.carve_part(edit tree, box, part, records[at], budget)
    }
  }
}
