// How an insert or a delete changes the buckets. Either may go over the budget.

import ./apportion { Rounding, apportion, combine, take_from }
import ./boxes { Span }
import ./learning
import ./points { encloses }
import ./sizing
import ./tree { Part, Tree, are_in_order, max_records }

pub fn insert(edit tree: Tree, box: [Span], count: Int, budget: Int, rounding: Rounding) {
  proved require tree.is_within_domain(box) and 0 <= count <= max_records - tree.exact_total()
  claim tree.exact_total() == (old tree).exact_total() + count
  claim tree.domain() == (old tree).domain()

  parts = tree.parts(box)
  held = records_in(tree, parts)
  added = apportion(count, learning.weights(tree, parts, is_growing: true), rounding)
  replace_records(edit tree, box, parts, held, combine(held, added), budget)
}

// Says whether a delete took nothing from outside any bucket around `box` that had enough records,
// counting the buckets inside it.
pub spec fn stays_nearby(before: Tree, after: Tree, box: [Span], count: Int) -> Bool {
  every around in before.buckets {
    if encloses(around.box, box) and before.records_within(around.box) >= count {
      after.is_like_outside(before, around.box)
    }
  }
}

// What the box isn't thought to hold comes from the rest of the domain.
pub fn delete(edit tree: Tree, box: [Span], count: Int, budget: Int, rounding: Rounding) {
  proved require tree.is_within_domain(box) and 0 < count <= tree.exact_total() <= max_records
  claim tree.exact_total() == (old tree).exact_total() - count
  claim tree.domain() == (old tree).domain()
  claim stays_nearby(old tree, tree, box, count)

  total = tree.total() - count
  parts = tree.parts(box)
  held = records_in(tree, parts)
  replace_records(edit tree, box, parts, held, take_from(held, count, rounding), budget)

  // If the total is still too high, the box is empty, so this leaves it alone.
  sizing.resize(edit tree, total, rounding)
}

// Rounds each part's estimate to a whole number. What's rounded off is carried to the next part, so
// that together they make the box's prediction.
fn records_in(tree: Tree, parts: [Part]) -> List<Int> {
  proved require every part in parts { part.index < tree.buckets.size }
  proved require are_in_order(parts)
  claim result.size == parts.size and result.sum() <= tree.exact_total()
  claim every at, part in parts { 0 <= result[at] <= tree.buckets[part.index].count }

  var records = List<Int>(), carried = 0.0
  spec var end = 0
  for part in parts {
    invariant records.sum() <= tree.buckets[..end].sum(bucket => bucket.count)

    proof sum_join(tree.buckets[..end], tree.buckets[end..part.index], bucket => bucket.count)
    spec end = part.index + 1
    in_bucket = tree.buckets[part.index].count
    if tree.is_whole(part) {
      records.push(in_bucket)
      continue
    }

    // What's carried can take this half a record beyond what the bucket could have.
    estimate = tree.estimate_of(part) + carried
    rounded = estimate.round().to_int_clamped(0, in_bucket)
    records.push(rounded)
    carried = estimate - F64(rounded)
  }

  records
}

// Changes each part's records from `before` to `after`, and carves it out of its bucket so that the
// rest of the bucket keeps its own.
fn replace_records(
  edit tree: Tree,
  box: [Span],
  parts: [Part],
  before: [Int],
  after: [Int],
  budget: Int,
) {
  proved require box.size == tree.domain().size and are_in_order(parts)
  proved require before.size == parts.size and after.size == parts.size
  proved require tree.exact_total() <= max_records and after.sum() <= max_records
  proved require every records in after { records >= 0 }
  proved require every at, part in parts {
    tree.is_part_of(part, box) and 0 <= before[at] <= tree.buckets[part.index].count
  }

  claim tree.exact_total() == (old tree).exact_total() - before.sum() + after.sum()
  claim tree.domain() == (old tree).domain()

  // Carving from a bucket moves only those after it, so going backward keeps the positions right.
  for at, part in reverse parts {
    invariant tree.exact_total()
      == (old tree).exact_total() - before[at..].sum() + after[at..].sum()
    invariant every left in 0..at {
      tree.is_part_of(parts[left], box) and before[left] <= tree.buckets[parts[left].index].count
    }

    proof tree.has_at_most_own_volume(part.index, box)
    tree.set_count(part.index, tree.buckets[part.index].count - before[at] + after[at])
    if not tree.is_whole(part) { learning.carve_part(edit tree, box, part, after[at], budget) }
  }
}
