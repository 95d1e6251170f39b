// How a gain or a loss of records is shared among some buckets.

import ./apportion { apportion, move_to }
import ./nesting
import ./records { Records }
import ./tree { Part, Tree, max_records }

// An answer or an insert doesn't say where in its box the records are, so they go where they're
// already thought to be, which is `held`. One record's weight is also spread evenly over the box,
// or a bucket that was once empty could never fill. An answer's loss has to be shared in the same
// way, so that it undoes a gain. Otherwise a count that went up and down would fill empty buckets.
pub fn weights(parts: [Part], held: [F64]) -> List<F64> {
  require held.size == parts.size
  claim result.size == parts.size

  box_volume = parts.sum(part => part.volume.to_float())
  List.filled_by(parts.size, at => held[at] + parts[at].volume.to_float() / box_volume)
}

// Adds `change` records to some buckets, in proportion to `shares`. If it's negative, it takes them
// away, or as many as there are.
pub fn spread(edit tree: Tree, indexes: [Size], shares: [F64], change: Int) {
  proved require 1 <= indexes.size == shares.size
  proved require every index in indexes { index < tree.buckets.size }
  proved require -2 * max_records <= change <= 2 * max_records - tree.exact_total()
  claim tree.exact_total() <= (old tree).exact_total() + max(change, 0)
  claim nesting.have_same_layout(old tree.buckets, tree.buckets)

  // Their records are pooled and dealt out again, so that a bucket gets one more once its fractions
  // have come to that.
  before = indexes.map(index => tree.records_of(index).unrounded)
  var pooled = 0
  for index in indexes {
    invariant pooled >= 0 and tree.exact_total() + pooled == (old tree).exact_total()

    pooled += tree.buckets[index].count
    tree.set_count(index, 0)
  }

  total = max(pooled + change, 0)
  after = move_to(before, shares, total)
  portions = apportion(total, after)
  for at, index in indexes {
    invariant tree.exact_total() + pooled == (old tree).exact_total() + portions[..at].sum()

    count = tree.buckets[index].count + portions[at]
    tree.set_records(index, Records { count, unrounded: after[at] })
  }
}
