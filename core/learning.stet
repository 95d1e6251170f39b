// How an answer changes the buckets.

import ./apportion { apportion }
import ./boxes { Span }
import ./tree { Part, Tree }

// Gives a box `count` records.
pub fn teach(edit tree: Tree, box: [Span], count: Int) {
  require count >= 0

  parts = tree.parts(box)
  portions = apportion(count, weights(tree, parts, is_growing: F64(count) > tree.estimate(parts)))
  for at, part in parts {
    // Earlier answers say how many records a bucket has, and this one says where they are. So the
    // rest of the bucket keeps what's left. If the box's records were simply added, a bucket would
    // grow each time that a hole was carved from it and merged back.
    held = tree.buckets[part.index].count
    tree.set_count(
      part.index,
      if tree.is_whole(part) { portions[at] } else { max(held, portions[at]) },
    )
  }
}

// An answer doesn't say where in its box the records are, so they go where they're already thought
// to be. When there are more than expected, one record's weight is also spread evenly over the box,
// or a bucket that was once empty could never fill.
fn weights(tree: Tree, parts: [Part], is_growing: Bool) -> List<F64> {
  if not is_growing { return parts.map(part => tree.estimate_of(part)) }
  box_volume = parts.sum(part => part.volume.to_float())
  parts.map(part => tree.estimate_of(part) + part.volume.to_float() / box_volume)
}
