// How an answer changes the buckets.

import ./apportion { apportion, portion_of }
import ./boxes { Span }
import ./tree { Part, Tree }

// Once the budget is used up, each hole has to be paid for by a merge, and carving more than this
// from one bucket was measured to take longer without predicting better.
const holes_when_full = 3

// Gives a box `count` records, and carves buckets that fit it. This may go over the budget.
pub fn teach(edit tree: Tree, box: [Span], count: Int, budget: Int) {
  require count >= 0

  parts = tree.parts(box)
  portions = apportion(count, weights(tree, parts, is_growing: F64(count) > tree.estimate(parts)))

  // Carving from a bucket moves only those after it, so going backward keeps the positions right.
  for at, part in reverse parts {
    if tree.is_whole(part) {
      tree.set_count(part.index, portions[at])
    } else {
      carve_part(edit tree, box, part, portions[at], budget)
    }
  }
}

// Carves a part out of its bucket, with `portion` records. That takes several holes if the box
// crosses the bucket's children. The records of any piece that isn't carved stay in the bucket.
fn carve_part(edit tree: Tree, box: [Span], part: Part, portion: Int, budget: Int) {
  require portion >= 0

  // Earlier answers say how many records a bucket has, and this one says where they are. So the
  // rest of the bucket keeps what's left. If the box's records were simply added, a bucket would
  // grow each time that a hole was carved from it and merged back.
  tree.set_count(part.index, max(tree.buckets[part.index].count, portion))

  var pieces: List<List<Span>> = [boxes.intersection(tree.buckets[part.index].box, box)]
  var volume_left = part.volume, records_left = portion, holes = 0
  while tree.buckets.size < budget or holes < holes_when_full {
    piece = pieces.pop() else break
    volume = tree.own_volume_in(part.index, piece)
    if volume.is_empty() { continue }
    if tree.find_crossing(piece) is some(child) {
      (clear, rest) = boxes.cut_around(piece, tree.buckets[child].box)
      pieces.push(rest)
      pieces.push(clear)
      continue
    }

    records = portion_of(records_left, volume.fraction_of(volume_left))
    tree.carve(part.index, piece, records)
    holes += 1
    records_left -= records
    volume_left = volume_left.minus(volume)
  }
}

// An answer doesn't say where in its box the records are, so they go where they're already thought
// to be. When there are more than expected, one record's weight is also spread evenly over the box,
// or a bucket that was once empty could never fill.
fn weights(tree: Tree, parts: [Part], is_growing: Bool) -> List<F64> {
  if not is_growing { return parts.map(part => tree.estimate_of(part)) }
  box_volume = parts.sum(part => part.volume.to_float())
  parts.map(part => tree.estimate_of(part) + part.volume.to_float() / box_volume)
}
