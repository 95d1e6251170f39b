// How a box gets buckets of its own, for an answer or for a write. This may go over the budget.

import ./boxes { Span }
import ./points { encloses }
import ./records { Records }
import ./regions { own_points_in }
import ./tree { Part, Tree, are_in_order }

// Once the budget is used up, each hole has to be paid for by a merge, and carving more than this
// from one bucket was measured to take longer without predicting better.
const holes_when_full = 3

// Says whether a bucket's own region has a point that isn't in `box`.
pub spec fn reaches_outside(tree: Tree, index: Size, box: [Span]) -> Bool {
  index < tree.buckets.size
    and own_points_in(tree.buckets, index, box) < tree.buckets[index].own_volume.value()
}

// Each pass of `carve_part` drops a piece or cuts it in two. So at worst, a piece of n points takes
// n - 1 cuts and n drops.
spec fn work_for(piece: [Span]) -> Int { max(2 * points.shared_points(piece, piece) - 1, 1) }

// Carves a part out of its bucket, with `portion` records. That takes several holes if the box
// crosses the bucket's children. The records of any piece that isn't carved stay in the bucket.
pub fn carve_part(edit tree: Tree, box: [Span], part: Part, portion: Records, budget: Int) {
  proved require part.index < tree.buckets.size
  proved require 0 <= portion.count <= tree.buckets[part.index].count
  proved require box.size == tree.domain().size and reaches_outside(tree, part.index, box)
  claim tree.domain() == (old tree).domain() and tree.starts_like(old tree, part.index, box)
  claim tree.exact_total() == (old tree).exact_total() and tree.counts_like(old tree, part.index)
  claim tree.is_like_outside(old tree, (old tree).buckets[part.index].box)
  claim tree.refines(old tree)

  var pieces: List<List<Span>> = [boxes.intersection(tree.buckets[part.index].box, box)]
  var volume_left = part.volume, left = portion, holes = 0
  while tree.buckets.size < budget or holes < holes_when_full {
    invariant tree.domain() == (old tree).domain() and tree.starts_like(old tree, part.index, box)
    invariant tree.exact_total() == (old tree).exact_total() and 0 <= holes <= tree.buckets.size
    invariant reaches_outside(tree, part.index, box) and tree.counts_like(old tree, part.index)
    invariant tree.buckets[part.index].box == (old tree).buckets[part.index].box
    invariant tree.is_like_outside(old tree, tree.buckets[part.index].box)
    invariant tree.refines(old tree)
    invariant 0 <= left.count <= tree.buckets[part.index].count
    invariant every waiting in pieces {
      encloses(tree.buckets[part.index].box, waiting) and encloses(box, waiting)
    }

    decreases pieces.sum(waiting => work_for(waiting))

    piece = pieces.pop() else break
    volume = tree.own_volume_in(part.index, piece)
    if volume.is_empty() { continue }
    if tree.find_crossing(piece) is some(child) {
      proof regions.is_not_inside_later(tree.buckets, part.index, piece)
      (clear, rest) = boxes.cut_around(piece, tree.buckets[child].box)
      pieces.push(rest)
      pieces.push(clear)
      continue
    }

    hole = left.portion(volume.fraction_of(volume_left))

    // The piece is in the box, so the bucket keeps the points that it has outside.
    proof regions.larger_box_has_more(tree.buckets, part.index, box, piece)
    tree.carve(part.index, piece, hole)
    holes += 1
    left = left.minus(hole)
    volume_left = volume_left.minus(volume)
  }
}

// Carves each part out of its bucket with a whole number of records, as a write does. Only a part
// that takes several holes leaves any fractions.
pub fn carve_parts(edit tree: Tree, box: [Span], parts: [Part], counts: [Int], budget: Int) {
  proved require box.size == tree.domain().size
  proved require counts.size == parts.size and are_in_order(parts)
  proved require every at, part in parts {
    tree.is_part_of(part, box) and 0 <= counts[at] <= tree.buckets[part.index].count
  }

  claim tree.exact_total() == (old tree).exact_total() and tree.domain() == (old tree).domain()
  claim tree.refines(old tree) and tree.buckets.size >= old tree.buckets.size
  claim every around in (old tree).buckets {
    if encloses(around.box, box) { tree.is_like_outside(old tree, around.box) }
  }

  // Carving from a bucket moves only those after it, so going backward keeps the positions right.
  for at, part in reverse parts {
    invariant every around in (old tree).buckets {
      if encloses(around.box, box) { tree.is_like_outside(old tree, around.box) }
    }

    invariant every left in 0..at {
      tree.buckets[parts[left].index].box == (old tree).buckets[parts[left].index].box
    }

    invariant every left in 0..at {
      tree.is_part_of(parts[left], box) and counts[left] <= tree.buckets[parts[left].index].count
    }

    proof tree.has_at_most_own_volume(part.index, box)
    if not tree.is_whole(part) {
      carve_part(edit tree, box, part, Records.whole(counts[at]), budget)
    }

    prove every index, around in (old tree).buckets {
      if encloses(around.box, box) { tree.is_like_outside(old tree, around.box) }
    } by {
      regions.owner_is_within((old tree).buckets, part.index, box, index)
    }
  }
}
