// How a new answer gives its box the records that it found.

import ./apportion { apportion, move_to }
import ./boxes { Span }
import ./carving
import ./records { Records }
import ./repeats { Repeat }
import ./sharing
import ./tree { Part, Tree, max_records }

// A part is a sliver if it's less than this share of its bucket's own region.
const sliver_share = 0.01

// Gives a box `count` records, and carves buckets that fit it. This may go over the budget.
pub fn teach(edit tree: Tree, box: [Span], count: Int, budget: Int, repeat: Repeat) {
  proved require 0 <= count <= max_records and tree.exact_total() <= max_records
  proved require tree.is_within_domain(box)
  claim tree.exact_total() <= (old tree).exact_total() + count
  claim tree.domain() == (old tree).domain()

  parts = tree.parts(box)

  // Fractions that a delete has left in an empty box say nothing about where new records are.
  is_empty = tree.estimate(parts) == 0.0
  held = parts.map(part => if is_empty {
    0.0
  } else {
    tree.records_of(part.index).unrounded * part.share
  })

  due = move_to(held, sharing.weights(parts, held), count)
  portions = apportion(count, due)

  // Carving from a bucket moves only those after it, so going backward keeps the positions right.
  for at, part in reverse parts {
    invariant tree.exact_total() <= (old tree).exact_total() + portions[at..].sum()
    invariant every left in 0..at { tree.is_part_of(parts[left], box) }

    proof tree.has_at_most_own_volume(part.index, box)
    portion = Records { count: portions[at], unrounded: due[at] }
    if tree.is_whole(part) {
      tree.set_records(part.index, portion)
    } else {
      outside = records_outside(tree, part, portion, is_only_part: parts.size == 1, repeat)
      tree.set_records(part.index, outside.plus(portion))
      carving.carve_part(edit tree, box, part, portion, budget)
    }
  }
}

// Decides how many records the rest of a bucket has, once a part of it has been given `portion`.
//
// If the box is all in one bucket, the answer says where that bucket's records are, so the rest
// keeps what's left. The same goes for a sliver, or a bucket would grow each time that one was
// carved from it and merged back. Otherwise the portion is only a guess, which mustn't disturb the
// rest, except as far as it's a repeat.
fn records_outside(
  tree: Tree,
  part: Part,
  portion: Records,
  is_only_part: Bool,
  repeat: Repeat,
) -> Records {
  proved require part.index < tree.buckets.size and portion.count >= 0
  claim 0 <= result.count <= tree.buckets[part.index].count

  held = tree.records_of(part.index)
  if is_only_part or part.share < sliver_share or repeat.is_whole() {
    left = held.minus(portion)
    return Records { count: max(left.count, 0), unrounded: max(left.unrounded, 0.0) }
  }

  in_part = held.unrounded * part.share
  unrounded = max(held.unrounded - in_part + repeat.made_up(in_part - portion.unrounded), 0.0)

  // The bucket's fraction can take that beyond its count.
  Records { count: unrounded.round().to_int_clamped(0, held.count), unrounded }
}
