// How an answer changes the buckets.

import ./apportion { apportion, move_to, portion_of }
import ./boxes { Span }
import ./history { Answer }
import ./nesting
import ./points { encloses }
import ./regions { own_points_in }
import ./tree { Part, Tree, max_records }

pub data TooManyRecords {}

// About how many refits `reconcile` may spend on a short list of answers.
pub const refits_to_settle = 128

// Once the budget is used up, each hole has to be paid for by a merge, and carving more than this
// from one bucket was measured to take longer without predicting better.
const holes_when_full = 3

// A part is a sliver if it's less than this share of its bucket's own region.
const sliver_share = 0.01

// A bucket is unexplored if the answers' shares of its own region add up to less than this.
const explored_share = 0.5

// The records' worth of weight that a refit for more records shares equally among a box's buckets.
const equal_weight = 0.5

// An answer isn't refitted if fitting it would add more than this many times its count. A limit as
// tight as the one on taking records away was measured to predict worse.
const most_to_add = 2.0

// Gives a box `count` records, and carves buckets that fit it. This may go over the budget.
// `repeated` is the share of the box's error that an earlier answer already told.
pub fn teach(edit tree: Tree, box: [Span], count: Int, budget: Int, repeated: F64 = 0.0) {
  proved require 0 <= count <= max_records and tree.exact_total() <= max_records
  proved require tree.is_within_domain(box)
  claim tree.exact_total() <= (old tree).exact_total() + count
  claim tree.domain() == (old tree).domain()

  parts = tree.parts(box)

  // Fractions that a delete has left in an empty box say nothing about where new records are.
  is_empty = tree.estimate(parts) == 0.0
  held = parts.map(part => if is_empty { 0.0 } else { tree.unrounded(part.index) * part.share })
  due = move_to(held, weights(parts, held), count)
  portions = apportion(count, due)

  // Carving from a bucket moves only those after it, so going backward keeps the positions right.
  for at, part in reverse parts {
    invariant tree.exact_total() <= (old tree).exact_total() + portions[at..].sum()
    invariant every left in 0..at { tree.is_part_of(parts[left], box) }

    proof tree.has_at_most_own_volume(part.index, box)
    portion = Records { count: portions[at], unrounded: due[at] }
    if tree.is_whole(part) {
      tree.set_count(part.index, portion.count, portion.unrounded)
    } else {
      outside = records_outside(tree, part, portion, is_only_part: parts.size == 1, repeated)
      tree.set_count(
        part.index,
        outside.count + portion.count,
        outside.unrounded + portion.unrounded,
      )
      carve_part(edit tree, box, part, portion, budget)
    }
  }
}

// A number of records, and what it was rounded from.
pub data Records { count: Int, unrounded: F64 }

// Decides how many records the rest of a bucket has, once a part of it has been given `portion`.
//
// If the box is all in one bucket, the answer says where that bucket's records are, so the rest
// keeps what's left. The same goes for a sliver, or a bucket would grow each time that one was
// carved from it and merged back. Otherwise the portion is only a guess, which mustn't disturb the
// rest. But an error that's repeated is there because the part was merged back, so the rest makes
// up for that. If it didn't, each repeat would move the total again.
fn records_outside(
  tree: Tree,
  part: Part,
  portion: Records,
  is_only_part: Bool,
  repeated: F64,
) -> Records {
  proved require part.index < tree.buckets.size and portion.count >= 0
  claim 0 <= result.count <= tree.buckets[part.index].count

  held = Records { count: tree.buckets[part.index].count, unrounded: tree.unrounded(part.index) }
  if is_only_part or part.share < sliver_share or repeated == 1.0 {
    return Records {
      count: max(held.count - portion.count, 0),
      unrounded: max(held.unrounded - portion.unrounded, 0.0),
    }
  }

  in_part = held.unrounded * part.share
  unrounded = max(held.unrounded - in_part + repeated * (in_part - portion.unrounded), 0.0)

  // The bucket's fraction can take that beyond its count.
  Records { count: unrounded.round().to_int_clamped(0, held.count), unrounded }
}

// Says whether a bucket's own region has a point that isn't in `box`.
pub spec fn reaches_outside(tree: Tree, index: Size, box: [Span]) -> Bool {
  index < tree.buckets.size
    and own_points_in(tree.buckets, index, box) < tree.buckets[index].own_volume.value()
}

// Each pass of `carve_part` drops a piece or cuts it in two. So at worst, a piece of n points takes
// n - 1 cuts and n drops.
spec fn work_for(piece: [Span]) -> Int { max(2 * points.shared_points(piece, piece) - 1, 1) }

// Carves a part out of its bucket, with `portion` records. That takes several holes if the box
// crosses the bucket's children. The records of any piece that isn't carved stay in the bucket.
pub fn carve_part(edit tree: Tree, box: [Span], part: Part, portion: Records, budget: Int) {
  proved require part.index < tree.buckets.size
  proved require 0 <= portion.count <= tree.buckets[part.index].count
  proved require box.size == tree.domain().size and reaches_outside(tree, part.index, box)
  claim tree.domain() == (old tree).domain() and tree.starts_like(old tree, part.index, box)
  claim tree.exact_total() == (old tree).exact_total() and tree.counts_like(old tree, part.index)
  claim tree.is_like_outside(old tree, (old tree).buckets[part.index].box)
  claim tree.refines(old tree)

  var pieces: List<List<Span>> = [boxes.intersection(tree.buckets[part.index].box, box)]
  var volume_left = part.volume, left = portion, holes = 0
  while tree.buckets.size < budget or holes < holes_when_full {
    invariant tree.domain() == (old tree).domain() and tree.starts_like(old tree, part.index, box)
    invariant tree.exact_total() == (old tree).exact_total() and 0 <= holes <= tree.buckets.size
    invariant reaches_outside(tree, part.index, box) and tree.counts_like(old tree, part.index)
    invariant tree.buckets[part.index].box == (old tree).buckets[part.index].box
    invariant tree.is_like_outside(old tree, tree.buckets[part.index].box)
    invariant tree.refines(old tree)
    invariant 0 <= left.count <= tree.buckets[part.index].count
    invariant every waiting in pieces {
      encloses(tree.buckets[part.index].box, waiting) and encloses(box, waiting)
    }

    decreases pieces.sum(waiting => work_for(waiting))

    piece = pieces.pop() else break
    volume = tree.own_volume_in(part.index, piece)
    if volume.is_empty() { continue }
    if tree.find_crossing(piece) is some(child) {
      proof regions.is_not_inside_later(tree.buckets, part.index, piece)
      (clear, rest) = boxes.cut_around(piece, tree.buckets[child].box)
      pieces.push(rest)
      pieces.push(clear)
      continue
    }

    share = volume.fraction_of(volume_left)
    hole = Records { count: portion_of(left.count, share), unrounded: left.unrounded * share }

    // The piece is in the box, so the bucket keeps the points that it has outside.
    proof regions.larger_box_has_more(tree.buckets, part.index, box, piece)
    tree.carve(part.index, piece, hole.count, fraction: hole.unrounded - F64(hole.count))
    holes += 1
    left = Records { count: left.count - hole.count, unrounded: left.unrounded - hole.unrounded }
    volume_left = volume_left.minus(volume)
  }
}

// Refits the buckets to some answers in turn, so that the last has the last word. Each refit
// disturbs the others, so if there are only a few, this goes over them until nothing changes. It
// leaves out any for the box `except`.
pub fn reconcile(edit tree: Tree, answers: [Answer], except: [Span]? = none) fails TooManyRecords {
  require answers.size >= 1
  proved require every answer in answers { answer.is_within(tree.domain()) }
  claim if succeeds { tree.exact_total() <= max_records }

  spec told = answers.sum(answer => answer.count)
  claim if (old tree).exact_total() + refits_to_settle * told <= max_records { succeeds }
  claim tree.domain() == (old tree).domain()

  check_total(tree)
  for pass in 0..max(1, refits_to_settle / answers.size) {
    invariant tree.exact_total() <= (old tree).exact_total() + pass * told

    proof mul_monotonic(pass + 1, refits_to_settle, told)
    var has_changed = false
    for at, answer in answers {
      invariant tree.exact_total()
        <= (old tree).exact_total() + pass * told + answers[..at].sum(done => done.count)

      if except is some(box) and box == answer.box { continue }
      if refit(edit tree, answer.box, answer.count) { has_changed = true }
      check_total(tree)
    }

    if not has_changed { return }
  }
}

fn check_total(tree: Tree) fails TooManyRecords {
  if tree.total() > max_records { fail TooManyRecords {} }
}

// Moves the buckets' counts toward an answer, without carving any. Returns false if none moved.
pub fn refit(edit tree: Tree, box: [Span], count: Int) -> Bool {
  proved require 0 <= count <= max_records and tree.exact_total() <= max_records
  proved require tree.is_within_domain(box)
  claim tree.exact_total() <= (old tree).exact_total() + count
  claim tree.domain() == (old tree).domain()

  parts = tree.parts(box)
  estimate = tree.estimate(parts)
  shortfall = F64(count) - estimate
  if shortfall.abs() < 0.5 { return false }

  part_weights = refit_weights(tree, parts, is_growing: shortfall > 0.0)
  inside = share_inside(parts, part_weights)
  if is_out_of_reach(estimate, count, inside) { return false }

  // A change is no more than the shortfall. The prover can't follow that through floats, so
  // learning.tests checks it before this clamp.
  most = if shortfall > 0.0 { count } else { max_records }
  change = (shortfall.abs() * inside).round().to_int_clamped(0, most)
  if change == 0 { return false }

  indexes = parts.map(part => part.index)
  spread(edit tree, indexes, part_weights, if shortfall > 0.0 { change } else { -change })
  true
}

// Says whether fitting an answer would mostly change what's outside its box. Only the share
// `inside` of a change lands in the box, and refits go on until it fits. So an empty band across
// every bucket could only be fitted by emptying the table. No answer may take more than its box is
// thought to hold.
fn is_out_of_reach(estimate: F64, count: Int, inside: F64) -> Bool {
  needed = (F64(count) - estimate) / inside
  -needed > estimate or needed > most_to_add * F64(count)
}

// Adds `change` records to some buckets, in proportion to `shares`. If it's negative, it takes them
// away, or as many as there are.
pub fn spread(edit tree: Tree, indexes: [Size], shares: [F64], change: Int) {
  proved require 1 <= indexes.size == shares.size
  proved require every index in indexes { index < tree.buckets.size }
  proved require -2 * max_records <= change <= 2 * max_records - tree.exact_total()
  claim tree.exact_total() <= (old tree).exact_total() + max(change, 0)
  claim nesting.have_same_layout(old tree.buckets, tree.buckets)

  // Their records are pooled and dealt out again, so that a bucket gets one more once its fractions
  // have come to that.
  before = indexes.map(index => tree.unrounded(index))
  var pooled = 0
  for index in indexes {
    invariant pooled >= 0 and tree.exact_total() + pooled == (old tree).exact_total()

    pooled += tree.buckets[index].count
    tree.set_count(index, 0)
  }

  total = max(pooled + change, 0)
  after = move_to(before, shares, total)
  portions = apportion(total, after)
  for at, index in indexes {
    invariant tree.exact_total() + pooled == (old tree).exact_total() + portions[..at].sum()

    tree.set_count(index, tree.buckets[index].count + portions[at], unrounded: after[at])
  }
}

// Says how much of a shortfall to make up. A change to a bucket is spread over all of its region.
// So the more that the buckets reach outside the box, the less is made up. Otherwise a small, dense
// box whose bucket was merged away would pump records into the large one around it, each time it
// was refitted.
fn share_inside(parts: [Part], part_weights: [F64]) -> F64 {
  require part_weights.size == parts.size

  // These are added up alike, so that the share is exactly 1 if every part is whole.
  var weight_inside = 0.0, weight = 0.0
  for at, part in parts {
    weight_inside += part_weights[at] * part.share
    weight += part_weights[at]
  }

  weight_inside / weight
}

// An answer doesn't say where in its box the records are, so they go where they're already thought
// to be, which is `held`. One record's weight is also spread evenly over the box, or a bucket that
// was once empty could never fill. A loss has to be shared in the same way, so that it undoes a
// gain. Otherwise a count that went up and down would fill the empty buckets.
pub fn weights(parts: [Part], held: [F64]) -> List<F64> {
  require held.size == parts.size
  claim result.size == parts.size

  box_volume = parts.sum(part => part.volume.to_float())
  List.filled_by(parts.size, at => held[at] + parts[at].volume.to_float() / box_volume)
}

// If the answers can only all be true with records in an empty bucket, each round of refits
// multiplies the fraction that it has. A sliver of a huge box would start from almost nothing, so
// each bucket also gets an equal weight.
fn refit_weights(tree: Tree, parts: [Part], is_growing: Bool) -> List<F64> {
  proved require every part in parts { part.index < tree.buckets.size }
  claim result.size == parts.size

  equal = if is_growing { equal_weight / F64(parts.size) } else { 0.0 }
  weights(parts, parts.map(part => (tree.unrounded(part.index) + equal) * part.share))
}

// Brings the total back to `total`, as far as one unexplored bucket around `box` can make up the
// difference.
//
// Once the budget is full, refits and merges keep spilling records into the large buckets around
// the searches. No answer bears on those, so nothing else would ever take the records out again. A
// loss has to be given back too, or the answers' ups and downs would drain such a bucket.
pub fn restore_total(edit tree: Tree, total: Int, box: [Span], answers: [Answer]) {
  proved require 0 <= total <= max_records and tree.exact_total() <= max_records
  proved require tree.is_within_domain(box)
  proved require every answer in answers { answer.is_within(tree.domain()) }
  claim tree.domain() == (old tree).domain()

  spec learned = (old tree).exact_total()
  claim min(total, learned) <= tree.exact_total() <= max(total, learned)

  index = fullest_unexplored(tree, around: box, answers) else return
  tree.set_count(index, max(tree.buckets[index].count + total - tree.total(), 0))
}

// Returns none if no such bucket has any records.
fn fullest_unexplored(tree: Tree, around: [Span], answers: [Answer]) -> Size? {
  proved require around.size == tree.domain().size
  proved require every answer in answers { answer.is_within(tree.domain()) }
  claim if result is some(index) { index < tree.buckets.size }

  var fullest: Size? = none, most = 0
  for index, bucket in tree.buckets {
    if bucket.count <= most or not boxes.contains(bucket.box, around) { continue }
    if searched_share(tree, index, answers) >= explored_share { continue }
    fullest = index
    most = bucket.count
  }

  fullest
}

// Adds up the answers' shares of a bucket's own region. A box that's repeated only counts once.
fn searched_share(tree: Tree, index: Size, answers: [Answer]) -> F64 {
  proved require index < tree.buckets.size
  proved require every answer in answers { answer.is_within(tree.domain()) }

  bucket = tree.buckets[index]
  var seen = Set<List<Span>>(), share = 0.0
  for answer in answers {
    if not seen.add(answer.box) { continue }
    searched = tree.own_volume_in(index, boxes.intersection(bucket.box, answer.box))
    share += searched.fraction_of(bucket.own_volume)
  }

  share
}
