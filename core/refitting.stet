// How the buckets' counts are fitted to the remembered answers again, once a new answer has
// disturbed them. This carves no bucket.

import ./boxes { Span }
import ./history { Answer }
import ./sharing
import ./sizing { KnownSize }
import ./tree { Part, Tree, max_records }

pub data TooManyRecords {}

// About how many refits `reconcile` may spend on a short list of answers.
const refits_to_settle = 128

// The records' worth of weight that a refit for more records shares equally among a box's buckets.
const equal_weight = 0.5

// An answer isn't refitted if fitting it would add more than this many times its count. A limit as
// tight as the one on taking records away was measured to predict worse.
const most_to_add = 2.0

// Refits the buckets to some answers in turn, so that the last has the last word. Each refit
// disturbs the others, so if there are only a few, this goes over them until nothing changes. It
// leaves out any for the box `except`. If the size is known, each pass ends with the total at it.
pub fn reconcile(edit tree: Tree, answers: [Answer], size: Int? = none, except: [Span]? = none)
    fails TooManyRecords {
  require answers.size >= 1
  proved require if size is some(rows) { 0 <= rows <= max_records }
  proved require every answer in answers { answer.is_within(tree.domain()) }
  claim if succeeds { tree.exact_total() <= max_records }
  claim if size is some(rows) { succeeds and tree.exact_total() == rows }

  spec told = answers.sum(answer => answer.count)
  claim if (old tree).exact_total() + refits_to_settle * told <= max_records { succeeds }
  claim tree.domain() == (old tree).domain()

  known = size.map(rows => KnownSize.new(rows, tree, answers))
  for pass in 0..max(1, refits_to_settle / answers.size) {
    invariant size is not none or tree.exact_total() <= (old tree).exact_total() + pass * told
    invariant pass == 0 or size is none or tree.exact_total() == size

    proof mul_monotonic(pass + 1, refits_to_settle, told)
    var has_changed = false
    for at, answer in answers {
      invariant size is not none
        or tree.exact_total()
          <= (old tree).exact_total() + pass * told + answers[..at].sum(done => done.count)

      if except is some(box) and box == answer.box { continue }
      keep_within_limit(edit tree, known)
      if refit(edit tree, answer.box, answer.count) { has_changed = true }
    }

    if known is some(target) and tree.total() != target.size {
      target.make_up(edit tree)
      has_changed = true
    }

    if not has_changed { break }
  }

  keep_within_limit(edit tree, known)
}

// A total that's too large is brought back to a known size, and is otherwise refused.
fn keep_within_limit(edit tree: Tree, known: KnownSize?) fails TooManyRecords {
  proved require if known is some(target) { target.suits(tree) }

  if tree.total() <= max_records { return }
  if known is some(target) { target.make_up(edit tree) } else { fail TooManyRecords {} }
}

// Moves the buckets' counts toward an answer, without carving any. Returns false if none moved.
fn refit(edit tree: Tree, box: [Span], count: Int) -> Bool {
  proved require 0 <= count <= max_records and tree.exact_total() <= max_records
  proved require tree.is_within_domain(box)
  claim tree.exact_total() <= (old tree).exact_total() + count
  claim tree.domain() == (old tree).domain()

  parts = tree.parts(box)
  estimate = tree.estimate(parts)
  shortfall = F64(count) - estimate
  if shortfall.abs() < 0.5 { return false }

  part_weights = refit_weights(tree, parts, is_growing: shortfall > 0.0)
  inside = share_inside(parts, part_weights)
  if is_out_of_reach(estimate, count, inside) { return false }

  // A change is no more than the shortfall. The prover can't follow that through floats, so
  // refitting.tests checks it before this clamp.
  most = if shortfall > 0.0 { count } else { max_records }
  change = (shortfall.abs() * inside).round().to_int_clamped(0, most)
  if change == 0 { return false }

  indexes = parts.map(part => part.index)
  sharing.spread(edit tree, indexes, part_weights, if shortfall > 0.0 { change } else { -change })
  true
}

// Says whether fitting an answer would mostly change what's outside its box. Only the share
// `inside` of a change lands in the box, and refits go on until it fits. So an empty band across
// every bucket could only be fitted by emptying the table. No answer may take more than its box is
// thought to hold.
fn is_out_of_reach(estimate: F64, count: Int, inside: F64) -> Bool {
  needed = (F64(count) - estimate) / inside
  -needed > estimate or needed > most_to_add * F64(count)
}

// Says how much of a shortfall to make up. A change to a bucket is spread over all of its region.
// So the more that the buckets reach outside the box, the less is made up. Otherwise a small, dense
// box whose bucket was merged away would pump records into the large one around it, each time it
// was refitted.
fn share_inside(parts: [Part], part_weights: [F64]) -> F64 {
  require part_weights.size == parts.size

  // These are added up alike, so that the share is exactly 1 if every part is whole.
  var weight_inside = 0.0, weight = 0.0
  for at, part in parts {
    weight_inside += part_weights[at] * part.share
    weight += part_weights[at]
  }

  weight_inside / weight
}

// If the answers can only all be true with records in an empty bucket, each round of refits
// multiplies the fraction that it has. A sliver of a huge box would start from almost nothing, so
// each bucket also gets an equal weight.
fn refit_weights(tree: Tree, parts: [Part], is_growing: Bool) -> List<F64> {
  proved require every part in parts { part.index < tree.buckets.size }
  claim result.size == parts.size

  equal = if is_growing { equal_weight / F64(parts.size) } else { 0.0 }
  held = parts.map(part => (tree.records_of(part.index).unrounded + equal) * part.share)
  sharing.weights(parts, held)
}
