// How the buckets are brought to a total that's known.

import ./apportion { Rounding, apportion, portion_of, scale }
import ./boxes { Span }
import ./history { Answer }
import ./nesting
import ./sharing
import ./tree { Tree, max_records }

// Says whether each bucket is less than 1 from its share of the new total, if it had a share.
pub spec fn is_in_proportion(before: Tree, after: Tree) -> Bool {
  was = before.exact_total()
  before.buckets.size == after.buckets.size
    and if was > 0 {
      every at, bucket in before.buckets {
        (after.buckets[at].count * was - bucket.count * after.exact_total()).abs() < was
      }
    }
}

// Scales every bucket in proportion, or spreads the records evenly if there are none yet.
pub fn resize(edit tree: Tree, size: Int, rounding: Rounding) {
  proved require 0 <= size <= max_records
  claim tree.exact_total() == size and nesting.have_same_layout(old tree.buckets, tree.buckets)
  claim is_in_proportion(old tree, tree)

  total = tree.total()
  if total == size { return }
  if total > 0 {
    tree.set_counts(scale(tree.counts(), size, rounding))
  } else {
    // A volume times a count could be too large for a float, so these are fractions.
    domain = boxes.volume_of(tree.domain())
    shares = tree.buckets.map(bucket => bucket.own_volume.fraction_of(domain))
    tree.set_counts(apportion(size, shares, rounding))
  }
}

// A known size, and where the gains and losses of some answers are made up so as to keep it. A
// source is a share of each bucket, and each makes up what those before it couldn't.
pub type KnownSize { pub readonly size: Int, sources: List<List<F64>> }

pub spec fn KnownSize.suits(self, tree: Tree) -> Bool {
  0 <= @size <= max_records and every shares in @sources { shares.size == tree.buckets.size }
}

// Neither source has any of the last answer's box, so that answer still has the last word.
pub fn KnownSize.new(size: Int, tree: Tree, answers: [Answer]) -> KnownSize {
  proved require 0 <= size <= max_records
  proved require every answer in answers { answer.is_within(tree.domain()) }
  claim result.size == size and result.suits(tree)

  KnownSize {
    size,
    sources: [unsearched_nearby(tree, answers), shares_outside(tree, answers.last_items(1))],
  }
}

// Brings the total to the size. After the sources, the last resort is all of every bucket.
pub fn KnownSize.make_up(self, edit tree: Tree) {
  proved require @suits(tree)
  claim tree.exact_total() == @size and nesting.have_same_layout(old tree.buckets, tree.buckets)

  for shares in @sources {
    if tree.total() == @size { return }
    make_up_from(edit tree, @size, shares)
  }

  resize(edit tree, @size, apportion.to_nearest)
}

// Returns the unsearched share of each bucket that an answer overlaps, and 0 for the others.
//
// That's where refits spill records. If every bucket made up for the spill, those that are no
// longer searched would be worn away, since nothing refits them.
fn unsearched_nearby(tree: Tree, answers: [Answer]) -> List<F64> {
  proved require every answer in answers { answer.is_within(tree.domain()) }
  claim result.size == tree.buckets.size

  var shares = shares_outside(tree, answers)
  for index, bucket in tree.buckets {
    if answers.all(answer => boxes.are_apart(answer.box, bucket.box)) { shares[index] = 0.0 }
  }

  shares
}

// Returns, for each bucket, the least share of its own region that's outside an answer's box.
fn shares_outside(tree: Tree, answers: [Answer]) -> List<F64> {
  proved require every answer in answers { answer.is_within(tree.domain()) }
  claim result.size == tree.buckets.size

  var shares = List.filled(tree.buckets.size, 1.0)
  for answer in answers {
    for part in tree.parts(answer.box) {
      shares[part.index] = min(shares[part.index], 1.0 - part.share)
    }
  }

  shares
}

// Brings the total to `size`, or as near as it can with just these shares of the buckets.
fn make_up_from(edit tree: Tree, size: Int, shares: [F64]) {
  proved require 0 <= size <= max_records and shares.size == tree.buckets.size
  claim nesting.have_same_layout(old tree.buckets, tree.buckets)

  var indexes = List<Size>(), offered = 0, volume = 0.0
  for index, bucket in tree.buckets {
    invariant 0 <= offered <= tree.buckets[..index].sum(earlier => earlier.count)

    if shares[index] == 0.0 { continue }
    indexes.push(index)
    offered += portion_of(bucket.count, shares[index])
    volume += bucket.own_volume.to_float() * shares[index]
  }

  if indexes.is_empty() { return }

  // As in `sharing.weights`, one record's weight is spread evenly, so that empty buckets can fill.
  weights = indexes.map(index => {
    held = tree.records_of(index).unrounded
    shares[index] * (held + tree.buckets[index].own_volume.to_float() / volume)
  })

  sharing.spread(edit tree, indexes, weights, max(size - tree.total(), -offered))
}
