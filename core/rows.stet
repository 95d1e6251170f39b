// Some inserted rows, and the tests that say whether they're ready for a bucket of their own.
//
// Widths and densities are compared one column at a time. By volume, the end of a diagonal would be
// denser than all of it.

import ./boxes { Span }
import ./tree { Bucket, Tree }

// A check may carve and merge buckets, so there's only one for every few inserts.
pub const inserts_per_check = 4

// This share of an area's rows may wait to be gathered.
const waiting_share = 0.03

// Rows are scattered if the box around them has more than this share of the domain, or cuts through
// more than this many buckets.
const most_of_domain = 0.25
const most_buckets_cut = 32

// A box is far from another if taking it in would widen some column by more than this factor.
const far_factor = 3.0

// Rows are narrower than others if those are more than this many times as wide in some column.
const narrower_factor = 1.5

// Rows are denser than others if they're more than this many times as dense in some column.
const denser_factor = 1.5

// Rows fill a box if it's no more than this many times as wide as they are in any column.
const filling_factor = 1.5

// A bucket is only widened for rows if at least this share of its count wasn't worth a bucket. No
// column may grow by more than this many times the share that they add to its count.
const least_share_to_widen = 0.03
const widening_factor = 1.5

// An insert that reaches into several buckets gives each a share, so the counts needn't be whole.
pub data Rows {
  // The smallest box around them.
  box: List<Span>,
  count: F64,
  // How many of them have been gathered before, and how many inserts the others came in.
  tried: F64 = 0.0,
  inserts: F64 = 0.0,
}

pub fn Rows.add(edit self, other: Rows) {
  require other.box.size == @box.size
  claim @box.size == old @box.size

  if not boxes.contains(@box, other.box) { @box = boxes.hull(@box, other.box) }
  @count += other.count
  @tried += other.tried
  @inserts += other.inserts
}

// Says whether enough of the rows are new to try gathering them in `box`. Each bucket that it cuts
// through may take a merge, as each insert does, so tries are spaced out to keep their cost low.
pub fn Rows.is_due(self, box: [Span], tree: Tree) -> Bool {
  proved require box.size == tree.domain().size

  if @count - @tried < waiting_share * @count or @inserts < F64(inserts_per_check) { return false }
  @inserts >= F64(inserts_per_check * buckets_cut_by(box, tree))
}

pub fn Rows.is_narrower_than(self, outer: Rows) -> Bool {
  require outer.box.size == @box.size

  is_wider(outer.box, @box, narrower_factor)
}

pub fn Rows.is_denser_than(self, outer: Rows) -> Bool {
  require outer.box.size == @box.size

  is_wider(outer.box, @box, denser_factor * outer.count / @count)
}

pub fn Rows.fills(self, box: [Span]) -> Bool {
  require box.size == @box.size

  not is_wider(box, @box, filling_factor)
}

// Says whether the rows carry on from a bucket. They have to be near it and about as dense, and
// enough of them must have been tried in a bucket of their own.
pub fn Rows.carries_on_from(self, bucket: Bucket) -> Bool {
  require bucket.box.size == @box.size

  held = F64(bucket.count)
  if @tried < least_share_to_widen * held or is_far(@box, bucket.box) { return false }
  not is_wider(boxes.hull(bucket.box, @box), bucket.box, 1.0 + widening_factor * @count / held)
}

// Says whether the box around some rows is too large for them to be gathered.
pub fn is_scattered(box: [Span], tree: Tree) -> Bool {
  require box.size == tree.domain().size

  boxes.volume_of(box).fraction_of(boxes.volume_of(tree.domain())) > most_of_domain
    or buckets_cut_by(box, tree) > most_buckets_cut
}

// A bucket that's wholly in the box doesn't count, since it may just be an earlier row's.
fn buckets_cut_by(box: [Span], tree: Tree) -> Size {
  require box.size == tree.domain().size

  tree.parts(box).count(part => not tree.is_whole(part))
}

pub fn is_far(box: [Span], from: [Span]) -> Bool {
  require box.size == from.size

  any axis in 0..box.size {
    boxes.covering_span(box[axis], from[axis]).float_width() > far_factor * from[axis].float_width()
  }
}

fn is_wider(box: [Span], than: [Span], times: F64) -> Bool {
  require box.size == than.size

  any axis in 0..box.size { box[axis].float_width() > times * than[axis].float_width() }
}
