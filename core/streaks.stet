// Keeps rows that are inserted one after another about where one insert of them all would put them.
//
// With a full budget, a single row is nearly always the cheapest thing to merge, so it's spread
// over the bucket that it fell in. But many rows in one small part are worth a bucket. So once too
// many have left the box around them, they're all inserted again by that box, into the buckets as
// they were before the first.

import ./apportion { Rounding }
import ./boxes { Span }
import ./merging
import ./tree { Tree, max_records }
import ./writing

// A check copies the buckets and may merge some, so checking at each insert would double its time.
const inserts_per_check = 4

// This share of a streak's rows may be outside its box.
const tolerance = 0.03

// Rows are scattered if the box around them has more than this share of the domain, or of the
// records that were there before them, or reaches into more than this many buckets.
const most_of_domain = 0.25
const most_of_table = 0.75
const most_parts = 32

// A streak is narrower or denser than another if it's so by more than this factor, in some column.
const contrast = 1.5

// A box is far from a streak if taking it in would widen some column by more than this factor.
const far_factor = 3.0

// The latest inserts, from some point on.
type Streak {
  // The buckets as they were before the first, unless another call has changed them since.
  before: Tree?,
  // The smallest box around them.
  box: List<Span>,
  rows: Size = 0,
  // How many rows it had when they were last inserted again.
  tried: Size = 0,
  // Whether most of them were in the box when that was last checked.
  is_placed: Bool = false,
}

spec fn Streak.leads_to(self, tree: Tree) -> Bool {
  tree.is_within_domain(@box)
    and @rows <= tree.exact_total()
    and if @before is some(before) {
      before.domain() == tree.domain() and before.exact_total() + @rows == tree.exact_total()
    }
}

// Nothing says when the rows in a part began, so a new streak starts after each check. It's only
// kept while it's narrower than the one before it. The oldest is first.
pub type Streaks { streaks: List<Streak> = [], unchecked: Size = 0 }

pub fn Streaks.new() -> Streaks { Streaks {} }

pub spec fn Streaks.lead_to(self, tree: Tree) -> Bool {
  every streak in @streaks { streak.leads_to(tree) }
}

// This or `interrupt` has to be called whenever anything but an insert changes the buckets.
pub fn Streaks.end(edit self) {
  claim every tree: Tree { @lead_to(tree) }

  self = Streaks {}
}

// Takes note of an answer or a delete for `box`, which has left the buckets as `tree`. A streak
// ends if that's near it, since its rows may be gone, or an update may only seem to add one.
pub fn Streaks.interrupt(edit self, box: [Span], tree: Tree) {
  proved require box.size == tree.domain().size
  proved require every streak in @streaks { tree.is_within_domain(streak.box) }
  claim @lead_to(tree)

  total = tree.total()
  @streaks.retain(streak => {
    streak.rows <= total and boxes.are_apart(streak.box, box) and streak.is_far_from(box)
  })

  for edit streak in @streaks { streak.before = none }
}

// Inserts some rows, and merges buckets to fit the budget.
pub fn Streaks.insert(
  edit self,
  edit tree: Tree,
  box: [Span],
  count: Int,
  budget: Int,
  rounding: Rounding,
) {
  proved require tree.is_within_domain(box) and 0 <= count <= max_records - tree.exact_total()
  proved require budget >= 1 and @lead_to(tree)
  claim tree.exact_total() == (old tree).exact_total() + count and tree.buckets.size <= budget
  claim tree.domain() == (old tree).domain() and @lead_to(tree)

  // Rows that have found their place mustn't be spread over a box that reaches to others.
  if @streaks.first() is some(oldest) and oldest.is_placed and oldest.is_far_from(box) { @end() }

  if @streaks.is_empty() or @unchecked == 0 { @streaks.push(Streak { before: tree, box }) }
  spec earlier = tree
  insert_and_merge(edit tree, box, count, budget, rounding)
  for at, edit streak in @streaks {
    invariant every done in 0..at { @streaks[done].leads_to(tree) }
    invariant every left in at..@streaks.size { @streaks[left].leads_to(earlier) }

    streak.box = boxes.hull(streak.box, box)
    streak.rows += count
  }

  @unchecked = (@unchecked + 1) % inserts_per_check

  // The same goes for a batch that's worth its own buckets.
  if count > 1 and tree.parts(box).all(part => tree.is_whole(part)) {
    @end()
  } else if @unchecked == 0 {
    @check(edit tree, budget, rounding)
  }
}

fn insert_and_merge(edit tree: Tree, box: [Span], count: Int, budget: Int, rounding: Rounding) {
  proved require tree.is_within_domain(box) and 0 <= count <= max_records - tree.exact_total()
  proved require budget >= 1
  claim tree.exact_total() == (old tree).exact_total() + count and tree.buckets.size <= budget
  claim tree.domain() == (old tree).domain()

  writing.insert(edit tree, box, count, budget, rounding)
  merging.shrink_to(edit tree, budget)
}

// Drops each streak that's no narrower than the one before it. Then it gathers the oldest, unless a
// later one is in a part of its own and can be placed there.
fn Streaks.check(edit self, edit tree: Tree, budget: Int, rounding: Rounding) {
  proved require @lead_to(tree)
    and tree.exact_total() <= max_records
    and tree.buckets.size <= budget
  claim tree.exact_total() == (old tree).exact_total() and tree.buckets.size <= budget
  claim tree.domain() == (old tree).domain() and @lead_to(tree)

  for streak in take replace(edit @streaks, []) {
    invariant @lead_to(tree)

    if @streaks.last() is some(outer) and not is_wider(outer.box, streak.box, contrast) { continue }
    @streaks.push(streak)
  }

  for at in reverse 0..@streaks.size {
    invariant tree.exact_total() == (old tree).exact_total() and tree.buckets.size <= budget
    invariant tree.domain() == (old tree).domain() and @lead_to(tree)

    if at > 0 and not @streaks[at].is_denser_than(@streaks[at - 1]) { continue }
    match @streaks[at].gather(edit tree, budget, rounding) {
      :spread => continue
      :placed => @streaks.remove_range(0, at)
      :scattered => @streaks.remove_range(0, at + 1)
    }

    return
  }
}

type Outcome = placed | spread | scattered

// Inserts the rows again by their box, if too many are outside it and that would bring some back.
fn Streak.gather(edit self, edit tree: Tree, budget: Int, rounding: Rounding) -> Outcome {
  proved require @leads_to(tree)
    and tree.exact_total() <= max_records
    and tree.buckets.size <= budget
  claim tree.exact_total() == (old tree).exact_total() and tree.buckets.size <= budget
  claim tree.domain() == (old tree).domain() and @leads_to(tree)

  if @before is none { @before = @taken_out_of(tree) }
  before = @before else return :scattered
  parts = before.parts(@box)
  held = before.estimate(parts)
  if parts.size > most_parts
      or held > most_of_table * F64(before.total())
      or boxes.volume_of(@box).fraction_of(boxes.volume_of(tree.domain())) > most_of_domain {
    return :scattered
  }

  rows = F64(@rows)
  slack = tolerance * rows
  var placed = F64(tree.predict(@box)) - held

  // Each part may take a merge, as each insert does, so tries are spaced out to keep their cost
  // low.
  is_due = F64(@rows - @tried) >= max(slack, F64(inserts_per_check * parts.size))
  if is_due and placed < rows - slack and tree.buckets.size == budget {
    @tried = @rows
    var together = copy before
    insert_and_merge(edit together, @box, @rows, budget, rounding)
    regained = F64(together.predict(@box)) - held - placed
    if regained > slack / 2.0 {
      tree = together
      placed += regained
    }
  }

  @is_placed = placed > rows / 2.0
  if @is_placed { :placed } else { :spread }
}

// Returns the buckets without the streak's rows, if it's clear which bucket has them.
fn Streak.taken_out_of(self, tree: Tree) -> Tree? {
  proved require tree.is_within_domain(@box)
  claim if result is some(without) {
    without.domain() == tree.domain() and without.exact_total() + @rows == tree.exact_total()
  }

  [part] = tree.parts(@box) else return none
  others = tree.buckets[part.index].count - @rows
  if others < 0 { return none }

  var without = copy tree
  without.set_count(part.index, others)
  without
}

fn Streak.is_far_from(self, box: [Span]) -> Bool {
  require box.size == @box.size

  is_wider(boxes.hull(@box, box), @box, far_factor)
}

// This goes by single columns. By volume, the end of a diagonal would be denser than all of it.
fn Streak.is_denser_than(self, outer: Streak) -> Bool {
  require outer.box.size == @box.size

  is_wider(outer.box, @box, contrast * F64(outer.rows) / F64(@rows))
}

fn is_wider(box: [Span], than: [Span], times: F64) -> Bool {
  require box.size == than.size

  any axis in 0..box.size { box[axis].float_width() > times * than[axis].float_width() }
}
