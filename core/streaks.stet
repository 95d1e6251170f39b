// Keeps rows that are inserted one after another about where one insert of them all would put them.
//
// With a full budget, a single row is nearly always the cheapest thing to merge, so it's spread
// over the bucket that it fell in. But many rows in one small part are worth a bucket. So once too
// many have left the box around them, they're all inserted again by that box, into the buckets as
// they were before the first.

import ./apportion { Rounding }
import ./boxes { Span }
import ./merging
import ./points { encloses, has_points }
import ./tree { Tree, max_records }
import ./writing

// A check copies the buckets and may merge some, so there's only one for every few rows.
const rows_per_check = 4

// This share of a streak's rows may be outside its box.
const tolerance = 0.03

// Rows are scattered if the box around them has more than this share of the domain, or of the
// records that were there before them, or reaches into more than this many buckets.
const most_of_domain = 0.25
const most_of_table = 0.75
const most_parts = 32

// A streak is narrower or denser than another if it's so by more than this factor, in some column.
const contrast = 1.5

// A box is far from a streak if taking it in would widen some column by more than this factor.
const far_factor = 3.0

// The latest inserts, from some point on.
type Streak {
  // The buckets as they were before the first. Any other change to them leaves none, until the next
  // insert.
  before: Tree?,
  // The smallest box around them, and around the insert that it was started after.
  box: List<Span>,
  rows: Size,
  // How many rows it had when they were last inserted again.
  tried: Size = 0,
  // Whether most of them were in the box when that was last checked.
  is_placed: Bool = false,
}

spec fn Streak.is_within(self, domain: [Span]) -> Bool {
  has_points(@box)
    and encloses(domain, @box)
    and if @before is some(before) { before.domain() == domain }
}

spec fn Streak.leads_to(self, tree: Tree) -> Bool {
  @is_within(tree.domain())
    and @rows <= tree.exact_total()
    and if @before is some(before) { before.exact_total() + @rows == tree.exact_total() }
}

// Nothing says when the rows in a part began, so a new streak starts after each check. It's only
// kept while it's narrower than the one before it. The oldest is first.
pub type Streaks { streaks: List<Streak> = [], unchecked: Size = 0 }

pub fn Streaks.new() -> Streaks { Streaks {} }

pub spec fn Streaks.lead_to(self, tree: Tree) -> Bool {
  every streak in @streaks { streak.leads_to(tree) }
}

// This or `interrupt` has to be called whenever anything but an insert changes the buckets.
pub fn Streaks.end(edit self) {
  claim every tree: Tree { @lead_to(tree) }

  self = Streaks {}
}

// Takes note of an answer or a delete for `box`, which has left the buckets as `tree`. A streak
// ends if that's near it, since its rows may be gone, or an update may only seem to add one.
pub fn Streaks.interrupt(edit self, box: [Span], tree: Tree) {
  proved require box.size == tree.domain().size
  proved require every streak in @streaks { streak.is_within(tree.domain()) }
  claim @lead_to(tree)

  total = tree.total()
  for streak in take replace(edit @streaks, []) {
    if not (boxes.are_apart(streak.box, box) and streak.is_far_from(box)) { continue }
    rows = streak.rows_spread(tree)
    if rows <= total {
      @streaks.push(Streak { before: none, box: streak.box, rows, tried: min(streak.tried, rows) })
    }
  }
}

// Inserts some rows, and merges buckets to fit the budget.
pub fn Streaks.insert(
  edit self,
  edit tree: Tree,
  box: [Span],
  count: Int,
  budget: Int,
  rounding: Rounding,
) {
  proved require tree.is_within_domain(box) and 0 <= count <= max_records - tree.exact_total()
  proved require budget >= 1 and @lead_to(tree)
  claim tree.exact_total() == (old tree).exact_total() + count and tree.buckets.size <= budget
  claim tree.domain() == (old tree).domain() and @lead_to(tree)

  // Rows that have found their place mustn't be spread over a box that reaches to others.
  if @streaks.first() is some(oldest) and oldest.is_placed and oldest.is_far_from(box) { @end() }

  for at, edit streak in @streaks {
    invariant every other in @streaks { other.leads_to(tree) }

    if streak.before is none { streak.before = streak.taken_out_of(tree) }
  }

  @streaks.retain(streak => streak.before is not none)
  spec earlier = tree
  has_merged = insert_and_merge(edit tree, box, count, budget, rounding)
  for at, edit streak in @streaks {
    invariant every done in 0..at { @streaks[done].leads_to(tree) }
    invariant every left in at..@streaks.size { @streaks[left].leads_to(earlier) }

    streak.box = boxes.hull(streak.box, box)
    streak.rows += count
  }

  // The same goes for a batch that's worth its own buckets.
  if count > 1 and (not has_merged or tree.parts(box).all(part => tree.is_whole(part))) {
    @end()
    return
  }

  // Only a merge can spread rows, so there's nothing to start or check without one.
  if not has_merged { return }
  @unchecked = min(@unchecked + count, rows_per_check) % rows_per_check
  if @unchecked == 0 { @check(edit tree, budget, rounding) }
  if @unchecked == 0 or @streaks.is_empty() { @streaks.push(Streak { before: tree, box, rows: 0 }) }
}

// Returns true if any buckets had to merge.
fn insert_and_merge(
  edit tree: Tree,
  box: [Span],
  count: Int,
  budget: Int,
  rounding: Rounding,
) -> Bool {
  proved require tree.is_within_domain(box) and 0 <= count <= max_records - tree.exact_total()
  proved require budget >= 1
  claim tree.exact_total() == (old tree).exact_total() + count and tree.buckets.size <= budget
  claim tree.domain() == (old tree).domain()

  writing.insert(edit tree, box, count, budget, rounding)
  is_over = tree.buckets.size > budget
  merging.shrink_to(edit tree, budget)
  is_over
}

// Drops each streak that's no narrower than the one before it. Then it gathers the oldest, unless a
// later one is in a part of its own and can be placed there.
fn Streaks.check(edit self, edit tree: Tree, budget: Int, rounding: Rounding) {
  proved require @lead_to(tree)
    and tree.exact_total() <= max_records
    and tree.buckets.size <= budget
  claim tree.exact_total() == (old tree).exact_total() and tree.buckets.size <= budget
  claim tree.domain() == (old tree).domain() and @lead_to(tree)

  for streak in take replace(edit @streaks, []) {
    if @streaks.last() is some(outer) and not is_wider(outer.box, streak.box, contrast) { continue }
    @streaks.push(streak)
  }

  for at in reverse 0..@streaks.size {
    invariant tree.exact_total() == (old tree).exact_total() and tree.buckets.size <= budget
    invariant tree.domain() == (old tree).domain() and @lead_to(tree)

    if at > 0 and not @streaks[at].is_denser_than(@streaks[at - 1]) { continue }
    match @streaks[at].gather(edit tree, budget, rounding) {
      :spread => continue
      :placed => @streaks.remove_range(0, at)
      :scattered => @streaks.remove_range(0, at + 1)
    }

    return
  }
}

type Outcome = placed | spread | scattered

// Inserts the rows again by their box, if too many are outside it and that would bring some back.
fn Streak.gather(edit self, edit tree: Tree, budget: Int, rounding: Rounding) -> Outcome {
  proved require @leads_to(tree)
    and tree.exact_total() <= max_records
    and tree.buckets.size <= budget
  claim tree.exact_total() == (old tree).exact_total() and tree.buckets.size <= budget
  claim tree.domain() == (old tree).domain() and @leads_to(tree)

  before = @before else return :scattered
  parts = before.parts(@box)
  held = before.estimate(parts)
  if parts.size > most_parts
      or held > most_of_table * F64(before.total())
      or boxes.volume_of(@box).fraction_of(boxes.volume_of(tree.domain())) > most_of_domain {
    return :scattered
  }

  rows = F64(@rows)
  slack = tolerance * rows
  var placed = F64(tree.predict(@box)) - held

  // Each part may take a merge, as each insert does, so tries are spaced out to keep their cost
  // low.
  is_due = F64(@rows - @tried) >= max(slack, F64(rows_per_check * parts.size))
  if is_due and placed < rows - slack {
    @tried = @rows
    var together = copy before
    _ = insert_and_merge(edit together, @box, @rows, budget, rounding)
    regained = F64(together.predict(@box)) - held - placed
    if regained > slack / 2.0 {
      tree = together
      placed += regained
    }
  }

  @is_placed = placed > rows / 2.0
  if @is_placed { :placed } else { :spread }
}

// Returns how many of the rows are spread over the bucket that the box is in, or 0 if it's not all
// in one. Rows that have a bucket, or were joined to one, don't count.
fn Streak.rows_spread(self, tree: Tree) -> Size {
  proved require @box.size == tree.domain().size
  proved require if @before is some(before) { @box.size == before.domain().size }

  before = @before else return @rows
  [part] = tree.parts(@box) else return 0
  placed = tree.estimate_of(part) - before.estimate(before.parts(@box))
  ((F64(@rows) - placed) / (1.0 - part.share)).round().to_int_clamped(0, @rows)
}

// Returns the buckets without the streak's rows, if it's clear which bucket has them.
fn Streak.taken_out_of(self, tree: Tree) -> Tree? {
  proved require tree.is_within_domain(@box)
  claim if result is some(without) {
    without.domain() == tree.domain() and without.exact_total() + @rows == tree.exact_total()
  }

  [part] = tree.parts(@box) else return none
  others = tree.buckets[part.index].count - @rows
  if others < 0 { return none }

  var without = copy tree
  without.set_count(part.index, others)
  without
}

fn Streak.is_far_from(self, box: [Span]) -> Bool {
  require box.size == @box.size

  is_wider(boxes.hull(@box, box), @box, far_factor)
}

// This goes by single columns. By volume, the end of a diagonal would be denser than all of it.
fn Streak.is_denser_than(self, outer: Streak) -> Bool {
  require outer.box.size == @box.size

  is_wider(outer.box, @box, contrast * F64(outer.rows) / F64(@rows))
}

fn is_wider(box: [Span], than: [Span], times: F64) -> Bool {
  require box.size == than.size

  any axis in 0..box.size { box[axis].float_width() > times * than[axis].float_width() }
}
