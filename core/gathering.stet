// Gives a bucket to rows that were inserted one after another in one small area.
//
// With a full budget, a single row is nearly always the cheapest thing to merge, so it's spread
// over the bucket that it fell in. But many rows in one small area are worth a bucket. So every few
// inserts there's a check, which gathers the rows that one bucket took in into a new one inside it.
// If they aren't worth that yet, the next merge spreads them again.
//
// streaks.stet remembers which buckets have the latest rows, and rows.stet says when they're ready.

import ./apportion { portion_of }
import ./boxes { Span }
import ./carving
import ./streaks { Streaks, Tail }
import ./tree { Bucket, Part, Tree }

// Gathers any rows that are due. This may go over the budget.
pub fn check(edit tree: Tree, edit streaks: Streaks, budget: Int) {
  proved require streaks.have_columns(tree.domain().size)
  claim tree.exact_total() == (old tree).exact_total() and tree.domain() == (old tree).domain()
  claim streaks.have_columns(tree.domain().size)

  // An outgrown bucket isn't folded until all the carving is done, since it may be a home that has
  // yet to be checked. That also lets `carve_due` claim that it removes no bucket.
  for outgrown in carve_due(edit tree, edit streaks, budget) {
    index = tree.smallest_around(outgrown)
    if index > 0 { tree.fold(index) }  // It's never the first, but that isn't proved.
  }
}

// Carves buckets for the rows that are due. Returns the box of each bucket that's outgrown, which
// means that a wider one was carved around it to take its place.
fn carve_due(edit tree: Tree, edit streaks: Streaks, budget: Int) -> List<List<Span>> {
  proved require streaks.have_columns(tree.domain().size)
  claim tree.exact_total() == (old tree).exact_total() and tree.domain() == (old tree).domain()
  claim tree.refines(old tree)
  claim streaks.have_columns(tree.domain().size)
  claim every box in result { box.size == tree.domain().size }

  var outgrown = List<List<Span>>()
  for home in streaks.homes_to_check(tree) {
    if not streaks.has_enough_unchecked(home) { continue }
    streaks.mark_checked(home, tree)
    streaks.simplify(home, tree)

    tails = streaks.tails(home)
    if last_gathered_in(tree, streaks, home) is some(last)
        and gather_around(edit tree, edit streaks, home, tails, last, budget) {
      outgrown.push(last.box)
    } else {
      gather_shortest_due(edit tree, edit streaks, home, tails, budget)
    }
  }

  outgrown
}

// Finds the bucket that was gathered last, if it hasn't been merged and its parent is `home`.
fn last_gathered_in(tree: Tree, streaks: Streaks, home: [Span]) -> Bucket? {
  proved require streaks.have_columns(tree.domain().size)
  claim if result is some(bucket) { bucket.box.size == tree.domain().size }

  box = try streaks.last_gathered_home()
  index = tree.smallest_around(box)
  if index == 0 or tree.buckets[index].box != box { return none }
  if tree.buckets[tree.parent_of(index)].box == home { tree.buckets[index] } else { none }
}

// Gathers the longest tail that carries on from `bucket`, in a box around the two. Returns false if
// there's none.
//
// Rows along a diagonal are never just beside the bucket of those before them, so no merge of the
// most alike would join them to it.
fn gather_around(
  edit tree: Tree,
  edit streaks: Streaks,
  home: [Span],
  tails: [Tail],
  bucket: Bucket,
  budget: Int,
) -> Bool {
  proved require home.size == tree.domain().size and streaks.have_columns(home.size)
  proved require bucket.box.size == home.size
  proved require every tail in tails { streaks.has_tail(tail, home.size) }
  claim tree.exact_total() == (old tree).exact_total() and tree.domain() == (old tree).domain()
  claim tree.refines(old tree)
  claim streaks.have_columns(home.size)
  claim result or identical(streaks, old streaks)

  for tail in tails {
    if not tail.rows.carries_on_from(bucket) { continue }
    box = boxes.hull(bucket.box, tail.rows.box)
    if tree.find_crossing(box) is not none { continue }
    if gather(edit tree, edit streaks, home, tail, box, budget) { return true }
  }

  false
}

// Gathers the shortest tail that's due. Unless it's the longest, it also has to be denser than the
// one before it, which shows that its rows are in an area of their own.
fn gather_shortest_due(
  edit tree: Tree,
  edit streaks: Streaks,
  home: [Span],
  tails: [Tail],
  budget: Int,
) {
  proved require home.size == tree.domain().size and streaks.have_columns(home.size)
  proved require every tail in tails { streaks.has_tail(tail, home.size) }
  claim tree.exact_total() == (old tree).exact_total() and tree.domain() == (old tree).domain()
  claim tree.refines(old tree)
  claim streaks.have_columns(home.size)

  for at, tail in reverse tails {
    if at > 0 and not tail.rows.is_denser_than(tails[at - 1].rows) { continue }
    box = streaks.around_placed(tail.rows.box)
    if not tail.rows.is_due(box, tree) { continue }
    if gather(edit tree, edit streaks, home, tail, box, budget) { return }
  }
}

// Carves `box` out of a tail's home, with the tail's rows. Returns false if it has all of that
// bucket's own region, or none.
fn gather(
  edit tree: Tree,
  edit streaks: Streaks,
  home: [Span],
  tail: Tail,
  box: [Span],
  budget: Int,
) -> Bool {
  proved require box.size == home.size == tree.domain().size and streaks.have_columns(home.size)
  proved require streaks.has_tail(tail, home.size)
  claim tree.exact_total() == (old tree).exact_total() and tree.domain() == (old tree).domain()
  claim tree.refines(old tree)
  claim streaks.have_columns(home.size)
  claim result or identical(streaks, old streaks)

  part = tree.parts(box).first_where(part => tree.buckets[part.index].box == home) else return false
  if tree.is_whole(part) { return false }

  size = tree.buckets.size
  count = count_with_rows(tree, part, tail.rows.count)
  carving.carve_parts(edit tree, box, [part], [count], budget)

  // The new buckets come right after the one that they're carved from.
  last_hole = part.index + (tree.buckets.size - size)
  streaks.note_gathered(home, tail, tree, parent: part.index, last_hole)
  true
}

// Returns how many of a bucket's records are in a part, given that `rows` of them are known to be.
// The part also has its share of the others.
fn count_with_rows(tree: Tree, part: Part, rows: F64) -> Int {
  proved require part.index < tree.buckets.size
  claim 0 <= result <= tree.buckets[part.index].count

  // An answer or a delete elsewhere may have left the bucket fewer records than that.
  held = tree.buckets[part.index].count
  others = held - rows.round().to_int_clamped(0, held)
  held - portion_of(others, 1.0 - part.share)
}
