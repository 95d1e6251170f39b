// Remembers which buckets have the latest inserted rows, and follows those buckets through merges.
// It never changes a bucket. gathering.stet uses it to give the rows a bucket of their own.

import ./boxes { Span }
import ./rows { Rows, inserts_per_check, is_far, is_scattered }
import ./tree { Bucket, Tree }

// An insert that reaches into more buckets than this starts no streaks.
const most_streaks_per_insert = 32

// A check looks at every streak, so only this many of the latest are kept.
const most_streaks = 256

// Rows in this many buckets may be a busy range and a new area, however far apart they are.
const most_homes_far_apart = 2

// Rows that came to one bucket, one after another. That bucket is their home, and no row is in two
// streaks.
type Streak {
  rows: Rows,
  // The home's box. If it has since been merged, they're in the smallest bucket around this.
  home: List<Span>,
  // The box of the home's parent, until the home is first merged.
  source: List<Span>? = none,
  // Whether the home was carved to gather these rows.
  is_gathered: Bool = false,
  // Whether a check has looked at these rows.
  is_checked: Bool = false,
}

spec fn Streak.has_columns(self, columns: Int) -> Bool {
  @rows.box.size == columns
    and @home.size == columns
    and if @source is some(source) { source.size == columns }
}

// The oldest is first. `inserts` counts those since the last check.
pub type Streaks { streaks: List<Streak> = [], inserts: Size = 0 }

pub fn Streaks.new() -> Streaks { Streaks {} }

pub spec fn Streaks.have_columns(self, columns: Int) -> Bool {
  every streak in @streaks { streak.has_columns(columns) }
}

pub fn Streaks.end(edit self) {
  claim every columns: Int { @have_columns(columns) }

  self = Streaks {}
}

// Takes note of an answer or a delete for `box`. A streak ends if that's near it, since its rows
// may be gone, or an update may only seem to add one.
pub fn Streaks.interrupt(edit self, box: [Span]) {
  proved require @have_columns(box.size)
  claim @have_columns(box.size)

  @streaks.retain(streak => boxes.are_apart(streak.rows.box, box) and is_far(box, streak.rows.box))
}

// Takes note of an insert, before any bucket is merged to make room for it. Returns true if it's
// time for a check.
pub fn Streaks.note_insert(edit self, tree: Tree, box: [Span], count: Int, budget: Int) -> Bool {
  proved require box.size == tree.domain().size and @have_columns(box.size)
  claim @have_columns(box.size)

  // Only a merge can spread rows, so there's nothing to start or check without one. But if their
  // bucket has a streak, a later merge would spread them along with it.
  if tree.buckets.size <= budget {
    if edit @streaks.last_where(streak => streak.home == box) is some(streak) {
      streak.rows.add(Rows { box, count: F64(count), inserts: 1.0 })
    }

    return false
  }

  @start(tree, box, count)
  @inserts = (@inserts + 1) % inserts_per_check
  @inserts == 0
}

// Starts a streak in each bucket that an insert reached into, before any of them is merged.
fn Streaks.start(edit self, tree: Tree, box: [Span], count: Int) {
  proved require box.size == tree.domain().size and @have_columns(box.size)
  claim @have_columns(box.size)

  parts = tree.parts(box)
  if parts.size > most_streaks_per_insert { return }

  held = tree.estimate(parts)
  for part in parts {
    home = tree.buckets[part.index].box
    share = F64(count) * (tree.estimate_of(part) / held)
    rows = Rows { box: boxes.intersection(home, box), count: share, inserts: 1.0 }
    source = tree.buckets[part.index].parent.map(parent => copy tree.buckets[parent].box)
    @streaks.push(Streak { rows, home, source })
  }

  if @streaks.size > most_streaks { @streaks.remove_range(0, @streaks.size - most_streaks) }
}

// Returns the home of each unchecked streak. If those streaks are scattered, it ends them instead.
pub fn Streaks.homes_to_check(edit self, tree: Tree) -> List<List<Span>> {
  proved require @have_columns(tree.domain().size)
  claim @have_columns(tree.domain().size)
  claim every home in result { home.size == tree.domain().size }

  var homes = List<List<Span>>(), around: List<Span>? = none
  for edit streak in @streaks {
    invariant every home in homes { home.size == tree.domain().size }
    invariant if around is some(box) { box.size == tree.domain().size }

    if streak.is_checked { continue }
    streak.follow_merges(tree)
    if not homes.has(streak.home) { homes.push(streak.home) }
    around = boxes.hull(around else streak.rows.box, streak.rows.box)
  }

  if homes.size > most_homes_far_apart and around is some(box) and is_scattered(box, tree) {
    @streaks.retain(streak => streak.is_checked)
    return []
  }

  homes
}

fn Streak.follow_merges(edit self, tree: Tree) {
  proved require @has_columns(tree.domain().size)
  claim @has_columns(tree.domain().size)

  bucket = tree.buckets[tree.smallest_around(@home)]
  if bucket.box == @home { return }

  // If their bucket was joined to a denser neighbor, that much of them is already in place. To
  // gather it too would take the neighbor's records.
  if @source.take() is some(source) and not boxes.contains(bucket.box, source) {
    gain = density(bucket) - density(tree.buckets[tree.smallest_around(source)])
    placed = max(gain, 0.0) * boxes.volume_of(@rows.box).to_float()
    @rows.count = max(@rows.count - placed, 0.0)
    @rows.tried = min(@rows.tried, @rows.count)
  }

  @home = bucket.box
  @is_gathered = false
}

fn density(bucket: Bucket) -> F64 { F64(bucket.count) / bucket.own_volume.to_float() }

pub fn Streaks.has_enough_unchecked(self, home: [Span]) -> Bool {
  // The latest row may have kept a bucket of its own, for now.
  @streaks.count(streak => not streak.is_checked and streak.home == home) >= inserts_per_check - 1
}

// Marks each of a bucket's streaks as checked, including those that a merge has brought to it.
pub fn Streaks.mark_checked(edit self, home: [Span], tree: Tree) {
  proved require home.size == tree.domain().size and @have_columns(home.size)
  claim @have_columns(home.size)

  for edit streak in @streaks {
    if not boxes.contains(home, streak.home) { continue }
    if streak.home != home { streak.follow_merges(tree) }
    if streak.home == home { streak.is_checked = true }
  }
}

// Nothing says when the rows in an area began. So each of a bucket's streaks starts a tail, which
// has its rows and those of all that bucket's later streaks. `first` is that streak's position.
pub data Tail { first: Size, rows: Rows }

pub spec fn Streaks.has_tail(self, tail: Tail, columns: Int) -> Bool {
  tail.first < @streaks.size and tail.rows.box.size == columns
}

// The longest is first.
pub fn Streaks.tails(self, home: [Span]) -> List<Tail> {
  proved require @have_columns(home.size)
  claim every tail in result { @has_tail(tail, home.size) }
  claim every at in 1..result.size { result[at - 1].first < result[at].first }

  var tails = List<Tail>()
  for at, streak in reverse @streaks {
    invariant every tail in tails { tail.first >= at }

    if streak.home != home { continue }
    var rows = copy streak.rows
    if tails.last() is some(later) { rows.add(later.rows) }
    tails.push(Tail { first: at, rows })
  }

  tails.reverse()
  tails
}

// Ends each of a bucket's streaks whose tail is scattered. Each of the others is joined to the
// next, unless that starts a narrower tail.
pub fn Streaks.simplify(edit self, home: [Span], tree: Tree) {
  proved require @have_columns(home.size) and tree.domain().size == home.size
  claim @have_columns(home.size)

  tails = @tails(home)
  var outer = tails.find_where(tail => not is_scattered(tail.rows.box, tree)) else tails.size
  var is_ended = List.filled_by(tails.size, at => at < outer)
  for at in outer + 1..tails.size {
    if tails[at].rows.is_narrower_than(tails[outer].rows) {
      outer = at
    } else {
      @streaks.edit_two(tails[at - 1].first, tails[at].first, (from, to) => to.take_in(from))
      is_ended[at - 1] = true
    }
  }

  for at, tail in reverse tails {
    invariant at == 0 or tails[at - 1].first < @streaks.size

    if is_ended[at] { _ = @streaks.remove(tail.first) }
  }

  // A streak has no rows if its home got none of an insert, or a merge has put them all in place.
  @streaks.retain(streak => streak.rows.count > 0.0)
}

fn Streak.take_in(edit self, earlier: Streak) {
  proved require @has_columns(@home.size) and earlier.has_columns(@home.size)
  claim @has_columns(old @home.size)

  @rows.add(earlier.rows)
  if earlier.is_gathered {
    @is_gathered = true
    @source = earlier.source
  }
}

// Widens a box to take in each nearby bucket that it crosses, if that just holds a streak. Carving
// around those would cut an area into slivers, each with too few rows to be worth a bucket.
pub fn Streaks.around_placed(self, box: [Span]) -> List<Span> {
  proved require @have_columns(box.size)
  claim result.size == box.size

  var around = copy box
  for streak in @streaks {
    if not boxes.cross(streak.home, around) or is_far(streak.home, box) { continue }
    if streak.rows.fills(streak.home) { around = boxes.hull(around, streak.home) }
  }

  around
}

// Returns the box of the bucket that was gathered last, unless it's known to have been merged.
pub fn Streaks.last_gathered_home(self) -> [Span]? {
  claim if result is some(home) {
    every columns: Int {
      if @have_columns(columns) { home.size == columns }
    }
  }

  streak = try @streaks.last_where(streak => streak.is_gathered)
  streak.home[..]
}

// Takes note that a tail's rows were gathered, from the bucket at `parent` into those after it, up
// to `last_hole`.
pub fn Streaks.note_gathered(
  edit self,
  home: [Span],
  tail: Tail,
  tree: Tree,
  parent: Size,
  last_hole: Int,
) {
  proved require home.size == tree.domain().size and @have_columns(home.size)
  proved require @has_tail(tail, home.size) and parent < tree.buckets.size
  claim @have_columns(home.size)

  for streak in take @streaks.split_off(tail.first) {
    if streak.home == home {
      @streaks.append(divide(streak.rows, tree, parent, last_hole))
    } else {
      @streaks.push(streak)
    }
  }
}

// Divides rows that were just gathered among the bucket at `parent` and its new holes, by volume.
fn divide(gathered: Rows, tree: Tree, parent: Size, last_hole: Int) -> List<Streak> {
  proved require gathered.box.size == tree.domain().size and parent < tree.buckets.size
  claim every streak in result { streak.has_columns(gathered.box.size) }

  parts = tree.parts(gathered.box).filter(part => parent <= part.index <= last_hole)
  volume = parts.sum(part => part.volume.to_float())
  parts.map(part => {
    home = tree.buckets[part.index].box
    count = gathered.count * (part.volume.to_float() / volume)
    rows = Rows { box: boxes.intersection(home, gathered.box), count, tried: count }
    if part.index == parent { return Streak { rows, home, is_checked: true } }
    Streak { rows, home, source: tree.buckets[parent].box, is_gathered: true, is_checked: true }
  })
}
