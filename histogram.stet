// A histogram that learns where records lie from range queries and their true counts, without ever
// seeing a record.

pub module

// A planner can't afford a crash or a hang.
must not panic
must terminate

import ./core/apportion { Rounding }
import ./core/boxes
import ./core/gathering
import ./core/history { Answer, History }
import ./core/merging
import ./core/nesting
import ./core/points { encloses, has_points }
import ./core/refitting
import ./core/regions
import ./core/restoring
import ./core/sizing
import ./core/streaks { Streaks }
import ./core/teaching
import ./core/tree { Tree }
import ./core/widening
import ./core/writing

// A box is a list of spans, with one for each dimension.
pub type Span = boxes.Span
pub type Bucket = tree.Bucket
pub type RecentError = history.RecentError

pub const max_records = tree.max_records

// A volume has to fit in a float, with room to spare for rounding.
const max_domain_volume = 1e300

pub type DomainError = empty | too_large

DomainError is Shown {
  fn text(self) -> Text {
    match self {
      :empty => "a domain needs at least one span, and none whose low is above its high"
      :too_large => "a domain can have at most 10^300 points"
    }
  }
}

pub data WrongDimensions { expected: Int, found: Int }

WrongDimensions is Shown {
  fn text(self) -> Text {
    "the box has {@found.with_noun("span", "spans")}, but the domain has {@expected}"
  }
}

pub type CountError =
  | negative
  | too_many_records
  | outside_domain
  | more_than_total
  | contradicts_size

CountError is Shown {
  fn text(self) -> Text {
    match self {
      :negative => "a count can't be negative"
      :too_many_records => "a histogram can hold at most 2^53 records"
      :outside_domain => "records were counted in a box that has no point of the domain"
      :more_than_total => "more records were deleted than the histogram holds"
      :contradicts_size => "a table of the size that was set can't have that count in that box"
    }
  }
}

// `support` is how many remembered answers bear on the box. An answer for the same box adds 1, one
// that overlaps it adds the fraction of their joint volume that they share, and others add nothing.
// Each is multiplied by its fit, which is 1 only if its own count is what's now predicted.
pub data Prediction { count: Int, support: F64 }

// The most buckets that a histogram may have, counting the one for the whole domain.
pub type Budget = Int where it >= 1

// How many of the latest answers a histogram remembers.
pub type Memory = Int where it >= 1

pub type Histogram {
  tree: Tree,
  history: History,
  pub readonly budget: Budget,
  // How many records the table has, if the caller has said.
  pub readonly size: Int? = none,
  // An answer that shows a change starts a run, in which gains and losses are taken to be real.
  // This many more answers are in the run.
  run_left: Int = 0,
  // How the next write or size is rounded as it's shared among the buckets.
  rounding: Rounding = apportion.to_nearest,
  // The latest inserts, which may still need a bucket.
  streaks: Streaks = Streaks.new(),
}
  claim 0 <= @run_left < @history.capacity
  claim @tree.buckets.size <= @budget
  claim @tree.exact_total() <= max_records
  claim @history.is_within(@tree.domain())
  claim @history.is_current(@tree)
  claim @streaks.have_columns(@tree.domain().size)
  claim if @size is some(size) { @tree.exact_total() == size }
  claim every answer in @history.answers {
    answer.is_outdated or not history.is_ruled_out(answer.box, answer.count, @tree.domain(), @size)
  }

// Makes a histogram that has one empty bucket. Every record has to lie in `domain`.
pub fn Histogram.new(domain: [Span], budget: Budget, memory: Memory = 128) -> Histogram
    fails DomainError {
  claim if succeeds {
    result.buckets().size == 1
      and result.buckets()[0].box == domain
      and result.total() == 0
      and result.budget == budget
      and result.history.capacity == memory
      and result.history.answers.is_empty()
      and result.run_left == 0
      and result.size is none
  }

  if domain.is_empty() or boxes.is_empty(domain) { fail :empty }
  if is_too_large(domain) { fail :too_large }
  Histogram { tree: Tree.new(domain), history: History.new(memory), budget }
}

fn is_too_large(domain: [Span]) -> Bool { boxes.volume_of(domain).to_float() > max_domain_volume }

// The first bucket's box is the whole domain, and each bucket comes after those around it.
pub fn Histogram.buckets(self) -> [Bucket] {
  claim 1 <= result.size <= @budget
  claim every bucket in result { bucket.count >= 0 }
  claim every a in result {
    every b in result { not boxes.cross(a.box, b.box) }
  }

  // proved.stet says what these mean for a bucket's box and its `parent`.
  claim nesting.are_nested(result) and regions.have_exact_volumes(result)

  @tree.buckets
}

// Returns the sum of the buckets' counts.
pub fn Histogram.total(self) -> Int {
  claim result == @buckets().sum(bucket => bucket.count)

  @tree.total()
}

// Predicts how many records are in a box. The box may reach outside the domain, or be empty.
pub fn Histogram.predict(self, box: [Span]) -> Prediction fails WrongDimensions {
  claim fails == (box.size != @tree.domain().size)
  claim if succeeds { result.count >= 0 }

  clipped = @clip(box)
  Prediction { count: @tree.predict(clipped), support: @history.support(clipped) }
}

// Tells the histogram that a search of `box` found `count` records.
pub fn Histogram.learn(edit self, box: [Span], count: Int) fails WrongDimensions | CountError {
  claim if fails { identical(self, old self) }
  claim @budget == old @budget and @buckets()[0].box == (old self).buckets()[0].box
  claim @size == old @size

  // An answer is remembered with its clipped box and what was predicted, unless that box is empty.
  claim if succeeds and (old self).clip(box) returns clipped {
    if boxes.is_empty(clipped) {
      count == 0 and identical(self, old self)
    } else {
      count >= 0 and @history.follows(old @history, Answer {
        box: clipped,
        count,
        found: count,
        predicted: (old self).predict(box).count,
        predicted_now: @predict(box).count,
      })
    }
  }

  // Feedback that matches the prediction leaves the buckets just as they were.
  claim if (old self).predict(box) returns prediction {
    if prediction.count == count { identical(@buckets(), (old self).buckets()) }
  }

  // An answer that shows a change starts a run, and each that's remembered uses one place in it.
  spec shows_change = (old self).clip(box) returns clipped
    and (old @history).is_upset_by(clipped, count, (old self).total())
  claim if succeeds and (old self).clip(box) returns clipped and not boxes.is_empty(clipped) {
    @run_left == if shows_change { @history.capacity - 1 } else { max(old @run_left - 1, 0) }
  }

  // During a run, no other bucket makes up a gain or loss just because the budget is full.
  claim if shows_change or old @run_left > 0 { restoring.restore_total never called }

  // Feedback that could be true is only refused if the total would be too large, and that takes
  // counts that come near the limit.
  spec has_room = (old self).has_room_for(count)
  claim if (old self).clip(box) returns clipped and @size is none {
    if count >= 0 and not boxes.is_empty(clipped) {
      succeeds or (not has_room and fails CountError.too_many_records)
    }
  }

  // While the size is known, it's only refused if the size rules it out.
  claim if (old self).clip(box) returns clipped and @size is not none {
    if 0 <= count <= max_records and not boxes.is_empty(clipped) {
      if history.is_ruled_out(clipped, count, @tree.domain(), @size) {
        fails CountError.contradicts_size
      } else {
        succeeds
      }
    }
  }

  clipped = @clip_counted(box, count)
  if boxes.is_empty(clipped) { return }  // This says nothing about where the records are.
  if @size is some(size) and not history.fits_size(clipped, count, @tree.domain(), size) {
    fail CountError.contradicts_size
  }

  predicted = @tree.predict(clipped)
  answer = Answer { box: clipped, count, found: count, predicted, predicted_now: predicted }
  run = if @history.shows_change(answer, @total()) { @history.capacity } else { @run_left }
  if predicted == count {
    @history.record(answer)
  } else {
    @tree = @corrected_tree(answer, is_in_run: run > 0)
    @streaks.interrupt(answer.box)
    @history.record(answer)
    @history.predict_again(@tree)
  }

  @run_left = max(run - 1, 0)
}

// Tells the histogram that `count` records were inserted in `box`. A single row is a box of one
// point.
pub fn Histogram.insert(edit self, box: [Span], count: Int) fails WrongDimensions | CountError {
  claim succeeds == ((old self).can_count(box, count) and (old self).total() + count <= max_records)
  claim if fails or count == 0 {
    identical(self, old self)
  } else {
    @has_written(old self, box, count)
  }

  clipped = @clip_counted(box, count)
  if count > max_records - @total() { fail CountError.too_many_records }
  if count > 0 { @write(clipped, count) }
}

// Tells the histogram that `count` records were deleted from `box`. If that's more than the box is
// thought to hold, the rest come from the nearest buckets that have any.
pub fn Histogram.delete(edit self, box: [Span], count: Int) fails WrongDimensions | CountError {
  claim succeeds == ((old self).can_count(box, count) and count <= (old self).total())
  claim if fails or count == 0 {
    identical(self, old self)
  } else {
    @has_written(old self, box, -count)
  }

  // If there's still room, nothing was merged. `writing.delete` claims this whatever the budget.
  claim if succeeds and @buckets().size < @budget {
    writing.stays_nearby(old @tree, @tree, boxes.intersection(box, @tree.domain()), count)
  }

  clipped = @clip_counted(box, count)
  if count > @total() { fail CountError.more_than_total }
  if count > 0 { @write(clipped, -count) }
}

// Tells the histogram that the table has `size` records. Until it's cleared, only writes move the
// total.
pub fn Histogram.set_size(edit self, size: Int) fails CountError {
  claim succeeds == (0 <= size <= max_records)
  claim if fails { identical(self, old self) } else { @size == size and @total() == size }
  claim sizing.is_in_proportion(old @tree, @tree)
  claim nesting.have_same_layout((old self).buckets(), @buckets()) and @has_no_new_answer(old self)
  claim every at, answer in @history.answers {
    answer.is_same((old @history.answers)[at].given_size(@tree.domain(), @size))
  }

  if size < 0 { fail :negative }
  if size > max_records { fail :too_many_records }

  if size != @total() { @streaks.end() }
  sizing.resize(edit @tree, size, @rounding)
  @rounding = @rounding.next()
  @size = size
  @history.apply_size(@tree.domain(), size)
  @history.predict_again(@tree)
}

// Forgets the table's size, so that the total is learned again.
pub fn Histogram.clear_size(edit self) {
  claim identical(self, Histogram { ..old self, size: none })

  @size = none
}

// Widens the domain to the smallest box around both it and `box`. The new area starts with no
// records, unless the budget is 1. If the budget is full, two of the old buckets may have to merge.
pub fn Histogram.widen(edit self, box: [Span]) fails WrongDimensions | DomainError {
  spec before = (old @tree).domain()
  spec grows = box.size == before.size and has_points(box) and not encloses(before, box)
  claim (fails WrongDimensions(_)) == (box.size != before.size)
  claim (fails DomainError.too_large) == (grows and is_too_large(boxes.hull(before, box)))
  claim never fails DomainError.empty
  claim if fails or not grows { identical(self, old self) }
  claim @total() == (old self).total() and @history.remembers_same(old @history)
  claim identical(self, Histogram { ..old self, tree: @tree, history: @history, streaks: @streaks })

  // proved.stet says this in terms of points.
  claim if succeeds and grows { @tree.domain() == boxes.hull(before, box) }

  claim if succeeds and grows and @budget > 1 { @tree.is_empty_outside(before) }
  claim if (old self).buckets().size < @budget or (old self).buckets()[0].count == 0 {
    @tree.has_records_of(old @tree)
  }

  @check_dimensions(box)
  if boxes.is_empty(box) or boxes.contains(@tree.domain(), box) { return }

  domain = boxes.hull(@tree.domain(), box)
  if is_too_large(domain) { fail DomainError.too_large }

  widening.widen(edit @tree, domain, @budget)
  @streaks.end()
  @history.predict_again(@tree)
}

// Says how far off the predictions for the remembered answers were, before each was learned.
// Returns none until there's an answer.
pub fn Histogram.recent_error(self) -> RecentError? { @history.recent_error() }

// Changes the budget, and merges buckets if there are now too many.
pub fn Histogram.set_budget(edit self, budget: Budget) {
  claim @budget == budget and @buckets().size == min((old self).buckets().size, budget)
  claim @total() == (old self).total() and @run_left == old @run_left and @size == old @size
  claim @history.remembers_same(old @history) and @buckets()[0].box == (old self).buckets()[0].box
  claim if (old self).buckets().size <= budget { identical(@buckets(), (old self).buckets()) }

  if @tree.buckets.size > budget {
    merging.shrink_to(edit @tree, budget)
    @streaks.end()
    @history.predict_again(@tree)
  }

  @budget = budget
}

// Learning adds an answer's count once at most, and then each remembered count at most 128 times.
spec fn Histogram.has_room_for(self, count: Int) -> Bool {
  @tree.exact_total() + 129 * (count + @history.total_count()) <= max_records
}

// Says whether `count` records could be in `box`.
spec fn Histogram.can_count(self, box: [Span], count: Int) -> Bool {
  box.size == @tree.domain().size
    and 0 <= count <= max_records
    and (count == 0 or not boxes.is_empty(boxes.intersection(box, @tree.domain())))
}

// A call that isn't an answer takes no place in the memory or in a run.
spec fn Histogram.has_no_new_answer(self, before: Histogram) -> Bool {
  @history.answers.size == before.history.answers.size
    and @history.capacity == before.history.capacity
    and @run_left == before.run_left
    and @budget == before.budget
    and @tree.domain() == before.tree.domain()
}

// A write moves the total and any known size by exactly `change`, and the answers follow it.
spec fn Histogram.has_written(self, before: Histogram, box: [Span], change: Int) -> Bool {
  domain = before.tree.domain()
  box.size == domain.size
    and @has_no_new_answer(before)
    and @tree.exact_total() == before.tree.exact_total() + change
    and (@size is none) == (before.size is none)
    and every at, answer in @history.answers {
      moved = before.history.answers[at].after_write(boxes.intersection(box, domain), change)
      answer.is_same(moved.given_size(domain, @size))
    }
}

// Makes a whole insert, or a whole delete if `change` is negative.
fn Histogram.write(edit self, box: [Span], change: Int) {
  proved require @tree.is_within_domain(box) and 0 <= @tree.exact_total() + change <= max_records

  if change < 0 {
    writing.delete(edit @tree, box, -change, @budget, @rounding)
    merging.shrink_to(edit @tree, @budget)
    @streaks.interrupt(box)
  } else {
    writing.insert(edit @tree, box, change, @budget, @rounding)
    is_check_due = @streaks.note_insert(@tree, box, change, @budget)
    merging.shrink_to(edit @tree, @budget)
    if is_check_due {
      gathering.check(edit @tree, edit @streaks, @budget)
      merging.shrink_to(edit @tree, @budget)
    }
  }

  @rounding = @rounding.next()
  @history.apply_write(box, change)
  if @size is some(size) {
    @size = size + change
    @history.apply_size(@tree.domain(), size + change)
  }

  @history.predict_again(@tree)
}

// This works on a copy, so that an answer that's refused changes nothing.
fn Histogram.corrected_tree(self, answer: Answer, is_in_run: Bool) -> Tree fails CountError {
  proved require answer.is_within(@tree.domain())
  claim if succeeds { result.domain() == @tree.domain() }
  claim if succeeds {
    result.buckets.size <= @budget and result.exact_total() <= max_records
  }

  claim if @has_room_for(answer.count) { succeeds }
  claim if @size is some(size) { succeeds and result.exact_total() == size }

  var next = copy @tree
  repeat = @history.repeat_of(answer)
  teaching.teach(edit next, answer.box, answer.count, @budget, repeat)

  // That disturbed what earlier answers taught, and its new buckets may let them fit better.
  var answers = @history.still_holding(after: answer)
  answers.push(answer)
  is_stuck = repeat.is_stuck(next, answer.box, answer.count)
  except: [Span]? = if is_stuck { answer.box[..] } else { none }
  refitting.reconcile(edit next, answers, @size, except) catch _ { fail :too_many_records }
  if @size is none and next.buckets.size >= @budget and not is_in_run {
    restoring.restore_total(edit next, @tree.total(), answer.box, answers)
  }

  merging.shrink_to(edit next, @budget)
  next
}

// Clips the box of an answer or a write, and refuses a count that no such box could have.
fn Histogram.clip_counted(self, box: [Span], count: Int) -> List<Span>
    fails WrongDimensions | CountError {
  clipped = @clip(box)
  if count < 0 { fail CountError.negative }
  if count > max_records { fail CountError.too_many_records }
  if count > 0 and boxes.is_empty(clipped) { fail CountError.outside_domain }
  clipped
}

fn Histogram.clip(self, box: [Span]) -> List<Span> fails WrongDimensions {
  claim fails == (box.size != @tree.buckets[0].box.size)
  claim if succeeds { result == boxes.intersection(box, @tree.buckets[0].box) }

  @check_dimensions(box)
  boxes.intersection(box, @tree.domain())
}

fn Histogram.check_dimensions(self, box: [Span]) fails WrongDimensions {
  expected = @tree.domain().size
  if box.size != expected { fail WrongDimensions { expected, found: box.size } }
}
