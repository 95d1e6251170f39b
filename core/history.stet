// The last few answers, and what was predicted for each, both before it was learned and now. It
// also keeps a little of some forgotten ones, so that their repeats can be recognized.
//
// The spec functions here restate what the code does on purpose, so that each checks the other.

import ./boxes { Span }
import ./points { disjoint, encloses, has_points }
import ./repeats { Repeat }
import ./tree { Tree, max_records }

// An answer is outdated once its count is no longer known to be true. It then only counts toward
// the recent error.
pub data Answer {
  box: List<Span>,
  // This starts as what the search `found`, and follows the writes in the box.
  count: Size,
  found: Size,
  predicted: Size,
  // This is kept so that support doesn't need an estimate for each answer. It's no longer updated
  // once the answer is outdated.
  predicted_now: Size,
  is_outdated: Bool = false,
}

// Says whether two answers are the same, apart from what's now predicted for them.
pub spec fn Answer.is_same(self, other: Answer) -> Bool {
  self == Answer { ..other, predicted_now: @predicted_now }
}

pub spec fn Answer.is_within(self, domain: [Span]) -> Bool {
  has_points(@box) and encloses(domain, @box) and @count <= max_records
}

pub spec fn Answer.is_current(self, tree: Tree) -> Bool {
  @box.size == tree.domain().size
    and if not @is_outdated and tree.predict(@box) returns count { @predicted_now == count }
}

// What's kept of a forgotten answer that was predicted too high.
data Overestimate {
  box: List<Span>,
  // The count of the last answer for the box that has been forgotten.
  count: Size,
  // How many records too high the first one was predicted.
  excess: Int,
}

const most_overestimates = 128

pub type History {
  pub readonly capacity: Int,
  // The oldest answer is first.
  pub readonly answers: List<Answer>,
  // The forgotten answers that were predicted too high by the most records, one for each box. A
  // search that's seldom repeated would otherwise lower the total each time.
  overestimates: List<Overestimate> = [],
}
  claim @answers.size <= @capacity and @capacity >= 1

// A factor says how many times too high or too low a prediction was, so 1 is perfect. It treats a
// count of 0 as 1. This is often called the q-error.
pub data RecentError {
  answers: Int,         // How many answers this covers.
  mean_records: F64,    // The mean number of records that a prediction was off by.
  typical_factor: F64,  // The geometric mean of the factors.
  worst_factor: F64,
}

pub fn History.new(capacity: Int) -> History {
  require capacity >= 1
  claim result.answers.is_empty() and result.capacity == capacity

  History { capacity, answers: [] }
}

pub spec fn History.is_within(self, domain: [Span]) -> Bool {
  every answer in @answers { answer.is_within(domain) }
}

pub spec fn History.total_count(self) -> Int { @answers.sum(answer => answer.count) }

pub spec fn History.has_dimensions(self, size: Int) -> Bool {
  every answer in @answers { answer.box.size == size }
}

pub spec fn History.is_current(self, tree: Tree) -> Bool {
  every answer in @answers { answer.is_current(tree) }
}

pub spec fn History.remembers_same(self, other: History) -> Bool {
  @capacity == other.capacity
    and @answers.size == other.answers.size
    and every at, answer in @answers { answer.is_same(other.answers[at]) }
}

// Says whether this has the last few of `earlier`'s answers and then `answer`. Only those that
// `answer` contradicts have become outdated.
pub spec fn History.follows(self, earlier: History, answer: Answer) -> Bool {
  size = min(earlier.answers.size + 1, earlier.capacity)
  forgotten = earlier.answers.size + 1 - size
  @capacity == earlier.capacity
    and @answers.size == size
    and @answers[size - 1] == answer
    and every at in 0..size - 1 {
      is_kept(earlier.answers[at + forgotten], @answers[at], answer)
    }
}

spec fn is_kept(before: Answer, after: Answer, latest: Answer) -> Bool {
  is_contradicted = before.is_contradicted_by(latest.box, latest.count)
  after.is_same(Answer { ..before, is_outdated: before.is_outdated or is_contradicted })
}

spec fn Answer.is_contradicted_by(self, box: [Span], count: Int) -> Bool {
  (encloses(@box, box) and count > @count) or (encloses(box, @box) and @count > count)
}

// Says whether a count contradicts an answer that isn't outdated, by more than 1% of `total`.
pub spec fn History.is_upset_by(self, box: [Span], count: Int, total: Int) -> Bool {
  any earlier in @answers {
    not earlier.is_outdated
      and earlier.is_contradicted_by(box, count)
      and 100 * (earlier.count - count).abs() > total
  }
}

// What an answer becomes once `change` records have been added to `box`.
pub spec fn Answer.after_write(self, box: [Span], change: Int) -> Answer {
  if @is_outdated or disjoint(@box, box) { return self }
  if encloses(@box, box) and 0 <= @count + change <= max_records {
    Answer { ..self, count: @count + change }
  } else {
    Answer { ..self, is_outdated: true }
  }
}

// What an answer becomes once the table is known to have `size` records, if it is.
pub spec fn Answer.given_size(self, domain: [Span], size: Int?) -> Answer {
  Answer { ..self, is_outdated: @is_outdated or is_ruled_out(@box, @count, domain, size) }
}

pub spec fn is_ruled_out(box: [Span], count: Int, domain: [Span], size: Int?) -> Bool {
  size is some(rows) and (count > rows or (encloses(box, domain) and count != rows))
}

// Says whether a table of `size` records could have `count` in `box`.
pub fn fits_size(box: [Span], count: Int, domain: [Span], size: Int) -> Bool {
  require box.size == domain.size
  claim result == not is_ruled_out(box, count, domain, size)

  if boxes.contains(box, domain) { count == size } else { count <= size }
}

pub fn History.record(edit self, take answer: Answer) {
  proved require @has_dimensions(answer.box.size)
  claim @follows(old self, old answer)
  claim every domain: List<Span> {
    if (old self).is_within(domain) and (old answer).is_within(domain) { @is_within(domain) }
  }

  spec forgotten = if old @answers.size == old @capacity { 1 } else { 0 }
  claim every at in 0..@answers.size - 1 {
    @answers[at].predicted_now == (old @answers)[at + forgotten].predicted_now
  }

  if @answers.size == @capacity { keep_overestimate(edit @overestimates, @answers.remove(0)) }
  for edit earlier in @answers { earlier.is_outdated = not earlier.still_holds(after: answer) }

  @answers.push(answer)
}

fn keep_overestimate(edit kept: List<Overestimate>, take forgotten: Answer) {
  Answer { box, count, found, predicted, .. } = take forgotten
  if edit kept.first_where(overestimate => overestimate.box == box) is some(same) {
    same.count = count
    return
  }

  if predicted > found {
    kept.push(Overestimate { box, count, excess: predicted - found })
  }

  if kept.size > most_overestimates
      and kept.find_min_by(overestimate => overestimate.excess) is some(least) {
    _ = kept.swap_remove(least)
  }
}

// Compares a wrong prediction with the last answer for its box. That answer may be outdated, since
// a write doesn't give back what it took from the total.
pub fn History.repeat_of(self, answer: Answer) -> Repeat {
  last_count = @answers.last_where(earlier => earlier.box == answer.box)?.count
    else @overestimates.first_where(earlier => earlier.box == answer.box)?.count
    else return repeats.first_time
  Repeat.new(answer.predicted, answer.count, earlier: last_count)
}

// Brings the answers up to date with a write. `change` is negative for a delete.
pub fn History.apply_write(edit self, box: [Span], change: Int) {
  proved require @has_dimensions(box.size) and has_points(box)
  proved require -max_records <= change <= max_records
  claim @capacity == old @capacity and @answers.size == old @answers.size
  claim every at, answer in @answers { answer == (old @answers)[at].after_write(box, change) }

  for edit answer in @answers {
    if answer.is_outdated or boxes.are_apart(answer.box, box) { continue }
    moved = answer.count + change
    if boxes.contains(answer.box, box) and 0 <= moved <= max_records {
      answer.count = moved
    } else {
      answer.is_outdated = true
    }
  }
}

// Outdates the answers that a table of `size` records rules out.
pub fn History.apply_size(edit self, domain: [Span], size: Int) {
  proved require @has_dimensions(domain.size)
  claim @capacity == old @capacity and @answers.size == old @answers.size
  claim every at, answer in @answers { answer == (old @answers)[at].given_size(domain, size) }

  for edit answer in @answers {
    if not fits_size(answer.box, answer.count, domain, size) { answer.is_outdated = true }
  }
}

// This has to be called whenever the buckets change.
pub fn History.predict_again(edit self, tree: Tree) {
  proved require @has_dimensions(tree.domain().size)
  claim @is_current(tree) and @remembers_same(old self)

  for edit answer in @answers {
    if not answer.is_outdated { answer.predicted_now = tree.predict(answer.box) }
  }
}

// Returns the answers that aren't outdated, and won't be once `after` is recorded.
pub fn History.still_holding(self, after: Answer) -> List<Answer> {
  proved require @has_dimensions(after.box.size)
  claim result.sum(answer => answer.count) <= @total_count()

  @answers.filter(answer => answer.still_holds(after))
}

// Says whether a new answer shows that the table has changed. `total` is as it stood before.
pub fn History.shows_change(self, answer: Answer, total: Int) -> Bool {
  proved require @has_dimensions(answer.box.size) and total >= 0
  claim result == @is_upset_by(answer.box, answer.count, total)

  @answers.any(earlier => {
    not earlier.is_outdated
      and (earlier.count - answer.count).abs() > total / 100
      and not earlier.still_holds(after: answer)
  })
}

fn Answer.still_holds(self, after: Answer) -> Bool {
  require @box.size == after.box.size

  not (@is_outdated or @rules_out(after) or after.rules_out(self))
}

// A box can't have more records than one around it.
fn Answer.rules_out(self, inner: Answer) -> Bool {
  require @box.size == inner.box.size

  inner.count > @count and boxes.contains(@box, inner.box)
}

// Counts the answers that bear on a box. Each counts as the volume that's in both boxes, over the
// volume that's in either, which is 1 for the same box and 0 for one that's apart, times its fit.
pub fn History.support(self, box: [Span]) -> F64 {
  proved require @has_dimensions(box.size)

  box_volume = boxes.volume_of(box)
  @answers.sum(answer => {
    if answer.is_outdated or boxes.are_apart(answer.box, box) { return 0.0 }
    shared = boxes.shared_volume(answer.box, box)
    shared.fraction_of(boxes.volume_of(answer.box).plus(box_volume).minus(shared)) * answer.fit()
  })
}

// Says how well the buckets agree with an answer, from near 0 up to 1. A count of 0 is treated
// as 1.
fn Answer.fit(self) -> F64 {
  count = max(@count, 1)
  predicted = max(@predicted_now, 1)
  F64(min(count, predicted)) / F64(max(count, predicted))
}

pub fn History.recent_error(self) -> RecentError? {
  factors = @answers.map(answer => answer.error_factor())
  worst_factor = try factors.max_by(factor => factor)
  size = F64(@answers.size)
  RecentError {
    answers: @answers.size,
    mean_records: @answers.sum(answer => F64((answer.predicted - answer.found).abs())) / size,
    typical_factor: (factors.sum(factor => factor.ln()) / size).exp(),
    worst_factor,
  }
}

fn Answer.error_factor(self) -> F64 {
  found = F64(max(@found, 1))
  predicted = F64(max(@predicted, 1))
  max(found, predicted) / min(found, predicted)
}
