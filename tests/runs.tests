// Checks the run that starts when an answer shows that the table has changed. The budget is full,
// and most of the table is never searched.

import histogram { CountError, Histogram, Span, max_records }
import ./helpers { line, point, three_buckets }

// Returns the prediction for 100 to 999, which starts as 643, and the total.
fn rest_and_total_after(count: Int) -> (Int, Int) {
  var histogram = three_buckets(budget: 3)
  histogram.learn(line(20, 29), count)
  (histogram.predict(line(100, 999)).count, histogram.total())
}

test "a gain or loss that an answer shows stays where it happened" {
  expect rest_and_total_after(1200) == (643, 2000)
  expect rest_and_total_after(0) == (643, 800)
}

test "it takes more than 1% of the total to show a change" {
  expect rest_and_total_after(210) == (634, 1000)
  expect rest_and_total_after(211) == (643, 1011)
}

test "a run has as many answers as the memory holds, counting the one that starts it" {
  repeats = each(7, 8)
  var histogram = three_buckets(budget: 3)
  for _ in 0..repeats { histogram.learn(line(20, 29), 211) }
  histogram.learn(line(0, 9), 150)
  expect histogram.total() == if repeats == 7 { 1061 } else { 1011 }
}

test "a run outlasts the size" {
  (count, total) = each((211, 1050), (210, 1000))
  var histogram = three_buckets(budget: 3)
  histogram.set_size(1000)
  histogram.learn(line(20, 29), count)
  histogram.clear_size()
  histogram.learn(line(0, 9), 150)
  expect histogram.total() == total
}

test "feedback that's refused doesn't start a run" {
  var histogram = three_buckets(budget: 3)
  expect histogram.learn(line(20, 29), 1 << 53) fails CountError.too_many_records
  histogram.learn(line(0, 9), 150)
  expect histogram.total() == 1000
}

test "answers that differ by a record show no change, so they don't add up" {
  var histogram = Histogram.new(line(0, 999_999), budget: 2)
  histogram.learn(line(0, 999_999), 2700)
  for turn in 0..200 {
    histogram.learn(point(8), 0)
    histogram.learn(line(5, 6), 1700)
    histogram.learn(line(0, 9), 2700 + turn % 2)
  }

  expect histogram.total() == 2701
}

test "records that are purged don't turn up in the half that was never searched" {
  var histogram = Histogram.new(line(0, 1999), budget: 21)
  histogram.learn(line(0, 1999), 20_000)
  for _ in 0..10 {
    for at in 0..20 {
      histogram.learn(line(at * 50, at * 50 + 49), if at % 2 == 0 { 100 } else { 900 })
    }
  }

  histogram.learn(line(0, 999), 0)
  expect histogram.predict(line(1000, 1999)).count == 10_000
  expect histogram.total() == 10_000
}

type Place = Int where 0 <= it <= 5
type Small = Int where 1 <= it <= 6

type Thousands = Int where 0 <= it <= 9

// A purge is searched as one box. After either kind of change, each place is searched again.
type Change = set_to(Place, Thousands) | purge(Place, Place)

fn search_each_place(edit histogram: Histogram, rows: [Int]) {
  for place, count in rows { histogram.learn(point(place), count) }
}

test "records that nobody touches stay as they were while the others change" (
  changes: List<Change>,
) {
  var rows = [1000, 2000, 3000, 4000, 5000, 6000]
  var histogram = Histogram.new(line(0, 999), budget: 7, memory: 8)
  histogram.learn(line(0, 999), rows.sum() + 20_000)
  for _ in 0..2 { search_each_place(edit histogram, rows) }
  expect histogram.buckets().size == histogram.budget

  for change in changes {
    match change {
      :set_to(place, thousands) => rows[place] = 1000 * thousands
      :purge(a, b) => {
        for place in min(a, b)..=max(a, b) { rows[place] = 0 }
        histogram.learn(line(min(a, b), max(a, b)), 0)
      }
    }

    search_each_place(edit histogram, rows)
    expect histogram.predict(line(6, 999)).count == 20_000
    expect histogram.total() == rows.sum() + 20_000
  }
}

// The rest of this file follows runs with a plain list of every answer.
data Told { low: Int, high: Int, count: Int }

fn contradict(a: Told, b: Told) -> Bool {
  (a.low <= b.low and b.high <= a.high and b.count > a.count)
    or (b.low <= a.low and a.high <= b.high and a.count > b.count)
}

data Model { memory: Int, told: List<Told> = [], last_change: Int? = none }

// Returns true if the answer is in a run.
fn Model.tell(edit self, answer: Told, total: Int) -> Bool {
  remembered = @told.last_items(@memory)
  for at, earlier in remembered {
    if remembered[at + 1..].any(later => contradict(earlier, later)) { continue }
    if contradict(earlier, answer)
        and F64((earlier.count - answer.count).abs()) > F64(total) / 100.0 {
      @last_change = @told.size
    }
  }

  @told.push(answer)
  @last_change is some(start) and @told.size - start <= @memory
}

fn expect_total_after(edit histogram: Histogram, edit model: Model, answer: Told) {
  box = line(answer.low, answer.high)
  before = histogram.total()
  var roomy = copy histogram
  roomy.set_budget(100)
  roomy.learn(box, answer.count)

  histogram.learn(box, answer.count)
  is_in_run = model.tell(answer, before)
  has_room = roomy.buckets().size < histogram.budget
  expect histogram.total() == if is_in_run or has_room { roomy.total() } else { before }
}

// Counts are in quarters of 1% of the starting total, so they often differ by exactly 1%.
type Quarters = Int where 0 <= it <= 8

type Step =
  | learn(Place, Place, Quarters)
  | confirm(Place, Place)
  | refuse(Place)
  | ignore
  | set_budget(Small)

// This many steps can't empty the unexplored bucket, so it can make up any gain.
type Steps = List<Step> where it.size <= 40

test "a full histogram's total moves as a roomy one's does in a run, and else stays put" (
  budget: Small,
  memory: Small,
  steps: Steps,
) {
  var histogram = Histogram.new(line(0, 999_999_999), budget, memory), model = Model { memory }
  histogram.learn([Span {}], 1_000_000)
  for _ in 0..memory { histogram.learn(point(100), 0) }  // This pushes that answer out.

  for step in steps {
    match step {
      :learn(a, b, quarters) => {
        answer = Told { low: min(a, b), high: max(a, b), count: 2500 * quarters }
        expect_total_after(edit histogram, edit model, answer)
      }
      :confirm(a, b) => {
        count = histogram.predict(line(min(a, b), max(a, b))).count
        answer = Told { low: min(a, b), high: max(a, b), count }
        expect_total_after(edit histogram, edit model, answer)
      }
      :refuse(place) => {
        expect histogram.learn(point(place), max_records + 1) fails CountError.too_many_records
      }
      :ignore => histogram.learn(line(-9, -1), 0)
      :set_budget(next) => histogram.set_budget(next)
    }
  }
}
