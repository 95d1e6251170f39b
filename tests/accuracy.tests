// Checks that the histogram is worth having, on tables whose true counts are known.

import histogram { Histogram, Span }
import ../demo/sample { Sample }

fn train(edit histogram: Histogram, edit sample: Sample, searches: Int) {
  for _ in 0..searches {
    box = sample.next_search()
    histogram.learn(box, sample.count(box))
  }
}

// Returns the error on new searches, as a fraction of the records that they find.
fn error_of(histogram: Histogram, edit sample: Sample) -> F64 {
  var missed = 0, found = 0
  for _ in 0..200 {
    box = sample.next_search()
    count = sample.count(box)
    missed += (histogram.predict(box).count - count).abs()
    found += count
  }

  F64(missed) / F64(found)
}

test "feedback takes the error from over 60% to under 10%" {
  var sample = Sample.new(columns: each(2, 3), rows: 3000, seed: each(1, 2))
  var histogram = Histogram.new(sample.domain, budget: 50)
  histogram.learn(sample.domain, 3000)
  expect error_of(histogram, edit sample) > 0.6

  train(edit histogram, edit sample, searches: 300)
  expect error_of(histogram, edit sample) < 0.1
}

test "when the records change, the recent error shows it, and the histogram catches up" {
  var before = Sample.new(columns: 2, rows: 3000, seed: 1)
  var after = Sample.new(columns: 2, rows: 6000, seed: 2)
  var histogram = Histogram.new(before.domain, budget: 50, memory: 32)
  train(edit histogram, edit before, searches: 200)
  settled = histogram.recent_error()?.mean_records else panic("there are answers")

  train(edit histogram, edit after, searches: 10)
  expect histogram.recent_error() is some(error) and error.mean_records > 3.0 * settled

  train(edit histogram, edit after, searches: 400)
  expect error_of(histogram, edit after) < 0.1
}

test "a long run of lookups by key doesn't inflate the total" {
  var histogram = Histogram.new([Span { low: 0, high: 999_999_999 }], budget: 8)
  histogram.learn([Span {}], 10_000)
  for step in 0..2000 {
    key = step * 7_654_321 % 1_000_000_000
    histogram.learn([Span { low: key, high: key }], 1)
  }

  expect histogram.total() == 10_000
}

test "knowing the size leaves the error about as it was" {
  var sample = Sample.new(columns: each(2, 4), rows: 3000, seed: each(1, 2))
  var sized = Histogram.new(sample.domain, budget: 50), learned = copy sized, same = copy sample
  sized.set_size(3000)
  learned.learn(sample.domain, 3000)
  train(edit sized, edit sample, searches: 300)
  train(edit learned, edit same, searches: 300)
  expect error_of(sized, edit sample) < 1.25 * error_of(learned, edit same)
}

// Returns the error in the left half of a table, long after the searches have moved to the right.
fn error_where_searches_were(seed: Int, is_size_known: Bool) -> F64 {
  var sample = Sample.new(columns: 4, rows: 1000, seed)
  var histogram = Histogram.new(sample.domain, budget: 30, memory: 32)
  if is_size_known { histogram.set_size(1000) } else { histogram.learn(sample.domain, 1000) }

  searches = List.filled_by(2000, _ => sample.next_search())
  left = searches.filter(box => box[0].high < 600)
  right = searches.filter(box => box[0].low > 500)
  for box in left.first_items(200) + right { histogram.learn(box, sample.count(box)) }

  probes = left.last_items(100)
  missed = probes.sum(box => (histogram.predict(box).count - sample.count(box)).abs())
  F64(missed) / F64(probes.sum(box => sample.count(box)))
}

test "knowing the size doesn't wear away what was learned about places that are no longer searched" {
  seeds = [1, 2, 3, 4, 5, 6]
  sized = seeds.sum(seed => error_where_searches_were(seed, is_size_known: true))
  expect sized < 1.25 * seeds.sum(seed => error_where_searches_were(seed, is_size_known: false))
}
