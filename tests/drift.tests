// Checks the total over long runs with a full budget. An error in it hardly shows in the places
// that are searched, but spoils the prediction for any box that reaches beyond them.

import histogram { Histogram, Span }
import random
import ../demo/sample { Sample }
import ./helpers { Heap, count_in, line, point }

test "an answer that there's no room for doesn't add up when it's repeated" {
  var histogram = Histogram.new(line(0, 999_999), budget: 1)
  histogram.learn(line(0, 999_999), 1000)
  for _ in 0..500 { histogram.learn(point(7), 900) }
  expect histogram.total() == 1000
}

test "three answers that there's no room for don't add up when they take turns" {
  var histogram = Histogram.new(line(0, 999_999), budget: 2)
  histogram.learn(line(0, 999_999), 2700)
  for _ in 0..200 {
    histogram.learn(point(8), 0)
    histogram.learn(line(5, 6), 1700)
    histogram.learn(line(0, 9), 2700)
  }

  // The table's size is forgotten after 128 answers, and then no search covers the rest.
  expect histogram.total() < 2 * 2700
}

// The heaps and the searches are all in this 8 by 8 corner of the domain.
const corner = 8

fn draw_heaps(edit rng: random.Rng) -> List<Heap> {
  List.filled_by(3, _ => Heap {
    point: [rng.below(corner), rng.below(corner)],
    records: rng.between(1, 1000),
  })
}

fn draw_search(edit rng: random.Rng) -> List<Span> {
  List.filled_by(2, _ => {
    a = rng.below(corner)
    b = rng.below(corner)
    Span { low: min(a, b), high: max(a, b) }
  })
}

// The seeds are fixed because this isn't a law. A bucket may spread a dense answer over the rest of
// its region, and NOTES.md names a leak that's left. Those break it about once in 7,000 cases.
test "true answers that are repeated don't add up to more than they found together" {
  var rng = random.new(each(0..200))
  domain = List.filled(2, Span { low: 0, high: (64 << rng.below(20)) - 1 })
  heaps = draw_heaps(edit rng)
  searches = List.filled_by(8, _ => draw_search(edit rng))
  rows = count_in(heaps, domain)

  var histogram = Histogram.new(domain, budget: rng.between(1, 6), memory: rng.between(1, 16))
  histogram.learn(domain, rows)
  for _ in 0..30 {
    for box in searches { histogram.learn(box, count_in(heaps, box)) }
  }

  expect histogram.total() <= rows + searches.sum(box => count_in(heaps, box))
}

test "searches that never repeat don't double the total" {
  var sample = Sample.new(columns: 4, rows: 1000, seed: each(1, 2))
  domain = if each(true, false) { copy sample.domain } else { List.filled(4, Span {}) }
  var histogram = Histogram.new(domain, budget: 10, memory: 32)
  histogram.learn(domain, 1000)
  for _ in 0..2000 {
    box = sample.next_search()
    histogram.learn(box, sample.count(box))
  }

  expect 900 <= histogram.total() < 2000
}

// The last two are about what a cure for that mustn't do.
test "records that nobody searches for aren't drained" {
  var rng = random.new(each(0..50))
  heaps = draw_heaps(edit rng)
  var histogram = Histogram.new([Span {}, Span {}], budget: rng.between(1, 6), memory: 8)
  histogram.learn([Span {}, Span {}], 100_000)
  for _ in 0..500 {
    box = draw_search(edit rng)
    histogram.learn(box, count_in(heaps, box))
  }

  expect histogram.total() >= 99_000
}

test "a table that grows at one end is learned to grow, long after the budget is full" {
  var histogram = Histogram.new([Span { low: 0 }], budget: 4, memory: 4)
  for day in 0..300 { histogram.learn([Span { low: day, high: day }], 100) }
  expect histogram.total() == 30_000
}
