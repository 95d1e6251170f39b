// Times a full histogram at several sizes, and reports how well it predicts.

import histogram { Histogram, Span }
import ../demo/sample { Sample }

const rows = 20_000
const searches = 1_000

// Each coordinate is multiplied by `scale`. A large one makes volumes that don't fit in 128 bits.
fn measure(columns: Size, budget: Int, scale: Int = 1, is_size_known: Bool = false) {
  var sample = Sample.new(columns, rows, seed: 1)
  stream = List.filled_by(2 * searches, _ => {
    box = sample.next_search()
    (scaled(box, scale), sample.count(box))
  })

  var histogram = Histogram.new(scaled(sample.domain, scale), budget, memory: 128)
  histogram.learn(scaled(sample.domain, scale), rows)
  if is_size_known { histogram.set_size(rows) }
  for (box, count) in stream[..searches] { histogram.learn(box, count) }

  predicting = Clock.monotonic()
  missed = stream[searches..].sum(((box, count)) => (histogram.predict(box).count - count).abs())
  learning = Clock.monotonic()
  for (box, count) in stream[searches..] { histogram.learn(box, count) }
  end = Clock.monotonic()

  found = stream[searches..].sum(((_, count)) => count)
  error = (100.0 * F64(missed) / F64(found)).to_fixed(1)
  times = "predict {(learning - predicting) / searches}, learn {(end - learning) / searches}"
  size = if is_size_known { ", known size" } else { "" }
  Console.print("{columns} columns, scale {scale}, budget {budget}{size}: {times}, error {error}%")

  rows_to_write = List.filled_by(searches / 2, _ => scaled(sample.next_row(), scale))
  measure_writes("a row", histogram, rows_to_write, count: 1)
  measure_writes("a box", histogram, stream[..searches / 2].map(((box, _)) => box), count: 100)
  measure_widening(histogram)
}

// Times an insert and a delete in each box.
fn measure_writes(name: Str, take histogram: Histogram, boxes: [List<Span>], count: Int) {
  start = Clock.monotonic()
  for box in boxes {
    histogram.insert(box, count)
    histogram.delete(box, count)
  }

  Console.print("  write to {name} {(Clock.monotonic() - start) / (2 * boxes.size)}")
}

// Times widening a full histogram, and asking to for a box that's already within the domain.
fn measure_widening(histogram: Histogram) {
  domain = histogram.buckets()[0].box
  beyond = domain.map(span => Span { low: span.high + 1, high: span.high + 1 })
  var copies = List.filled(100, histogram)
  start = Clock.monotonic()
  for edit widened in copies { widened.widen(beyond) }
  again = Clock.monotonic()
  for edit widened in copies { widened.widen(beyond) }
  end = Clock.monotonic()
  Console.print("  widen {(again - start) / copies.size}, and again {(end - again) / copies.size}")
}

// Lookups by key make many siblings that are all alike, which is the hardest case for merging.
fn measure_lookups(budget: Int) {
  var histogram = Histogram.new([Span { low: 0 }], budget)
  for key in 0..budget { histogram.learn([Span { low: key * 10, high: key * 10 }], 1) }

  start = Clock.monotonic()
  for key in budget..budget + searches {
    histogram.learn([Span { low: key * 10, high: key * 10 }], 1)
  }

  Console.print("lookups, budget {budget}: learn {(Clock.monotonic() - start) / searches}")
}

// A box that crosses every bucket of a full histogram needs about as many merges as the budget.
fn measure_crossing(budget: Int) {
  var histogram = Histogram.new([Span { low: 0 }, Span { low: 0 }], budget)
  for key in 1..budget {
    histogram.learn([Span { low: key * 10, high: key * 10 + 4 }, Span {}], 1_000)
  }

  box = [Span {}, Span { low: 500, high: 600 }]
  var written = copy histogram
  start = Clock.monotonic()
  histogram.learn(box, 10_000_000)
  inserting = Clock.monotonic()
  written.insert(box, 10_000_000)
  times = "learn {inserting - start}, insert {Clock.monotonic() - inserting}"
  Console.print("one crossing box, budget {budget}: {times}")
}

fn scaled(box: [Span], scale: Int) -> List<Span> {
  box.map(span => Span { low: span.low * scale, high: (span.high + 1) * scale - 1 })
}

fn main() {
  measure(columns: 2, budget: 100)
  measure(columns: 4, budget: 100)
  measure(columns: 8, budget: 100)
  for columns in [2, 4, 8] { measure(columns, budget: 100, is_size_known: true) }
  measure(columns: 4, budget: 100, scale: 1 << 50)
  measure(columns: 2, budget: 1_000)
  measure(columns: 4, budget: 1_000)
  measure_lookups(budget: 1_000)
  for budget in [100, 300, 1_000] { measure_crossing(budget) }
}
