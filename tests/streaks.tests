// Checks rows that are inserted one at a time into a full histogram.

import histogram { Histogram, Span }
import random
import ../demo/sample { Sample }
import ./examples { expect_within, line }

// Has a full budget, with 59,500 records at 0 to 999 and none at 1,000 to 9,999.
fn full() -> Histogram {
  var histogram = Histogram.new(line(0, 9999), budget: 100)
  for at in 0..100 { histogram.learn(line(10 * at, 10 * at + 9), 100 + 10 * at) }
  histogram
}

test "rows that are inserted one at a time end up where they were put" {
  (low, high, rows_each) = each((1000, 1099, 100), (5000, 5000, 10_000), (1000, 1999, 1))
  var histogram = full()
  for day in low..=high {
    for _ in 0..rows_each { histogram.insert(line(day, day), 1) }
  }

  rows = (high - low + 1) * rows_each
  expect histogram.total() == 59_500 + rows
  expect_within(histogram, line(low, high), rows, percent: 10)
  expect_within(histogram, line(0, 999), 59_500, percent: 1)
}

fn box_around(rows: [List<Int>]) -> List<Span> {
  List.filled_by(rows[0].size, axis => {
    values = rows.map(row => row[axis]).sorted()
    Span { low: values[0], high: values[values.size - 1] }
  })
}

fn insert_each(edit histogram: Histogram, rows: [List<Int>]) {
  for row in rows { histogram.insert(box_around([row]), 1) }
}

// How the rows of a part follow each other. Days rise in the first column, and are anywhere in the
// others.
type Order = one_point | anywhere | rising | falling | days | every_tenth_day

// Returns rows that are within 60 of `corner` in each column.
fn draw_rows(edit rng: random.Rng, corner: [Int], count: Size) -> List<List<Int>> {
  order = Order.all[rng.below(Order.all.size)]
  List.filled_by(count, at => {
    along = 60 * at / count
    List.filled_by(
      corner.size,
      axis => corner[axis] + match order {
        :one_point => 0
        :anywhere => rng.below(60)
        :rising => along
        :falling => 59 - along
        :days => if axis == 0 { along } else { rng.below(60) }
        :every_tenth_day => if axis == 0 { along - along % 10 } else { rng.below(60) }
      },
    )
  })
}

// The seeds are fixed because this isn't a law. Rows that are only just worth a bucket together
// can miss it.
test "rows in one small part end up about where one insert of them all would put them" {
  set_time_limit(120s)
  var rng = random.new(each(0..100))
  var sample = Sample.new(columns: rng.between(1, 4), rows: 2000, seed: rng.below(1000))
  var by_rows = Histogram.new(sample.domain, budget: rng.between(5, 40), memory: 4)
  if rng.chance(0.5) { by_rows.set_size(2000) } else { by_rows.learn(sample.domain, 2000) }
  for _ in 0..60 {
    search = sample.next_search()
    by_rows.learn(search, sample.count(search))
  }

  // Earlier rows, whether scattered or in another part, mustn't get in the way.
  for _ in 0..[0, 1, 50][rng.below(3)] { by_rows.insert(sample.next_row(), 1) }
  for _ in 0..2 {
    corner = sample.domain.map(_ => rng.below(940))
    rows = draw_rows(edit rng, corner, count: 1000)
    var together = copy by_rows
    together.insert(box_around(rows), rows.size)
    insert_each(edit by_rows, rows)

    expect by_rows.predict(box_around(rows)).count >= together.predict(box_around(rows)).count - 100
    expect by_rows.total() == together.total()
  }
}
