// Checks how rows that are inserted one at a time into a full histogram come to have a bucket.

import histogram { CountError, Histogram, Span }
import random
import ../demo/sample { Sample }
import ./helpers { expect_within, full, full_and_uneven, line, point, teach_ten_ranges }

test "rows that are inserted one at a time end up where they were put" {
  (low, high, rows_each) = each((1000, 1099, 100), (5000, 5000, 10_000), (1000, 1999, 1))
  var histogram = full()
  for day in low..=high {
    for _ in 0..rows_each { histogram.insert(point(day), 1) }
  }

  rows = (high - low + 1) * rows_each
  expect histogram.total() == 59_500 + rows
  expect_within(histogram, line(low, high), rows, percent: 10)
  expect_within(histogram, line(0, 999), 59_500, percent: 1)
}

fn box_around(rows: [List<Int>]) -> List<Span> {
  List.filled_by(rows[0].size, axis => {
    values = rows.map(row => row[axis]).sorted()
    Span { low: values[0], high: values[values.size - 1] }
  })
}

fn insert_each(edit histogram: Histogram, rows: [List<Int>]) {
  for row in rows { histogram.insert(row.flat_map(at => point(at)), 1) }
}

// How the rows of an area follow each other. Days rise in the first column, and are anywhere in the
// others.
type Order = one_point | anywhere | rising | falling | days | every_tenth_day

// Returns rows that are within 60 of `corner` in each column.
fn draw_rows(edit rng: random.Rng, corner: [Int], order: Order, count: Size) -> List<List<Int>> {
  List.filled_by(count, at => {
    along = 60 * at / count
    List.filled_by(
      corner.size,
      axis => corner[axis] + match order {
        :one_point => 0
        :anywhere => rng.below(60)
        :rising => along
        :falling => 59 - along
        :days => if axis == 0 { along } else { rng.below(60) }
        :every_tenth_day => if axis == 0 { along - along % 10 } else { rng.below(60) }
      },
    )
  })
}

// Returns a full histogram of a table, and the table.
fn draw_trained(edit rng: random.Rng) -> (Histogram, Sample) {
  var sample = Sample.new(columns: rng.between(1, 4), rows: 2000, seed: rng.below(1000))
  var histogram = Histogram.new(sample.domain, budget: rng.between(5, 40), memory: 4)
  if rng.chance(0.5) { histogram.set_size(2000) } else { histogram.learn(sample.domain, 2000) }
  for _ in 0..60 {
    search = sample.next_search()
    histogram.learn(search, sample.count(search))
  }

  (histogram, sample)
}

// Inserts 1,000 rows singly, and returns how many fewer are in their box than after one insert.
fn shortfall(edit histogram: Histogram, edit rng: random.Rng, order: Order) -> Int {
  corner = histogram.buckets()[0].box.map(_ => rng.below(940))
  rows = draw_rows(edit rng, corner, order, count: 1000)
  var together = copy histogram
  together.insert(box_around(rows), rows.size)
  insert_each(edit histogram, rows)

  expect histogram.total() == together.total()
  together.predict(box_around(rows)).count - histogram.predict(box_around(rows)).count
}

// The seeds are fixed because this isn't a law. Rows that are only just worth a bucket together
// can miss it.
test "rows in one small area end up about where one insert of them all would put them" {
  set_time_limit(120s)
  order = each(Order.one_point, :anywhere, :rising, :falling, :days)
  var rng = random.new(each(0..30))
  var histogram = draw_trained(edit rng).0
  expect shortfall(edit histogram, edit rng, order) <= 100
}

// README.md gives the two causes of the misses: an earlier row just beside the area, and days with
// gaps between them that are each just worth a bucket.
test "earlier rows and gaps seldom keep an area's rows from their place" {
  set_time_limit(120s)
  var shortfalls = List<Int>()
  for seed in 0..100 {
    var rng = random.new(seed)
    trained = draw_trained(edit rng)
    var histogram = trained.0, sample = trained.1
    for _ in 0..[0, 1, 50][rng.below(3)] { histogram.insert(sample.next_row(), 1) }
    for _ in 0..2 {
      order = Order.all[rng.below(Order.all.size)]
      shortfalls.push(shortfall(edit histogram, edit rng, order))
    }
  }

  expect shortfalls.count(missing => missing > 100) <= shortfalls.size / 20
  expect shortfalls.sum() <= 25 * shortfalls.size
}

type Elsewhere = search | delete | same_size

test "calls about other places don't keep rows from their own" {
  between = each(Elsewhere.all)
  var histogram = full_and_uneven(others: each(0, 900))
  for row in 0..2000 {
    histogram.insert(point(5000 + row * 37 % 100), 1)
    match between {
      :search => histogram.learn(line(0, 99), 5000 + row % 2)
      :delete => histogram.delete(point(950), 1)
      :same_size => histogram.set_size(histogram.total())
    }
  }

  expect_within(histogram, line(5000, 5099), 2000, percent: 10)
}

test "rows that are updated in place aren't gathered as if they were new" {
  stride = each(0, 1, 5)
  var histogram = full_and_uneven(others: 3000)
  before = histogram.predict(line(5000, 5999)).count
  for row in 0..2000 {
    place = point(5000 + row * stride % 1000)
    histogram.delete(place, 1)
    histogram.insert(place, 1)
  }

  expect_within(histogram, line(5000, 5999), before, percent: 1)
}

test "rows that were joined to the day before aren't gathered as if they'd been spread" {
  var histogram = full_and_uneven(others: 0)
  histogram.insert(line(2000, 2999), 10_000)
  for day in 3000..3100 {
    histogram.insert(point(day), 10)
    histogram.delete(point(950), 1)
  }

  expect_within(histogram, line(3000, 3099), 1000, percent: 5)
}

test "rows that a search no longer finds aren't gathered later" {
  var histogram = full_and_uneven(others: 900)
  for _ in 0..400 { histogram.insert(point(5000), 1) }
  histogram.learn(line(4000, 5999), 200)
  for _ in 0..200 { histogram.insert(point(5000), 1) }
  expect histogram.predict(point(5000)).count <= 201
}

test "rows in a busy key or range don't keep a new area's rows from their place" {
  busy = each(point(20), line(20, 29))
  var histogram = full()
  histogram.learn(busy, 3000)
  for row in 0..1000 {
    histogram.insert(point(busy[0].low + row % (busy[0].high - busy[0].low + 1)), 1)
    histogram.insert(point(7000 + row * 37 % 100), 1)
  }

  expect histogram.predict(busy).count == 4000
  expect_within(histogram, line(7000, 7099), 1000, percent: 5)
}

test "rows in a band across many buckets end up in the band" {
  rows_each = each(1, 30)
  var histogram = Histogram.new(line(0, 999) + line(0, 999), budget: 100, memory: 4)
  for at in 0..99 {
    histogram.learn(line(10 * at, 10 * at + 9) + line(0, 999), 5000 + 50 * at)
  }

  band = line(100, 399) + line(500, 509)
  before = histogram.predict(band).count
  for row in 0..3000 / rows_each {
    place = point(100 + row * 137 % 300) + point(500 + row / 7 % 10)
    histogram.insert(if rows_each == 1 { place[..] } else { band[..] }, rows_each)
  }

  expect_within(histogram, band, before + 3000, percent: 3)
}

// The first rows keep a bucket each, since those that they replace have almost no records.
test "an area's rows end up in it, even if its first rows each took a bucket" {
  set_time_limit(120s)
  columns = each(2, 4, 8)
  others = each(1, 10)
  var histogram = Histogram.new(List.filled(columns, line(0, 9999)[0]), budget: 100, memory: 4)
  for at in 0..100 {
    histogram.learn(List.filled(columns, line(10 * at, 10 * at + 9)[0]), others * (1 + at % 2))
  }

  var rng = random.new(1)
  rows = draw_rows(edit rng, List.filled(columns, 5000), :anywhere, count: 500)
  insert_each(edit histogram, rows)
  expect_within(histogram, box_around(rows), 500, percent: 10)
}

// Has a full budget and 104,000 records, with one at each point from 1,000 to 9,999.
fn full_and_wide() -> Histogram {
  var histogram = Histogram.new(line(0, 19_999), budget: 12, memory: 1)
  histogram.learn(line(1000, 9999), 9000)
  teach_ten_ranges(edit histogram)
  expect histogram.buckets().size == 12 and histogram.total() == 104_000
  histogram
}

// Inserts 400 rows at 5,000, makes a call, and inserts 400 more. Returns the prediction for 5,000.
// 400 rows aren't worth a bucket, but 800 are.
fn two_loads_around(call: fn(edit Histogram)) -> Int {
  var histogram = full_and_wide()
  for _ in 0..400 { histogram.insert(point(5000), 1) }
  call(edit histogram)
  for _ in 0..400 { histogram.insert(point(5000), 1) }
  histogram.predict(point(5000)).count
}

test "a call that changes nothing doesn't restart the count of rows" {
  key = point(5000)
  expect two_loads_around(histogram => histogram.set_size(104_400)) == 801
  expect two_loads_around(histogram => histogram.widen(point(5))) == 801
  expect two_loads_around(histogram => histogram.set_budget(12)) == 801
  expect two_loads_around(histogram => {
    expect histogram.learn(key, -1) fails CountError.negative
  }) == 801

  expect two_loads_around(histogram => histogram.delete(key, 0)) == 801
  expect two_loads_around(histogram => histogram.learn(key, 1)) == 801
}

test "a new size, a widening and a budget that merges restart the count of rows" {
  expect two_loads_around(histogram => histogram.set_size(104_401)) == 1
  expect two_loads_around(histogram => histogram.widen(point(20_000))) == 1
  expect two_loads_around(histogram => histogram.set_budget(11)) == 1
}

test "rows are only gathered if they're within a quarter of the domain" {
  (width, predicted) = each((4800, 10_800), (5400, 9000))
  var histogram = full_and_wide()
  for row in 0..6000 { histogram.insert(point(1000 + 137 * row % width), 1) }

  expect histogram.predict(line(1000, 999 + width)).count == predicted
  expect histogram.total() == 110_000
}

test "a bucket of gathered rows is widened for the next ones, and an answer's isn't" {
  (is_taught, in_large, in_small) = each((false, 1200, 533), (true, 800, 800))
  small = line(5000, 5079) + line(5000, 5079)
  large = line(5000, 5119) + line(5000, 5119)
  var histogram = Histogram.new(line(0, 9999) + line(0, 9999), budget: 11, memory: 1)
  teach_ten_ranges(edit histogram, rest: line(0, 9999))
  if is_taught { histogram.learn(small, 800) }

  first = if is_taught { 5080 } else { 5000 }
  for x in first..=5119 {
    for _ in 0..10 { histogram.insert(point(x) + point(x), 1) }
  }

  expect histogram.predict(large).count == in_large
  expect histogram.predict(small).count == in_small
  expect histogram.total() == 96_200
}
