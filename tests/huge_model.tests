// Checks the buckets and their predictions in three columns of any Int.
//
// That's too many points to visit. But if every box ends at one of a few edges, the domain falls
// into cells that no box divides, and those can be visited and counted exactly.

import big { Integer }
import histogram { Bucket, CountError, Histogram, Span, max_records }

// Slivers of one point lie between bands that are too wide for a float to count exactly.
const bands: List<Span> = [
  Span { high: Int.min_value() },
  Span { low: Int.min_value() + 1, high: -1 },
  Span { low: 0, high: 0 },
  Span { low: 1, high: 1_000 },
  Span { low: 1_001 },
]

type Band = Int where 0 <= it <= 4
type SmallBudget = Int where 1 <= it <= 20
type Count = Int where 0 <= it <= max_records

data Corners { ends: [(Band, Band); 3] }

fn Corners.box(self) -> List<Span> {
  @ends.map(((a, b)) => Span { low: bands[min(a, b)].low, high: bands[max(a, b)].high })
}

fn covers(outer: [Span], inner: [Span]) -> Bool {
  every axis, span in outer {
    span.low <= inner[axis].low and inner[axis].high <= span.high
  }
}

fn size_of(box: [Span]) -> Integer {
  var size = Integer.from_int(1)
  for span in box {
    size = size.mul(Integer.from_i128(i128(span.high) - span.low + 1))
  }

  size
}

data Cell { box: List<Span>, owner: Size }

// Gives each cell to the smallest bucket that has it.
fn cells_of(buckets: [Bucket]) -> List<Cell> {
  var cells = List<Cell>()
  for box in bands.flat_map(x => bands.flat_map(y => bands.map(z => [x, y, z]))) {
    var owner: Size = 0
    for at, bucket in buckets {
      if not covers(bucket.box, box) { continue }

      // The buckets that have a cell nest, and the outermost comes first.
      expect covers(buckets[owner].box, bucket.box)
      owner = at
    }

    cells.push(Cell { box, owner })
  }

  cells
}

fn expect_sound(buckets: [Bucket], cells: [Cell]) {
  expect buckets[0].box == [Span {}, Span {}, Span {}]
  for index, bucket in buckets {
    expect cells.any(cell => cell.owner == index)
    expect buckets.count(other => other.box == bucket.box) == 1
    expect bucket.parent == buckets[..index].find_last_where(other => covers(other.box, bucket.box))
  }
}

fn plain_estimate(buckets: [Bucket], cells: [Cell], box: [Span]) -> F64 {
  var own = List.filled(buckets.size, Integer.from_int(0)), inside = copy own
  for cell in cells {
    own[cell.owner] = own[cell.owner].add(size_of(cell.box))
    if covers(box, cell.box) {
      inside[cell.owner] = inside[cell.owner].add(size_of(cell.box))
    }
  }

  var estimate = 0.0
  for at, bucket in buckets {
    estimate += inside[at].mul_int(bucket.count).divide_to_float(own[at])
      else panic("no region is empty")
  }

  estimate
}

type Step =
  | learn(Corners, Count)
  | learn_few(Corners, u8)
  | set_budget(SmallBudget)
  | insert(Corners, Count)
  | delete(Corners, Count)
  | set_size(Count)
  | clear_size

fn try_to_learn(edit histogram: Histogram, box: [Span], count: Int) {
  histogram.learn(box, count) catch CountError(problem) {
    expect problem == if histogram.size is none { :too_many_records } else { :contradicts_size }
  }
}

test "buckets stay sound in a huge domain, and predictions follow from them" (
  steps: List<Step>,
  probe: Corners,
) {
  var histogram = Histogram.new([Span {}, Span {}, Span {}], budget: 20, memory: 8)
  for step in steps {
    match step {
      :learn(corners, count) => try_to_learn(edit histogram, corners.box(), count)
      :learn_few(corners, count) => try_to_learn(edit histogram, corners.box(), count)
      :set_budget(budget) => histogram.set_budget(budget)
      :insert(corners, count) => {
        histogram.insert(corners.box(), min(count, max_records - histogram.total()))
      }
      :delete(corners, count) => histogram.delete(corners.box(), min(count, histogram.total()))
      :set_size(size) => histogram.set_size(size)
      :clear_size => histogram.clear_size()
    }

    cells = cells_of(histogram.buckets())
    expect_sound(histogram.buckets(), cells)

    estimate = plain_estimate(histogram.buckets(), cells, probe.box())
    expect (F64(histogram.predict(probe.box()).count) - estimate).abs() <= 0.5 + 1e-14 * estimate
  }
}

fn hull(a: [Span], b: [Span]) -> List<Span> {
  List.filled_by(3, axis => Span {
    low: min(a[axis].low, b[axis].low),
    high: max(a[axis].high, b[axis].high),
  })
}

test "a huge domain can be widened by a sliver, or a sliver to a huge domain" (
  budget: SmallBudget,
  start: Corners,
  stream: List<(Corners, u32)>,
  probe: Corners,
) {
  var domain = start.box(), histogram = Histogram.new(domain, budget, memory: 8)
  for (corners, count) in stream {
    before = copy histogram
    domain = hull(domain, corners.box())
    histogram.widen(corners.box())
    expect histogram.buckets()[0].box == domain and histogram.total() == before.total()
    if before.buckets().size < budget {
      expect histogram.predict(probe.box()).count == before.predict(probe.box()).count
    }

    histogram.insert(corners.box(), count)
  }

  histogram.widen([Span {}, Span {}, Span {}])
  cells = cells_of(histogram.buckets())
  expect_sound(histogram.buckets(), cells)

  estimate = plain_estimate(histogram.buckets(), cells, probe.box())
  expect (F64(histogram.predict(probe.box()).count) - estimate).abs() <= 0.5 + 1e-14 * estimate
}
