// Huge domains, slivers and counts, where floats and 128 bits both run out.

import histogram { CountError, Histogram, Span, max_records }

type Count = Int where 0 <= it <= max_records
type OrdinaryCount = Int where 0 <= it <= 1_000_000_000_000
type SmallBudget = Int where 1 <= it <= 20
type Edge = Int where 0 <= it <= 7

const edges = [
  Int.min_value(),
  Int.min_value() + 1,
  -1,
  0,
  1,
  1 << 60,
  Int.max_value() - 1,
  Int.max_value(),
]

const everything: List<Span> = [Span {}, Span {}, Span {}]

data Corners { ends: [(Edge, Edge); 3] }

fn Corners.box(self) -> List<Span> {
  @ends.map(((a, b)) => Span { low: edges[min(a, b)], high: edges[max(a, b)] })
}

test "no record goes missing, whatever the sizes" (
  budget: SmallBudget,
  stream: List<(Corners, Count)>,
) {
  var histogram = Histogram.new(everything, budget)
  for (corners, count) in stream {
    before = copy histogram
    histogram.learn(corners.box(), count) catch CountError(:too_many_records) {
      expect histogram.buckets() == before.buckets()
      expect histogram.recent_error() == before.recent_error()
    }

    expect histogram.predict(everything).count == histogram.total()

    // The two halves are rounded separately.
    left = histogram.predict([Span { high: 0 }, Span {}, Span {}]).count
    right = histogram.predict([Span { low: 1 }, Span {}, Span {}]).count
    expect F64((left + right - histogram.total()).abs()) <= 1.0 + 1e-14 * F64(histogram.total())
  }
}

test "while there's room, an answer is learned exactly, even for a sliver" (
  stream: List<(Corners, OrdinaryCount)>,
) {
  var histogram = Histogram.new(everything, budget: 10_000, memory: 4)
  for (corners, count) in stream {
    histogram.learn(corners.box(), count)
    expect histogram.predict(corners.box()).count == count
  }
}

test "while there's room, an answer is learned exactly under a known size too" (
  size: OrdinaryCount,
  stream: List<(Corners, OrdinaryCount)>,
) {
  var histogram = Histogram.new(everything, budget: 10_000, memory: 4)
  histogram.set_size(size)
  for (corners, drawn) in stream {
    count = if corners.box() == everything { size } else { drawn % (size + 1) }
    histogram.learn(corners.box(), count)
    expect histogram.predict(corners.box()).count == count
  }
}

test "while there's room, a write moves its box's prediction, even for a sliver" (
  stream: List<(Corners, OrdinaryCount, Bool)>,
) {
  var histogram = Histogram.new(everything, budget: 10_000)
  for (corners, count, is_delete) in stream {
    box = corners.box()
    predicted = histogram.predict(box).count
    change = if is_delete { -min(count, histogram.total()) } else { count }
    if is_delete { histogram.delete(box, -change) } else { histogram.insert(box, change) }
    expect (histogram.predict(box).count - max(predicted + change, 0)).abs() <= 1
  }
}

test "any box can be predicted" (stream: List<(Corners, OrdinaryCount)>, probe: [Span; 3]) {
  var histogram = Histogram.new(everything, budget: 8)
  for (corners, count) in stream { histogram.learn(corners.box(), count) }

  prediction = histogram.predict(probe)
  expect 0 <= prediction.count <= histogram.total()
  expect 0.0 <= prediction.support <= F64(stream.size)
}

// With a memory of 1, all the support is from the last answer.
test "an answer only counts in full if its count is what's now predicted" (
  budgets: (SmallBudget, SmallBudget),
  stream: List<(Corners, Count)>,
) {
  var histogram = Histogram.new(everything, budgets.0, memory: 1)
  for (corners, count) in stream {
    histogram.learn(corners.box(), count) catch CountError(:too_many_records) { continue }
    for budget in [budgets.1, budgets.0] {
      prediction = histogram.predict(corners.box())
      expect 0.0 < prediction.support <= 1.0
      expect (prediction.support == 1.0) == (max(prediction.count, 1) == max(count, 1))
      histogram.set_budget(budget)
    }
  }
}

test "the largest domain holds the largest count in one point" {
  domain = List.filled(15, Span {})
  point = List.filled(15, Span { low: 7, high: 7 })
  var histogram = Histogram.new(domain, budget: 2)
  histogram.learn(domain, max_records)
  histogram.learn(point, max_records)
  expect histogram.predict(point).count == max_records
  expect histogram.predict(List.filled(15, Span { low: 8 })).count == 0

  histogram.set_budget(1)
  expect histogram.total() == max_records
}
