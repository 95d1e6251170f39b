// Checks support and the recent error against a plain list of every answer, point by point, in
// three columns and with boxes that may be empty or reach outside the domain.

import histogram { CountError, Histogram, Span }

type Point = (Int, Int, Int)
type End = Int where -1 <= it <= 4
type Small = Int where 1 <= it <= 6

// Counts come from a short range, so that they're often 0, or tie, or contradict each other.
type Count = Int where 0 <= it <= 9

const first_domain: List<Span> = List.filled(3, Span { low: 0, high: 3 })

data Search { ends: [(End, End); 3] }

fn Search.box(self) -> List<Span> {
  @ends.map(((a, b)) => Span { low: min(a, b), high: max(a, b) })
}

fn clipped(histogram: Histogram, box: [Span]) -> List<Span> {
  domain = histogram.buckets()[0].box
  List.filled_by(3, axis => Span {
    low: max(box[axis].low, domain[axis].low),
    high: min(box[axis].high, domain[axis].high),
  })
}

// Returns the points of the domain that are in a box.
fn points(histogram: Histogram, box: [Span]) -> Set<Point> {
  spans = clipped(histogram, box)
  var found = Set<Point>()
  for x in spans[0].low..=spans[0].high {
    for y in spans[1].low..=spans[1].high {
      for z in spans[2].low..=spans[2].high { found.add((x, y, z)) }
    }
  }

  found
}

data Told {
  box: List<Span>,
  points: Set<Point>,
  count: Int,
  found: Int,
  predicted: Int,
  is_outdated: Bool = false,
}

fn contradict(a: Told, b: Told) -> Bool {
  (a.points.has_all(b.points) and b.count > a.count)
    or (b.points.has_all(a.points) and a.count > b.count)
}

fn plain_fit(histogram: Histogram, told: Told) -> F64 {
  ratio = F64(max(told.count, 1)) / F64(max(histogram.predict(told.box).count, 1))
  if ratio > 1.0 { 1.0 / ratio } else { ratio }
}

fn plain_support(histogram: Histogram, remembered: [Told], box: [Span]) -> F64 {
  asked = points(histogram, box)
  var support = 0.0
  for told in remembered {
    if told.is_outdated { continue }
    overlap = F64(told.points.intersection(asked).size) / F64(told.points.union(asked).size)
    support += overlap * plain_fit(histogram, told)
  }

  support
}

fn expect_recent_error(histogram: Histogram, remembered: [Told]) {
  error = histogram.recent_error() else {
    expect remembered.is_empty()
    return
  }

  var missed = 0, product = 1.0, worst = 1.0
  for told in remembered {
    missed += (told.found - told.predicted).abs()
    ratio = F64(max(told.found, 1)) / F64(max(told.predicted, 1))
    factor = if ratio < 1.0 { 1.0 / ratio } else { ratio }
    product *= factor
    worst = max(worst, factor)
  }

  expect error.answers == remembered.size
  expect error.mean_records == F64(missed) / F64(remembered.size)
  expect (error.typical_factor.powi(remembered.size) / product - 1.0).abs() < 1e-12
  expect (error.worst_factor - worst).abs() < 1e-12
}

type Step =
  | learn(Search, Count)
  | confirm(Search)
  | refuse(Search)
  | set_budget(Small)
  | insert(Search, Count)
  | delete(Search, Count)
  | set_size(Count)
  | clear_size
  | widen(Search)

fn could_have(histogram: Histogram, size: Int, searched: Set<Point>, count: Int) -> Bool {
  count == size or (count < size and searched != points(histogram, histogram.buckets()[0].box))
}

fn tell(edit histogram: Histogram, edit told: List<Told>, box: [Span], count: Int) {
  searched = points(histogram, box)
  if searched.is_empty() and count > 0 {
    expect histogram.learn(box, count) fails CountError.outside_domain
    return
  }

  if histogram.size is some(size) and not could_have(histogram, size, searched, count) {
    expect histogram.learn(box, count) fails CountError.contradicts_size
    return
  }

  predicted = histogram.predict(box).count
  histogram.learn(box, count)
  if searched.is_empty() { return }

  latest = Told { box: clipped(histogram, box), points: searched, count, found: count, predicted }
  for edit earlier in told {
    if contradict(earlier, latest) { earlier.is_outdated = true }
  }

  told.push(latest)
}

// `change` is negative for a delete.
fn write(edit histogram: Histogram, edit told: List<Told>, box: [Span], change: Int) {
  written = points(histogram, box)
  total = histogram.total()
  is_refused = (written.is_empty() and change != 0) or total + change < 0
  {
    if change < 0 { histogram.delete(box, -change) } else { histogram.insert(box, change) }
  } catch CountError(_) {
    expect is_refused
    return
  }

  expect not is_refused and histogram.total() == total + change
  if change == 0 { return }
  for edit earlier in told {
    if earlier.points.has_all(written) {
      earlier.count += change
      if earlier.count < 0 { earlier.is_outdated = true }
    } else if earlier.points.has_any(written) {
      earlier.is_outdated = true
    }
  }
}

test "support and the recent error follow from the last few answers, and the buckets" (
  memory: Small,
  steps: List<Step>,
  probe: Search,
  unordered: [(End, End); 3],
) {
  var histogram = Histogram.new(first_domain, budget: 6, memory), told = List<Told>()
  maybe_empty: List<Span> = unordered.map(((low, high)) => Span { low, high })
  for step in steps {
    match step {
      :learn(search, count) => tell(edit histogram, edit told, search.box(), count)
      :confirm(search) => {
        count = histogram.predict(search.box()).count
        tell(edit histogram, edit told, search.box(), count)
      }
      :refuse(search) => expect histogram.learn(search.box(), -1) fails CountError.negative
      :set_budget(budget) => histogram.set_budget(budget)
      :insert(search, count) => write(edit histogram, edit told, search.box(), count)
      :delete(search, count) => write(edit histogram, edit told, search.box(), -count)
      :set_size(size) => histogram.set_size(size)
      :clear_size => histogram.clear_size()
      :widen(search) => histogram.widen(search.box())
    }

    if histogram.size is some(size) {
      expect histogram.total() == size
      for edit earlier in told {
        if not could_have(histogram, size, earlier.points, earlier.count) {
          earlier.is_outdated = true
        }
      }
    }

    remembered = told.last_items(memory)
    expect_recent_error(histogram, remembered)
    for box in [probe.box(), maybe_empty, [Span {}, Span {}, Span {}]] {
      expect (histogram.predict(box).support - plain_support(histogram, remembered, box)).abs()
        < 1e-12
    }
  }
}
