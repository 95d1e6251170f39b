// An estimate and a refit's change are clamped as they become whole numbers, since the prover can't
// follow floats. This checks that those clamps have nothing to hide, such as a NaN.

import ./merging
import ./repeats
import ./teaching

type Edge = Int where 0 <= it <= 5
type Scale = Int where 0 <= it <= 53
type SmallBudget = Int where 1 <= it <= 12

const edges = [Int.min_value(), -1, 0, 1, Int.max_value() - 1, Int.max_value()]

// A domain of 15 columns has nearly the most points that are allowed.
const columns = 15

// The columns take turns at three spans, so a box can be anything from one point to the domain.
data Corners { ends: [(Edge, Edge); 3] }

fn Corners.box(self) -> List<Span> {
  List.filled_by(columns, axis => {
    (a, b) = @ends[axis % 3]
    Span { low: edges[min(a, b)], high: edges[max(a, b)] }
  })
}

fn expect_in_range(tree: Tree, box: [Span]) {
  parts = tree.parts(box)
  expect parts.all(part => 0.0 < part.share <= 1.0)

  estimate = tree.estimate(parts)
  expect 0.0 <= estimate <= F64(tree.total())
  for is_growing in [false, true] {
    expect 0.0 <= share_inside(parts, refit_weights(tree, parts, is_growing)) <= 1.0
  }

  expect tree.buckets.all(bucket => bucket.fraction.is_finite())
}

test "floats are in range before they're clamped" (
  budget: SmallBudget,
  stream: List<(Corners, Scale)>,
  probe: Corners,
) {
  var tree = Tree.new(List.filled(columns, Span {})), answers = List<Answer>()
  for (corners, scale) in stream {
    answers.push(Answer {
      box: corners.box(),
      count: (1 << scale) - 1,
      found: (1 << scale) - 1,
      predicted: 0,
      predicted_now: 0,
    })

    teaching.teach(edit tree, corners.box(), (1 << scale) - 1, budget, repeats.first_time)
    reconcile(edit tree, answers.last_items(4)) catch TooManyRecords(_) { return }
    merging.shrink_to(edit tree, budget)

    expect_in_range(tree, probe.box())
    for answer in answers.last_items(4) { expect_in_range(tree, answer.box) }
  }
}
