import ./grid { Corners, points, rectangle }

test "boxes behave as their sets of points do" (first: Corners, second: Corners) {
  a = first.box()
  b = second.box()
  shared = points(a).intersection(points(b))

  expect points(intersection(a, b)) == shared
  expect is_empty(intersection(a, b)) == shared.is_empty()
  expect shared_volume(a, b) == :small(shared.size)
  expect are_apart(a, b) == shared.is_empty()
  expect contains(a, b) == points(a).has_all(points(b))
  expect cross(a, b) == (0 < shared.size < min(points(a).size, points(b).size))
}

test "a box includes its edges" {
  expect volume_of(rectangle(3, 3, 5, 5)) == :small(1)
  expect cross(rectangle(0, 3, 0, 3), rectangle(3, 5, 3, 5))
  expect are_apart(rectangle(0, 3, 0, 3), rectangle(4, 5, 0, 3))
}

test "open spans have every Int" {
  expect volume_of([Span {}]) == :small(1 << 64)
  expect volume_of([Span {}, Span {}, Span {}]).to_float() == 2.0.powi(192)
}

test "a cut divides a box, and leaves one piece clear" (first: Corners, second: Corners) {
  if not cross(first.box(), second.box()) { return }
  (clear, rest) = cut_around(first.box(), second.box())
  expect not is_empty(clear) and are_apart(clear, second.box()) and are_apart(clear, rest)
  expect points(clear).union(points(rest)) == points(first.box())
}

test "a cut keeps as much clear as it can" {
  expect cut_around(rectangle(0, 7, 0, 7), rectangle(6, 9, 2, 9))
    == (rectangle(0, 5, 0, 7), rectangle(6, 7, 0, 7))
}

expect hull(rectangle(0, 1, 4, 5), rectangle(3, 6, 2, 2)) == rectangle(0, 6, 2, 5)
expect space_between(rectangle(0, 1, 4, 5), rectangle(3, 6, 2, 2)) == 20.0
expect space_between([Span { high: -1 }], [Span { low: 0 }]) == 0.0
