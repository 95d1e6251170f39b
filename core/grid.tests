// A world of 8 by 8 points, which is small enough for tests to visit each one.

import ./boxes { Span }

pub type Coordinate = Int where 0 <= it <= 7

// Two opposite corners, in either order.
pub data Corners { x1: Coordinate, x2: Coordinate, y1: Coordinate, y2: Coordinate }

pub fn Corners.box(self) -> List<Span> {
  rectangle(min(@x1, @x2), max(@x1, @x2), min(@y1, @y2), max(@y1, @y2))
}

pub fn rectangle(left: Int, right: Int, bottom: Int, top: Int) -> List<Span> {
  [Span { low: left, high: right }, Span { low: bottom, high: top }]
}

pub fn whole() -> List<Span> { rectangle(0, 7, 0, 7) }

pub fn points(box: [Span]) -> Set<(Int, Int)> {
  var found = Set<(Int, Int)>()
  for x in box[0].low..=box[0].high {
    for y in box[1].low..=box[1].high { found.add((x, y)) }
  }

  found
}
