// A made-up table and searches of it, which stand in for a database and its users.

import histogram { Span }
import random

// Every column runs from 0 to this.
pub const top = 999

pub type Sample { pub readonly domain: List<Span>, rows: List<List<Int>>, rng: random.Rng }

// Nine rows in ten are in one of a few clusters, and the rest are anywhere.
pub fn Sample.new(columns: Size, rows: Size, seed: Int) -> Sample {
  var rng = random.new(seed)
  centers = List.filled_by(6, _ => List.filled_by(columns, _ => F64(rng.between(100, top - 100))))
  var made = List<List<Int>>()
  for _ in 0..rows {
    center = centers[rng.below(centers.size)]
    is_stray = rng.chance(0.1)
    made.push(center.map(middle => {
      if is_stray { return rng.below(top + 1) }
      (middle + 40.0 * rng.normal()).to_int_clamped(0, top)
    }))
  }

  Sample { domain: List.filled(columns, Span { low: 0, high: top }), rows: made, rng }
}

// People search where the data is, so each box is around some row.
pub fn Sample.next_search(edit self) -> List<Span> {
  row = @rows[@rng.below(@rows.size)]
  row.map(value => Span { low: value - @rng.between(20, 150), high: value + @rng.between(20, 150) })
}

// Returns the box of one of the rows.
pub fn Sample.next_row(edit self) -> List<Span> {
  @rows[@rng.below(@rows.size)].map(value => Span { low: value, high: value })
}

// Scans the table, which is the work that a planner can't afford.
pub fn Sample.count(self, box: [Span]) -> Int {
  @rows.count(row => every axis, span in box { span.low <= row[axis] <= span.high })
}
