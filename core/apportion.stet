// Arithmetic that divides a number of records into shares, without losing any to rounding. It knows
// nothing of buckets. records.stet says which calls use a `Rounding`, and which keep fractions.

// What's added to a share, from 0 up to 1, before its fraction is dropped.
pub data Rounding { offset: F64 }

pub const to_nearest = Rounding { offset: 0.5 }

// If a single record were always rounded the same way, the same bucket would get every one. Steps
// of the golden ratio cover the offsets evenly, so over many calls, each bucket gets its share.
pub fn Rounding.next(self) -> Rounding {
  offset = @offset + 0.6180339887498949
  Rounding { offset: offset - offset.floor() }
}

// Divides a whole number in proportion to some weights, without losing any of it to rounding.
pub fn apportion(amount: Int, weights: [F64], rounding: Rounding = to_nearest) -> List<Int> {
  require amount >= 0, weights.size >= 1
  claim result.size == weights.size and result.sum() == amount
  claim every portion in result { portion >= 0 }

  whole = weights.sum()
  var portions = List<Int>(), weight_so_far = 0.0, given = 0
  for weight in weights[..weights.size - 1] {
    // Rounding the running total, and not each portion, keeps the errors from adding up. Dividing
    // last keeps an exact half exact, so that ties all round the same way.
    weight_so_far += weight
    exact = F64(amount) * weight_so_far / whole
    due = (exact + (rounding.offset - 0.5)).round().to_int_clamped(given, amount)
    portions.push(due - given)
    given = due
  }

  portions.push(amount - given)
  portions
}

// Returns what some amounts become if they're to add up to `total`, with the change shared in
// proportion to some weights. None goes below 0.
pub fn move_to(amounts: [F64], weights: [F64], total: Int) -> List<F64> {
  require weights.size == amounts.size
  claim result.size == amounts.size

  step = (F64(total) - amounts.sum()) / weights.sum()
  moved = List.filled_by(amounts.size, at => max(amounts[at] + step * weights[at], 0.0))

  // The others make up for any that stopped at 0. If they all did, only the weights are left.
  shape = if moved.sum() > 0.0 { moved[..] } else { weights }
  whole = shape.sum()
  shape.map(amount => F64(total) * (amount / whole))
}

// Returns a fraction of a whole number, rounded to the nearest.
pub fn portion_of(amount: Int, fraction: F64) -> Int {
  require amount >= 0
  claim 0 <= result <= amount

  (F64(amount) * fraction).round().to_int_clamped(0, amount)
}

// Scales some counts so that they add up to `total`. This doesn't use floats, so however large they
// are, a count of 0 stays 0.
pub fn scale(counts: [Int], total: Int, rounding: Rounding = to_nearest) -> List<Int> {
  proved require total >= 0 and 0 < counts.sum() <= Int.max_value()
  proved require every count in counts { count >= 0 }
  claim result.size == counts.size and result.sum() == total
  claim every scaled in result { scaled >= 0 }

  // Each is less than 1 from its exact share.
  claim every at, count in counts {
    (result[at] * counts.sum() - count * total).abs() < counts.sum()
  }

  whole = counts.sum()
  var scaled = List<Int>(), carried = i128(portion_of(whole - 1, rounding.offset))
  spec start = carried
  for at, count in counts {
    invariant 0 <= carried < whole and scaled.size == at
    invariant scaled.sum() * whole + carried == counts[..at].sum() * total + start
    invariant every done in 0..at {
      scaled[done] >= 0 and (scaled[done] * whole - counts[done] * total).abs() < whole
    }

    due = i128(count) * total + carried
    scaled.push(Int(due / whole))
    carried = due % whole
  }

  scaled
}

// Returns what's left of some counts once `amount` has been taken from them in proportion, or as
// much of it as they have.
pub fn take_from(counts: [Int], amount: Int, rounding: Rounding = to_nearest) -> List<Int> {
  proved require amount >= 0 and counts.sum() <= Int.max_value()
  proved require every count in counts { count >= 0 }
  claim result.size == counts.size and result.sum() == max(counts.sum() - amount, 0)
  claim every at, left in result { 0 <= left <= counts[at] }

  left = counts.sum() - amount
  if left > 0 { scale(counts, left, rounding) } else { List.filled(counts.size, 0) }
}

// Returns what's left of some counts once `amount` has been taken from them. Each has a turn, and
// those of one turn are taken from in proportion, and used up before those of the next.
pub fn take_in_turn(counts: [Int], turns: [Size], amount: Int, rounding: Rounding) -> List<Int> {
  proved require turns.size == counts.size and 0 < amount <= counts.sum() <= Int.max_value()
  proved require every count in counts { count >= 0 }
  proved require every turn in turns { turn <= 2 * counts.size }
  claim result.size == counts.size and result.sum() == counts.sum() - amount
  claim every at, left in result { 0 <= left <= counts[at] }
  claim every at, left in result {
    left == counts[at]
      or every other in 0..result.size { turns[other] >= turns[at] or result[other] == 0 }
  }

  var totals = List.filled(2 * counts.size + 1, 0)
  for at, count in counts {
    invariant every turn in 0..totals.size {
      totals[turn] == sum_from(counts[..at], turns, turn) - sum_from(counts[..at], turns, turn + 1)
        and 0 <= totals[turn] <= counts[..at].sum()
    }

    totals[turns[at]] += count
  }

  var last = 0, owed = amount
  while owed > totals[last] {
    invariant sum_from(counts, turns, last) - owed == counts.sum() - amount
    decreases totals.size - last

    owed -= totals[last]
    last += 1
  }

  offered = List.filled_by(counts.size, at => if turns[at] == last { counts[at] } else { 0 })
  kept = List.filled_by(counts.size, at => if turns[at] > last { counts[at] } else { 0 })
  proof turn_divides_counts(counts, turns, last, offered, kept)
  combine(kept, take_from(offered, owed, rounding))
}

// Adds up the counts whose turn is `first` or later.
spec fn sum_from(counts: [Int], turns: [Size], first: Int) -> Int {
  decreases counts.size

  if not (0 < counts.size <= turns.size) { return 0 }
  at = counts.size - 1
  sum_from(counts[..at], turns, first) + if turns[at] >= first { counts[at] } else { 0 }
}

proof fn turn_divides_counts(counts: [Int], turns: [Size], turn: Int, during: [Int], after: [Int]) {
  require during.size == after.size == counts.size, counts.size <= turns.size
  require every at, count in counts {
    count >= 0
      and during[at] == (if turns[at] == turn { count } else { 0 })
      and after[at] == (if turns[at] > turn { count } else { 0 })
  }

  decreases counts.size
  claim after.sum() == sum_from(counts, turns, turn + 1)
  claim during.sum() + after.sum() == sum_from(counts, turns, turn) <= counts.sum()

  at = counts.size - 1
  if at >= 0 {
    turn_divides_counts(counts[..at], turns, turn, during[..at], after[..at])
  }
}

// Adds two lists of counts, item by item.
pub fn combine(a: [Int], b: [Int]) -> List<Int> {
  proved require a.size == b.size and a.sum() + b.sum() <= Int.max_value()
  proved require every at in 0..a.size { a[at] >= 0 and b[at] >= 0 }
  claim result.size == a.size and result.sum() == a.sum() + b.sum()
  claim every at, count in result { count == a[at] + b[at] }

  var combined = List<Int>()
  for at, count in a { combined.push(count + b[at]) }

  combined
}
