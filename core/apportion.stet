// Divides a whole number in proportion to some weights, without losing any of it to rounding.
pub fn apportion(amount: Int, weights: [F64]) -> List<Int> {
  require amount >= 0, weights.size >= 1
  claim result.size == weights.size and result.sum() == amount
  claim every portion in result { portion >= 0 }

  whole = weights.sum()
  var portions = List<Int>(), weight_so_far = 0.0, given = 0
  for weight in weights[..weights.size - 1] {
    // Rounding the running total, and not each portion, keeps the errors from adding up. Dividing
    // last keeps an exact half exact, so that ties all round the same way.
    weight_so_far += weight
    due = (F64(amount) * weight_so_far / whole).round().to_int_clamped(given, amount)
    portions.push(due - given)
    given = due
  }

  portions.push(amount - given)
  portions
}

// Returns a fraction of a whole number, rounded to the nearest.
pub fn portion_of(amount: Int, fraction: F64) -> Int {
  require amount >= 0
  claim 0 <= result <= amount

  (F64(amount) * fraction).round().to_int_clamped(0, amount)
}
