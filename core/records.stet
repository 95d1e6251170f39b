// Records that needn't be a whole number, although each bucket's count is.
//
// Shares of less than a record have to add up over many calls, and there are two ways to see to it:
//
// - An answer's shares are `Records`, and each bucket keeps the fraction that was rounded off. The
//   next answer or refit starts from that, so a loss undoes a gain, and refits that each give an
//   empty bucket a little can come to fill it.
// - A write or a size is shared in whole numbers, with a `Rounding` that varies from call to call.
//   Nothing refits it, so its shares only have to be right on average. Whole numbers also let the
//   prover follow which buckets a delete takes from, and how near a size's shares are.

import ./apportion { portion_of }

// A number of records, and what it was rounded from.
pub data Records { count: Int, unrounded: F64 }

pub fn Records.whole(count: Int) -> Records { Records { count, unrounded: F64(count) } }

// Returns what rounding has kept out of the count, which may be below 0.
pub fn Records.fraction(self) -> F64 { @unrounded - F64(@count) }

pub fn Records.portion(self, share: F64) -> Records {
  proved require @count >= 0
  claim 0 <= result.count <= @count

  Records { count: portion_of(@count, share), unrounded: @unrounded * share }
}

pub fn Records.plus(self, other: Records) -> Records {
  proved require @count >= 0 and 0 <= other.count <= Int.max_value() - @count

  Records { count: @count + other.count, unrounded: @unrounded + other.unrounded }
}

pub fn Records.minus(self, other: Records) -> Records {
  proved require @count >= 0 and other.count >= 0

  Records { count: @count - other.count, unrounded: @unrounded - other.unrounded }
}
