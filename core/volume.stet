// Exact numbers of points.
//
// A bucket's own region is its box without its children's boxes, and can be a sliver of a huge box.
// Subtracting floats would lose that sliver, so a volume only becomes a float once it's final.

import big

// A volume is `large` only if it doesn't fit in `small`, so equal volumes compare as equal.
pub type Volume = small(i128) | large(Large)

pub type Large { number: big.Integer }
  claim not (i128.min_value() <= @number.value() <= i128.max_value())

pub Large is Equal

pub const empty: Volume = :small(0)

pub spec fn Volume.value(self) -> Int {
  match self {
    :small(number) => number
    :large(large) => large.number.value()
  }
}

pub proof fn Volume.equals_by_value(self, other: Volume) {
  claim (self == other) == (@value() == other.value())

  if self is :large(a) and other is :large(b) { a.number.equals_by_value(b.number) }
}

fn from_big(take number: big.Integer) -> Volume {
  claim result.value() == number.value()

  if number.to_i128() is some(small) { :small(small) } else { :large(Large { number }) }
}

fn Volume.to_big(self) -> big.Integer {
  claim result.value() == @value()

  match self {
    :small(number) => big.Integer.from_i128(number)
    :large(large) => large.number
  }
}

pub fn Volume.is_empty(self) -> Bool {
  claim result == (@value() == 0)

  self is :small(0)
}

pub fn Volume.times(self, factor: i128) -> Volume {
  claim result.value() == @value() * factor

  if self is :small(number) and number.checked_mul(factor) is some(product) {
    return :small(product)
  }

  from_big(@to_big().mul(big.Integer.from_i128(factor)))
}

pub fn Volume.plus(self, other: Volume) -> Volume {
  claim result.value() == @value() + other.value()

  if self is :small(a) and other is :small(b) and a.checked_add(b) is some(sum) {
    return :small(sum)
  }

  from_big(@to_big().add(other.to_big()))
}

pub fn Volume.minus(self, other: Volume) -> Volume {
  claim result.value() == @value() - other.value()

  if self is :small(a) and other is :small(b) and a.checked_sub(b) is some(difference) {
    return :small(difference)
  }

  from_big(@to_big().sub(other.to_big()))
}

// Returns the nearest float, which is infinity for a volume beyond their range.
pub fn Volume.to_float(self) -> F64 {
  match self {
    :small(number) => F64(number)
    :large(large) => large.number.to_float() else F64.infinity()
  }
}

pub fn Volume.fraction_of(self, whole: Volume) -> F64 { @to_float() / whole.to_float() }
