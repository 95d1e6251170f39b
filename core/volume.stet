// Exact numbers of points.
//
// A bucket's own region is its box without its children's boxes, and can be a sliver of a huge box.
// Subtracting floats would lose that sliver, so a volume only becomes a float once it's final.

import big

// A volume is `large` only if it doesn't fit in `small`, so equal volumes compare as equal.
pub type Volume = small(i128) | large(big.Integer)

pub const empty: Volume = :small(0)

fn from_big(take number: big.Integer) -> Volume {
  if number.to_i128() is some(small) { :small(small) } else { :large(number) }
}

fn Volume.to_big(self) -> big.Integer {
  match self {
    :small(number) => big.Integer.from_i128(number)
    :large(number) => number
  }
}

pub fn Volume.is_empty(self) -> Bool { self is :small(0) }

pub fn Volume.times(self, factor: i128) -> Volume {
  if self is :small(number) and number.checked_mul(factor) is some(product) {
    return :small(product)
  }

  from_big(@to_big().mul(big.Integer.from_i128(factor)))
}

pub fn Volume.plus(self, other: Volume) -> Volume {
  if self is :small(a) and other is :small(b) and a.checked_add(b) is some(sum) {
    return :small(sum)
  }

  from_big(@to_big().add(other.to_big()))
}

pub fn Volume.minus(self, other: Volume) -> Volume {
  if self is :small(a) and other is :small(b) and a.checked_sub(b) is some(difference) {
    return :small(difference)
  }

  from_big(@to_big().sub(other.to_big()))
}

// Returns the nearest float, which is infinity for a volume beyond their range.
pub fn Volume.to_float(self) -> F64 {
  match self {
    :small(number) => F64(number)
    :large(number) => number.to_float() else F64.infinity()
  }
}

pub fn Volume.fraction_of(self, whole: Volume) -> F64 { @to_float() / whole.to_float() }
