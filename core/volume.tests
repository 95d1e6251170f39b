fn cube(side: i128) -> Volume { Volume.small(side).times(side).times(side) }

test "a sliver of a huge volume isn't lost" {
  huge = cube(1 << 64)
  almost = huge.minus(:small(3))
  expect huge != almost and huge.to_float() == almost.to_float()
  expect huge.minus(almost) == :small(3)
  expect huge.minus(huge).is_empty()
}

test "a sum can outgrow 128 bits and come back" {
  half = Volume.small(1 << 126)
  expect half.plus(half) == half.times(2)
  expect half.plus(half).to_float() == 2.0.powi(127)
  expect half.plus(half).minus(half) == half
}

test "a volume beyond the range of floats is infinite" {
  var volume = Volume.small(1)
  for _ in 0..16 { volume = volume.times(1 << 64) }
  expect volume.to_float() == F64.infinity()
}

test "subtracting undoes adding" (a: u64, b: u64) {
  expect cube(a).plus(cube(b)).minus(cube(b)) == cube(a)
}
