expect apportion(10, [1.0, 1.0, 1.0]) == [3, 4, 3]
expect apportion(7, [0.0, 2.5, 0.0]) == [0, 7, 0]
expect apportion(1 << 53, [1.0, 1.0]) == [1 << 52, 1 << 52]
expect apportion(23, [26.0, 16.0, 50.0]) == [7, 4, 12]  // The shares are 6.5, 4 and 12.5.

expect move_to([6.0, 2.0], [1.0, 3.0], 16) == [8.0, 8.0]
expect move_to([7.0, 1.0], [1.0, 1.0], 4) == [4.0, 0.0]
expect move_to([0.0, 0.0], [1.0, 3.0], 0) == [0.0, 0.0]

expect scale([1, 1, 1], 10) == [3, 4, 3]
expect scale([600, 0, 400], 500) == [300, 0, 200]
expect scale([1 << 53, 3, 0], 1 << 53) == [(1 << 53) - 3, 3, 0]

expect take_in_turn([30, 5, 10, 7], [3, 0, 3, 4], 25, to_nearest) == [15, 0, 5, 7]
expect take_in_turn([1 << 53, 0, 3], [6, 0, 2], 4, to_nearest) == [(1 << 53) - 1, 0, 0]

test "each portion is within 1 of its exact share" (amount: u32, first: u8, others: List<u8>) {
  weights = [F64(first) + 1.0] + others.map(weight => F64(weight))
  for index, portion in apportion(amount, weights) {
    expect (F64(portion) - F64(amount) * weights[index] / weights.sum()).abs() < 1.0
  }
}

// Drawn weights seldom tie, so these are made to, on both sides of the middle share.
test "a whole share between two halves is given exactly" (before: u16, middle: u16, after: u16) {
  shares = [F64(before) + 0.5, F64(middle), F64(after) + 0.5]
  portions = apportion(Int(before) + middle + after + 1, shares)
  expect portions[1] == middle
}
