expect apportion(10, [1.0, 1.0, 1.0]) == [3, 4, 3]
expect apportion(7, [0.0, 2.5, 0.0]) == [0, 7, 0]
expect apportion(1 << 53, [1.0, 1.0]) == [1 << 52, 1 << 52]
expect apportion(23, [26.0, 16.0, 50.0]) == [7, 4, 12]  // The shares are 6.5, 4 and 12.5.

test "each portion is within 1 of its exact share" (amount: u32, first: u8, others: List<u8>) {
  weights = [F64(first) + 1.0] + others.map(weight => F64(weight))
  for index, portion in apportion(amount, weights) {
    expect (F64(portion) - F64(amount) * weights[index] / weights.sum()).abs() < 1.0
  }
}
