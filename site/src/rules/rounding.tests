test "what's left over goes to the largest remainders" {
  // The exact shares are 1.43, 2.86 and 5.71.
  expect apportion(10, [1, 2, 4]) == [1, 3, 6]
}

test "equal weights differ by at most one, and the first get the extra" {
  expect apportion(1000, [1, 1, 1]) == [334, 333, 333]
}

test "no weight gets nothing" {
  expect apportion(7, [0, 5, 0, 5]) == [0, 4, 0, 3]
  expect apportion(0, [3, 4]) == [0, 0]
}
