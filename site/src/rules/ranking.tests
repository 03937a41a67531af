fn ranks(shares: [Int]) -> List<Int> { shares.map(share => rank_among(shares, share)) }

test "the largest share is first, and a tie uses up the places after it" {
  expect ranks([5_000, 90_000, 20_000, 20_000]) == [4, 1, 2, 2]
}

test "a thousandth of a point is a tie, and a grain more isn't" {
  expect ranks([0, 1000]) == [1, 1]
  expect ranks([0, 1001]) == [2, 1]
}

test "shares that are each near the next are all tied" {
  expect ranks([1600, 0, 9000, 800]) == [2, 2, 1, 2]
}
