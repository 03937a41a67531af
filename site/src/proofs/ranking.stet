part of ranking

proof fn count_grows(shares: [Int], narrow: fn(Int) -> Bool, wide: fn(Int) -> Bool) {
  require every share in shares {
    if narrow(share) { wide(share) }
  }

  claim shares.count(narrow) <= shares.count(wide)
  claim if any share in shares { wide(share) and not narrow(share) } {
    shares.count(narrow) < shares.count(wide)
  }

  if shares.size > 0 { count_grows(shares[..shares.size - 1], narrow, wide) }
}
