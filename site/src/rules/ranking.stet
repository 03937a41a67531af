// Ranks shares, counting those that are nearly equal as tied.
import ./crowd { negligible }

// Two shares can each be near a third and not near each other. Then all three are tied, so one
// share is only ahead of another if there's a gap somewhere between them.
pub spec fn is_ahead(shares: [Int], high: Int, low: Int) -> Bool {
  any edge in shares { low <= edge < high and has_gap_above(shares, edge) }
}

pub spec fn has_gap_above(shares: [Int], edge: Int) -> Bool {
  every share in shares { share <= edge or share > edge + negligible }
}

pub spec fn place_of(shares: [Int], share: Int) -> Int {
  1 + shares.count(other => is_ahead(shares, other, share))
}

pub fn rank_among(shares: [Int], share: Int) -> Int {
  proved require shares.has(share)
  claim result == place_of(shares, share)

  // A tie can't stretch far.
  claim every other in shares {
    if other > share + negligible * shares.size { is_ahead(shares, other, share) }
  }

  top = top_of_tie(shares, share)
  1 + shares.count(other => other > top)
}

// The largest of the shares that are tied with this one.
fn top_of_tie(shares: [Int], share: Int) -> Int {
  proved require shares.has(share)
  claim shares.has(result) and share <= result <= share + negligible * shares.size
  claim has_gap_above(shares, result)
  claim every edge in shares {
    if share <= edge < result { not has_gap_above(shares, edge) }
  }

  ascending = shares.sorted()
  var top = share
  for done, next in ascending {
    invariant every i in 0..done { ascending[i] <= top or ascending[i] > top + negligible }

    if top < next <= top + negligible { top = next }
  }

  top
}

pub proof fn places_follow_shares(shares: [Int], a: Int, b: Int) {
  require shares.has(a) and shares.has(b)
  claim if a >= b - negligible { place_of(shares, a) <= place_of(shares, b) }
  claim (place_of(shares, a) < place_of(shares, b)) == is_ahead(shares, a, b)
}
