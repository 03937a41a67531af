// Turns a crowd into the whole points that the essay shows.
import ./crowd { Crowd, Move, all_grains, all_points, arriving, grains_per_point }
import ./rounding { apportion }
import ./web { Site, Web }

part proofs/scores

pub type Source = start | link(Site) | jumps | stuck

pub data Contribution { source: Source, points: Int }

pub type Score {
  pub readonly site: Site,
  pub readonly points: Int,
  pub readonly contributions: List<Contribution>,
}
  // A page's listed contributions account for its whole score, and none is a negative fudge.
  claim @contributions.sum(part => part.points) == @points
  claim every part in @contributions { part.points >= 0 }

pub type Scores { pub readonly rows: List<Score> }
  // The shares total exactly one thousand points.
  claim @rows.sum(row => row.points) == 1000

// Whether these are the crowd's scores, with nothing wrong but the rounding.
pub spec fn Scores.are_true_to(self, of: Crowd) -> Bool {
  every row in @rows { row.is_near_share(of) and row.credits_senders(of) }
}

// Whether every page of the web has a row, and just one.
pub spec fn Scores.cover(self, web: Web) -> Bool {
  is_permutation(@rows.map(row => row.site), web.sites())
}

// The score is less than a point from the page's exact share.
pub spec fn Score.is_near_share(self, of: Crowd) -> Bool {
  (@points * grains_per_point - arriving(of.moves, @site)).abs() < grains_per_point
}

// Each source that the crowd came from is listed once, and no other is. It's credited with what it
// sent, to less than two points, since the score is rounded and then its parts are.
pub spec fn Score.credits_senders(self, of: Crowd) -> Bool {
  is_near = every part in @contributions {
    (part.points * grains_per_point - sent(of.moves, part.source, @site)).abs()
      < 2 * grains_per_point
  }

  is_near and lists_senders(@contributions.map(part => part.source), of.moves, @site)
}

pub spec fn lists_senders(sources: [Source], moves: [Move], site: Site) -> Bool {
  is_once = every later in 0..sources.size {
    every earlier in 0..later { sources[earlier] != sources[later] }
  }

  is_once and every source: Source {
    sources.has(source) == any move in moves { came_by(move, source, site) }
  }
}

pub spec fn sent(moves: [Move], source: Source, site: Site) -> Int {
  moves.sum(move => if came_by(move, source, site) { move.grains } else { 0 })
}

pub spec fn came_by(move: Move, source: Source, site: Site) -> Bool {
  move.to == site and match source {
    :start => move.way == :start
    :link(sender) => move.way == :link and move.from == sender
    :jumps => move.way == :jump
    :stuck => move.way == :stay
  }
}

// `sites` are all that the crowd may be on, in the order to list them.
pub fn Scores.new(of: Crowd, sites: [Site]) -> Scores {
  proved require sites.sum(site => arriving(of.moves, site)) == all_grains
  claim result.rows.map(row => row.site) == sites
  claim result.are_true_to(of)

  // Rounding never shows a smaller crowd ahead of a larger one.
  claim every a in result.rows {
    every b in result.rows {
      if of.at(a.site) > of.at(b.site) { a.points >= b.points }
    }
  }

  shares = apportion(all_points, sites.map(site => of.at(site)))
  var rows = List<Score>()
  prove sites.map(site => of.at(site)).sum() == all_grains
  for i, points in shares {
    invariant every row in rows { row.is_near_share(of) and row.credits_senders(of) }

    rows.push(explained(of, sites[i], points))
  }

  Scores { rows }
}

fn explained(of: Crowd, site: Site, points: Int) -> Score {
  proved require (points * grains_per_point - arriving(of.moves, site)).abs() < grains_per_point
  claim result.site == site and result.points == points
  claim result.credits_senders(of)

  arrived = inflows(of, site)
  contributions = itemize(points, arrived)
  Score { site, points, contributions }
}

pub fn Scores.of(self, site: Site) -> Score {
  claim result.site == site and @rows.has(result)

  @rows.first_where(row => row.site == site) else panic("That site isn't in this web.")
}

// Looking up a page of the web can't panic.
pub proof fn every_page_is_found(shares: Scores, on: Web, site: Site) {
  require shares.cover(on) and on.includes(site)
  claim shares.of(site) returns _
}

pub fn Score.from(self, source: Source) -> Int {
  claim result == @contributions.sum(part => if part.source == source { part.points } else { 0 })

  @contributions.filter(part => part.source == source).sum(part => part.points)
}

data Inflow { source: Source, grains: Int }

// What arrived at a site with the last click, largest first.
fn inflows(of: Crowd, site: Site) -> List<Inflow> {
  claim never panics
  claim result.sum(inflow => inflow.grains) == arriving(of.moves, site)
  claim every inflow in result {
    inflow.grains == sent(of.moves, inflow.source, site) and inflow.grains >= 0
  }

  claim lists_senders(result.map(inflow => inflow.source), of.moves, site)

  var totals = Map<Source, Int>()
  for done, move in of.moves {
    invariant totals.values().sum() == arriving(of.moves[..done], site)
    invariant every source: Source {
      (totals.get(source) else 0) == sent(of.moves[..done], source, site)
    }

    invariant every source: Source {
      totals.has(source) == any earlier in of.moves[..done] { came_by(earlier, source, site) }
    }

    // No total can overflow, since it's a part of the crowd.
    prove of.moves == of.moves[..done + 1] + of.moves[done + 1..]
    prove of.moves[..done + 1].sum(other => other.grains) <= all_grains
    prove 0
      <= sent(of.moves[..done], source_of(move), site)
      <= of.moves[..done].sum(other => other.grains)

    if move.to == site { totals.get_or_insert(source_of(move), 0) += move.grains }
  }

  // Listing and sorting the totals neither repeats a source nor loses one.
  found = totals.map((source, grains) => Inflow { source, grains })
  prove every later in 0..found.size {
    every earlier in 0..later { found[earlier].source != found[later].source }
  }

  prove every source: Source {
    totals.has(source) == any inflow in found { inflow.source == source }
  }

  ordered = found.sorted_by(inflow => -inflow.grains)
  prove every later in 0..ordered.size {
    every earlier in 0..later { ordered[earlier].source != ordered[later].source }
  }

  prove every source: Source {
    totals.has(source) == any inflow in ordered { inflow.source == source }
  }

  prove every source: Source {
    totals.has(source) == ordered.map(inflow => inflow.source).has(source)
  }

  ordered
}

fn source_of(move: Move) -> Source {
  claim every source: Source { came_by(move, source, move.to) == (source == result) }

  match move.way {
    :start => :start
    :link => :link(move.from)
    :jump => :jumps
    :stay => :stuck
  }
}

// Rounding each inflow by itself could miss the score by a point or two, so the score is divided.
fn itemize(score: Int, arrived: [Inflow]) -> List<Contribution> {
  proved require every inflow in arrived { inflow.grains >= 0 }
  proved require (score * grains_per_point - arrived.sum(inflow => inflow.grains)).abs()
    < grains_per_point
  proved require arrived.sum(inflow => inflow.grains) <= all_grains
  claim never panics
  claim result.sum(part => part.points) == score
  claim every part in result { part.points >= 0 }
  claim result.size == arrived.size
  claim every i, part in result {
    part.source == arrived[i].source
      and (part.points * grains_per_point - arrived[i].grains).abs() < 2 * grains_per_point
  }

  if score == 0 {
    return arrived.map(inflow => Contribution { source: inflow.source, points: 0 })
  }

  shares = apportion(score, arrived.map(inflow => inflow.grains))
  spec whole = arrived.sum(inflow => inflow.grains)
  prove every i in 0..shares.size {
    (shares[i] * grains_per_point - arrived[i].grains).abs() < 2 * grains_per_point
  } by {
    two_roundings(score, whole, shares[i], arrived[i].grains)
  }

  var parts = List<Contribution>()
  for i, points in shares {
    parts.push(Contribution { source: arrived[i].source, points })
  }

  parts
}
