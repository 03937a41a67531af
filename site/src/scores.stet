// Turns a crowd into the whole points that the essay shows.
import ./crowd { Crowd, Move, all_points }
import ./rounding { apportion }
import ./web { Site }

pub type Source = start | link(Site) | jumps | stuck

pub data Contribution { source: Source, points: Int }

pub type Score {
  pub readonly site: Site,
  pub readonly points: Int,
  pub readonly contributions: List<Contribution>,
}
  // A page's listed contributions account for its whole score, and none is a negative fudge.
  claim @contributions.sum(part => part.points) == @points
  claim every part in @contributions { part.points >= 0 }

pub type Scores { pub readonly rows: List<Score> }
  // The shares total exactly one thousand points.
  claim @rows.sum(row => row.points) == 1000

// `sites` are all that the crowd may be on, in the order to list them.
pub fn Scores.new(of: Crowd, sites: [Site]) -> Scores {
  claim result.rows.map(row => row.site) == sites

  // Rounding never shows a smaller crowd ahead of a larger one.
  claim every a in result.rows {
    every b in result.rows {
      if of.at(a.site) > of.at(b.site) { a.points >= b.points }
    }
  }

  shares = apportion(all_points, sites.map(site => of.at(site)))
  var rows = List<Score>()
  for i, points in shares {
    rows.push(Score {
      site: sites[i],
      points,
      contributions: itemize(points, inflows(of, sites[i])),
    })
  }

  Scores { rows }
}

pub fn Scores.of(self, site: Site) -> Score {
  @rows.first_where(row => row.site == site) else panic("That site isn't in this web.")
}

pub fn Score.from(self, source: Source) -> Int {
  @contributions.filter(part => part.source == source).sum(part => part.points)
}

data Inflow { source: Source, grains: Int }

// What arrived at a site with the last click, largest first.
fn inflows(of: Crowd, site: Site) -> List<Inflow> {
  var totals = Map<Source, Int>()
  for move in of.moves {
    if move.to == site { totals.get_or_insert(source_of(move), 0) += move.grains }
  }

  totals.map((source, grains) => Inflow { source, grains }).sorted_by(inflow => -inflow.grains)
}

fn source_of(move: Move) -> Source {
  match move.way {
    :start => :start
    :link => :link(move.from)
    :jump => :jumps
    :stay => :stuck
  }
}

// Rounding each inflow by itself could miss the score by a point or two, so the score is divided.
fn itemize(score: Int, arrived: [Inflow]) -> List<Contribution> {
  claim result.sum(part => part.points) == score
  claim every part in result { part.points >= 0 }

  if score == 0 {
    return arrived.map(inflow => Contribution { source: inflow.source, points: 0 })
  }

  shares = apportion(score, arrived.map(inflow => inflow.grains))
  var parts = List<Contribution>()
  for i, points in shares {
    parts.push(Contribution { source: arrived[i].source, points })
  }

  parts
}
