// Where the crowd is expected to be, with luck left out. It's counted in whole grains, a million
// to a point, so that none of it can leak away.
import ./rounding { apportion }
import ./web { Site, Way, Web }

pub const all_points = 1000
pub const grains_per_point = 1_000_000
pub const all_grains = all_points * grains_per_point

// Shares count as equal within a thousandth of a point. Rounding to grains errs by far less.
pub const negligible = 1000

// A part of the crowd that went the same way.
pub data Move { from: Site, to: Site, way: Way, grains: Int } where grains >= 0

// A crowd is kept as the moves that brought it here, so a share and its explanation can't disagree.
pub type Crowd { pub readonly moves: List<Move> }
  claim @moves.sum(move => move.grains) == all_grains

// `weights` has one for each of `sites`.
pub fn placed(sites: [Site], weights: [Int]) -> Crowd {
  parts = apportion(all_grains, weights)
  var moves = List<Move>()
  for i, grains in parts {
    moves.push(Move { from: sites[i], to: sites[i], way: :start, grains })
  }

  Crowd { moves }
}

pub fn spread_evenly(web: Web) -> Crowd { placed(web.sites(), web.sites().map(site => site.pages)) }

pub fn Crowd.at(self, site: Site) -> Int {
  claim result == arriving(@moves, site)

  @moves.sum(move => if move.to == site { move.grains } else { 0 })
}

spec fn arriving(moves: [Move], site: Site) -> Int {
  moves.sum(move => if move.to == site { move.grains } else { 0 })
}

proof fn each_move_arrives_once(moves: [Move]) {
  claim Site.all.sum(site => arriving(moves, site)) == moves.sum(move => move.grains)

  sum_by_rows_or_columns(
    Site.all,
    moves,
    (site, move) => if move.to == site { move.grains } else { 0 },
    site => arriving(moves, site),
    move => move.grains,
  )
}

// Where the crowd is once everyone has clicked once more.
pub fn Crowd.after_click(self, web: Web) -> Crowd {
  claim every move in result.moves {
    if move.way == :link { web.has_link(move.from, move.to) }
  }

  var moves = List<Move>()
  for done, from in Site.all {
    invariant moves.sum(move => move.grains) == Site.all[..done].sum(site => arriving(@moves, site))

    moves.append(departures(web, from, @at(from)))
  }

  proof each_move_arrives_once(@moves)
  Crowd { moves }
}

fn departures(web: Web, from: Site, present: Int) -> List<Move> {
  claim result.sum(move => move.grains) == present
  claim every move in result {
    if move.way == :link { web.has_link(move.from, move.to) }
  }

  choices = web.choices(from)
  parts = apportion(present, choices.map(choice => choice.odds))
  var moves = List<Move>()
  for i, grains in parts {
    moves.push(Move { from, to: choices[i].to, way: choices[i].way, grains })
  }

  moves
}

pub fn Crowd.is_within(self, grains: Int, other: Crowd) -> Bool {
  Site.all.all(site => (@at(site) - other.at(site)).abs() <= grains)
}

pub fn Crowd.is_steady(self, web: Web) -> Bool {
  claim result == every site: Site {
    1000 * (@at(site) - @after_click(web).at(site)).abs() <= grains_per_point
  }

  @is_within(negligible, @after_click(web))
}
