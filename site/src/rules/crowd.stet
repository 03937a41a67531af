// Where the crowd is expected to be, with luck left out. It's counted in whole grains, a million
// to a point, so that none of it can leak away.
import ./rounding { apportion }
import ./web { Chance, Site, Way, Web, town }

part proofs/crowd

pub const all_points = 1000
pub const grains_per_point = 1_000_000
pub const all_grains = all_points * grains_per_point

// Shares count as equal within a thousandth of a point. Rounding to grains errs by far less.
pub const negligible = 1000

// A part of the crowd that went the same way.
pub data Move { from: Site, to: Site, way: Way, grains: Int } where grains >= 0

// A crowd is kept as the moves that brought it here, so a share and its explanation can't disagree.
pub type Crowd { pub readonly moves: List<Move> }
  claim @moves.sum(move => move.grains) == all_grains

// `weights` has one for each of `sites`.
pub fn placed(sites: [Site], weights: [Int]) -> Crowd {
  claim every move in result.moves { move.way == :start and sites.has(move.to) }

  parts = apportion(all_grains, weights)
  var moves = List<Move>()
  for i, grains in parts {
    moves.push(Move { from: sites[i], to: sites[i], way: :start, grains })
  }

  Crowd { moves }
}

pub fn spread_evenly(web: Web) -> Crowd {
  claim result.fits(web)

  placed(web.sites(), web.sites().map(site => web.pages(site)))
}

// Nobody is on a page that the web doesn't have, or came by a way that it doesn't have.
pub spec fn Crowd.fits(self, web: Web) -> Bool {
  @is_inside(web) and @kept_to_links(web) and @kept_to_trust(web)
}

pub spec fn Crowd.is_inside(self, web: Web) -> Bool {
  web.includes(:farm) or arriving(@moves, :farm) == 0
}

pub spec fn Crowd.kept_to_links(self, web: Web) -> Bool {
  every move in @moves { move.way != :link or web.has_link(move.from, move.to) }
}

// If any page is trusted, nobody jumped to one that isn't.
pub spec fn Crowd.kept_to_trust(self, web: Web) -> Bool {
  every move in @moves {
    move.way != :jump or web.trusted.is_empty() or web.trusts(move.to)
  }
}

pub fn Crowd.at(self, site: Site) -> Int {
  claim result == arriving(@moves, site) and 0 <= result <= all_grains
  claim never panics

  @moves.sum(move => if move.to == site { move.grains } else { 0 })
}

pub spec fn arriving(moves: [Move], site: Site) -> Int {
  moves.sum(move => if move.to == site { move.grains } else { 0 })
}

// The grains that went from one page to another in one way.
pub spec fn flow(moves: [Move], from: Site, to: Site, way: Way) -> Int {
  moves.sum(move => if (move.from, move.to, move.way) == (from, to, way) { move.grains } else { 0 })
}

// Whether `sent` is less than a grain away from that chance of `present`.
pub spec fn is_fair_part(sent: Int, present: Int, chance: Chance) -> Bool {
  -chance.whole < sent * chance.whole - present * chance.parts < chance.whole
}

// Whether the readers who were at `from` divided as the wanderers' rule says, to within a grain.
pub spec fn divides_fairly(moves: [Move], web: Web, from: Site, present: Int) -> Bool {
  every to: Site {
    every way: Way {
      is_fair_part(flow(moves, from, to, way), present, web.chance(from, to, way))
    }
  }
}

// The web's pages hold the whole crowd, in whatever order they're listed.
pub proof fn all_are_counted(of: Crowd, web: Web, sites: [Site]) {
  require of.is_inside(web) and is_permutation(sites, web.sites())
  claim sites.sum(site => arriving(of.moves, site)) == all_grains

  each_move_arrives_once(of.moves)
  permutation_sum(sites, web.sites(), site => arriving(of.moves, site))
}

// Where the crowd is when its web has just changed. Only those on a farm that's removed have moved.
pub fn Crowd.carried_over(self, before: Web, after: Web) -> Crowd {
  spec is_removed = before.includes(:farm) and not after.includes(:farm)
  claim if not is_removed { identical(result, self) }
  claim if is_removed {
    every site in town {
      arriving(result.moves, site)
        == arriving(@moves, site)
          + if site == before.farm.owner { arriving(@moves, :farm) } else { 0 }
    }
  }

  claim if @is_inside(before) { result.is_inside(after) }

  if after.has_farm() or not before.has_farm() { return self }

  owner = before.farm.owner
  Crowd {
    moves: @moves.map(move => if move.to == :farm {
      Move { ..move, to: owner, way: :start }
    } else {
      move
    }),
  }
}

// Where the crowd is once everyone has clicked once more.
pub fn Crowd.after_click(self, web: Web) -> Crowd {
  claim every move in result.moves {
    if move.way == :link { web.has_link(move.from, move.to) }
  }

  claim never panics
  claim terminates
  claim if @is_inside(web) { result.is_inside(web) }
  claim result.kept_to_trust(web)
  claim if web.starves_farm() { arriving(result.moves, :farm) == 0 }

  // Each page's readers divide as the wanderers' rule says.
  claim every from: Site {
    divides_fairly(result.moves, web, from, arriving(@moves, from))
  }

  var moves = List<Move>()
  for done, from in Site.all {
    invariant moves.sum(move => move.grains) == Site.all[..done].sum(site => arriving(@moves, site))
    invariant every move in moves { Int(move.from) < done }
    invariant every sender: Site {
      if Int(sender) < done { divides_fairly(moves, web, sender, arriving(@moves, sender)) }
    }

    leaving = departures(web, from, @at(from))
    prove every sender: Site {
      if Int(sender) <= done {
        divides_fairly(moves + leaving, web, sender, arriving(@moves, sender))
      }
    } by {
      others_make_no_difference(moves, leaving, web, sender, arriving(@moves, sender))
    }

    moves.append(leaving)
  }

  proof each_move_arrives_once(@moves)
  Crowd { moves }
}

fn departures(web: Web, from: Site, present: Int) -> List<Move> {
  claim result.sum(move => move.grains) == present
  claim every move in result {
    if move.way == :link { web.has_link(move.from, move.to) }
  }

  claim every move in result {
    move.way != :jump or web.trusted.is_empty() or web.trusts(move.to)
  }

  claim if web.starves_farm() { arriving(result, :farm) == 0 }
  claim every move in result { move.from == from }
  claim if not web.includes(:farm) and (from != :farm or present == 0) {
    arriving(result, :farm) == 0
  }

  claim divides_fairly(result, web, from, present)

  choices = web.choices(from)
  parts = apportion(present, choices.map(choice => choice.odds))
  var moves = List<Move>()
  for i, grains in parts {
    invariant moves.size == i
    invariant every j in 0..i { flow(moves, from, choices[j].to, choices[j].way) == parts[j] }
    invariant every to: Site {
      every way: Way {
        flow(moves, from, to, way) == 0
          or any j in 0..i { choices[j].to == to and choices[j].way == way }
      }
    }

    moves.push(Move { from, to: choices[i].to, way: choices[i].way, grains })
  }

  prove every j in 0..choices.size {
    is_fair_part(parts[j], present, web.chance(from, choices[j].to, choices[j].way))
  }

  moves
}

pub fn Crowd.is_within(self, grains: Int, other: Crowd) -> Bool {
  claim result == every site: Site { (@at(site) - other.at(site)).abs() <= grains }

  Site.all.all(site => (@at(site) - other.at(site)).abs() <= grains)
}

pub fn Crowd.is_steady(self, web: Web) -> Bool {
  claim result == every site: Site {
    1000 * (@at(site) - @after_click(web).at(site)).abs() <= grains_per_point
  }

  @is_within(negligible, @after_click(web))
}
