// The wanderers that are drawn as dots. Each one rolls its own dice, so their numbers wobble around
// the scores, which are worked out without them.
import random { Rng }
import ../rules/scores { Scores }
import ../rules/web { Site, Way, Web }

// The seats at a site are numbered from 0, outward from its middle.
pub data Seat { site: Site, number: Int }

// `dawdle`, from 0 to 1, is how long it waits before it sets off.
pub data Wanderer { from: Seat, to: Seat, way: Way, dawdle: F64 }

pub type Swarm { pub readonly wanderers: List<Wanderer>, dice: Rng }

pub fn Swarm.new(seed: Int) -> Swarm { Swarm { wanderers: [], dice: random.new(seed) } }

pub fn Swarm.count_at(self, site: Site) -> Int {
  @wanderers.count(wanderer => wanderer.to.site == site)
}

pub fn Swarm.dismiss(edit self) { @wanderers.clear() }

pub fn Swarm.leave_one_at(edit self, site: Site) {
  seat = Seat { site, number: 0 }
  @wanderers = [Wanderer { from: seat, to: seat, way: :stay, dawdle: 0.0 }]
}

// Seats one wanderer for each point. Those that are already out come from wherever they are.
pub fn Swarm.gather(edit self, shares: Scores) {
  before = @wanderers.take()
  for score in shares.rows {
    for number in 0..score.points {
      to = Seat { site: score.site, number }
      from = if before.is_empty() { to } else { before[@wanderers.size % before.size].to }
      @wanderers.push(Wanderer { from, to, way: :start, dawdle: @dice.float() })
    }
  }
}

// Those on a farm that's removed move to its owner, and sit behind the ones who are there.
pub fn Swarm.carry_over(edit self, before: Web, after: Web) {
  if after.has_farm() { return }

  seated = @count_at(before.farm.owner)
  for edit wanderer in @wanderers {
    if wanderer.to.site == :farm {
      wanderer.to = Seat { site: before.farm.owner, number: seated + wanderer.to.number }
    }
  }
}

pub fn Swarm.click(edit self, on: Web) {
  choices = Site.all.map(site => on.choices(site))
  odds = choices.map(offered => offered.map(choice => F64(choice.odds)))

  // Those who are stuck keep their seats, and newcomers sit behind them.
  var taken =
    Site.all.map(site => if choices[Int(site)][0].way == :stay { @count_at(site) } else { 0 })
  for edit wanderer in @wanderers {
    here = Int(wanderer.to.site)
    choice = choices[here][@dice.weighted(odds[here]) else panic("There's always a choice.")]
    wanderer.from = wanderer.to
    wanderer.way = choice.way
    if choice.way == :stay { continue }

    wanderer.to = Seat { site: choice.to, number: taken[Int(choice.to)] }
    taken[Int(choice.to)] += 1
  }
}
