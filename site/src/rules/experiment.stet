// One crowd's progress through a web, and whether there's a ranking to give yet.
import ./crowd { Crowd, arriving, grains_per_point, negligible }
import ./forecast
import ./ranking
import ./scores { Score, Scores }
import ./web { Site, Web, town }

const longest_history = 61

// No page's share can take longer to repeat than a ring through the whole town does. A ring through
// the farm only takes two clicks.
const longest_cycle = town.size

// Its points are rounded with all the others', and rings of three, four and five take this long to
// come round together.
const longest_round = 60

// The page whose share moves most in a click, and how far its score swings.
pub data Swing { site: Site, low: Int, high: Int }

pub type Status = settling | settled | oscillating(Swing)

pub type Experiment {
  pub readonly web: Web,
  pub readonly crowd: Crowd,
  pub readonly status: Status,
  // Skipping ahead loses count.
  pub readonly clicks: Int?,
  // The scores after each of the latest clicks, oldest first.
  pub readonly history: List<Scores>,
  ending: Crowd,
  // The scores keep their order until they settle, so that rows don't jump about.
  order: List<Site>,
}
  claim (@status is :oscillating(_)) == not @ending.is_steady(@web)
  claim if @status == :settled { identical(@crowd, @ending) }
  // Even the order gives no ranking away while the shares oscillate.
  claim if @status is :oscillating(_) { @order == @web.sites() }
  // A final ranking lists the largest share first. The farm is always last.
  claim if @status == :settled { is_in_order(@order, @crowd) }
  claim every i in 1..@order.size { @order[i - 1] != :farm }
  // Every page of the web is among the scores, now and in the history, and nobody is anywhere else.
  claim is_permutation(@order, @web.sites())
  claim every moment in @history { moment.cover(@web) }
  claim @crowd.is_inside(@web) and @ending.fits(@web)
  claim if @web.starves_farm() { arriving(@ending.moves, :farm) == 0 }

pub fn Experiment.new(on: Web) -> Experiment {
  claim result.web == on and identical(result.crowd, crowd.spread_evenly(on))
  claim identical(result.ending, forecast.long_run(result.crowd, on))

  starting(crowd.spread_evenly(on), on)
}

fn starting(start: Crowd, on: Web) -> Experiment {
  proved require start.is_inside(on)
  claim identical(result.web, on) and identical(result.crowd, start) and result.status != :settled
  claim identical(result.ending, forecast.long_run(start, on))

  ending = forecast.long_run(start, on)
  status: Status = if ending.is_steady(on) { :settling } else { :oscillating(swing_of(ending, on)) }

  history: List<Scores> = [scores_of(start, on, on.sites())]
  Experiment { web: on, crowd: start, status, clicks: 0, history, ending, order: on.sites() }
}

// The same crowd goes on in a changed web. It clicks once straight away, so that no score is
// explained by a link that has gone.
pub fn Experiment.rewired(self, changed: Web) -> Experiment {
  claim result.web == changed and result.crowd.fits(changed)

  // The verdict is made afresh, from the crowd that's on the stage.
  claim identical(result.ending, forecast.long_run(@crowd.carried_over(@web, changed), changed))
  claim result.has_come_to(@crowd.carried_over(@web, changed).after_click(changed))

  var next = starting(@crowd.carried_over(@web, changed), changed)
  if next.status == :settling { next.order = in_same_order(changed.sites(), @order) }
  next.click()
  next
}

// The rows keep their order, and a new farm's goes last.
fn in_same_order(sites: [Site], order: [Site]) -> List<Site> {
  proved require sites == town or sites == Site.all
  claim is_permutation(result, sites)
  claim every i in 1..result.size { result[i - 1] != :farm }

  places = Site.all.map(site => order.find(site) else order.size)
  ordered = sites.sorted_by(site => (site == :farm, places[Int(site)]))
  prove every i in 1..ordered.size { ordered[i] == :farm or ordered[i - 1] != :farm }

  ordered
}

// The stage shows where a real click led. It only shows the forecast instead, and so a ranking,
// once that click has come within a point of it on every page.
spec fn Experiment.has_come_to(self, clicked: Crowd) -> Bool {
  is_near = every site: Site {
    (arriving(clicked.moves, site) - arriving(@ending.moves, site)).abs() <= grains_per_point
  }

  match @status {
    :settled => is_near
    :settling => not is_near and identical(@crowd, clicked)
    :oscillating(_) => identical(@crowd, clicked)
  }
}

pub fn Experiment.click(edit self) {
  claim identical(@web, old @web) and identical(@ending, old @ending)
  claim @crowd.fits(@web)
  claim if old @status != :settling { @status == old @status }
  claim if old @status != :settled { @has_come_to((old @crowd).after_click(@web)) }

  if @status != :settled {
    @crowd = @crowd.after_click(@web)
    @clicks = @clicks.map(count => count + 1)
  }

  if @status == :settling and @crowd.is_within(grains_per_point, @ending) { @settle() }

  @history.push(@scores())
  if @history.size > longest_history { @history.remove(0) }
}

pub fn Experiment.skipped_ahead(self) -> Experiment {
  claim identical(result.web, @web) and identical(result.ending, @ending)
  claim result.crowd.fits(@web)

  // Skipping ahead always gets to the verdict, and never changes it.
  claim result.status == if @status is :oscillating(_) { @status } else { Status.settled }

  if @status == :settled { return self }

  // The clicks that follow the leap give the history something to show.
  var later = Experiment { ..self, crowd: @ending, clicks: none, history: [] }
  for done in 0..longest_cycle + 1 {
    invariant if done == 0 { later.status == @status and identical(later.crowd, @ending) }
    invariant if done > 0 {
      later.status == if @status is :oscillating(_) { @status } else { Status.settled }
    }

    later.click()
  }

  later
}

fn Experiment.settle(edit self) {
  require @status == :settling

  @order = @final_order()
  @crowd = @ending
  @status = :settled
}

pub fn Experiment.scores(self) -> Scores {
  claim never panics
  claim result.cover(@web) and result.are_true_to(@crowd)
  claim result.rows.map(row => row.site) == @order

  scores_of(@crowd, @web, @order)
}

// If any page is trusted, no other lists jumps among its contributions.
pub proof fn only_the_trusted_list_jumps(run: Experiment, row: Score) {
  require run.crowd.fits(run.web) and run.scores().rows.has(row)
  require not run.web.trusted.is_empty() and not run.web.trusts(row.site)
  claim every part in row.contributions { part.source != :jumps }

  prove row.credits_senders(run.crowd)
  prove not row.contributions.map(part => part.source).has(:jumps)
}

fn scores_of(of: Crowd, on: Web, order: [Site]) -> Scores {
  proved require of.is_inside(on) and is_permutation(order, on.sites())
  claim result.cover(on) and result.are_true_to(of)
  claim result.rows.map(row => row.site) == order

  proof crowd.all_are_counted(of, on, order)
  Scores(of, order)
}

// The scores that this will settle on, if it ever does.
pub fn Experiment.final_scores(self) -> Scores? {
  claim never panics
  claim (result is none) == (@status is :oscillating(_))
  claim if result is some(shares) { shares.cover(@web) and shares.are_true_to(@ending) }

  // With trust and jumps, a farm that nothing links to ends with nothing.
  claim if @web.starves_farm() and result is some(shares) {
    every row in shares.rows { row.site != :farm or row.points == 0 }
  }

  if @status is :oscillating(_) { none } else { scores_of(@ending, @web, @final_order()) }
}

// The owner's final points, and those it would settle at if the farm were removed now.
pub data Worth { with_farm: Int, without_farm: Int }

pub fn Worth.points(self) -> Int { @with_farm - @without_farm }

// It's withheld if either web would keep oscillating.
pub fn Experiment.farm_worth(self) -> Worth? {
  spec removed = @rewired(@web.without_farm())
  claim (result is none) == (@status is :oscillating(_) or removed.status is :oscillating(_))
  claim if result is some(worth) {
    @final_scores()?.of(@web.farm.owner).points == worth.with_farm
      and removed.final_scores()?.of(@web.farm.owner).points == worth.without_farm
  }

  kept = try @final_scores()
  lost = try @rewired(@web.without_farm()).final_scores()
  Worth {
    with_farm: kept.of(@web.farm.owner).points,
    without_farm: lost.of(@web.farm.owner).points,
  }
}

fn Experiment.final_order(self) -> List<Site> {
  claim is_permutation(result, @web.sites()) and is_in_order(result, @ending)

  grains = Site.all.map(site => @ending.at(site))
  prove every site: Site { grains[Int(site)] == arriving(@ending.moves, site) }
  sites = @web.sites().sorted_by(site => (site == :farm, -grains[Int(site)]))
  prove every i in 1..sites.size { sites[i] == :farm or sites[i - 1] != :farm }

  sites
}

spec fn is_in_order(sites: [Site], of: Crowd) -> Bool {
  every i in 1..sites.size {
    (above, below) = (sites[i - 1], sites[i])
    below == :farm or (above != :farm and arriving(of.moves, above) >= arriving(of.moves, below))
  }
}

// Pages whose shares are equal have the same rank. The farm has none, since it isn't one page.
pub fn Experiment.rank(self, site: Site) -> Int? {
  claim never panics
  claim (result is not none) == (@status == :settled and site != :farm)

  // Nobody is given a ranking that another click would disturb.
  claim if result is not none { @crowd.is_steady(@web) }

  // A page comes just after all those that are ahead of it.
  claim if result is some(place) { place == ranking.place_of(@shares(), @crowd.at(site)) }

  if @status != :settled or site == :farm { return none }

  ranking.rank_among(@shares(), @crowd.at(site))
}

fn Experiment.shares(self) -> List<Int> {
  claim result == town.map(site => arriving(@crowd.moves, site))

  town.map(site => @crowd.at(site))
}

pub proof fn ranks_are_fair(run: Experiment, a: Site, b: Site, rank_a: Int, rank_b: Int) {
  require run.rank(a) == rank_a and run.rank(b) == rank_b

  // No page is ranked behind one with a smaller share, and shares within a thousandth of a point
  // tie.
  claim if 1000 * (run.crowd.at(b) - run.crowd.at(a)) <= grains_per_point { rank_a <= rank_b }

  // A lead of over twelve thousandths of a point always counts.
  claim if 1000 * (run.crowd.at(a) - run.crowd.at(b)) > 12 * grains_per_point { rank_a < rank_b }
  claim 1 <= rank_a <= 12

  ranking.places_follow_shares(run.shares(), run.crowd.at(a), run.crowd.at(b))
}

pub fn Experiment.is_tied(self, site: Site) -> Bool {
  claim result == any other: Site {
    other != site and @rank(site) is not none and @rank(other) == @rank(site)
  }

  place = @rank(site) else return false
  town.any(other => other != site and @rank(other) == place)
}

fn swing_of(ending: Crowd, on: Web) -> Swing {
  proved require ending.is_inside(on)

  // The page is chosen by its grains, since a small swing may not show in its points.
  next = ending.after_click(on)
  site = town.sorted_by(other => -(next.at(other) - ending.at(other)).abs())[0]

  var swing = Swing { site, low: crowd.all_points, high: 0 }, moving = copy ending
  for _ in 0..longest_round {
    (low, high) = possible_points(site, moving, on)
    swing.low = min(swing.low, low)
    swing.high = max(swing.high, high)
    moving = moving.after_click(on)
    if moving.is_within(0, ending) { break }
  }

  swing
}

// The least and the most that a page can show. Where it ties with another for a spare point, a
// grain decides which gets it, and the stage needn't match the forecast to the grain.
fn possible_points(site: Site, of: Crowd, on: Web) -> (Int, Int) {
  proved require of.is_inside(on)

  shares = scores_of(of, on, on.sites())
  own = shares.of(site)

  // Two pages tie for it if rounding has moved them a whole point apart.
  leads = shares.rows.map(other => rounding_gain(own, of) - rounding_gain(other, of))
  may_lose = leads.any(lead => lead >= grains_per_point - negligible)
  may_win = leads.any(lead => -lead >= grains_per_point - negligible)
  (
    if may_lose { own.points - 1 } else { own.points },
    if may_win { own.points + 1 } else { own.points },
  )
}

fn rounding_gain(score: Score, of: Crowd) -> Int {
  score.points * grains_per_point - of.at(score.site)
}
