// A slow, plain version of the essay's sums, and the tests that compare the two. It's written from
// README.md, shares no code with the rules, and only ever clicks, so it needs no forecast.
import ./any_web { AnyWeb }
import ./crowd { Crowd }
import ./experiment { Experiment, Swing }
import ./saltby
import ./web { Farm, Link, Site, Web, town }

// Each site's share in points, unrounded.
type Shares = List<F64>

fn shares_of(of: Crowd) -> Shares { Site.all.map(site => F64(of.at(site)) / 1_000_000.0) }

// The town's pages are numbered from 0 to 11, and the farm's from 12, each by itself.
fn every_link(on: Web) -> List<(Int, Int)> {
  var links = on.links.map(link => (Int(link.from), Int(link.to)))
  for page in 12..12 + on.farm.size {
    links.push((page, Int(on.farm.owner)))
    if on.farm.has_links_back { links.push((Int(on.farm.owner), page)) }
  }

  links
}

fn clicked(shares: Shares, on: Web) -> Shares {
  (pages, links) = (12 + on.farm.size, every_link(on))
  now = List.filled_by(pages, page => if page < 12 {
    shares[page]
  } else {
    shares[12] / F64(on.farm.size)
  })

  var next = List.filled(pages, 0.0), links_out = List.filled(pages, 0.0), jumpers = 0.0
  for (from, _) in links { links_out[from] += 1.0 }

  jumping = F64(on.jump_percent) / 100.0
  for (from, to) in links { next[to] += now[from] * (1.0 - jumping) / links_out[from] }

  for i, share in now {
    if links_out[i] > 0.0 {
      jumpers += share * jumping
    } else if jumping > 0.0 {
      jumpers += share
    } else {
      next[i] += share
    }
  }

  landings = List
    .filled_by(pages, page => page)
    .filter(page => on.trusted.is_empty() or on.trusted.any(site => Int(site) == page))
  for page in landings { next[page] += jumpers / F64(landings.size) }

  next[..12] + [next[12..].sum()]
}

// The wanderers on a farm that's removed move to its owner, and nobody else moves.
fn carried_over(take shares: Shares, before: Web, after: Web) -> Shares {
  if after.farm.size == 0 {
    shares[Int(before.farm.owner)] += shares[12]
    shares[12] = 0.0
  }

  shares
}

fn distance(a: Shares, b: Shares) -> F64 {
  var most = 0.0
  for i, share in a { most = max(most, (share - b[i]).abs()) }

  most
}

// Clicks until the shares repeat, and returns one whole round of them. Twelve pages can make rings
// of three, four and five, so a round takes up to sixty clicks.
fn last_round(start: Shares, on: Web) -> List<Shares> {
  var shares = copy start
  loop {
    var round = List<Shares>()
    for _ in 0..60 {
      round.push(shares)
      shares = clicked(shares, on)
      if distance(shares, round[0]) < 0.000_000_001 { return round }
    }
  }
}

fn moves_in(round: [Shares], on: Web) -> List<F64> {
  round.map(shares => distance(shares, clicked(shares, on)))
}

// Expects of a run's verdict, swing, final scores and ranks what clicking on from `start` gives.
fn expect_same_end(run: Experiment, start: Shares) {
  round = last_round(start, run.web)
  moves = moves_in(round, run.web)
  if run.status is :oscillating(swing) {
    expect moves.any(moved => moved > 0.000_99)
    expect run.final_scores() is none

    seen = round.map(shares => shares[Int(swing.site)])
    (low, high) = (seen.min() else 0.0, seen.max() else 0.0)
    expect high - low > 0.000_99
    expect (F64(swing.low) - low).abs() < 1.0 and (F64(swing.high) - high).abs() < 1.0
    return
  }

  expect moves.any(moved => moved < 0.001_01)
  last = round[0]
  for row in (run.final_scores() else panic("It settles.")).rows {
    expect (F64(row.points) - last[Int(row.site)]).abs() < 1.0
  }

  ranked = run.skipped_ahead()
  for site in town {
    rank = ranked.rank(site) else panic("It settles.")
    leads = town.map(other => last[Int(other)] - last[Int(site)])
    expect leads.count(lead => lead > 0.0121) < rank <= 1 + leads.count(lead => lead > 0.000_99)
  }
}

// Expects of a farm's worth what clicking on gives, with the farm and without it.
fn expect_same_worth(run: Experiment) {
  (now, bare) = (shares_of(run.crowd), Web { ..run.web, farm: Farm {} })
  kept = last_round(now, run.web)
  lost = last_round(carried_over(now, run.web, bare), bare)
  (kept_moves, lost_moves) = (moves_in(kept, run.web), moves_in(lost, bare))
  worth = run.farm_worth() else {
    expect (kept_moves + lost_moves).any(moved => moved > 0.000_99)
    return
  }

  expect kept_moves.any(moved => moved < 0.001_01) and lost_moves.any(moved => moved < 0.001_01)
  owner = Int(run.web.farm.owner)
  expect (F64(worth.with_farm) - kept[0][owner]).abs() < 1.0
  expect (F64(worth.without_farm) - lost[0][owner]).abs() < 1.0
}

type Townsite = Int where 0 <= it < 12

// Most pages have one link and few have two, so rings and dead ends are common.
data SparseWeb { first: [Townsite; 12], extra: List<(Townsite, Townsite)> } where extra.size <= 5

fn SparseWeb.web(self) -> Web {
  pairs = List.filled_by(12, from => (from, Int(@first[from])))
    + @extra.map(((from, to)) => (Int(from), Int(to)))
  var links = List<Link>()
  for (from, to) in pairs {
    if from == to { continue }
    link = Link { from: town[from], to: town[to] }
    if not links.has(link) { links.push(link) }
  }

  Web { links }
}

type Step =
  | click
  | skip_ahead
  | toggle(Townsite, Townsite)
  | replace(SparseWeb)
  | set_farm(Farm)
  | remove_farm

type Steps = List<Step> where it.size <= 8

test "without jumps, a web that's rewired in mid-run ends as clicking on and on would" (
  first: SparseWeb,
  steps: Steps,
) {
  var run = Experiment(first.web())
  expect_same_end(run, shares_of(run.crowd))
  for step in steps {
    (before, old_web) = (shares_of(run.crowd), copy run.web)
    match step {
      :click => run.click()
      :skip_ahead => run = run.skipped_ahead()
      :toggle(from, to) if from == to => continue
      :toggle(from, to) =>
        run = run.rewired(run.web.toggled(Link { from: town[from], to: town[to] }))
      :replace(next) => run = run.rewired(Web { ..run.web, links: next.web().links })
      :set_farm(farm) => run = run.rewired(Web { ..run.web, farm })
      :remove_farm => run = run.rewired(Web { ..run.web, farm: Farm {} })
    }

    expect_same_end(run, carried_over(before, old_web, run.web))
    if run.web.has_farm() { expect_same_worth(run) }
  }
}

test "the stage itself comes to the verdict that was given when it was rewired" (
  first: SparseWeb,
  clicks: u8,
  second: SparseWeb,
) {
  var run = Experiment(first.web())
  for _ in 0..clicks % 16 { run.click() }

  run = run.rewired(second.web())
  (verdict, promised) = (copy run.status, run.final_scores())
  var shares = shares_of(run.crowd)
  round = last_round(shares, run.web)
  while round.all(last => distance(shares, last) > 0.000_1) {
    run.click()
    shares = clicked(shares, run.web)

    // Settling moves each page by up to a point, and those points could later meet on one page.
    expect distance(shares_of(run.crowd), shares)
      < if run.status == :settled { 12.0 } else { 0.001 }
  }

  run.click()
  :oscillating(swing) = verdict else {
    expect run.status == :settled and run.scores() == promised
    return
  }

  // The list never leaves the swing, and only falls short of an end where a spare point is tied
  // for.
  slack = if round.any(last => is_toss_up(last, swing.site)) { 1 } else { 0 }
  for shown in [run.skipped_ahead(), run] {
    (low, high) = swing_shown(shown, swing.site)
    expect 0 <= low - swing.low <= slack and 0 <= swing.high - high <= slack
  }
}

// The least and the most that a page shows in a round of real clicks.
fn swing_shown(start: Experiment, site: Site) -> (Int, Int) {
  var run = copy start, low = 1000, high = 0
  for _ in 0..60 {
    expect run.status == start.status and run.rank(site) is none
    points = run.scores().of(site).points
    low = min(low, points)
    high = max(high, points)
    run.click()
  }

  (low, high)
}

// Whether another page has as good a claim to a spare point, so that a single grain decides.
fn is_toss_up(shares: Shares, site: Site) -> Bool {
  left_over = shares.map(share => share - share.floor())
  town.any(other => other != site and (left_over[Int(other)] - left_over[Int(site)]).abs() < 0.001)
}

test "a swing that ends on a three-way tie takes in what the stage shows" {
  first = SparseWeb { first: [0, 0, 1, 0, 0, 1, 1, 1, 0, 0, 0, 0], extra: [] }
  second = SparseWeb { first: [1, 0, 0, 0, 0, 0, 0, 0, 0, 0, 0, 0], extra: [(0, 2)] }
  var run = Experiment(first.web())
  run.click()
  run = run.rewired(second.web())
  expect run.status == :oscillating(Swing { site: :bait, low: 333, high: 667 })
  expect swing_shown(run, :bait) == (333, 667)
}

test "a tie for a spare point can go either way after skipping ahead too" {
  on = SparseWeb { first: [0, 2, 8, 0, 5, 0, 1, 6, 0, 1, 2, 0], extra: [(0, 7), (0, 10)] }.web()
  run = Experiment(on).skipped_ahead()
  :oscillating(swing) = run.status else panic("The web should oscillate.")
  expect (swing.low, swing.high) == (166, 234) and swing_shown(run, swing.site) == (167, 233)
  round = last_round(shares_of(run.crowd), on)
    .sorted_by(last => last[Int(swing.site)].to_int_clamped(0, 1000))
  expect is_toss_up(round[0], swing.site) and is_toss_up(round[round.size - 1], swing.site)
}

test "a swing allows for the other rings, which decide how it's rounded" {
  // A ring of four and a ring of five, each with a fork, repeat together every twenty clicks.
  rings = SparseWeb {
    first: [1, 2, 3, 0, 2, 6, 7, 8, 9, 5, 7, 5],
    extra: [(0, 4), (5, 10), (11, 9)],
  }

  var run = Experiment(Web { ..saltby.plain, jump_percent: 30 })
  for _ in 0..7 { run.click() }

  run = run.rewired(rings.web()).skipped_ahead()
  :oscillating(swing) = run.status else panic("The rings should oscillate.")
  expect (swing.low, swing.high) == (35, 196)
  expect swing_shown(run, swing.site) == (35, 196)
}

test "any web with jumps ends as clicking on and on would" (sample: AnyWeb) {
  on = Web { ..sample.web(), jump_percent: max(sample.web().jump_percent, 1) }
  run = Experiment(on)
  expect run.status == :settling
  expect_same_end(run, shares_of(run.crowd))
  if on.has_farm() { expect_same_worth(run) }
}

test "a rewiring moves the crowd by one click, whatever becomes of the farm" (
  first: AnyWeb,
  second: AnyWeb,
) {
  before = Experiment(first.web())
  run = before.rewired(second.web())
  expected = clicked(carried_over(shares_of(before.crowd), before.web, run.web), run.web)

  // A click that comes within a point of the end is moved there.
  expect distance(shares_of(run.crowd), expected)
    < if run.status == :settled { 1.001 } else { 0.001 }
  expect (run.scores().rows.last()?.site == :farm) == run.web.has_farm()
}
