import ./any_web { AnyWeb }
import ./crowd { grains_per_point, placed, spread_evenly }
import ./saltby
import ./web { town }

fn listed(score: Score) -> List<(Source, Int)> {
  score.contributions.map(part => (part.source, part.points))
}

test "a thousand points don't divide by twelve, so four pages start with one more" {
  start = Scores(spread_evenly(saltby.plain), town)
  expect start.rows.map(row => row.points) == [84, 84, 84, 84, 83, 83, 83, 83, 83, 83, 83, 83]
  expect listed(start.of(:bait)) == [(:start, 84)]
}

test "links are listed one by one and jumps all together, largest first" {
  // The Gazette sends 400 × 0.85 / 2, the Ferry 600 × 0.85 / 3 and the empty Band nothing.
  clicked = placed([:gazette, :ferry], [4, 6]).after_click(saltby.with_farm)
  tavern = Scores(clicked, Site.all).of(:tavern)
  expect listed(tavern)
    == [(:link(:ferry), 170), (:link(:gazette), 170), (:jumps, 6), (:link(:band), 0)]
}

test "those stuck at a dead end are listed" {
  clicked = placed([:tides, :band], [3, 1]).after_click(saltby.with_dead_end)
  tides = Scores(clicked, town).of(:tides)
  expect listed(tides) == [(:stuck, 750), (:link(:band), 125), (:link(:lighthouse), 0)]
}

test "every figure is close to the truth, and just the ways in are listed" (
  sample: AnyWeb,
  clicks: u8,
) {
  tried = sample.web()
  var clicked = spread_evenly(tried)
  for _ in 0..=clicks % 8 { clicked = clicked.after_click(tried) }

  for row in Scores(clicked, tried.sites()).rows {
    expect (row.points * grains_per_point - clicked.at(row.site)).abs() < grains_per_point
    may_land = tried.jump_percent > 0 and (tried.trusted.is_empty() or tried.trusts(row.site))
    expect row.contributions.any(part => part.source == :jumps) == may_land
    for from in Site.all {
      is_listed = row.contributions.any(part => part.source == :link(from))
      expect is_listed == tried.has_link(from, row.site)
      sent = clicked.moves.filter(move => (move.from, move.to, move.way) == (from, row.site, :link))
      error = row.from(:link(from)) * grains_per_point - sent.sum(move => move.grains)
      expect error.abs() < 2 * grains_per_point
    }
  }
}
