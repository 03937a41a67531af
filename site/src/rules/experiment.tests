import ./any_web { AnyWeb }
import ./saltby
import ./web { Farm, FarmSize, Link, TownSite }

fn clicked(on: Web, times: Int) -> Experiment {
  var run = Experiment(on)
  for _ in 0..times { run.click() }

  run
}

test "there's no ranking until the shares settle" {
  expect clicked(saltby.plain, 5).rank(:gazette) is none

  run = clicked(saltby.plain, 40)
  expect run.status == :settled
  expect run.order.map(site => run.rank(site) else 0) == [1, 2, 3, 4, 5, 6, 7, 7, 9, 10, 11, 12]
  expect town.filter(site => run.is_tied(site)) == [:band, :ferry]
}

test "a closed circle is never ranked, however long it runs" {
  for run in [clicked(saltby.with_circle, 200), Experiment(saltby.with_circle).skipped_ahead()] {
    expect run.status == :oscillating(Swing { site: :band, low: 455, high: 545 })
    expect town.all(site => run.rank(site) is none)
  }
}

test "jumps free a trapped crowd, and where it began makes no difference" {
  trapped = Experiment(saltby.with_both_traps).skipped_ahead()
  freed = trapped.rewired(saltby.rescued).skipped_ahead()
  expect freed.crowd.is_within(negligible, Experiment(saltby.rescued).ending)
  expect freed.rank(:tavern) == 1
}

test "a link that's cut leaves the contributions at once, and the ranking is taken down" {
  cut = saltby.plain.toggled(Link { from: :gazette, to: :lighthouse })
  run = clicked(saltby.plain, 40).rewired(cut)
  expect run.scores().of(:lighthouse).contributions.is_empty()
  expect run.rank(:gazette) is none
}

test "with no links at all, every page ties for first" {
  run = clicked(Web { links: [], jump_percent: each(0, 15) }, 1)
  expect town.all(site => run.rank(site) == 1)
}

test "the verdict agrees with what more clicks really do" (sample: AnyWeb) {
  run = Experiment(sample.web()).skipped_ahead()
  var later = copy run.crowd, has_moved = false
  for _ in 0..24 {
    later = later.after_click(run.web)
    if town.any(site => (later.at(site) - run.crowd.at(site)).abs() > 1000) { has_moved = true }
  }

  expect has_moved == (run.rank(:gazette) is none)
}

test "a swing of less than a point is put down to a page that really swings" {
  nearly_even = crowd.placed([:band, :tavern], [5001, 4999])
  run = starting(nearly_even, saltby.with_circle)
  expect run.status == :oscillating(Swing { site: :band, low: 500, high: 500 })
}

test "near ties that overlap are all one tie" {
  // Jumps this common leave pages a few ten-thousandths of a point apart.
  on = Web { ..saltby.plain, jump_percent: 99 }.toggled(Link { from: :band, to: :tavern })
  run = Experiment(on).skipped_ahead()
  expect 0 < run.crowd.at(:cat) - run.crowd.at(:bait) < 1000
  expect run.rank(:cat) is not none and run.rank(:cat) == run.rank(:bait)
  expect run.is_tied(:bait)
}

const cat_farm = Farm { size: 12, owner: :cat, has_links_back: true }

test "a new farm starts empty, so after one click it has only what that click brought" {
  run = Experiment(saltby.with_jumps).skipped_ahead().rewired(saltby.with_farm)
  expect run.history.map(moment => moment.of(:farm).points) == [0, 75]
  expect run.scores().of(:coupons).from(:link(:farm)) == 0
}

test "a farm that changes hands takes its wanderers to the new owner" {
  settled = Experiment(Web { ..saltby.with_jumps, farm: cat_farm }).skipped_ahead()
  run = settled.rewired(Web { ..settled.web, farm: Farm { size: 1, owner: :ferry } })
  expect run.history[0].of(:farm).points == 253
  expect run.scores().of(:ferry).from(:link(:farm)) == 215
}

test "a farm can be worth less than nothing" {
  // When everyone jumps, the owner is one page of 62, and would be one of 12.
  on = Web { ..saltby.plain, jump_percent: 100, farm: Farm { size: 50, owner: :tides } }
  expect Experiment(on).farm_worth() == Worth { with_farm: 16, without_farm: 83 }
}

test "the worth is withheld if the web would only oscillate without its farm" {
  // The Band trades its half for the other two quarters. Without the farm, it would be 750 for 250.
  on = Web { ..saltby.with_circle, farm: Farm { size: 1, owner: :band, has_links_back: true } }
  run = starting(crowd.placed([:band, :tavern, :farm], [2, 1, 1]), on)
  expect run.final_scores() is not none and run.farm_worth() is none
}

test "trust doesn't change how the crowd is spread, or anything at all without jumps" (
  sample: AnyWeb,
) {
  trusting = sample.web()
  indifferent = Web { ..trusting, trusted: [] }
  expect Experiment(trusting).scores() == Experiment(indifferent).scores()
  expect clicked(Web { ..trusting, jump_percent: 0 }, 3).scores()
    == clicked(Web { ..indifferent, jump_percent: 0 }, 3).scores()
}

test "with trust and jumps, a farm that nothing links to ends with 0 and is worth 0" (
  sample: AnyWeb,
  trusted: TownSite,
  size: FarmSize,
  owner: TownSite,
  clicks: u8,
) {
  on = sample.web()
  run = clicked(
    Web {
      ..on,
      jump_percent: max(on.jump_percent, 1),
      farm: Farm { size: max(size, 1), owner },
      trusted: on.trusted + [trusted],
    },
    clicks % 4,
  )
  expect run.final_scores()?.of(:farm).points == 0 and run.farm_worth()?.points() == 0
}

test "a tie for a spare point doesn't give such a farm a worth" {
  // The Tavern and the Tide Table tie, and one grain's difference in the forecasts would show.
  pairs: List<(Site, Site)> = [
    (:bait, :band), (:bakery, :band), (:band, :coupons), (:cat, :coupons), (:cat, :ferry),
    (:coupons, :forum), (:coupons, :ferry), (:ferry, :forum), (:forum, :museum), (:forum, :gazette),
    (:gazette, :museum), (:lighthouse, :tavern), (:museum, :tavern), (:museum, :tides),
    (:tavern, :tides), (:tides, :tavern),
  ]
  on = Web {
    links: pairs.map(((from, to)) => Link { from, to }),
    jump_percent: 5,
    farm: Farm { size: 15, owner: :tides },
    trusted: [:band, :bait],
  }

  expect Experiment(on).skipped_ahead().farm_worth()?.points() == 0
}
