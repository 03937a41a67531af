import ./web { Farm, Link }

fn met(on: Web) -> List<Challenge> {
  run = Experiment(on).skipped_ahead()
  Challenge.all.filter(challenge => challenge.is_met_by(run))
}

const favored = saltby.with_jumps.toggled(Link { from: :gazette, to: :cat })

const farmed = Web {
  ..saltby.with_jumps,
  farm: Farm { size: 7, owner: :cat, has_links_back: true },
}

test "each challenge can be met" {
  expect met(favored) == [:favor]
  expect met(saltby.with_jumps.toggled(Link { from: :coupons, to: :gazette })) == [:coup]
  expect met(saltby.with_circle) == [:seesaw]
  expect met(farmed) == [:spam]
}

test "a weak link, a second change or another chance of jumping doesn't count" {
  expect met(saltby.with_jumps).is_empty()
  expect met(saltby.with_jumps.toggled(Link { from: :tides, to: :cat })).is_empty()
  expect met(saltby.with_jumps.toggled(Link { from: :tides, to: :gazette })).is_empty()
  expect met(favored.toggled(Link { from: :coupons, to: :cat })).is_empty()
  expect met(Web { ..favored, jump_percent: 14 }).is_empty()
}

test "the first two don't count with a farm or with trust, but do with an empty farm's settings" {
  on = each(favored, saltby.with_jumps.toggled(Link { from: :coupons, to: :gazette }))
  expect met(Web { ..on, farm: Farm { size: 1, owner: :cat } }).is_empty()
  expect met(on.trust_toggled(:cat)).is_empty()
  expect met(Web { ..on, farm: Farm { ..farmed.farm, size: 0 } }) == met(on)
}

test "the Cat Blog's first place doesn't count with a larger farm, or with any other help" {
  on = each(
    Web { ..farmed, farm: Farm { ..farmed.farm, size: 8 } },
    Web { ..farmed, jump_percent: 16 },
    farmed.trust_toggled(:cat),
    farmed.toggled(Link { from: :gazette, to: :cat }),
  )
  expect Experiment(on).skipped_ahead().rank(:cat) == 1 and met(on).is_empty()
}
