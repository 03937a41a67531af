import ./web { Link, Web }

fn met(on: Web) -> List<Challenge> {
  run = Experiment(on).skipped_ahead()
  Challenge.all.filter(challenge => challenge.is_met_by(run))
}

const favored = saltby.with_jumps.toggled(Link { from: :gazette, to: :cat })

test "each challenge can be met" {
  expect met(favored) == [:favor]
  expect met(saltby.with_jumps.toggled(Link { from: :coupons, to: :gazette })) == [:coup]
  expect met(saltby.with_circle) == [:seesaw]
}

test "a weak link, a second change or another chance of jumping doesn't count" {
  expect met(saltby.with_jumps).is_empty()
  expect met(saltby.with_jumps.toggled(Link { from: :tides, to: :cat })).is_empty()
  expect met(saltby.with_jumps.toggled(Link { from: :tides, to: :gazette })).is_empty()
  expect met(favored.toggled(Link { from: :coupons, to: :cat })).is_empty()
  expect met(Web { ..favored, jump_percent: 14 }).is_empty()
}
