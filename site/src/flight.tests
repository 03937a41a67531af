test "a wanderer leaves from one seat, keeps close to the link, and lands on the next" {
  (from, to) = (Seat { site: :gazette, number: 200 }, Seat { site: :tavern, number: 90 })
  wanderer = Wanderer { from, to, way: :link, dawdle: 0.5 }
  middle = bowed(center(:gazette), center(:tavern)).at(0.5)
  expect position(wanderer, 0.0) == center(:gazette).plus(offset(from))
  expect position(wanderer, 0.5).minus(middle).length() < 12.0
  expect position(wanderer, 1.0) == center(:tavern).plus(offset(to))
}

test "a wanderer that's stuck sits still" {
  seat = Seat { site: :tides, number: 700 }
  wanderer = Wanderer { from: seat, to: seat, way: :stay, dawdle: 0.5 }
  expect position(wanderer, 0.5) == position(wanderer, 0.0)
}
